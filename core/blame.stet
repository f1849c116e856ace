// Finds the earlier fault that a tree's fault follows from, because it was measured through a
// suspected link.
//
// A Trail would only give that link a vote. A tree's faults suspect other links, which could
// outvote it, so they're put under its fault outright.
import ./faults { Fault, Faults }
import ./structure { Cell }
import ./survey { Survey }

// Each suspected cell, with the number of its first fault.
pub type Blame { suspected: Map<Cell, Size> }

pub fn Blame.new(survey: Survey, faults: Faults) -> Blame {
  var suspected = faults.accused()

  // A link that refers to a leaked slot isn't accused, but it's just as little use for measuring.
  leaks = faults.by_slot(:leaked)
  if not leaks.is_empty() {
    for slot in survey.census.in_use.order {
      for link in survey.structure.links[slot] {
        if link.role == :refers and leaks.get(link.to) is some(leak) {
          _ = suspected.get_or_insert(Cell { slot, field: link.field }, leak)
        }
      }
    }
  }

  Blame { suspected }
}

// Returns the fault that a cell is suspected for.
pub fn Blame.of(self, cell: Cell) -> Size? {
  if @suspected.is_empty() { none } else { @suspected.get(cell) }
}

pub fn earliest(fault: Size?, other: Size?) -> Size? {
  if fault is some(a) and other is some(b) { min(a, b) } else { fault else other }
}

// Adds a fault, and returns its number. One that has a cause needs no suspects.
pub fn report(take fault: Fault, cause: Size?, edit faults: Faults) -> ignorable Size {
  faults.add(if cause is none { fault } else { Fault { ..fault, suspects: [], cause } })
}
