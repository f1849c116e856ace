// Finds the earlier fault that a tree's fault follows from, because it was measured through a
// suspected link.
//
// A Trail would only give that link a vote. A tree's faults suspect other links, which could
// outvote it, so they're put under its fault outright.
import ./faults { Fault, Faults }
import ./structure { Cell }
import ./survey { Survey }

// Faults are given by their numbers.
pub type Blame {
  suspected: Map<Cell, Size>,          // Each cell has its first fault.
  open_leaks: Map<Size, Deque<Size>>,  // Each pool has the leaks that nothing is suspected for.
}

pub fn Blame.new(survey: Survey, faults: Faults) -> Blame {
  var suspected = faults.accused()

  // A link that refers to a leaked slot isn't accused, but it's just as little use for measuring.
  leaks = faults.by_slot(:leaked)
  if not leaks.is_empty() {
    for slot in survey.census.in_use.order {
      for link in survey.structure.links[slot] {
        if link.role == :refers and leaks.get(link.to) is some(leak) {
          _ = suspected.get_or_insert(Cell { slot, field: link.field }, leak)
        }
      }
    }
  }

  var open_leaks = Map<Size, Deque<Size>>()
  for slot, leak in leaks {
    fault = faults.all[leak]
    if fault.cause is none and fault.suspects.is_empty() and fault.guesses.is_empty() {
      open_leaks.get_or_insert(survey.structure.pool_of(slot), Deque()).push_back(leak)
    }
  }

  Blame { suspected, open_leaks }
}

// Returns the fault that a cell is suspected for.
pub fn Blame.of(self, cell: Cell) -> Size? {
  if @suspected.is_empty() { none } else { @suspected.get(cell) }
}

// Suspects a cell that's short of some links of having lost as many open leaks, and returns the
// first of those. A single link is only short if it's empty.
pub fn Blame.take_leaks(
  edit self,
  survey: Survey,
  cell: Cell,
  count: Size,
  edit faults: Faults,
) -> Size? {
  field = survey.structure.fields[cell.field]
  edit leaks = @open_leaks.get(field.pool) else return none
  if count == 0 or field.content is :links(:refers, _) { return none }
  if not field.is_list and not survey.structure.is_empty(cell) { return none }

  first = try leaks.first()
  for _ in 0..count { faults.add_suspects(leaks.pop_front() else break, [cell]) }
  _ = @suspected.get_or_insert(cell, first)
  first
}

pub fn earliest(fault: Size?, other: Size?) -> Size? {
  if fault is some(a) and other is some(b) { min(a, b) } else { fault else other }
}

// Adds a fault, and returns its number. One that has a cause needs no suspects.
pub fn report(take fault: Fault, cause: Size?, edit faults: Faults) -> ignorable Size {
  faults.add(if cause is none { fault } else { Fault { ..fault, suspects: [], cause } })
}
