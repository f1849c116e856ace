// Connects a wrong value with the suspect links that it was worked out through.
import ./faults { Fault }
import ./structure { Cell }

// The suspect links on the way to a value. Each case has the number of the first fault among them.
pub type Trail = clear | one(Cell, Size) | several(Size)

// The cells that the checks of links have blamed, each with the number of its fault.
pub data Accused { faults: Map<Cell, Size> }

pub fn Accused.trail(self, slot: Size, fields: [Size]) -> Trail {
  var trail = Trail.clear
  if @faults.is_empty() { return trail }
  for field in fields {
    cell = Cell { slot, field }
    if @faults.get(cell) is some(fault) { trail = trail.join(:one(cell, fault)) }
  }

  trail
}

pub fn Trail.join(self, other: Trail) -> Trail {
  mine = @first_fault() else return other
  theirs = other.first_fault() else return self
  if self == other { self } else { :several(min(mine, theirs)) }
}

pub fn Trail.first_fault(self) -> Size? {
  match self {
    :clear => none
    :one(_, fault) | :several(fault) => fault
  }
}

// A wrong value is evidence against a single suspect link, but can't choose among several.
pub fn Trail.explain(self, take fault: Fault) -> Fault {
  match self {
    :clear => fault
    :one(cell, _) => Fault { ..fault, suspects: fault.suspects + [cell], loose_ends: [] }
    :several(first) => Fault { ..fault, cause: first, loose_ends: [] }
  }
}
