// The suspect links that a value was measured through, and what they say of its cause.
import ./faults { Fault }
import ./structure { Cell }

// Each case has the number of the first fault on the way.
pub type Trail =
  | clear
  | gap(Size)      // No link is suspect, but the way stops at one that refers to a lost slot.
  | garbage(Size)  // A link on the way has lost garbage, or refers to some that a bad link lost.
  | one(Cell, Size)
  | several(Size)

pub fn Trail.join(self, other: Trail) -> Trail {
  mine = @first_fault() else return other
  theirs = other.first_fault() else return self
  if other is :gap(_) { return self }
  if self is :gap(_) { return other }
  if self == other { self } else { :several(min(mine, theirs)) }
}

pub fn Trail.first_fault(self) -> Size? {
  match self {
    :clear => none
    :gap(fault) | :garbage(fault) | :one(_, fault) | :several(fault) => fault
  }
}

// A wrong value is evidence against a single suspect link, but can't choose among several. What
// lost garbage is settled already.
pub fn Trail.explain(self, take fault: Fault) -> Fault {
  match self {
    :clear => fault
    :gap(loss) => Fault { ..fault, cause: loss, suspects: [], loose_ends: [] }
    :one(cell, _) => Fault { ..fault, suspects: fault.suspects + [cell], loose_ends: [] }
    :garbage(first) | :several(first) => Fault { ..fault, cause: first, loose_ends: [] }
  }
}
