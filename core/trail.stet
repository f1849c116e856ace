// Connects a wrong value with the suspect links that it was worked out through.
import ./faults { Fault, Faults }
import ./structure { Cell }

// The suspect links on the way to a value. Each case has the number of the first fault among them.
pub type Trail = clear | one(Cell, Size) | several(Size)

// The cells that the checks of links have blamed, each with the number of its fault.
pub type Accused { pub readonly faults: Map<Cell, Size>, pub readonly known: ProofOnly<Size> }
  claim every _, number in @faults { number < @known }

pub fn Accused.new(faults: Faults) -> Accused {
  claim never panics
  claim result.fits(faults)

  Accused { faults: faults.accused(), known: proof_only(faults.all.size) }
}

pub spec fn Accused.fits(self, faults: Faults) -> Bool {
  @known <= faults.all.size and every cell, _ in @faults { faults.extent.has(cell) }
}

// Whether a trail only has cells and faults that are among these.
pub spec fn Accused.cover(self, trail: Trail) -> Bool {
  match trail {
    :clear => true
    :one(cell, fault) => @faults.has(cell) and fault < @known
    :several(fault) => fault < @known
  }
}

pub fn Accused.trail(self, slot: Size, fields: [Size]) -> Trail {
  claim never panics
  claim @cover(result)

  var trail = Trail.clear
  if @faults.is_empty() { return trail }
  for field in fields {
    cell = Cell { slot, field }
    if @faults.get(cell) is some(fault) { trail = trail.join(:one(cell, fault)) }
  }

  trail
}

// Adds a fault, with what its trail says about its cause.
internal fn Accused.report(
  self,
  take fault: Fault,
  trail: Trail,
  edit faults: Faults,
) -> ignorable Size {
  proved require @fits(faults) and @cover(trail)
  proved require faults.extent.has_fault(fault) and (fault.cause else -1) < faults.all.size
  claim never panics
  claim faults.keep(old faults.all)
    and result == old faults.all.size
    and faults.all.size == result + 1
  claim faults.all[result].kind == fault.kind and faults.all[result].slot == fault.slot
  claim faults.all[result].field == fault.field

  faults.add(trail.explain(fault))
}

pub fn Trail.join(self, other: Trail) -> Trail {
  mine = @first_fault() else return other
  theirs = other.first_fault() else return self
  if self == other { self } else { :several(min(mine, theirs)) }
}

pub fn Trail.first_fault(self) -> Size? {
  match self {
    :clear => none
    :one(_, fault) | :several(fault) => fault
  }
}

// A wrong value is evidence against a single suspect link, but can't choose among several.
fn Trail.explain(self, take fault: Fault) -> Fault {
  match self {
    :clear => fault
    :one(cell, _) => Fault { ..fault, suspects: fault.suspects + [cell], loose_ends: [] }
    :several(first) => Fault { ..fault, cause: first, loose_ends: [] }
  }
}
