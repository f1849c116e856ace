// Connects a wrong value with the suspect links that it was worked out through.
import ./faults { Fault, Faults }
import ./structure { Cell }

// The suspect links on the way to a value. Each case has the number of the first fault among them.
pub type Trail =
  | clear
  | gap(Size)  // None is suspect, but the way stops at a link that refers to a lost slot.
  | one(Cell, Size)
  | several(Size)

pub type Accused {
  // The cells that the checks of links have blamed, each with the number of its fault.
  pub readonly faults: Map<Cell, Size>,
  // The links that refer to a lost slot, each with that slot's fault.
  gaps: Map<Cell, Size>,
  // The links that are known to lead to garbage by mistake, or to have lost some, each with the
  // fault that did it.
  cuts: Map<Cell, Size>,
  // The values that would be wrong even if the lost slots were in use.
  wrong_anyway: Set<Cell>,
  pub readonly known: ProofOnly<Size>,
}
  claim every _, number in @faults { number < @known }
  claim every _, number in @gaps { number < @known }
  claim every _, number in @cuts { number < @known }

pub fn Accused.new(faults: Faults, take wrong_anyway: Set<Cell> = Set()) -> Accused {
  claim never panics
  claim result.fits(faults)

  var gaps = Map<Cell, Size>(), cuts = Map<Cell, Size>()
  for cell, cause in faults.explained_references() {
    if faults.all[cause].is_loss() { gaps[cell] = cause } else { cuts[cell] = cause }
  }

  for cell, number in faults.lost_garbage { cuts[cell] = number }

  Accused {
    faults: faults.likeliest_suspects(),
    gaps,
    cuts,
    wrong_anyway,
    known: proof_only(faults.all.size),
  }
}

pub spec fn Accused.fits(self, faults: Faults) -> Bool {
  @known <= faults.all.size and every cell, _ in @faults { faults.extent.has(cell) }
}

// Whether a trail only has cells and faults that are among these.
pub spec fn Accused.cover(self, trail: Trail) -> Bool {
  match trail {
    :clear => true
    :one(cell, fault) => @faults.has(cell) and fault < @known
    :gap(fault) | :several(fault) => fault < @known
  }
}

pub fn Accused.trail(self, slot: Size, fields: [Size]) -> Trail {
  claim never panics
  claim @cover(result)

  var trail = Trail.clear
  if @faults.is_empty() and @gaps.is_empty() and @cuts.is_empty() { return trail }
  for field in fields {
    cell = Cell { slot, field }
    if @faults.get(cell) is some(fault) { trail = trail.join(:one(cell, fault)) }
    if @gaps.get(cell) is some(fault) { trail = trail.join(:gap(fault)) }
    if @cuts.get(cell) is some(fault) { trail = trail.join(:several(fault)) }
  }

  trail
}

// Adds a fault, with what its trail says about its cause.
internal fn Accused.report(
  self,
  take fault: Fault,
  trail: Trail,
  edit faults: Faults,
) -> ignorable Size {
  proved require @fits(faults) and @cover(trail)
  proved require faults.extent.has_fault(fault) and (fault.cause else -1) < faults.all.size
  claim never panics
  claim faults.keep(old faults.all)
    and result == old faults.all.size
    and faults.all.size == result + 1
  claim faults.all[result].kind == fault.kind and faults.all[result].slot == fault.slot
  claim faults.all[result].field == fault.field

  is_own_fault = trail is :gap(_) and fault.subject is some(value) and @wrong_anyway.has(value)
  faults.add(if is_own_fault { fault } else { trail.explain(fault) })
}

pub fn Trail.join(self, other: Trail) -> Trail {
  mine = @first_fault() else return other
  theirs = other.first_fault() else return self
  if other is :gap(_) { return self }
  if self is :gap(_) { return other }
  if self == other { self } else { :several(min(mine, theirs)) }
}

pub fn Trail.first_fault(self) -> Size? {
  match self {
    :clear => none
    :gap(fault) | :one(_, fault) | :several(fault) => fault
  }
}

// A wrong value is evidence against a single suspect link, but can't choose among several.
fn Trail.explain(self, take fault: Fault) -> Fault {
  match self {
    :clear => fault
    :gap(loss) => Fault { ..fault, cause: loss, suspects: [], loose_ends: [] }
    :one(cell, _) => Fault { ..fault, suspects: fault.suspects + [cell], loose_ends: [] }
    :several(first) => Fault { ..fault, cause: first, loose_ends: [] }
  }
}
