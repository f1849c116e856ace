// Connects a wrong value with the suspect links that it was measured through.
//
// A check can ask in two ways. Most join up the `trail` of each link on the way and `report` their
// fault with it, which only gives a single suspect link a vote. A balanced tree's faults suspect
// other links, which could outvote that one. So those checks take the fault `of` a link, and add
// theirs under it outright.
import ./faults { Extent, Fault, Faults }
import ./structure { Cell }
import ./survey { Survey }
import ./trail { Trail }

// What the faults so far say about each link. Faults are given by their numbers.
pub type Blame {
  pub readonly suspected: Map<Cell, Size>,  // The likeliest suspects, each with its first fault.
  references: Map<Cell, Reference>,
  lost_garbage: Map<Cell, Size>,       // The outvoted links that have lost garbage.
  open_leaks: Map<Size, Deque<Size>>,  // Each pool has the leaks that nothing is suspected for.
  wrong_anyway: Set<Cell>,             // The values that would be wrong even with no slot lost.
  pub readonly known: ProofOnly<Size>,
  pub readonly extent: ProofOnly<Extent>,
}
  claim every cell, number in @suspected { @extent.has(cell) and number < @known }
  claim every _, reference in @references { reference.cause < @known }
  claim every _, number in @lost_garbage { number < @known }
  claim every _, leaks in @open_leaks {
    every number in leaks { number < @known }
  }

// A link that only dangles because its target was lost. It isn't suspected, but it's just as little
// use for measuring.
data Reference { cause: Size, is_to_garbage: Bool }

pub spec fn Blame.fits(self, faults: Faults) -> Bool {
  @known <= faults.all.size and @extent == faults.extent
}

// Whether a trail only has cells and faults that are among these.
pub spec fn Blame.covers(self, trail: Trail) -> Bool {
  match trail {
    :clear => true
    :one(cell, fault) => @suspected.has(cell) and fault < @known
    :gap(fault) | :garbage(fault) | :several(fault) => fault < @known
  }
}

// Whether a fault, if there is one, is among the first `count`.
pub spec fn is_among(fault: Size?, count: Int) -> Bool { (fault else -1) < count }

internal fn Blame.new(
  survey: Survey,
  faults: Faults,
  take wrong_anyway: Set<Cell> = Set(),
) -> Blame {
  proved require faults.are_about(survey.structure)
  claim never panics
  claim result.fits(faults)

  var references = Map<Cell, Reference>()
  for cell, cause in faults.explained_references() {
    references[cell] = Reference { cause, is_to_garbage: not faults.all[cause].is_loss() }
  }

  var open_leaks = Map<Size, Deque<Size>>()
  for number, fault in faults.all {
    if fault.kind != :leaked or fault.cause is not none { continue }
    if fault.suspects.is_empty() and fault.guesses.is_empty() {
      open_leaks.get_or_insert(survey.structure.pool_of(fault.slot), Deque()).push_back(number)
    }
  }

  Blame {
    suspected: faults.likeliest_suspects(),
    references,
    lost_garbage: faults.lost_garbage,
    open_leaks,
    wrong_anyway,
    known: proof_only(faults.all.size),
    extent: proof_only(faults.extent),
  }
}

// Returns the trail through these links of a slot.
pub fn Blame.trail(self, slot: Size, fields: [Size]) -> Trail {
  claim never panics
  claim @covers(result)

  var trail = Trail.clear
  if @suspected.is_empty() and @references.is_empty() and @lost_garbage.is_empty() { return trail }
  for field in fields {
    cell = Cell { slot, field }
    if @suspected.get(cell) is some(fault) { trail = trail.join(:one(cell, fault)) }
    if @references.get(cell) is some(reference) { trail = trail.join(reference.trail()) }
    if @lost_garbage.get(cell) is some(fault) { trail = trail.join(:garbage(fault)) }
  }

  trail
}

fn Reference.trail(self) -> Trail {
  if @is_to_garbage { :garbage(@cause) } else { :gap(@cause) }
}

// Adds a fault, with what its trail says about its cause.
internal fn Blame.report(
  self,
  take fault: Fault,
  trail: Trail,
  edit faults: Faults,
) -> ignorable Size {
  proved require @fits(faults) and @covers(trail)
  proved require faults.extent.has_fault(fault) and (fault.cause else -1) < faults.all.size
  claim never panics
  claim faults.keep(old faults.all)
    and result == old faults.all.size
    and faults.all.size == result + 1
  claim faults.all[result].kind == fault.kind and faults.all[result].slot == fault.slot
  claim faults.all[result].field == fault.field

  is_own_fault = trail is :gap(_) and fault.subject is some(value) and @wrong_anyway.has(value)
  faults.add(if is_own_fault { fault } else { trail.explain(fault) })
}

// Returns the fault that a link is suspected for, or else the one that left it dangling.
pub fn Blame.of(self, cell: Cell) -> Size? {
  claim is_among(result, @known)

  if @suspected.is_empty() and @references.is_empty() { return none }
  @suspected.get(cell) else @references.get(cell)?.cause
}

// Suspects a cell that's short of some links of having lost as many open leaks, and returns the
// first of those. A single link is only short if it's empty.
internal fn Blame.take_leaks(
  edit self,
  survey: Survey,
  cell: Cell,
  count: Size,
  edit faults: Faults,
) -> Size? {
  proved require faults.are_about(survey.structure)
    and @fits(faults)
    and survey.structure.has_cell(cell)
  claim never panics
  claim faults.keep(old faults.all) and faults.all.size == old faults.all.size
  claim @known == old @known and is_among(result, @known)

  field = survey.structure.fields[cell.field]
  edit leaks = @open_leaks.get(field.pool) else return none
  if count == 0 or field.content is :links(:refers, _) { return none }
  if not field.is_list and not survey.structure.is_empty(cell) { return none }

  first = try leaks.first()
  for _ in 0..count { faults.add_suspects(leaks.pop_front() else break, [cell]) }
  _ = @suspected.get_or_insert(cell, first)
  first
}

pub fn earliest(fault: Size?, other: Size?) -> Size? {
  if fault is some(a) and other is some(b) { min(a, b) } else { fault else other }
}
