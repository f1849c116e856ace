// Finds the earlier fault that a tree's fault follows from, because it was measured through a
// suspected link.
//
// A Trail would only give that link a vote. A tree's faults suspect other links, which could
// outvote it, so they're put under its fault outright.
import ./faults { Fault, Faults }
import ./structure { Cell }
import ./survey { Survey }

// Faults are given by their numbers.
pub type Blame {
  suspected: Map<Cell, Size>,          // Each cell has its first fault.
  open_leaks: Map<Size, Deque<Size>>,  // Each pool has the leaks that nothing is suspected for.
  pub readonly known: ProofOnly<Size>,
}
  claim every _, number in @suspected { number < @known }
  claim every _, leaks in @open_leaks {
    every number in leaks { number < @known }
  }

pub spec fn Blame.fits(self, faults: Faults) -> Bool { @known <= faults.all.size }

// Whether a fault, if there is one, is among the first `count`.
pub spec fn is_among(fault: Size?, count: Int) -> Bool { (fault else -1) < count }

internal fn Blame.new(survey: Survey, faults: Faults) -> Blame {
  proved require faults.are_about(survey.structure)
  claim never panics
  claim result.fits(faults)

  var suspected = faults.likeliest_suspects()

  // A link that refers to a lost slot isn't accused, but it's just as little use for measuring.
  for cell, loss in faults.explained_references() { _ = suspected.get_or_insert(cell, loss) }

  var open_leaks = Map<Size, Deque<Size>>()
  for _, leak in faults.by_slot(:leaked) {
    fault = faults.all[leak]
    if fault.cause is none and fault.suspects.is_empty() and fault.guesses.is_empty() {
      open_leaks.get_or_insert(survey.structure.pool_of(fault.slot), Deque()).push_back(leak)
    }
  }

  Blame { suspected, open_leaks, known: proof_only(faults.all.size) }
}

// Returns the fault that a cell is suspected for.
pub fn Blame.of(self, cell: Cell) -> Size? {
  claim is_among(result, @known)

  if @suspected.is_empty() { none } else { @suspected.get(cell) }
}

// Suspects a cell that's short of some links of having lost as many open leaks, and returns the
// first of those. A single link is only short if it's empty.
internal fn Blame.take_leaks(
  edit self,
  survey: Survey,
  cell: Cell,
  count: Size,
  edit faults: Faults,
) -> Size? {
  proved require faults.are_about(survey.structure)
    and @fits(faults)
    and survey.structure.has_cell(cell)
  claim never panics
  claim faults.keep(old faults.all) and faults.all.size == old faults.all.size
  claim @known == old @known and is_among(result, @known)

  field = survey.structure.fields[cell.field]
  edit leaks = @open_leaks.get(field.pool) else return none
  if count == 0 or field.content is :links(:refers, _) { return none }
  if not field.is_list and not survey.structure.is_empty(cell) { return none }

  first = try leaks.first()
  for _ in 0..count { faults.add_suspects(leaks.pop_front() else break, [cell]) }
  _ = @suspected.get_or_insert(cell, first)
  first
}

pub fn earliest(fault: Size?, other: Size?) -> Size? {
  if fault is some(a) and other is some(b) { min(a, b) } else { fault else other }
}

// Adds a fault, and returns its number. One that has a cause needs no suspects.
internal fn report(take fault: Fault, cause: Size?, edit faults: Faults) -> ignorable Size {
  proved require faults.extent.has_fault(fault)
    and fault.cause is none
    and is_among(cause, faults.all.size)
  claim never panics
  claim faults.keep(old faults.all)
    and result == old faults.all.size
    and faults.all.size == result + 1
  claim faults.all[result].kind == fault.kind and faults.all[result].slot == fault.slot

  faults.add(if cause is none { fault } else { Fault { ..fault, suspects: [], cause } })
}
