// Checks the totals that each slot caches of its subtree, such as sizes and heights.
import ../blame { Blame }
import ../corrections { Correction, Corrections, are_among, are_blamed, corrected, worked_out_from }
import ../edges { is_above }
import ../faults { Fault, Faults }
import ../structure { Cell, Structure }
import ../sums { Sum, fits }
import ../survey { Survey }
import ./back_links { doubtful }

// How a total comes from a slot's own amount and its children's totals.
pub type Combine =
  | sum     // They're all added up.
  | height  // The slot's amount is added to the greatest of its children's totals, if it has any.
  | max     // It's the greatest of them all.
  | min     // It's the least of them all.

// Without a field for it, each slot's own amount is 1.
pub data Total { field: Size, children: List<Size>, combine: Combine, own: Size? }

pub fn Total.fits(self, structure: Structure) -> Bool {
  structure.has_amounts(@field)
    and @children.all(child => structure.leads_to(child, @field))
    and if @own is some(own) {
      structure.has_amounts(own) and structure.are_in_one_pool(own, @field)
    } else {
      true
    }
}

// An inherited error has the position of the child that it came from.
type Verdict = right | inherited(Size) | wrong

// The totals that the slots should have, and the own amounts that those come from, for claims to
// speak of. It only speaks for the slots that it gives a height. Those can be any that don't lead
// to a cycle, or to a total that overflows.
pub data Truth { totals: List<i128>, amounts: List<i128>, heights: List<Size?> }

pub spec fn Truth.knows(self, slot: Size) -> Bool { @heights.get(slot) is some(some(_)) }

pub spec fn Truth.total(self, slot: Size) -> Int { @totals.get(slot) else 0 }

pub spec fn Truth.amount(self, slot: Size) -> Int { @amounts.get(slot) else 0 }

// Whether each total comes from the slot's amount and the totals of its children, which are lower
// than it.
pub spec fn Total.has_truth(self, survey: Survey, truth: Truth) -> Bool {
  truth.heights.size == survey.structure.links.size and every slot in 0..truth.heights.size {
    if truth.knows(slot) {
      children = survey.children(slot, @children)
      (every child in children { is_above(slot, child, truth.heights) })
        and truth.total(slot)
          == exact(@combine, truth.amount(slot), children.map(child => truth.total(child)))
    }
  }
}

// Whether a slot is in use, and its cached total isn't the true one.
pub spec fn Total.is_wrong(self, survey: Survey, truth: Truth, slot: Size) -> Bool {
  survey.keeps_number(slot, @field)
    and truth.knows(slot)
    and @cached(survey, slot) != truth.total(slot)
}

// Whether a slot's cached total is just what those of its children give, with either its true
// amount or its cached one. If it's wrong even so, then that's only because one of those is wrong.
pub spec fn Total.follows_parts(self, survey: Survey, slot: Size, amount: Int) -> Bool {
  totals = survey.children(slot, @children).map(child => @cached(survey, child))
  @cached(survey, slot) == exact(@combine, amount, totals)
    or @cached(survey, slot) == exact(@combine, @cached_amount(survey, slot), totals)
}

spec fn Total.cached(self, survey: Survey, slot: Size) -> Int {
  survey.structure.number_at(slot, @field)
}

pub spec fn Total.cached_amount(self, survey: Survey, slot: Size) -> Int {
  if @own is some(own) { survey.structure.number_at(slot, own) } else { 1 }
}

// Whether the truth's amounts are the cached ones, with these corrections.
pub spec fn Total.goes_by(self, survey: Survey, truth: Truth, amounts: Corrections) -> Bool {
  every slot in 0..survey.structure.links.size {
    if truth.knows(slot) {
      truth.amount(slot) == corrected(amounts, slot, @cached_amount(survey, slot))
    }
  }
}

// Whether each wrong total is a fault, and has a known cause if it follows from its parts.
pub spec fn Total.is_reported(self, survey: Survey, truth: Truth, faults: Faults) -> Bool {
  every slot in 0..survey.structure.links.size {
    if @is_wrong(survey, truth, slot) {
      faults.have(:wrong_total, slot, @follows_parts(survey, slot, truth.amount(slot)))
    }
  }
}

// Whether the cached totals are the true ones, with these corrections.
pub spec fn Total.is_mended(self, survey: Survey, truth: Truth, totals: Corrections) -> Bool {
  every slot in 0..survey.structure.links.size {
    if truth.knows(slot) and survey.keeps_number(slot, @field) {
      corrected(totals, slot, @cached(survey, slot)) == truth.total(slot)
    }
  }
}

// Whether none of the faults from `first` on is about a slot whose total is right.
spec fn Total.are_all_wrong(
  self,
  survey: Survey,
  truth: Truth,
  faults: Faults,
  first: Size,
) -> Bool {
  every number in first..faults.all.size {
    slot = faults.all[number].slot
    not truth.knows(slot) or @cached(survey, slot) != truth.total(slot)
  }
}

// What a check has worked out so far. The two lists of the children's totals are only kept here so
// that they needn't be made again for each slot.
data Progress {
  first_slot: Size,
  // By index in the pool. A slot on a cycle has no true total, so a link that closes one finds the
  // cached total here.
  true_totals: List<i128>,
  corrections: Corrections = Map(),
  cached: List<i128> = [],
  actual: List<i128> = [],
}

spec fn Progress.total(self, slot: Size) -> Int { @true_totals.get(slot - @first_slot) else 0 }

// Whether each total that has been corrected has a fault.
spec fn Progress.fits(self, survey: Survey, rule: Total, faults: Faults) -> Bool {
  survey.structure.fields.get(rule.field) is some(field)
    and survey.structure.pools.get(field.pool) is some(pool)
    and @first_slot == pool.first
    and @true_totals.size == pool.size
    and are_among(@corrections, faults)
    and are_blamed(@corrections, rule.field, faults)
    and every slot in pool.first..pool.first + pool.size {
      @total(slot) == corrected(@corrections, slot, rule.cached(survey, slot))
    }
}

// Whether the slots that are done have their true totals, and the wrong ones have been reported.
spec fn Progress.agrees(
  self,
  survey: Survey,
  rule: Total,
  truth: Truth,
  done: [Size],
  faults: Faults,
) -> Bool {
  every slot in 0..survey.structure.links.size {
    if truth.knows(slot) and survey.structure.has_field(slot, rule.field) {
      if done.has(slot) {
        @total(slot) == truth.total(slot)
          and (rule.cached(survey, slot) == truth.total(slot)
            or faults.have(
              :wrong_total,
              slot,
              rule.follows_parts(survey, slot, truth.amount(slot)),
            ))
      } else {
        @total(slot) == rule.cached(survey, slot)
      }
    }
  }
}

// `amounts` corrects the slots' own amounts, where another rule has found those wrong.
internal fn check_total(
  survey: Survey,
  rule: Total,
  amounts: Corrections,
  blame: Blame,
  edit faults: Faults,
) -> Corrections {
  proved require faults.are_about(survey.structure) and blame.fits(faults)
  proved require rule.fits(survey.structure) and are_among(amounts, faults)
  proved require rule.own is not none or amounts.is_empty()
  claim never panics
  claim faults.keep(old faults.all) and are_among(result, faults)
  claim are_blamed(result, rule.field, faults)
  claim every truth: Truth {
    if rule.has_truth(survey, truth) and rule.goes_by(survey, truth, amounts) {
      rule.is_reported(survey, truth, faults) and rule.is_mended(survey, truth, result)
    }
  }

  // A right total is never reported.
  claim every truth: Truth {
    if rule.has_truth(survey, truth) and rule.goes_by(survey, truth, amounts) {
      rule.are_all_wrong(survey, truth, faults, old faults.all.size)
    }
  }

  structure = survey.structure
  var progress = Progress {
    first_slot: structure.pools[structure.fields[rule.field].pool].first,
    true_totals: copy structure.numbers(rule.field),
  }

  edges = survey.graph_of(rule.children)
  order = survey.children_first(edges, rule.children, rule.field)
  prove every truth: Truth {
    if rule.has_truth(survey, truth) { edges.descend(truth.heights) }
  }

  for at, slot in order {
    invariant every truth: Truth {
      if rule.has_truth(survey, truth) and rule.goes_by(survey, truth, amounts) {
        progress.agrees(survey, rule, truth, order[..at], faults)
      }
    }

    children = edges.successors(slot)

    // The children came earlier, so what was worked out for them is true.
    prove every truth: Truth {
      if rule.has_truth(survey, truth)
          and rule.goes_by(survey, truth, amounts)
          and truth.knows(slot) {
        children.map(child => progress.total(child)) == children.map(child => truth.total(child))
      }
    }

    check_slot(survey, rule, amounts.get(slot), blame, slot, children, edit progress, edit faults)
  }

  progress.corrections
}

fn check_slot(
  survey: Survey,
  rule: Total,
  amount: Correction?,
  blame: Blame,
  slot: Size,
  children: [Size],
  edit progress: Progress,
  edit faults: Faults,
) {
  proved require faults.are_about(survey.structure) and blame.fits(faults)
  proved require rule.fits(survey.structure) and progress.fits(survey, rule, faults)
  proved require survey.structure.has_field(slot, rule.field)
    and children == survey.children(slot, rule.children)
  proved require every child in children { survey.structure.has_field(child, rule.field) }
  proved require (amount?.fault else -1) < faults.all.size
  proved require rule.own is not none or amount is none

  spec own_amount = amount?.value else rule.cached_amount(survey, slot)
  spec should_be =
    exact(rule.combine, own_amount, children.map(child => (old progress).total(child)))
  spec is_wrong = rule.cached(survey, slot) != should_be
  claim never panics
  claim faults.keep(old faults.all) and progress.fits(survey, rule, faults)
  claim faults.all.size == old faults.all.size + Int(is_wrong)
  claim if is_wrong { faults.all[faults.all.size - 1].slot == slot }
  claim if is_wrong {
    faults.have(:wrong_total, slot, rule.follows_parts(survey, slot, own_amount))
  }

  claim every other: Size {
    progress.total(other)
      == if other != slot or not is_wrong {
        (old progress).total(other)
      } else if fits(should_be) {
        should_be
      } else {
        rule.cached(survey, slot)
      }
  }

  structure = survey.structure
  progress.cached.clear()
  progress.actual.clear()
  for at, child in children {
    invariant progress.cached.size == at and progress.actual.size == at
    invariant every i in 0..at {
      progress.cached[i] == rule.cached(survey, children[i])
        and progress.actual[i] == (old progress).total(children[i])
    }

    progress.cached.push(structure.number(Cell { slot: child, field: rule.field }))
    progress.actual.push(progress.true_totals[child - progress.first_slot])
  }

  prove progress.cached == children.map(child => rule.cached(survey, child))
  prove progress.actual == children.map(child => (old progress).total(child))
  cell = Cell { slot, field: rule.field }
  stored = structure.number(cell)
  cached_own = if rule.own is some(field) { structure.number(Cell { slot, field }) } else { 1 }
  own = amount?.value else cached_own
  verdict = judge(rule.combine, stored, own, progress.cached, progress.actual)
  if verdict == :right { return }

  expected = combined(rule.combine, own, progress.actual)
  value = expected else stored
  progress.true_totals[slot - progress.first_slot] = value
  message = "{structure.place(cell)} is {stored}, but {correction(expected)}"
  var fault = Fault {
    kind: :wrong_total,
    slot,
    message,
    subject: cell,
    field: proof_only(rule.field),
  }

  number = if verdict is :inherited(position) {
    child = children[position]
    fault.message.add(worked_out_from(Cell { slot: child, field: rule.field }, structure))
    fault.cause =
      progress.corrections.get(child)?.fault else panic("a wrong child has been reported")
    faults.add(fault)
  } else if amount is some(source)
      and rule.own is some(field)
      and combined(rule.combine, cached_own, progress.cached) == stored {
    fault.message.add(worked_out_from(Cell { slot, field }, structure))
    fault.cause = source.fault
    faults.add(fault)
  } else {
    fault.suspects = [cell]
    if amount is none and rule.own is some(field) { fault.suspects.push(Cell { slot, field }) }
    if expected is some(total) and (stored > total) != (rule.combine == :min) {
      fault.loose_ends =
        doubtful(rule.children.map(field => Cell { slot, field }), structure, faults)
    }

    blame.report(fault, blame.trail(slot, rule.children), edit faults)
  }

  progress.corrections[slot] = Correction { value, fault: number }
}

pub fn correction(expected: i128?) -> Text {
  if expected is some(total) {
    "should be {total}"
  } else {
    "the true total doesn't fit in 128 bits"
  }
}

// `cached` has the totals that the children store, and `actual` those that they should.
fn judge(combine: Combine, stored: i128, own: i128, cached: [i128], actual: [i128]) -> Verdict {
  require cached.size == actual.size
  claim never panics

  spec is_wrong = stored != exact(combine, own, actual)
  claim (result is not :right) == is_wrong

  // A total that's wrong only because a child's is wrong is blamed on a child, and no other is.
  claim (result is :inherited(_)) == (is_wrong and stored == exact(combine, own, cached))
  claim if result is :inherited(at) { at < cached.size and cached[at] != actual[at] }

  if combined(combine, own, actual) == stored { return :right }
  if combined(combine, own, cached) != stored { return :wrong }

  // Of several wrong children, only the most extreme one can have changed a greatest or least
  // value.
  var culprit: Size? = none
  for at in 0..cached.size {
    invariant culprit is not none or cached[..at] == actual[..at]

    if cached[at] == actual[at] { continue }
    is_more_extreme = if culprit is some(best) {
      match combine {
        :sum => false
        :height | :max => max(cached[at], actual[at]) > max(cached[best], actual[best])
        :min => min(cached[at], actual[at]) < min(cached[best], actual[best])
      }
    } else {
      true
    }

    if is_more_extreme { culprit = at }
  }

  :inherited(culprit else panic("the children's totals differ somewhere"))
}

// Returns none if the total doesn't fit.
fn combined(combine: Combine, own: i128, children: [i128]) -> i128? {
  claim never panics
  claim if result is some(total) { total == exact(combine, own, children) }
  claim (result is not none) == fits(exact(combine, own, children))

  match combine {
    :sum => {
      var total = Sum.of(own)
      for at, child in children {
        invariant total.value() == own + children[..at].sum()
        invariant total.value().abs() <= (at + 1) * (1 << 127)

        total = try total.plus(Sum.of(child))
      }

      total.to_i128()
    }
    :height => own.checked_add(children.max() else 0)
    :max => max(own, children.max() else own)
    :min => min(own, children.min() else own)
  }
}

spec fn exact(combine: Combine, own: Int, children: [Int]) -> Int {
  if children.size == 0 { return own }
  match combine {
    :sum => own + children.sum()
    :height => own + greatest(children)
    :max => max(own, greatest(children))
    :min => min(own, least(children))
  }
}

spec fn greatest(numbers: [Int]) -> Int {
  claim numbers.size == 0 or any number in numbers { number == result }
  claim every number in numbers { number <= result }

  if numbers.size == 0 { return 0 }
  if numbers.size == 1 {
    numbers[0]
  } else {
    max(greatest(numbers[..numbers.size - 1]), numbers[numbers.size - 1])
  }
}

spec fn least(numbers: [Int]) -> Int {
  claim numbers.size == 0 or any number in numbers { number == result }
  claim every number in numbers { number >= result }

  if numbers.size == 0 { return 0 }
  if numbers.size == 1 {
    numbers[0]
  } else {
    min(least(numbers[..numbers.size - 1]), numbers[numbers.size - 1])
  }
}
