// Checks the totals that each slot caches of its subtree, such as sizes and heights.
import ../core/faults { Fault, Faults }
import ../core/structure { Cell, Structure }
import ../core/sums { Sum, fits }
import ../core/survey { Survey }
import ../core/trail { Accused }
import ./back_links { doubtful }

// How a total comes from a slot's own amount and its children's totals.
pub type Combine =
  | sum     // They're all added up.
  | height  // The slot's amount is added to the greatest of its children's totals, if it has any.
  | max     // It's the greatest of them all.
  | min     // It's the least of them all.

// Without a field for it, each slot's own amount is 1.
pub data Total { field: Size, children: List<Size>, combine: Combine, own: Size? }

pub spec fn Total.fits(self, structure: Structure) -> Bool {
  structure.has_numbers(@field)
    and @children.all(child => structure.leads_to(child, @field))
    and if @own is some(own) {
      structure.has_numbers(own) and structure.are_in_one_pool(own, @field)
    }
}

// An inherited error has the position of the child that it came from.
type Verdict = right | inherited(Size) | wrong

pub fn check_total(survey: Survey, rule: Total, accused: Accused, edit faults: Faults) {
  proved require faults.are_about(survey.structure) and accused.fits(faults)
  proved require rule.fits(survey.structure)
  claim never panics
  claim faults.keep(old faults.all)

  structure = survey.structure

  // A slot on a cycle has no true total, so a link that closes one finds the cached total here.
  var true_totals = copy structure.numbers(rule.field)
  first_slot = structure.pools[structure.fields[rule.field].pool].first
  var fault_at = Map<Size, Size>(), cached = List<i128>(), actual = List<i128>()
  edges = survey.graph_of(rule.children)
  for slot in survey.children_first(edges, rule.children, rule.field) {
    invariant faults.keep(old faults.all)
    invariant every _, number in fault_at { number < faults.all.size }
    invariant every index, total in true_totals {
      total == structure.numbers(rule.field)[index] or fault_at.has(first_slot + index)
    }

    children = edges.successors(slot)
    cached.clear()
    actual.clear()
    for at, child in children {
      invariant cached.size == at and actual.size == at
      invariant every i in 0..at { cached[i] == actual[i] or fault_at.has(children[i]) }

      cached.push(structure.number(Cell { slot: child, field: rule.field }))
      actual.push(true_totals[child - first_slot])
    }

    cell = Cell { slot, field: rule.field }
    stored = structure.number(cell)
    own = if rule.own is some(field) { structure.number(Cell { slot, field }) } else { 1 }
    verdict = judge(rule.combine, stored, own, cached, actual)
    if verdict == :right { continue }

    expected = combined(rule.combine, own, actual)
    if expected is some(total) { true_totals[slot - first_slot] = total }
    message = "{structure.place(cell)} is {stored}, but {correction(expected)}"
    var fault = Fault { kind: :wrong_total, slot, message }
    if verdict is :inherited(position) {
      source = Cell { slot: children[position], field: rule.field }
      fault.message.add(", as it was worked out from {structure.place(source)}")
      fault.cause = fault_at.get(source.slot) else panic("a wrong child has been reported")
      fault_at[slot] = faults.add(fault)
    } else {
      fault.suspects = [cell]
      if rule.own is some(field) { fault.suspects.push(Cell { slot, field }) }
      if expected is some(total) and (stored > total) != (rule.combine == :min) {
        fault.loose_ends =
          doubtful(rule.children.map(field => Cell { slot, field }), structure, faults)
      }

      fault_at[slot] = accused.report(fault, accused.trail(slot, rule.children), edit faults)
    }
  }
}

pub fn correction(expected: i128?) -> Text {
  if expected is some(total) {
    "should be {total}"
  } else {
    "the true total doesn't fit in 128 bits"
  }
}

// `cached` has the totals that the children store, and `actual` those that they should.
fn judge(combine: Combine, stored: i128, own: i128, cached: [i128], actual: [i128]) -> Verdict {
  require cached.size == actual.size
  claim never panics

  spec is_wrong = stored != exact(combine, own, actual)
  claim (result is not :right) == is_wrong

  // A total that's wrong only because a child's is wrong is blamed on a child, and no other is.
  claim (result is :inherited(_)) == (is_wrong and stored == exact(combine, own, cached))
  claim if result is :inherited(at) { at < cached.size and cached[at] != actual[at] }

  if combined(combine, own, actual) == stored { return :right }
  if combined(combine, own, cached) != stored { return :wrong }

  // Of several wrong children, only the most extreme one can have changed a greatest or least
  // value.
  var culprit: Size? = none
  for at in 0..cached.size {
    invariant culprit is not none or cached[..at] == actual[..at]

    if cached[at] == actual[at] { continue }
    is_more_extreme = if culprit is some(best) {
      match combine {
        :sum => false
        :height | :max => max(cached[at], actual[at]) > max(cached[best], actual[best])
        :min => min(cached[at], actual[at]) < min(cached[best], actual[best])
      }
    } else {
      true
    }

    if is_more_extreme { culprit = at }
  }

  :inherited(culprit else panic("the children's totals differ somewhere"))
}

// Returns none if the total doesn't fit.
fn combined(combine: Combine, own: i128, children: [i128]) -> i128? {
  claim never panics
  claim if result is some(total) { total == exact(combine, own, children) }
  claim (result is not none) == fits(exact(combine, own, children))

  match combine {
    :sum => {
      var total = Sum.of(own)
      for at, child in children {
        invariant total.value() == own + children[..at].sum()
        invariant total.value().abs() <= (at + 1) * (1 << 127)

        total = try total.plus(Sum.of(child))
      }

      total.to_i128()
    }
    :height => own.checked_add(children.max() else 0)
    :max => max(own, children.max() else own)
    :min => min(own, children.min() else own)
  }
}

spec fn exact(combine: Combine, own: Int, children: [Int]) -> Int {
  if children.size == 0 { return own }
  match combine {
    :sum => own + children.sum()
    :height => own + greatest(children)
    :max => max(own, greatest(children))
    :min => min(own, least(children))
  }
}

spec fn greatest(numbers: [Int]) -> Int {
  claim numbers.size == 0 or any number in numbers { number == result }
  claim every number in numbers { number <= result }

  if numbers.size == 0 { return 0 }
  if numbers.size == 1 {
    numbers[0]
  } else {
    max(greatest(numbers[..numbers.size - 1]), numbers[numbers.size - 1])
  }
}

spec fn least(numbers: [Int]) -> Int {
  claim numbers.size == 0 or any number in numbers { number == result }
  claim every number in numbers { number >= result }

  if numbers.size == 0 { return 0 }
  if numbers.size == 1 {
    numbers[0]
  } else {
    min(least(numbers[..numbers.size - 1]), numbers[numbers.size - 1])
  }
}
