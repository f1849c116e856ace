// Words for the claim on totals. They say what the true totals are, where the amounts that one rule
// adds up may be what another checks.
import ../edges { is_above }
import ../faults { Fault, Faults }
import ../structure { Cell }
import ../survey { Survey }
import ./caches { Cache }
import ./totals { Total, Truth }

// Rules go by their positions among the caches.
pub data Truths {
  of_rules: List<Truth>,
  // A rule can have a height unless its amounts come from rules that feed each other in a circle.
  heights: List<Size?>,
  // The numbers that aren't to be taken as they're cached.
  doubted: Set<Cell>,
}

pub spec fn Truths.of(self, rule: Size) -> Truth {
  @of_rules.get(rule) else Truth { totals: [], amounts: [], heights: [] }
}

// Whether each number that these faults find wrong is doubted.
pub spec fn Truths.allow(self, faults: [Fault]) -> Bool {
  every fault in faults {
    if fault.field is some(field) { @doubted.has(Cell { slot: fault.slot, field }) }
  }
}

// Whether each total's truth is worked out rightly, from amounts that are true.
pub spec fn Truths.hold(self, caches: [Cache], survey: Survey) -> Bool {
  are_above_sources(caches, @heights) and every at, cache in caches {
    if cache is :total(rule) {
      rule.has_truth(survey, @of(at)) and every slot in 0..survey.structure.links.size {
        if @of(at).knows(slot) { @has_true_amount(caches, survey, at, rule, slot) }
      }
    }
  }
}

// An amount that no rule checks, or that isn't doubted, is the cached one. One that a total or a
// ref count checks is that rule's true value, whatever is cached. Nothing is said of a wrong
// count's.
spec fn Truths.has_true_amount(
  self,
  caches: [Cache],
  survey: Survey,
  at: Size,
  rule: Total,
  slot: Size,
) -> Bool {
  amount = @of(at).amount(slot)
  is_cached = amount == rule.cached_amount(survey, slot)
  field = rule.own else return is_cached
  source = first_check(caches, field) else return is_cached
  if is_cached and not @doubted.has(Cell { slot, field }) { return true }

  @heights.get(at) is some(some(_))
    and survey.keeps_number(slot, field)
    and match caches.get(source) {
      some(:total(_)) => @of(source).knows(slot) and amount == @of(source).total(slot)
      some(:ref_count(counted)) => amount == counted.true_count(survey, slot)
      else => false
    }
}

pub spec fn are_above_sources(caches: [Cache], heights: [Size?]) -> Bool {
  heights.size == caches.size and every at, cache in caches {
    if source_of(cache, caches) is some(source) { is_above(at, source, heights) }
  }
}

// Returns the position of the rule that says what this one's amounts should be.
pub spec fn source_of(cache: Cache, caches: [Cache]) -> Size? {
  match cache {
    :total(rule) => first_check(caches, try rule.own)
    :count(rule) => first_check(caches, try rule.amount)
    :ref_count(_) => none
  }
}

spec fn first_check(caches: [Cache], field: Size) -> Size? {
  caches.find_where(cache => match cache {
    :total(rule) => rule.field == field
    :count(rule) => rule.field == field
    :ref_count(rule) => rule.field == field
  })
}

// Whether each total that's wrong by its amounts' true values is a fault.
pub spec fn totals_are_reported(caches: [Cache], survey: Survey, faults: Faults) -> Bool {
  every truths: Truths {
    if truths.hold(caches, survey) and truths.allow(faults.all) {
      every at, cache in caches {
        if cache is :total(rule) { rule.is_reported(survey, truths.of(at), faults) }
      }
    }
  }
}

// The claim can be used of any one total whose amounts are right, whatever the other rules are, and
// without knowing their true values.
pub proof fn right_amounts_are_enough(
  caches: [Cache],
  survey: Survey,
  faults: Faults,
  at: Size,
  rule: Total,
  truth: Truth,
  doubted: Set<Cell>,
) {
  require caches.size <= 1 << 48  // That's true of any list that code holds.
  require totals_are_reported(caches, survey, faults)
  require caches.get(at) == :total(rule) and rule.has_truth(survey, truth)
  require Truths { of_rules: [], heights: [], doubted }.allow(faults.all)
  require every slot in 0..survey.structure.links.size {
    if truth.knows(slot) {
      truth.amount(slot) == rule.cached_amount(survey, slot)
        and if rule.own is some(field) and first_check(caches, field) is not none {
          not doubted.has(Cell { slot, field })
        }
    }
  }

  claim rule.is_reported(survey, truth, faults)

  blank = Truth { totals: [], amounts: [], heights: truth.heights.map(_ => none) }
  truths = Truths {
    of_rules: range_list(0, caches.size).map(other => if other == at { truth } else { blank }),
    heights: caches.map(_ => none),
    doubted,
  }

  // The other rules' truths know no slots, so they hold whatever those rules are.
  prove every other in 0..caches.size {
    truths.of(other) == if other == at { truth } else { blank }
  }

  prove truths.hold(caches, survey) and truths.allow(faults.all)
}
