// Compares a report with the model in model.tests.
import graph { reachable }
import inspector { Kind, Report }
import ./model { Model, Slot }
import ./worlds { Rule, World, pool_name }

// Returns what the package and the model disagree on, which should be nothing.
pub fn disagreements(world: World, report: Report) -> List<Text> {
  model = Model(world)
  breaches = model.breaches()
  faults = report.findings.flat_map(finding => [finding.cause] + finding.consequences)
  var found = List<Text>()
  if report.is_sound() != breaches.is_empty() { found.push("is_sound is {report.is_sound()}") }
  for array in 1..world.arrays.size {
    classes = List.filled_by(world.arrays[array].size, index => model.class(Slot { array, index }))
    if report.classes(pool_name(array)) != classes { found.push("classes should be {classes}") }
  }

  // The model takes each amount as it's cached. That's right for the verdict, but a report goes by
  // what a wrong amount should be. So totals and counts are compared without the rules that read
  // one, and nested_totals.tests covers those.
  rules = rules_with_right_amounts(world, model)
  has_wrong_amounts = rules.size < world.rules.size
  if has_wrong_amounts {
    simpler = World { ..world, rules }
    found.append(disagreements(simpler, simpler.inspect()))
  }

  // The model follows every link to a B-tree's keys, where a report leaves out one that closes a
  // cycle. So the order of the other rules' keys is compared without such a tree.
  acyclic =
    world.rules.filter(rule => not (rule is :b_tree(_, link, _, _, _) and model.has_cycle(link)))
  has_cyclic_keys = acyclic.size < world.rules.size
  if has_cyclic_keys {
    simpler = World { ..world, rules: acyclic }
    found.append(disagreements(simpler, simpler.inspect()))
  }

  // One broken rule mustn't hide another, so each kind of fault is compared by itself.
  for kind in Kind.all {
    if has_wrong_amounts and kind is :wrong_total | :wrong_count { continue }
    expected = breaches
      .filter(breach => breach.kind == kind)
      .map(breach => (pool_name(breach.slot.array), breach.slot.index))
    reported = faults
      .filter(fault => model_kind(fault.kind) == kind)
      .map(fault => (fault.slot.pool, fault.slot.index else 0))
    how = if has_cyclic_keys and kind == :out_of_order { :no_false_alarm } else { comparison(kind) }
    is_same = match how {
      :each_fault => reported.sorted() == expected.sorted()
      :each_slot => Set.of(reported) == Set.of(expected)
      :any_slot => reported.is_empty() == expected.is_empty()
      :no_false_alarm => reported.is_empty() or not expected.is_empty()
    }

    if not is_same {
      found.push("{kind.name} is reported at {reported}, and not {expected}")
    }
  }

  found
}

// Leaves out the rules whose amounts break another rule, or come from amounts that do.
fn rules_with_right_amounts(world: World, model: Model) -> List<Rule> {
  broken = world.rules.filter(
    rule => cache_of(rule) is not none and not model.breaches_of(rule).is_empty()
  )
  wrong = reachable(broken.filter_map(cache_of), field => {
    world.rules.filter(rule => amount_of(rule) == field).filter_map(cache_of)
  })

  world.rules.filter(rule => not (amount_of(rule) is some(field) and wrong.has(field)))
}

fn cache_of(rule: Rule) -> Size? {
  if rule is :total(field, _, _, _) | :count(field, _, _, _, _) | :ref_count(field, _) {
    field
  } else {
    none
  }
}

fn amount_of(rule: Rule) -> Size? {
  if rule is :total(_, _, _, amount) | :count(_, _, _, amount, _) { amount } else { none }
}

// The model has one rule of ownership, where a report tells two ways of breaking it apart.
fn model_kind(kind: Kind) -> Kind {
  if kind == :cycle { :second_owner } else { kind }
}

type Comparison =
  | each_fault
  | each_slot       // A rule that's declared twice may be reported once or twice.
  | any_slot        // The rule is about several slots, and the report may name any of them.
  | no_false_alarm  // A ring that stops short is reported as a missing or a bad link.

fn comparison(kind: Kind) -> Comparison {
  match kind {
    :reachable_and_free | :leaked | :not_marked_free | :not_listed_free => :each_fault
    :out_of_range | :stale_handle | :dangling_link => :each_fault
    :missing_link | :paths_differ | :wrong_count | :wrong_ref_count | :wrong_tail => :each_slot
    :out_of_balance | :wrong_factor | :red_child | :red_root | :uneven_blacks => :each_slot
    :too_few_keys | :too_many_keys | :wrong_child_count | :uneven_leaves => :each_slot
    :missing_child => :each_slot
    :cycle | :second_owner | :freed_twice | :wrong_back_link => :any_slot
    :wrong_total | :out_of_order | :tree_cycle => :any_slot
    :broken_ring => :no_false_alarm
  }
}
