// Compares a report with the model in breaches.tests.
import inspector { Kind, Report }
import ./breaches { Model, Slot }
import ./worlds { World, pool_name }

// Returns what the package and the model disagree on, which should be nothing.
pub fn disagreements(world: World, report: Report) -> List<Text> {
  model = Model(world)
  breaches = model.breaches()
  faults = report.findings.flat_map(finding => [finding.cause] + finding.consequences)
  var found = List<Text>()
  if report.is_sound() != breaches.is_empty() { found.push("is_sound is {report.is_sound()}") }
  for array in 1..world.arrays.size {
    classes = List.filled_by(world.arrays[array].size, index => model.class(Slot { array, index }))
    if report.classes(pool_name(array)) != classes { found.push("classes should be {classes}") }
  }

  // One broken rule mustn't hide another, so each kind of fault is compared by itself.
  for kind in Kind.all {
    expected = breaches
      .filter(breach => breach.kind == kind)
      .map(breach => (pool_name(breach.slot.array), breach.slot.index))
    reported = faults
      .filter(fault => model_kind(fault.kind) == kind)
      .map(fault => (fault.slot.pool, fault.slot.index else 0))
    is_same = match comparison(kind) {
      :each_fault => reported.sorted() == expected.sorted()
      :each_slot => Set.of(reported) == Set.of(expected)
      :any_slot => reported.is_empty() == expected.is_empty()
      :no_false_alarm => reported.is_empty() or not expected.is_empty()
    }

    if not is_same {
      found.push("{kind.name} is reported at {reported}, and not {expected}")
    }
  }

  found
}

// The model has one rule of ownership, where a report tells two ways of breaking it apart.
fn model_kind(kind: Kind) -> Kind {
  if kind == :cycle { :second_owner } else { kind }
}

type Comparison =
  | each_fault
  | each_slot       // A rule that's declared twice may be reported once or twice.
  | any_slot        // The rule is about several slots, and the report may name any of them.
  | no_false_alarm  // A ring that stops short is reported as a missing or a bad link.

fn comparison(kind: Kind) -> Comparison {
  match kind {
    :reachable_and_free | :leaked | :not_marked_free | :not_listed_free => :each_fault
    :out_of_range | :stale_handle | :dangling_link => :each_fault
    :missing_link | :paths_differ | :wrong_count | :wrong_ref_count | :wrong_tail => :each_slot
    :cycle | :second_owner | :freed_twice | :wrong_back_link => :any_slot
    :wrong_total | :out_of_order => :any_slot
    :broken_ring => :no_false_alarm
  }
}
