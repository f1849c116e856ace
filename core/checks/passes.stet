// Runs the checks of links in one pass, and those of values in another. A fault can only be a
// consequence of an earlier one, so each goes from the deepest kind of damage to the shallowest.
import ../blame { Blame }
import ../faults { Faults }
import ../structure { Cell }
import ../survey { Survey }
import ./b_trees
import ./back_links
import ./caches { check_caches }
import ./free_slots
import ./links
import ./ordering
import ./ownership
import ./paths
import ./rules { Rules }
import ./tails
import ./trees { check_cycles }
import ./truths { totals_are_reported }

// Leaves out the references to garbage that are in the `stranded` cells. The search for what lost
// a slot reports those, under the bad links that explain them.
pub fn check_links(survey: Survey, rules: Rules, stranded: Map<Cell, Cell>) -> Faults {
  require rules.fit(survey.structure)
  claim never panics
  claim result.are_about(survey.structure)

  mismarked = free_slots.mismarked_slots(survey, rules.counts)
  var faults = Faults(survey.structure)
  free_slots.check_contested(survey, edit faults)
  links.check_targets(survey, edit faults)
  links.check_references(survey, Set.of(mismarked), stranded, edit faults)
  for field in rules.required { links.check_required(survey, field, edit faults) }
  for balance in rules.balances {
    if balance is :b_tree(rule) { b_trees.check_holes(survey, rule, edit faults) }
  }

  ownership.check_exclusive(survey, :owns, rules.rings, edit faults)
  ownership.check_exclusive(survey, :frees, rules.rings, edit faults)
  for field in rules.rings { ownership.check_ring(survey, field, edit faults) }
  free_slots.check_marks(survey, edit faults)
  free_slots.check_mismarked(survey, mismarked, edit faults)
  for rule in rules.answers { back_links.check_answer(survey, rule, edit faults) }
  back_links.check_agreements(survey, rules.agreements, edit faults)
  for rule in rules.meetings { paths.check_meeting(survey, rule, edit faults) }
  check_cycles(survey, rules.balances, rules.rings, edit faults)
  faults
}

// Checks the records, and then the order of keys. `wrong_anyway` has the records that would be
// wrong even if no slot were lost.
pub fn check_values(
  survey: Survey,
  rules: Rules,
  take wrong_anyway: Set<Cell>,
  edit faults: Faults,
) {
  require rules.fit(survey.structure), faults.are_about(survey.structure)
  claim never panics
  claim totals_are_reported(rules.caches(), survey, faults)

  blame = Blame(survey, faults, wrong_anyway)
  check_records(survey, rules, blame, edit faults)
  for rule in rules.orderings {
    ordering.check_order(survey, rule, rules.rings, blame, edit faults)
  }
}

// A record is a tail, a count or a total.
fn check_records(survey: Survey, rules: Rules, blame: Blame, edit faults: Faults) {
  proved require rules.fit(survey.structure) and faults.are_about(survey.structure)
  proved require blame.fits(faults)
  claim never panics
  claim faults.keep(old faults.all)
  claim totals_are_reported(rules.caches(), survey, faults)

  for rule in rules.tails {
    tails.check_tail(survey, rule, rules.rings, blame, edit faults)
  }

  check_caches(survey, rules.caches(), blame, edit faults)
}

// Returns the records that are wrong, other than those that only follow from another.
pub fn wrong_records(survey: Survey, rules: Rules) -> Set<Cell> {
  require rules.fit(survey.structure)
  claim never panics

  var faults = Faults(survey.structure)
  check_records(survey, rules, Blame(survey, faults), edit faults)
  Set.of(faults.all.filter_map(fault => if fault.cause is none { fault.subject } else { none }))
}
