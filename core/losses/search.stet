// The search for what lost a slot.
import ../checks/free_slots { check_unlisted }
import ../checks/passes { check_values }
import ../checks/rules { Rules }
import ../checks/truths { totals_are_reported }
import ../faults { Faults }
import ../survey { Survey }
import ./coverage { Records }
import ./cuts { explain_garbage }
import ./heads { suspect_empty_heads }
import ./leaks { check_leaks }
import ./leftovers
import ./pairing { pair_losses }
import ./readings { wrong_anyway }
import ./stale_links { suspect_stale_links }

// `faults` has those of the checks of links.
pub fn trace_losses_and_check_values(survey: Survey, rules: Rules, edit faults: Faults) {
  require rules.fit(survey.structure), faults.are_about(survey.structure)
  claim never panics
  claim faults.are_about(survey.structure)
  claim totals_are_reported(rules.caches(), survey, faults)

  explain_garbage(survey, rules, edit faults)
  records = Records(survey, rules)
  is_from_use = lost_from_use(survey, rules, records, faults)
  report_and_pair(survey, rules, is_from_use, edit faults)
  suspect_empty_heads(survey, records, edit faults)
  suspect_stale_links(survey, rules.counts, rules.rings, records, edit faults)
}

// Says for each slot whether it's known to have been lost from use, given the faults in links.
fn lost_from_use(survey: Survey, rules: Rules, records: Records, faults: Faults) -> List<Bool> {
  require records.free_shortfalls.size == survey.structure.pools.size
  proved require rules.fit(survey.structure) and faults.are_about(survey.structure)
  claim never panics
  claim result.size == survey.structure.links.size

  size = survey.structure.links.size
  if not leftovers.needs_trial(survey) { return List.filled(size, false) }

  counts = rules.counts.filter(rule => survey.structure.link_type(rule.entry).0 != :frees)
  var trial = copy faults
  report_and_pair(survey, Rules { ..rules, counts }, List.filled(size, true), edit trial)
  leftovers.lost_from_use(survey, rules.answers, records.free_shortfalls, trial)
}

fn report_and_pair(survey: Survey, rules: Rules, is_from_use: [Bool], edit faults: Faults) {
  require is_from_use.size == survey.structure.links.size
  proved require rules.fit(survey.structure) and faults.are_about(survey.structure)
  claim never panics
  claim totals_are_reported(rules.caches(), survey, faults)

  check_leaks(survey, rules, is_from_use, edit faults)
  check_unlisted(survey, edit faults)
  check_values(survey, rules, wrong_anyway(survey, rules, faults), edit faults)
  pair_losses(survey, edit faults)
}
