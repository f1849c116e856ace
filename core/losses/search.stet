// The search for what lost a slot.
//
// A slot is *lost* if it's leaked, or is marked free and missing from its free list. That's easy to
// see, but the link that lost it may now look sound, as one that was cut does. So the search works
// from clues, and each step mostly takes up what the earlier ones couldn't explain. It begins once
// the links have been checked.
//
// 1. garbage.stet deals with arenas. What's lost there is no fault, so it only connects a bad link
//    with the links that now refer to garbage.
// 2. old_free_links.stet decides whose free links are leftovers, and so no clue. It goes by a trial
//    of steps 3 to 5 on a copy of the faults, in which no leaked slot's free link counts.
// 3. leaks.stet reports the leaks. It suspects the links that their own fields point to, or the
//    heads that lost_lists.stet recognizes. The check of free slots then adds the marked ones.
// 4. The values are checked. A *record* is a tail, a count or a total. If one shows that slots are
//    missing, its fault names the *loose ends* where they may have been lost. readings.stet first
//    tries the records with the lost slots put back, to tell which are wrong in any case.
// 5. pairing.stet pairs each loss that's still unexplained with a spare bad link or a loose end.
// 6. empty_heads.stet suspects the empty heads of the leaks that remain.
// 7. contests.stet weighs the two links that make a slot both reachable and free, since either may
//    have been meant for a leaked slot.
//
// The last two add guesses, which have no vote, and ask coverage.stet whether a rule clears a link.
// A leak that's left after them can still be taken by a rule of balance, through ../blame.stet.
import ../checks/free_slots { check_unlisted }
import ../checks/passes { check_values }
import ../checks/rules { Rules }
import ../checks/truths { totals_are_reported }
import ../faults { Faults }
import ../survey { Survey }
import ./contests { weigh_contests }
import ./coverage { Coverage }
import ./empty_heads { suspect_empty_heads }
import ./garbage { explain_garbage }
import ./leaks { check_leaks }
import ./old_free_links { judge_trial, needs_trial }
import ./pairing { pair_losses }
import ./readings { wrong_anyway }

// `faults` has those of the checks of links. The values are checked in here, since they come after
// the leaks that they follow from, and are evidence for the later steps.
pub fn trace_losses_and_check_values(survey: Survey, rules: Rules, edit faults: Faults) {
  require rules.fit(survey.structure), faults.are_about(survey.structure)
  claim never panics
  claim faults.are_about(survey.structure)
  claim totals_are_reported(rules.caches(), survey, faults)

  explain_garbage(survey, rules, edit faults)
  coverage = Coverage(survey, rules)
  is_from_use = lost_from_use(survey, rules, coverage, faults)
  report_and_pair(survey, rules, is_from_use, edit faults)
  suspect_empty_heads(survey, coverage, edit faults)
  weigh_contests(survey, rules.counts, rules.rings, coverage, edit faults)
}

// Says for each slot whether it's known to have been lost from use, and not from a free list.
fn lost_from_use(survey: Survey, rules: Rules, coverage: Coverage, faults: Faults) -> List<Bool> {
  require coverage.free_shortfalls.size == survey.structure.pools.size
  proved require rules.fit(survey.structure) and faults.are_about(survey.structure)
  claim never panics
  claim result.size == survey.structure.links.size

  size = survey.structure.links.size
  if not needs_trial(survey) { return List.filled(size, false) }

  counts = rules.counts.filter(rule => survey.structure.link_type(rule.entry).0 != :frees)
  var trial = copy faults
  report_and_pair(survey, Rules { ..rules, counts }, List.filled(size, true), edit trial)
  judge_trial(survey, rules.answers, coverage.free_shortfalls, trial)
}

// Takes steps 3 to 5.
fn report_and_pair(survey: Survey, rules: Rules, is_from_use: [Bool], edit faults: Faults) {
  require is_from_use.size == survey.structure.links.size
  proved require rules.fit(survey.structure) and faults.are_about(survey.structure)
  claim never panics
  claim totals_are_reported(rules.caches(), survey, faults)

  check_leaks(survey, rules, is_from_use, edit faults)
  check_unlisted(survey, edit faults)
  check_values(survey, rules, wrong_anyway(survey, rules, faults), edit faults)
  pair_losses(survey, edit faults)
}
