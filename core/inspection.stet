// Finds a structure's faults, and the evidence of what's to blame for them.
//
// checks/ has the code that says whether each rule is kept, and losses/ has the search for what
// lost a slot. Afterward, grouping.stet counts the votes, and puts each fault under its likely
// cause.
import ./checks/passes { check_links }
import ./checks/rules { Rules }
import ./checks/trees { check_balances, imbalances_are_reported }
import ./checks/truths { totals_are_reported }
import ./faults { Faults }
import ./losses/search { trace_losses_and_check_values }
import ./survey { Survey }

pub fn find_faults(survey: Survey, rules: Rules) -> Faults {
  require rules.fit(survey.structure)
  claim never panics
  claim result.are_about(survey.structure)
  claim totals_are_reported(rules.caches(), survey, result)
  claim imbalances_are_reported(rules.balances, survey, result)

  var faults = check_links(survey, rules, stranded: Map())
  trace_losses_and_check_values(survey, rules, edit faults)
  check_balances(survey, rules.balances, edit faults)
  faults
}
