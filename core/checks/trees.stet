// The rules that a balanced tree keeps.
import ../blame { Blame }
import ../faults { Faults }
import ../structure { Structure }
import ../survey { Survey }
import ./heights { HeightBalance, check_heights }

pub type Balance = by_height(HeightBalance)

pub fn Balance.fits(self, structure: Structure) -> Bool {
  match self {
    :by_height(rule) => rule.fits(structure)
  }
}

// This comes after every other check, so that it knows all of the links that those suspect.
pub fn check_balances(survey: Survey, balances: [Balance], edit faults: Faults) {
  if balances.is_empty() { return }
  blame = Blame(survey, faults)
  for balance in balances {
    match balance {
      :by_height(rule) => check_heights(survey, rule, blame, edit faults)
    }
  }
}
