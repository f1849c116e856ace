// The rules that a user has declared, and the order in which they're checked.
import /checks/links
import ./faults { Faults }
import ./survey { Survey }

// Fields are given by their numbers.
pub data Rules { required: List<Size> = [] }

pub fn Rules.check(self, survey: Survey) -> Faults {
  var faults = Faults.new()
  links.check_targets(survey, edit faults)
  for field in @required { links.check_required(survey, field, edit faults) }
  faults
}
