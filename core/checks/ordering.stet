// Checks the order of keys. sorted_lists.stet and search_trees.stet choose the pairs to compare,
// and this decides which keys to suspect.
import ../blame { Blame }
import ../faults { Fault, Faults }
import ../structure { Cell, Structure }
import ../survey { Survey }
import ./orders { Ordering, Pair }
import ./search_trees { neighbors_in_tree }
import ./sorted_lists { linked_pairs }

internal fn check_order(
  survey: Survey,
  rule: Ordering,
  rings: [Size],
  blame: Blame,
  edit faults: Faults,
) {
  proved require faults.are_about(survey.structure) and blame.fits(faults)
  proved require rule.fits(survey.structure)
  proved require every field in rings { survey.structure.has_links(field) }
  claim never panics
  claim terminates
  claim faults.keep(old faults.all)

  pairs = match rule.shape {
    :along(fields) => linked_pairs(survey, rule, fields, rings, blame)
    :search_tree(left, right) => neighbors_in_tree(survey, rule, left, right, blame)
  }

  report_pairs(survey, rule, pairs, blame, edit faults)
}

// Reports those of the pairs whose keys are out of order.
fn report_pairs(survey: Survey, rule: Ordering, pairs: [Pair], blame: Blame, edit faults: Faults) {
  proved require faults.are_about(survey.structure) and blame.fits(faults)
  proved require survey.structure.has_numbers(rule.key)
  proved require every pair in pairs { pair.fits(survey.structure, rule.key, blame) }
  claim never panics
  claim terminates
  claim faults.keep(old faults.all)

  structure = survey.structure
  wrong = pairs.filter(pair => not rule.allows(survey, pair.earlier, pair.later))
  prove every pair in wrong { pair.fits(structure, rule.key, blame) }
  if wrong.is_empty() { return }
  has_room = room_for_keys(survey, rule, pairs.filter(pair => pair.ring_break is none))
  suspected = if wrong.any(pair => pair.ring_break is not none) {
    faults.all_suspects()
  } else {
    Map()
  }

  for pair in wrong {
    fault = disorder(structure, rule, pair, has_room)
    if pair.ring_break is some(link) and suspected.get(link) is some(cause) {
      faults.add_under(fault, cause)
    } else {
      blame.report(fault, pair.trail, edit faults)
    }
  }
}

fn disorder(structure: Structure, rule: Ordering, pair: Pair, has_room: [Bool]) -> Fault {
  proved require structure.has_numbers(rule.key) and pair.has_keys(structure, rule.key)
  proved require has_room.size == structure.links.size
  claim never panics
  claim result.is_new_in(structure)

  earlier = Cell { slot: pair.earlier, field: rule.key }
  later = Cell { slot: pair.later, field: rule.key }
  found = "{structure.place(earlier)} is {structure.value(earlier)}"
  bound = "{rule.order.wording} {structure.place(later)}, which is {structure.value(later)}"
  mendable = [earlier, later].filter(cell => has_room[cell.slot])
  Fault {
    kind: :out_of_order,
    slot: pair.earlier,
    other_slot: pair.later,
    message: "{found}, but has to be {bound}",
    subject: mendable.first() else earlier,
    suspects: if mendable.is_empty() { [earlier, later] } else { mendable },
  }
}

// Says for each slot whether the keys on either side of it are in order. If they aren't, then
// changing its own key couldn't mend anything. A slot that's also free may hold any key.
fn room_for_keys(survey: Survey, rule: Ordering, pairs: [Pair]) -> List<Bool> {
  proved require survey.structure.has_numbers(rule.key)
  proved require every pair in pairs { pair.has_keys(survey.structure, rule.key) }

  claim never panics
  claim result.size == survey.structure.links.size

  var floors = List<i128?>.filled(survey.structure.links.size, none)
  for pair in pairs {
    key = rule.key_of(survey, pair.earlier)
    if rule.order.allows(floors[pair.later] else key, key) or floors[pair.later] is none {
      floors[pair.later] = key
    }
  }

  var has_room = List.filled(floors.size, true)
  for pair in pairs {
    floor = floors[pair.earlier] else continue
    if not rule.order.allows(floor, rule.key_of(survey, pair.later)) {
      has_room[pair.earlier] = survey.is_contested(pair.earlier)
    }
  }

  has_room
}
