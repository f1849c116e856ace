// Checks that a tree is balanced by height, as an AVL tree is. It goes by the links alone, and
// reads no cached height.
import ../blame { Blame, earliest, report }
import ../faults { Fault, Faults }
import ../structure { Cell, Structure }
import ../survey { Survey }

pub data HeightBalance { left: Size, right: Size, factor: Size? }

pub fn HeightBalance.fits(self, structure: Structure) -> Bool {
  structure.leads_to(@left, @left)
    and structure.leads_to(@right, @left)
    and if @factor is some(factor) {
      structure.has_amounts(factor) and structure.are_in_one_pool(factor, @left)
    } else {
      true
    }
}

// What's known to be wrong in a subtree. Each part is the number of a fault.
data Damage {
  link: Size? = none,  // The first that any of its links is suspected for.
  imbalance: Size? = none,
  factor: Size? = none,  // That of its top slot's own factor.
}

pub fn check_heights(survey: Survey, rule: HeightBalance, edit blame: Blame, edit faults: Faults) {
  structure = survey.structure
  fields: [Size] = [rule.left, rule.right]
  order = survey.children_first(survey.graph_of(fields), fields, rule.left)
  heights = measure(survey, rule, order)
  var damages = List.filled(heights.size, Damage {})
  for slot in order {
    (left, right) = (Cell { slot, field: rule.left }, Cell { slot, field: rule.right })
    left_height = height_under(survey, left, heights) else continue
    right_height = height_under(survey, right, heights) else continue
    (short, tall) = if left_height < right_height { (left, right) } else { (right, left) }
    in_short = damage_under(survey, short, damages, blame)
    in_tall = damage_under(survey, tall, damages, blame)
    var damage = Damage {
      link: earliest(in_short.link, in_tall.link),
      imbalance: in_tall.imbalance else in_short.imbalance,
    }

    lean = right_height - left_height
    if lean.abs() > 1 {
      first = "{structure.fields[rule.left].name} has height {left_height}"
      second = "{structure.fields[rule.right].name} has height {right_height}"
      message = "{structure.name(slot)} is out of balance: its {first}, and its {second}"
      fault = Fault { kind: :out_of_balance, slot, message, suspects: [left, right] }
      if in_tall.imbalance is none {
        damage.link = damage.link else blame.take_leaks(survey, short, 1, edit faults)
      }

      damage.imbalance = report(fault, damage.link else in_tall.imbalance, edit faults)
    }

    if rule.factor is some(field) and structure.number(Cell { slot, field }) != lean {
      cell = Cell { slot, field }
      message = "{structure.place(cell)} is {structure.number(cell)}, but should be {lean}"
      imbalance = if lean.abs() > 1 { damage.imbalance } else { none }
      source = imbalance else in_tall.factor else in_short.factor
      if source is none {
        missing = if structure.number(cell) < lean { left } else { right }
        damage.link = damage.link else blame.take_leaks(survey, missing, 1, edit faults)
      }

      fault = Fault { kind: :wrong_factor, slot, message, suspects: [cell] }
      damage.factor = report(fault, damage.link else source, edit faults)
    }

    damages[slot] = damage
  }
}

// Returns the number of slots on the longest way down from each of `order`, unless it leads to a
// cycle.
fn measure(survey: Survey, rule: HeightBalance, order: [Size]) -> List<Size?> {
  var heights = List<Size?>.filled(survey.structure.links.size, none)
  for slot in order {
    left = height_under(survey, Cell { slot, field: rule.left }, heights) else continue
    right = height_under(survey, Cell { slot, field: rule.right }, heights) else continue
    heights[slot] = max(left, right) + 1
  }

  heights
}

fn height_under(survey: Survey, link: Cell, heights: [Size?]) -> Size? {
  if survey.child(link) is some(child) { heights[child] } else { 0 }
}

fn damage_under(survey: Survey, link: Cell, damages: [Damage], blame: Blame) -> Damage {
  below = if survey.child(link) is some(child) { damages[child] } else { Damage {} }
  Damage { ..below, link: earliest(blame.of(link), below.link) }
}
