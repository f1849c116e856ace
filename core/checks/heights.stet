// Checks that a tree is balanced by height, as an AVL tree is. It goes by the links alone, and
// reads no cached height.
import ../blame { Blame, earliest, is_among, report }
import ../faults { Fault, Faults }
import ../structure { Cell, Structure }
import ../survey { Survey }

pub data HeightBalance { left: Size, right: Size, factor: Size? }

pub fn HeightBalance.fits(self, structure: Structure) -> Bool {
  structure.leads_to(@left, @left)
    and structure.leads_to(@right, @left)
    and if @factor is some(factor) {
      structure.has_amounts(factor) and structure.are_in_one_pool(factor, @left)
    } else {
      true
    }
}

// What's known to be wrong in a subtree. Each part is the number of a fault.
data Damage {
  link: Size? = none,  // The first that any of its links is suspected for.
  imbalance: Size? = none,
  factor: Size? = none,  // That of its top slot's own factor.
}

spec fn Damage.is_among(self, count: Int) -> Bool {
  is_among(@link, count) and is_among(@imbalance, count) and is_among(@factor, count)
}

// One of a slot's two links, and what's under it.
data Side { link: Cell, height: Size, damage: Damage }

spec fn Side.fits(self, structure: Structure, faults: Faults) -> Bool {
  structure.has_cell(@link) and @damage.is_among(faults.all.size)
}

internal fn check_heights(
  survey: Survey,
  rule: HeightBalance,
  edit blame: Blame,
  edit faults: Faults,
) {
  proved require faults.are_about(survey.structure) and blame.fits(faults)
  proved require rule.fits(survey.structure)
  claim never panics
  claim faults.keep(old faults.all) and blame.known == old blame.known

  fields: [Size] = [rule.left, rule.right]
  order = survey.children_first(survey.graph_of(fields), fields, rule.left)
  heights = measure(survey, rule, order)
  var damages = List.filled(heights.size, Damage {})
  for slot in order {
    invariant faults.keep(old faults.all) and blame.known == old blame.known
    invariant damages.size == heights.size
      and every damage in damages { damage.is_among(faults.all.size) }

    left = side(survey, Cell { slot, field: rule.left }, heights, damages, blame) else continue
    right = side(survey, Cell { slot, field: rule.right }, heights, damages, blame) else continue
    damages[slot] = check_slot(survey, rule, slot, left, right, edit blame, edit faults)
  }
}

fn check_slot(
  survey: Survey,
  rule: HeightBalance,
  slot: Size,
  left: Side,
  right: Side,
  edit blame: Blame,
  edit faults: Faults,
) -> Damage {
  proved require faults.are_about(survey.structure) and blame.fits(faults)
  proved require rule.fits(survey.structure) and survey.structure.has_field(slot, rule.left)
  proved require left.fits(survey.structure, faults) and right.fits(survey.structure, faults)
  claim never panics
  claim faults.keep(old faults.all) and blame.known == old blame.known
  claim result.is_among(faults.all.size)

  structure = survey.structure
  lean = right.height - left.height
  (short, tall) = if lean > 0 { (left, right) } else { (right, left) }
  var link = earliest(left.damage.link, right.damage.link)
  var imbalance: Size? = none
  var factor: Size? = none
  if lean.abs() > 1 {
    first = "{structure.fields[rule.left].name} has height {left.height}"
    second = "{structure.fields[rule.right].name} has height {right.height}"
    message = "{structure.name(slot)} is out of balance: its {first}, and its {second}"
    fault = Fault { kind: :out_of_balance, slot, message, suspects: [left.link, right.link] }
    if link is none and tall.damage.imbalance is none {
      link = blame.take_leaks(survey, short.link, 1, edit faults)
    }

    imbalance = report(fault, link else tall.damage.imbalance, edit faults)
  }

  if rule.factor is some(field) and structure.number(Cell { slot, field }) != lean {
    cell = Cell { slot, field }
    message = "{structure.place(cell)} is {structure.number(cell)}, but should be {lean}"
    fault = Fault { kind: :wrong_factor, slot, message, suspects: [cell] }
    source = imbalance else tall.damage.factor else short.damage.factor
    if link is none and source is none {
      missing = if structure.number(cell) < lean { left.link } else { right.link }
      link = blame.take_leaks(survey, missing, 1, edit faults)
    }

    factor = report(fault, link else source, edit faults)
  }

  Damage {
    link,
    imbalance: imbalance else tall.damage.imbalance else short.damage.imbalance,
    factor,
  }
}

// Returns the number of slots on the longest way down from each of `order`, unless it leads to a
// cycle.
fn measure(survey: Survey, rule: HeightBalance, order: [Size]) -> List<Size?> {
  proved require survey.structure.has_slots(order)
  claim never panics
  claim result.size == survey.structure.links.size

  var heights = List<Size?>.filled(survey.structure.links.size, none)
  for at, slot in order {
    invariant heights.size == survey.structure.links.size
      and every height in heights { (height else 0) <= at }

    left = height_under(survey, Cell { slot, field: rule.left }, heights) else continue
    right = height_under(survey, Cell { slot, field: rule.right }, heights) else continue
    heights[slot] = max(left, right) + 1
  }

  heights
}

fn height_under(survey: Survey, link: Cell, heights: [Size?]) -> Size? {
  if survey.child(link) is some(child) { heights[child] } else { 0 }
}

// Returns none if the link leads to a cycle.
fn side(survey: Survey, link: Cell, heights: [Size?], damages: [Damage], blame: Blame) -> Side? {
  below = if survey.child(link) is some(child) { damages[child] } else { Damage {} }
  damage = Damage { ..below, link: earliest(blame.of(link), below.link) }
  Side { link, height: try height_under(survey, link, heights), damage }
}
