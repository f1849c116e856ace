// Checks that a tree is balanced by height, as an AVL tree is. It goes by the links alone, and
// reads no cached height.
import ../blame { Blame, earliest, is_among }
import ../edges { is_above }
import ../faults { Fault, Faults }
import ../structure { Cell, Structure }
import ../survey { Survey }

pub data HeightBalance { left: Size, right: Size, factor: Size? }

pub fn HeightBalance.fits(self, structure: Structure) -> Bool {
  structure.leads_to(@left, @left)
    and structure.leads_to(@right, @left)
    and if @factor is some(factor) {
      structure.has_amounts(factor) and structure.are_in_one_pool(factor, @left)
    } else {
      true
    }
}

// What's known to be wrong in a subtree. Each part is the number of a fault.
data Damage {
  link: Size? = none,  // The first that any of its links is suspected for.
  imbalance: Size? = none,
  factor: Size? = none,  // That of its top slot's own factor.
}

spec fn Damage.is_among(self, count: Int) -> Bool {
  is_among(@link, count) and is_among(@imbalance, count) and is_among(@factor, count)
}

// One of a slot's two links, and what's under it.
data Side { link: Cell, height: Size, damage: Damage }

spec fn Side.fits(self, structure: Structure, faults: Faults) -> Bool {
  structure.has_cell(@link) and @damage.is_among(faults.all.size)
}

internal fn check_heights(
  survey: Survey,
  rule: HeightBalance,
  edit blame: Blame,
  edit faults: Faults,
) {
  proved require faults.are_about(survey.structure) and blame.fits(faults)
  proved require rule.fits(survey.structure)
  claim never panics
  claim faults.keep(old faults.all) and blame.known == old blame.known

  // A slot is reported just if its true heights are out of balance, whatever any number holds.
  claim rule.is_reported(survey, faults)
  claim every truth: List<Size?> {
    if rule.has_heights(survey, truth) {
      every number in old faults.all.size..faults.all.size {
        fault = faults.all[number]
        if fault.kind == :out_of_balance and is_known(fault.slot, truth) {
          rule.is_tilted(survey, fault.slot, truth)
        }
      }
    }
  }

  fields: [Size] = [rule.left, rule.right]
  edges = survey.graph_of(fields)
  order = survey.children_first(edges, fields, rule.left)
  prove every truth: List<Size?> {
    if rule.has_heights(survey, truth) { edges.descend(truth) }
  }

  prove every slot in order { rule.has_its_sides(survey, slot) } by {
    sides_are_children(survey, rule, slot)
  }

  prove every truth: List<Size?> {
    if rule.has_heights(survey, truth) { rule.is_children_first(survey, order, truth) }
  }

  heights = measure(survey, rule, order)
  prove every truth: List<Size?> {
    if rule.has_heights(survey, truth) {
      every slot in order {
        if is_known(slot, truth) {
          rule.is_tilted(survey, slot, heights) == rule.is_tilted(survey, slot, truth)
        }
      }
    }
  }

  var damages = List.filled(heights.size, Damage {})
  for at, slot in order {
    invariant every i in 0..at {
      if rule.is_tilted(survey, order[i], heights) { faults.have(:out_of_balance, order[i], false) }
    }

    invariant every number in old faults.all.size..faults.all.size {
      fault = faults.all[number]
      if fault.kind == :out_of_balance {
        order.has(fault.slot) and rule.is_tilted(survey, fault.slot, heights)
      }
    }

    invariant faults.keep(old faults.all) and blame.known == old blame.known
    invariant damages.size == heights.size
      and every damage in damages { damage.is_among(faults.all.size) }

    left = side(survey, Cell { slot, field: rule.left }, heights, damages, blame) else continue
    right = side(survey, Cell { slot, field: rule.right }, heights, damages, blame) else continue
    damages[slot] = check_slot(survey, rule, slot, left, right, edit blame, edit faults)
  }
}

fn check_slot(
  survey: Survey,
  rule: HeightBalance,
  slot: Size,
  left: Side,
  right: Side,
  edit blame: Blame,
  edit faults: Faults,
) -> Damage {
  proved require faults.are_about(survey.structure) and blame.fits(faults)
  proved require rule.fits(survey.structure) and survey.structure.has_field(slot, rule.left)
  proved require left.fits(survey.structure, faults) and right.fits(survey.structure, faults)
  claim never panics
  claim faults.keep(old faults.all) and blame.known == old blame.known
  claim result.is_among(faults.all.size)

  spec is_tilted = (right.height - left.height).abs() > 1
  claim if is_tilted { faults.have(:out_of_balance, slot, false) }
  claim every number in old faults.all.size..faults.all.size {
    faults.all[number].slot == slot and (is_tilted or faults.all[number].kind != :out_of_balance)
  }

  structure = survey.structure
  lean = right.height - left.height
  (short, tall) = if lean > 0 { (left, right) } else { (right, left) }
  var link = earliest(left.damage.link, right.damage.link)
  var imbalance: Size? = none
  var factor: Size? = none
  if lean.abs() > 1 {
    first = "{structure.fields[rule.left].name} has height {left.height}"
    second = "{structure.fields[rule.right].name} has height {right.height}"
    message = "{structure.name(slot)} is out of balance: its {first}, and its {second}"
    fault = Fault { kind: :out_of_balance, slot, message, suspects: [left.link, right.link] }
    if link is none and tall.damage.imbalance is none {
      link = blame.take_leaks(survey, short.link, 1, edit faults)
    }

    imbalance = faults.add_under(fault, link else tall.damage.imbalance)
  }

  if rule.factor is some(field) and structure.number(Cell { slot, field }) != lean {
    cell = Cell { slot, field }
    message = "{structure.place(cell)} is {structure.number(cell)}, but should be {lean}"
    fault = Fault { kind: :wrong_factor, slot, message, suspects: [cell] }
    source = imbalance else tall.damage.factor else short.damage.factor
    if link is none and source is none {
      missing = if structure.number(cell) < lean { left.link } else { right.link }
      link = blame.take_leaks(survey, missing, 1, edit faults)
    }

    factor = faults.add_under(fault, link else source)
  }

  Damage {
    link,
    imbalance: imbalance else tall.damage.imbalance else short.damage.imbalance,
    factor,
  }
}

// Returns the number of slots on the longest way down from each of `order`, unless it leads to a
// cycle.
fn measure(survey: Survey, rule: HeightBalance, order: [Size]) -> List<Size?> {
  proved require survey.structure.has_slots(order)
  claim never panics
  claim result.size == survey.structure.links.size
  claim every truth: List<Size?> {
    if rule.has_heights(survey, truth) and rule.is_children_first(survey, order, truth) {
      agree_on(order, result, truth)
    }
  }

  var heights = List<Size?>.filled(survey.structure.links.size, none)
  for at, slot in order {
    invariant heights.size == survey.structure.links.size
      and every height in heights { (height else 0) <= at }
    invariant every truth: List<Size?> {
      if rule.has_heights(survey, truth) and rule.is_children_first(survey, order, truth) {
        agree_on(order[..at], heights, truth)
      }
    }

    // The children came earlier, so their heights are the true ones.
    prove every truth: List<Size?> {
      if rule.has_heights(survey, truth)
          and rule.is_children_first(survey, order, truth)
          and is_known(slot, truth) {
        height_of(survey, slot, rule.left, heights) == height_of(survey, slot, rule.left, truth)
          and height_of(survey, slot, rule.right, heights)
            == height_of(survey, slot, rule.right, truth)
      }
    }

    left = height_under(survey, Cell { slot, field: rule.left }, heights) else continue
    right = height_under(survey, Cell { slot, field: rule.right }, heights) else continue
    heights[slot] = max(left, right) + 1
  }

  heights
}

fn height_under(survey: Survey, link: Cell, heights: [Size?]) -> Size? {
  proved require link.slot < heights.size and heights.size == survey.structure.links.size
  claim never panics
  claim result == height_of(survey, link.slot, link.field, heights)

  if survey.child(link) is some(child) { heights[child] } else { 0 }
}

// Returns none if the link leads to a cycle.
fn side(survey: Survey, link: Cell, heights: [Size?], damages: [Damage], blame: Blame) -> Side? {
  proved require link.slot < heights.size and heights.size == survey.structure.links.size

  below = if survey.child(link) is some(child) { damages[child] } else { Damage {} }
  damage = Damage { ..below, link: earliest(blame.of(link), below.link) }
  Side { link, height: try height_under(survey, link, heights), damage }
}

// ## Words for claims

// Whether each slot that has a height is 1 higher than its taller side. Such heights can be given
// to just the slots that lead to no cycle, and then they're the true ones.
pub spec fn HeightBalance.has_heights(self, survey: Survey, heights: [Size?]) -> Bool {
  heights.size == survey.structure.links.size and every slot in 0..heights.size {
    if heights[slot] is some(height) {
      (every child in survey.children(slot, [@left, @right]) { is_above(slot, child, heights) })
        and height_of(survey, slot, @left, heights) is some(left)
        and height_of(survey, slot, @right, heights) is some(right)
        and height == max(left, right) + 1
    }
  }
}

// Returns the height of one of a slot's sides.
spec fn height_of(survey: Survey, slot: Size, field: Size, heights: [Size?]) -> Size? {
  child = survey.children(slot, [field]).first() else return 0
  try heights.get(child)
}

spec fn is_known(slot: Size, heights: [Size?]) -> Bool { heights.get(slot) is some(some(_)) }

// Whether a slot's sides differ by more than 1.
spec fn HeightBalance.is_tilted(self, survey: Survey, slot: Size, heights: [Size?]) -> Bool {
  height_of(survey, slot, @left, heights) is some(left)
    and height_of(survey, slot, @right, heights) is some(right)
    and (left > right + 1 or right > left + 1)
}

// Whether a slot is in use, and has sides that differ by more than 1.
pub spec fn HeightBalance.is_broken_at(self, survey: Survey, slot: Size, heights: [Size?]) -> Bool {
  survey.keeps(slot, @left) and is_known(slot, heights) and @is_tilted(survey, slot, heights)
}

// Whether each slot that's out of balance by its true heights is a fault.
pub spec fn HeightBalance.is_reported(self, survey: Survey, faults: Faults) -> Bool {
  every truth: List<Size?> {
    if @has_heights(survey, truth) {
      every slot in 0..survey.structure.links.size {
        if @is_broken_at(survey, slot, truth) { faults.have(:out_of_balance, slot, false) }
      }
    }
  }
}

spec fn HeightBalance.is_children_first(
  self,
  survey: Survey,
  order: [Size],
  heights: [Size?],
) -> Bool {
  every at, slot in order {
    if is_known(slot, heights) {
      (if survey.children(slot, [@left]).first() is some(child) { order[..at].has(child) })
        and if survey.children(slot, [@right]).first() is some(child) { order[..at].has(child) }
    }
  }
}

spec fn agree_on(slots: [Size], heights: [Size?], truth: [Size?]) -> Bool {
  every slot in slots {
    if is_known(slot, truth) { heights.get(slot) == truth.get(slot) }
  }
}

spec fn HeightBalance.has_its_sides(self, survey: Survey, slot: Size) -> Bool {
  children = survey.children(slot, [@left, @right])
  (if survey.children(slot, [@left]).first() is some(child) { children.has(child) })
    and if survey.children(slot, [@right]).first() is some(child) { children.has(child) }
}

proof fn sides_are_children(survey: Survey, rule: HeightBalance, slot: Size) {
  claim rule.has_its_sides(survey, slot)
}
