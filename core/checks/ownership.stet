// Checks the links that want their targets to themselves, which are those that own and those that
// free, and checks rings.
import ../descent { children_first }
import ../edges { Edge, Edges }
import ../faults { Fault, Faults, Kind }
import ../structure { Cell, Role, Structure }
import ../survey { Survey }

// A link that has its target to itself. It's between two units, each a whole ring or a single slot.
data Hold { cell: Cell, target: Size, from_unit: Size, to_unit: Size }

spec fn Hold.fits(self, structure: Structure) -> Bool {
  structure.has_cell(@cell) and max(@target, max(@from_unit, @to_unit)) < structure.links.size
}

// No unit may be held twice, or hold itself at any distance.
internal fn check_exclusive(survey: Survey, role: Role, rings: [Size], edit faults: Faults) {
  proved require faults.are_about(survey.structure)
  proved require every field in rings { survey.structure.has_links(field) }
  claim never panics

  structure = survey.structure
  unit_of = units(survey, role, rings)
  holds = holds_of(survey, role, rings, unit_of)
  height = heights(unit_of.size, holds, survey.holders(role).order.map(slot => unit_of[slot]))
  var first_hold = List<Size?>.filled(unit_of.size, none), rivals = Map<Size, List<Hold>>()
  for number, hold in holds {
    invariant every first in first_hold { (first else -1) < holds.size }
    invariant every _, list in rivals { list.size >= 2 and list.all(each => each.fits(structure)) }

    if height[hold.to_unit] >= height[hold.from_unit] {
      faults.add(cycle(structure, role, hold))
    } else if first_hold[hold.to_unit] is some(first) {
      rivals.get_or_insert(hold.to_unit, [holds[first]]).push(hold)
    } else {
      first_hold[hold.to_unit] = number
    }
  }

  for _, unit_holds in rivals { faults.add(held_twice(structure, role, unit_holds)) }
}

// Returns each slot's unit, which is known by one of its slots.
fn units(survey: Survey, role: Role, rings: [Size]) -> List<Size> {
  proved require every field in rings { survey.structure.has_links(field) }
  claim never panics
  claim result.size == survey.structure.links.size and every unit in result { unit < result.size }

  own_rings = rings.filter(field => survey.structure.link_type(field).0 == role)
  if own_rings.is_empty() {
    return List.filled_by(survey.structure.links.size, slot => slot)
  }

  survey.graph_of(own_rings).cycles().start_of
}

fn holds_of(survey: Survey, role: Role, rings: [Size], unit_of: [Size]) -> List<Hold> {
  proved require unit_of.size == survey.structure.links.size
    and every unit in unit_of { unit < unit_of.size }
  claim never panics
  claim every hold in result { hold.fits(survey.structure) }

  var holds = List<Hold>()
  for slot in survey.holders(role).order {
    for link in survey.structure.links[slot] {
      if link.role != role or rings.has(link.field) { continue }
      cell = Cell { slot, field: link.field }
      holds.push(Hold {
        cell,
        target: link.to,
        from_unit: unit_of[slot],
        to_unit: unit_of[link.to],
      })
    }
  }

  holds
}

// Numbers the units so that every hold goes down, unless it closes a cycle.
fn heights(unit_count: Size, holds: [Hold], units: [Size]) -> List<Size> {
  proved require holds.all(hold => hold.from_unit < unit_count and hold.to_unit < unit_count)
  proved require units.all(unit => unit < unit_count)
  claim never panics
  claim result.size == unit_count

  edges = Edges.of(unit_count, holds.map(hold => Edge { from: hold.from_unit, to: hold.to_unit }))
  var height = List<Size>.filled(unit_count, 0)
  for position, unit in children_first(edges, units) { height[unit] = position }
  height
}

fn cycle(structure: Structure, role: Role, hold: Hold) -> Fault {
  kind: Kind = if role == :frees { :freed_twice } else { :cycle }
  link = "{structure.place(hold.cell)} leads back to {structure.name(hold.target)}"
  outcome = if role == :frees { "the free list loops" } else { "that slot owns itself" }
  Fault { kind, slot: hold.cell.slot, message: "{link}, so {outcome}", suspects: [hold.cell] }
}

// However many rivals there are, they make one fault, so that each of them gets one vote.
fn held_twice(structure: Structure, role: Role, rivals: [Hold]) -> Fault {
  kind: Kind = if role == :frees { :freed_twice } else { :second_owner }
  slot = rivals[1].target
  subject = if rivals[0].target == slot { "" } else { "the ring of " }
  verb = if role == :frees { "listed as free" } else { "owned" }
  suspects = rivals.map(hold => hold.cell)
  places = "{structure.place(suspects[0])} and again by {structure.place(suspects[1])}"
  message = "{subject}{structure.name(slot)} is {verb} by {places}{others(suspects)}"
  Fault { kind, slot, message, suspects }
}

// Counts the cells after the two that a message names.
fn others(cells: [Cell]) -> Text {
  if cells.size == 2 { "" } else { " (and {(cells.size - 2).with_noun("other", "others")})" }
}

// If every slot has a successor, which `required` checks, and no two have the same one, then each
// is on a ring.
internal fn check_ring(survey: Survey, field: Size, edit faults: Faults) {
  proved require faults.are_about(survey.structure) and survey.structure.has_links(field)
  claim never panics

  structure = survey.structure
  var previous = List<Size?>.filled(structure.links.size, none), rivals = Map<Size, List<Cell>>()
  for slot in survey.slots_with(field) {
    invariant every other in previous { (other else -1) < structure.links.size }
    invariant every next, cells in rivals {
      next < structure.links.size
        and cells.size >= 2
        and cells.all(cell => structure.has_cell(cell))
    }

    cell = Cell { slot, field }
    next = structure.target(cell) else continue
    if previous[next] is some(other) {
      rivals.get_or_insert(next, [Cell { slot: other, field }]).push(cell)
    } else {
      previous[next] = slot
    }
  }

  for slot, suspects in rivals {
    places = "{structure.place(suspects[0])} and {structure.place(suspects[1])}{others(suspects)}"
    message = "{places} lead to {structure.name(slot)}, but on a ring only one can"
    faults.add(Fault { kind: :broken_ring, slot, message, suspects })
  }
}
