// Chooses the first slot of each sorted ring. The link that leads there closes the ring, and goes
// from the latest key to the earliest.
import ../rings { Rings }
import ../structure { Cell }
import ../survey { Survey }
import ./orders { Ordering }

// The link that leads to a ring's first slot. If the ring is broken, it has the link where that is.
pub type Closing = whole | broken_at(Cell)

// Returns the closing link of each ring along these fields.
internal fn closing_links(survey: Survey, rule: Ordering, fields: [Size]) -> Map<Cell, Closing> {
  proved require survey.structure.has_numbers(rule.key)
  proved require every field in fields { survey.structure.leads_to(field, rule.key) }
  claim never panics

  var closings = Map<Cell, Closing>()
  for field in fields {
    rings = Rings(survey, field)
    for cell in ring_ends(survey, rule, field, rings) {
      end = rings.strand_end(cell.slot)
      closings[cell] = if end is some(slot) { :broken_at(Cell { slot, field }) } else { :whole }
    }
  }

  closings
}

// Returns the links that lead to the first slot of a ring or a strand, which is the one that's
// owned from outside. Failing that, the keys choose it in a pool that's all in use, and otherwise
// it's the nearest to a root.
fn ring_ends(survey: Survey, rule: Ordering, field: Size, rings: Rings) -> List<Cell> {
  proved require survey.structure.has_numbers(rule.key)
    and survey.structure.leads_to(field, rule.key)
  proved require rings.fit(survey.structure.links.size)
  claim never panics
  claim survey.structure.has_cells(result)

  ring_of = rings.part_of
  var firsts = List<Size?>.filled(ring_of.size, none)
  for slot in survey.census.in_use.order {
    for link in survey.structure.links[slot] {
      ring = ring_of[link.to]
      if link.role == :owns and ring != ring_of[slot] { firsts[ring] = firsts[ring] else link.to }
    }
  }

  restarts = restarts_of(survey, rule, field, ring_of)
  slots = survey.slots_with(field)
  for slot in slots {
    firsts[ring_of[slot]] = firsts[ring_of[slot]] else restarts.get(ring_of[slot])?.slot else slot
  }

  var ends = List<Cell>()
  for slot in slots {
    cell = Cell { slot, field }
    next = survey.structure.target(cell) else continue
    if firsts[ring_of[next]] == next { ends.push(cell) }
  }

  ends
}

// A slot of a ring whose key is out of order with the one before it. It's mendable if changing one
// of those two keys could put that right. The least of a ring's restarts is its likeliest first
// slot.
data Restart { is_mendable: Bool, slot: Size }

Restart is Ordered

// Returns the least restart of each ring or strand that has any, if its pool is all in use.
fn restarts_of(survey: Survey, rule: Ordering, field: Size, ring_of: [Size]) -> Map<Size, Restart> {
  proved require survey.structure.has_numbers(rule.key)
    and survey.structure.leads_to(field, rule.key)
  proved require ring_of.size == survey.structure.links.size and survey.structure.has_slots(ring_of)
  claim never panics

  structure = survey.structure
  var restarts = Map<Size, Restart>()
  if not structure.anchors.has(:unless_free) { return restarts }

  next_of = closed_up(survey, rule.key, field, ring_of)
  for before in survey.slots_with(rule.key) {
    if structure.anchors[before] != :unless_free { continue }
    last = next_of[before] else continue
    first = next_of[last] else continue
    after = next_of[first] else continue
    if rule.allows(survey, last, first) { continue }

    ring = ring_of[before]
    is_mendable = rule.allows(survey, before, first) or rule.allows(survey, last, after)
    restart = Restart { is_mendable, slot: first }
    restarts[ring] = min(restarts.get(ring) else restart, restart)
  }

  restarts
}

// Returns the slot that comes after each, if each strand led back to where it begins.
fn closed_up(survey: Survey, key: Size, field: Size, ring_of: [Size]) -> List<Size?> {
  proved require survey.structure.leads_to(field, key)
    and ring_of.size == survey.structure.links.size
  proved require survey.structure.has_slots(ring_of)
  claim never panics
  claim result.size == ring_of.size and every each in result {
    if each is some(next) { survey.structure.has_field(next, key) }
  }

  slots = survey.slots_with(key)
  var next_of = List<Size?>.filled(ring_of.size, none), is_led_to = List.filled(ring_of.size, false)
  for slot in slots {
    next = survey.child(Cell { slot, field }) else continue
    if ring_of[next] != ring_of[slot] { continue }
    next_of[slot] = next
    is_led_to[next] = true
  }

  for slot in slots {
    if not is_led_to[slot] { next_of[ring_of[slot]] = slot }
  }

  next_of
}
