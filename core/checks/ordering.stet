// Checks the order of keys, in lists, heaps and search trees.
import ../edges { Edges }
import ../faults { Fault, Faults }
import ../rings { Rings }
import ../structure { Cell, Structure }
import ../survey { Survey }
import ../trail { Accused, Trail }

pub table Order  | wording: Str {
  increasing     | "less than"
  non_decreasing | "at most"
  decreasing     | "greater than"
  non_increasing | "at least"
}

pub fn Order.allows(self, earlier: i128, later: i128) -> Bool {
  match self {
    :increasing => earlier < later
    :non_decreasing => earlier <= later
    :decreasing => earlier > later
    :non_increasing => earlier >= later
  }
}

// Either each link leads to a later key, or the two fields are a search tree's left and right.
pub type Shape = along(List<Size>) | search_tree(Size, Size)

pub data Ordering { key: Size, order: Order, shape: Shape }

pub fn Ordering.fits(self, structure: Structure) -> Bool {
  structure.has_numbers(@key) and match @shape {
    :along(fields) => fields.all(field => structure.leads_to(field, @key))
    :search_tree(left, right) => structure.leads_to(left, @key) and structure.leads_to(right, @key)
  }
}

// Two slots whose keys have to be in order, and the suspect links between them.
data Pair {
  earlier: Size,
  later: Size,
  trail: Trail,
  cut: Cell? = none,  // If their link would close a ring that's broken, this is where.
}

spec fn Pair.has_keys(self, structure: Structure, key: Size) -> Bool {
  structure.has_field(@earlier, key) and structure.has_field(@later, key)
}

spec fn Pair.fits(self, structure: Structure, key: Size, accused: Accused) -> Bool {
  @has_keys(structure, key) and accused.cover(@trail)
}

internal fn check_order(
  survey: Survey,
  rule: Ordering,
  rings: [Size],
  accused: Accused,
  edit faults: Faults,
) {
  proved require faults.are_about(survey.structure) and accused.fits(faults)
  proved require rule.fits(survey.structure)
  proved require every field in rings { survey.structure.has_links(field) }
  claim never panics
  claim faults.keep(old faults.all)

  structure = survey.structure
  pairs = match rule.shape {
    :along(fields) => linked_pairs(survey, rule, fields, rings, accused)
    :search_tree(left, right) => neighbors_in_tree(survey, rule, left, right, accused)
  }

  prove every pair in pairs { pair.fits(structure, rule.key, accused) }
  wrong = pairs.filter(pair => not rule.allows(survey, pair.earlier, pair.later))
  prove every pair in wrong { pair.fits(structure, rule.key, accused) }
  if wrong.is_empty() { return }
  has_room = room_for_keys(survey, rule, pairs.filter(pair => pair.cut is none))
  suspected = if wrong.any(pair => pair.cut is not none) { faults.suspected() } else { Map() }
  for pair in wrong {
    earlier = Cell { slot: pair.earlier, field: rule.key }
    later = Cell { slot: pair.later, field: rule.key }
    found = "{structure.place(earlier)} is {structure.value(earlier)}"
    bound = "{rule.order.wording} {structure.place(later)}, which is {structure.value(later)}"
    mendable = [earlier, later].filter(cell => has_room[cell.slot])
    fault = Fault {
      kind: :out_of_order,
      slot: pair.earlier,
      other_slot: pair.later,
      message: "{found}, but has to be {bound}",
      suspects: if mendable.is_empty() { [earlier, later] } else { mendable },
    }

    if pair.cut is some(cut) and suspected.get(cut) is some(cause) {
      faults.add(Fault { ..fault, suspects: [], cause })
    } else {
      accused.report(fault, pair.trail, edit faults)
    }
  }
}

fn Ordering.allows(self, survey: Survey, earlier: Size, later: Size) -> Bool {
  proved require survey.structure.has_numbers(@key)
    and survey.structure.has_field(earlier, @key)
    and survey.structure.has_field(later, @key)
  claim never panics

  @order.allows(@key_of(survey, earlier), @key_of(survey, later))
}

fn Ordering.key_of(self, survey: Survey, slot: Size) -> i128 {
  proved require survey.structure.has_numbers(@key) and survey.structure.has_field(slot, @key)
  claim never panics

  survey.structure.number(Cell { slot, field: @key })
}

// Says for each slot whether the keys on either side of it are in order. If they aren't, then
// changing its own key couldn't mend anything. A slot that's also free may hold any key.
fn room_for_keys(survey: Survey, rule: Ordering, pairs: [Pair]) -> List<Bool> {
  proved require survey.structure.has_numbers(rule.key)
  proved require every pair in pairs { pair.has_keys(survey.structure, rule.key) }

  claim never panics
  claim result.size == survey.structure.links.size

  var floors = List<i128?>.filled(survey.structure.links.size, none)
  for pair in pairs {
    key = rule.key_of(survey, pair.earlier)
    if rule.order.allows(floors[pair.later] else key, key) or floors[pair.later] is none {
      floors[pair.later] = key
    }
  }

  var has_room = List.filled(floors.size, true)
  for pair in pairs {
    floor = floors[pair.earlier] else continue
    if not rule.order.allows(floor, rule.key_of(survey, pair.later)) {
      has_room[pair.earlier] = survey.is_contested(pair.earlier)
    }
  }

  has_room
}

// Returns the two ends of each link, apart from one that closes a whole ring.
fn linked_pairs(
  survey: Survey,
  rule: Ordering,
  fields: [Size],
  rings: [Size],
  accused: Accused,
) -> List<Pair> {
  proved require survey.structure.has_numbers(rule.key)
  proved require every field in fields { survey.structure.leads_to(field, rule.key) }
  claim never panics
  claim every pair in result { pair.fits(survey.structure, rule.key, accused) }

  var closing = Map<Cell, Cell?>(), pairs = List<Pair>()
  for field in fields {
    if not rings.has(field) { continue }
    parts = Rings(survey, field)
    for cell in ring_ends(survey, rule, field, parts) {
      closing[cell] = parts.strand_end(cell.slot).map(slot => Cell { slot, field })
    }
  }

  for slot in survey.children_first(survey.graph_of(fields), fields, rule.key) {
    for link in survey.structure.links[slot] {
      if not fields.has(link.field) or not survey.is_current(slot, link) { continue }
      var pair = Pair { earlier: slot, later: link.to, trail: accused.trail(slot, [link.field]) }
      if closing.get(Cell { slot, field: link.field }) is some(cut) {
        pair.cut = (cut else continue)
      }

      pairs.push(pair)
    }
  }

  pairs
}

// Returns the links that lead to the first slot of a ring or a strand, which is the one that's
// owned from outside. Failing that, the keys choose it in a pool that's all in use, and otherwise
// it's the nearest to a root.
fn ring_ends(survey: Survey, rule: Ordering, field: Size, rings: Rings) -> List<Cell> {
  proved require survey.structure.has_numbers(rule.key)
    and survey.structure.leads_to(field, rule.key)
  proved require rings.fit(survey.structure.links.size)
  claim never panics
  claim survey.structure.has_cells(result)

  ring_of = rings.part_of
  var firsts = List<Size?>.filled(ring_of.size, none)
  for slot in survey.census.in_use.order {
    for link in survey.structure.links[slot] {
      ring = ring_of[link.to]
      if link.role == :owns and ring != ring_of[slot] { firsts[ring] = firsts[ring] else link.to }
    }
  }

  restarts = restarts_of(survey, rule, field, ring_of)
  slots = survey.slots_with(field)
  for slot in slots {
    firsts[ring_of[slot]] = firsts[ring_of[slot]] else restarts.get(ring_of[slot])?.slot else slot
  }

  var ends = List<Cell>()
  for slot in slots {
    cell = Cell { slot, field }
    next = survey.structure.target(cell) else continue
    if firsts[ring_of[next]] == next { ends.push(cell) }
  }

  ends
}

// A slot of a ring whose key is out of order with the one before it. It's mendable if changing one
// of those two keys could put that right. The least of a ring's restarts is its likeliest first
// slot.
data Restart { is_mendable: Bool, slot: Size }

Restart is Ordered

// Returns the least restart of each ring or strand that has any, if its pool is all in use.
fn restarts_of(survey: Survey, rule: Ordering, field: Size, ring_of: [Size]) -> Map<Size, Restart> {
  proved require survey.structure.has_numbers(rule.key)
    and survey.structure.leads_to(field, rule.key)
  proved require ring_of.size == survey.structure.links.size and survey.structure.has_slots(ring_of)
  claim never panics

  structure = survey.structure
  var restarts = Map<Size, Restart>()
  if not structure.anchors.has(:unless_free) { return restarts }

  next_of = closed_up(survey, rule.key, field, ring_of)
  for before in survey.slots_with(rule.key) {
    if structure.anchors[before] != :unless_free { continue }
    last = next_of[before] else continue
    first = next_of[last] else continue
    after = next_of[first] else continue
    if rule.allows(survey, last, first) { continue }

    ring = ring_of[before]
    is_mendable = rule.allows(survey, before, first) or rule.allows(survey, last, after)
    restart = Restart { is_mendable, slot: first }
    restarts[ring] = min(restarts.get(ring) else restart, restart)
  }

  restarts
}

// Returns the slot that comes after each, if each strand led back to where it begins.
fn closed_up(survey: Survey, key: Size, field: Size, ring_of: [Size]) -> List<Size?> {
  proved require survey.structure.leads_to(field, key)
    and ring_of.size == survey.structure.links.size
  proved require survey.structure.has_slots(ring_of)
  claim never panics
  claim result.size == ring_of.size and every each in result {
    if each is some(next) { survey.structure.has_field(next, key) }
  }

  slots = survey.slots_with(key)
  var next_of = List<Size?>.filled(ring_of.size, none), is_led_to = List.filled(ring_of.size, false)
  for slot in slots {
    next = survey.child(Cell { slot, field }) else continue
    if ring_of[next] != ring_of[slot] { continue }
    next_of[slot] = next
    is_led_to[next] = true
  }

  for slot in slots {
    if not is_led_to[slot] { next_of[ring_of[slot]] = slot }
  }

  next_of
}

// The first or the last slot of a subtree, and the suspect links on the way down to it.
data Extreme { slot: Size, trail: Trail = :clear }

spec fn are_extremes(
  extremes: [Extreme],
  structure: Structure,
  key: Size,
  accused: Accused,
) -> Bool {
  extremes.size == structure.links.size and every slot in 0..extremes.size {
    accused.cover(extremes[slot].trail)
      and (extremes[slot].slot == slot or structure.has_field(extremes[slot].slot, key))
  }
}

// Returns the slots that are next to each other from left to right. Comparing only those makes one
// bad key one fault, where bounds that were passed down would fault all that's below it.
fn neighbors_in_tree(
  survey: Survey,
  rule: Ordering,
  left: Size,
  right: Size,
  accused: Accused,
) -> List<Pair> {
  proved require survey.structure.has_numbers(rule.key)
    and survey.structure.leads_to(left, rule.key)
    and survey.structure.leads_to(right, rule.key)
  claim never panics
  claim every pair in result { pair.fits(survey.structure, rule.key, accused) }

  var firsts = List.filled_by(survey.structure.links.size, slot => Extreme { slot })
  var lasts = copy firsts, pairs = List<Pair>()
  var is_done = List.filled(firsts.size, false), cycles: Trail? = none
  edges = survey.graph_of([left, right])
  for slot in survey.children_first(edges, [left, right], rule.key) {
    invariant are_extremes(firsts, survey.structure, rule.key, accused)
      and are_extremes(lasts, survey.structure, rule.key, accused)
    invariant every pair in pairs { pair.fits(survey.structure, rule.key, accused) }
    invariant accused.cover(cycles else :clear)

    for link in survey.structure.links[slot] {
      if (link.field != left and link.field != right) or not survey.is_current(slot, link) {
        continue
      }

      step = accused.trail(slot, [link.field])
      if not is_done[link.to] { cycles = step.join(cycles else :clear) }
      first = Extreme { slot: firsts[link.to].slot, trail: step.join(firsts[link.to].trail) }
      last = Extreme { slot: lasts[link.to].slot, trail: step.join(lasts[link.to].trail) }
      if link.field == left {
        pairs.push(Pair { earlier: last.slot, later: slot, trail: last.trail })
        firsts[slot] = first
      } else {
        pairs.push(Pair { earlier: slot, later: first.slot, trail: first.trail })
        lasts[slot] = last
      }
    }

    is_done[slot] = true
  }

  trail = cycles else return pairs
  if not pairs.all(pair => rule.allows(survey, pair.earlier, pair.later)) { return pairs }
  extremes_in_tree(survey, rule, left, right, edges, trail)
}

// Pairs each slot with the latest key under its left and the earliest under its right. This is for
// a tree with a cycle, where neighbors that have equal keys can hide a key that's on the wrong
// side.
fn extremes_in_tree(
  survey: Survey,
  rule: Ordering,
  left: Size,
  right: Size,
  edges: Edges,
  trail: Trail,
) -> List<Pair> {
  proved require survey.structure.has_numbers(rule.key)
    and survey.structure.leads_to(left, rule.key)
    and survey.structure.leads_to(right, rule.key)
  proved require edges.size == survey.structure.links.size
  claim never panics
  claim every pair in result {
    pair.has_keys(survey.structure, rule.key) and pair.trail == trail
  }

  slots = in_order(survey, rule)
  parents = edges.reversed()
  earliest = parents.territories(slots).start_of
  latest = parents.territories(slots.reversed()).start_of
  var pairs = List<Pair>()
  for slot in slots {
    invariant every pair in pairs {
      pair.has_keys(survey.structure, rule.key) and pair.trail == trail
    }

    for link in survey.structure.links[slot] {
      if not survey.is_current(slot, link) { continue }
      if link.field == left {
        pairs.push(Pair { earlier: latest[link.to], later: slot, trail })
      }

      if link.field == right {
        pairs.push(Pair { earlier: slot, later: earliest[link.to], trail })
      }
    }
  }

  pairs
}

// Returns the slots that have a key, from the earliest key to the latest.
fn in_order(survey: Survey, rule: Ordering) -> List<Size> {
  proved require survey.structure.has_numbers(rule.key)
  claim never panics
  claim every slot in result { survey.structure.has_field(slot, rule.key) }

  var keyed = survey.slots_with(rule.key).map(slot => (rule.key_of(survey, slot), slot))
  keyed.sort_with((a, b) => a.0 < b.0)
  if rule.order is :decreasing | :non_increasing { keyed.reverse() }
  keyed.map(each => each.1)
}
