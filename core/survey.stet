// A structure together with its census, which is all that a check needs to know.
import ./census { Census, take_census }
import ./descent
import ./edges { Edges, divides_up }
import ./structure { Cell, Link, Role, Structure, header_slot }
import ./walk { Visit, Walk }

pub type Survey { pub readonly structure: Structure, pub readonly census: Census }
  claim @census.classes.size == @structure.links.size
  claim fits(@census.in_use, @structure) and fits(@census.free_list, @structure)

  // A link keeps each contested slot in use, and a link or a mark makes it free.
  claim every slot, class in @census.classes {
    if class == :reachable_and_free {
      has_via(@census.in_use, slot)
        and slot != header_slot
        and (has_via(@census.free_list, slot) or @structure.is_marked_free.get(slot) == true)
    }
  }

  claim every slot in @census.free_list.order {
    slot == header_slot or has_via(@census.free_list, slot)
  }

spec fn fits(walk: Walk, structure: Structure) -> Bool {
  walk.visits.size == structure.links.size
    and (every slot in walk.order { slot < walk.visits.size and walk.visits[slot] is not none })
    and (every slot, visit in walk.visits { visit is none or walk.order.has(slot) })
    and every visit in walk.visits {
      if visit is some(found) and found.via is some(via) { structure.has_cell(via) }
    }
}

spec fn has_via(walk: Walk, slot: Int) -> Bool {
  walk.visits.get(slot) is some(some(visit)) and visit.via is not none
}

pub fn Survey.new(take structure: Structure) -> Survey {
  claim never panics
  claim terminates
  claim identical(result.structure, structure) and result.census.is_right_for(structure)

  census = take_census(structure)
  Survey { structure, census }
}

// Returns the slots whose fields of this role mean something. The rest hold leftovers: a free slot
// may still have its old children, and one in use its old place in the free list.
pub fn Survey.holders(self, role: Role) -> read Walk {
  if role == :frees { @census.free_list } else { @census.in_use }
}

// Returns the slots in which a field means something, nearest to the roots first.
pub fn Survey.slots_with(self, field: Size) -> List<Size> {
  require field < @structure.fields.size
  claim never panics
  claim every slot in result { @structure.has_field(slot, field) }
  claim every slot in 0..@structure.links.size {
    if @keeps(slot, field) { result.has(slot) }
  }

  pool = @structure.pools[@structure.fields[field].pool]
  role = if @structure.fields[field].content is :links(role, _) { role } else { :refers }
  @holders(role).order.filter(slot => pool.has(slot) and not pool.is_null(slot - pool.first))
}

pub spec fn Survey.keeps_number(self, slot: Size, field: Size) -> Bool {
  @structure.has_numbers(field) and @keeps(slot, field)
}

// Whether a slot is in use, and has this field, which isn't a free list's. A sentinel has no
// fields.
pub spec fn Survey.keeps(self, slot: Size, field: Size) -> Bool {
  @structure.has_field(slot, field)
    and @structure.fields[field].content is not :links(:frees, _)
    and @census.in_use.visits[slot] is not none
    and @structure.pools[@structure.fields[field].pool].null
      != slot - @structure.pools[@structure.fields[field].pool].first
}

// Returns the leaked slots that are faults. Garbage is left out, so it's never taken for a clue.
pub fn Survey.leaks(self) -> List<Size> {
  claim never panics
  claim @structure.has_slots(result)
  claim every slot in 0..@structure.links.size { result.has(slot) == @is_forbidden_leak(slot) }

  var slots = List<Size>()
  for slot, class in @census.classes {
    if class == :leaked and not @is_garbage(slot) { slots.push(slot) }
  }

  slots
}

// Whether a slot is leaked, and in no pool that may hold garbage.
pub spec fn Survey.is_forbidden_leak(self, slot: Size) -> Bool {
  @census.classes.get(slot) == :leaked
    and every pool in @structure.pools { not (pool.has(slot) and pool.may_hold_garbage) }
}

// Whether a slot is leaked, in a pool that allows that.
pub fn Survey.is_garbage(self, slot: Size) -> Bool {
  require slot < @structure.links.size
  claim never panics

  @census.classes[slot] == :leaked and @structure.pools[@structure.pool_of(slot)].may_hold_garbage
}

// As in "item[2], which is leaked".
pub fn Survey.name_and_class(self, slot: Size) -> Text {
  require slot < @structure.links.size
  claim never panics

  "{@structure.name(slot)}, which is {@census.classes[slot].name}"
}

// Returns a survey in which these slots are in use too, though they keep their classes, and keep
// nothing else in use.
internal fn Survey.with_in_use(self, slots: [Size]) -> Survey {
  proved require @structure.has_slots(slots)
  claim never panics
  claim identical(result.structure, @structure)

  var in_use = copy @census.in_use
  for slot in slots {
    if in_use.has(slot) { continue }
    in_use.visits[slot] = Visit { depth: 0, via: none }
    in_use.order.push(slot)
  }

  Survey { structure: @structure, census: Census { ..@census, in_use } }
}

pub fn Survey.is_contested(self, slot: Size) -> Bool {
  @census.classes[slot] == :reachable_and_free
}

// Returns the links of these fields, as a graph with a node for each slot. Leftovers are left out,
// and so are links that refer to a slot that isn't in use.
pub fn Survey.graph_of(self, fields: [Size]) -> Edges {
  claim never panics
  claim result.size == @structure.links.size
  claim @are_targets(result.targets, fields) and result.targets == @all_children(fields)
  claim every slot in 0..result.size {
    result.targets[result.offsets[slot]..result.offsets[slot + 1]] == @children(slot, fields)
  }

  var offsets: List<Size> = [0], targets = List<Size>()
  offsets.reserve(@structure.links.size)
  for slot, links in @structure.links {
    invariant offsets.size == slot + 1 and divides_up(offsets, targets.size)
    invariant @are_targets(targets, fields) and offsets[slot] == targets.size
    invariant targets == range_list(0, slot).flat_map(done => @children(done, fields))
    invariant every done in 0..slot {
      targets[offsets[done]..offsets[done + 1]] == @children(done, fields)
    }

    spec before = targets
    for at, link in links {
      invariant targets == before + @targets_among(links[..at], slot, fields)
      invariant divides_up(offsets, targets.size) and @are_targets(targets, fields)

      if fields.has(link.field) and @is_current(slot, link) { targets.push(link.to) }
    }

    offsets.push(targets.size)
  }

  Edges(offsets, targets)
}

// Returns where a slot's links in these fields lead, leaving out any whose ends aren't both in use.
pub spec fn Survey.children(self, slot: Size, fields: [Size]) -> [Size] {
  @targets_among(@structure.links.get(slot) else [], slot, fields)
}

// Returns the children of every slot, with repeats.
pub spec fn Survey.all_children(self, fields: [Size]) -> [Size] {
  range_list(0, @structure.links.size).flat_map(slot => @children(slot, fields))
}

spec fn Survey.targets_among(self, links: [Link], slot: Size, fields: [Size]) -> [Size] {
  links
    .filter(
      link => fields.has(link.field)
        and @has_visited(slot, link.role)
        and @has_visited(link.to, link.role)
    )
    .map(link => link.to)
}

spec fn Survey.has_visited(self, slot: Size, role: Role) -> Bool {
  visits = if role == :frees { @census.free_list.visits } else { @census.in_use.visits }
  visits.get(slot) is some(some(_))
}

spec fn Survey.are_targets(self, slots: [Size], fields: [Size]) -> Bool {
  every slot in slots {
    slot < @structure.links.size and any field in fields { @structure.can_lead_to(field, slot) }
  }
}

// Whether both ends of a link are in use, or else both are on a free list, as its role says.
pub fn Survey.is_current(self, slot: Size, link: Link) -> Bool {
  @holders(link.role).has(slot) and @holders(link.role).has(link.to)
}

// Returns the slot that a cell with a single link leads to, if that link is current.
pub fn Survey.child(self, cell: Cell) -> Size? {
  require cell.slot < @structure.links.size
  claim never panics
  claim result == @children(cell.slot, [cell.field]).first()
  claim if result is some(child) {
    child < @structure.links.size and @structure.can_lead_to(cell.field, child)
  }

  @structure.links[cell.slot].first_where(
    link => link.field == cell.field and @is_current(cell.slot, link)
  )?.to
}

// Returns where each of a list's links leads, with none for one that's broken or isn't current.
pub fn Survey.children_by_position(self, cell: Cell) -> List<Size?> {
  require cell.slot < @structure.links.size
  claim never panics
  claim every child in result { (child else -1) < @structure.links.size }

  links = @structure.links_in(cell)
  broken = @structure.broken.get(cell) else []
  var children = List<Size?>.filled(links.size + broken.size, none)
  for at, link in links {
    position = at + broken.partition_point(each => each.after <= at)
    if @is_current(cell.slot, link) { children[position] = link.to }
  }

  children
}

pub fn Survey.slots_where(self, is_wanted: fn(Size) -> Bool) -> List<Size> {
  claim every slot in result { slot < @structure.links.size }

  var slots = List<Size>()
  for slot in 0..@structure.links.size {
    if is_wanted(slot) { slots.push(slot) }
  }

  slots
}

// Returns the slots that have `field`, each after the children that `edges` gives it, which are the
// links of `children`. A ring is entered at the slot that's owned from outside.
internal fn Survey.children_first(self, edges: Edges, children: [Size], field: Size) -> List<Size> {
  proved require field < @structure.fields.size and edges.size == @structure.links.size
  proved require every target in edges.targets { @structure.has_field(target, field) }
  claim never panics
  claim every slot in result { @structure.has_field(slot, field) }
  claim every slot in 0..edges.size {
    if @keeps(slot, field) { result.has(slot) }
  }

  claim every heights: List<Size?> {
    if edges.descend(heights) { edges.are_children_first(result, heights) }
  }

  pool = @structure.pools[@structure.fields[field].pool]
  var starts = List<Size>()
  for slot in @census.in_use.order {
    for link in @structure.links[slot] {
      if link.role == :owns and pool.has(link.to) and not children.has(link.field) {
        starts.push(link.to)
      }
    }
  }

  starts.append(@slots_with(field))
  descent.children_first(edges, starts)
}
