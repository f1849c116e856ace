// A structure together with its census, which is all that a check needs to know.
import ./census { Census }
import ./descent
import ./edges { Edges }
import ./structure { Link, Role, Structure }
import ./walk { Walk }

pub data Survey { structure: Structure, census: Census }

// Returns the slots whose fields of this role mean something. The rest hold leftovers: a free slot
// may still have its old children, and one in use its old place in the free list.
pub fn Survey.holders(self, role: Role) -> read Walk {
  if role == :frees { @census.free_list } else { @census.in_use }
}

// Returns the slots in which a field means something, nearest to the roots first.
pub fn Survey.slots_with(self, field: Size) -> List<Size> {
  pool = @structure.pools[@structure.fields[field].pool]
  role = if @structure.fields[field].content is :links(role, _) { role } else { :refers }
  @holders(role).order.filter(slot => pool.has(slot) and not pool.is_null(slot - pool.first))
}

pub fn Survey.leaked(self) -> List<Size> { @slots_where(slot => @census.classes[slot] == :leaked) }

pub fn Survey.is_contested(self, slot: Size) -> Bool {
  @census.classes[slot] == :reachable_and_free
}

// Returns the links of these fields, as a graph with a node for each slot. Leftovers are left out,
// and so are links that refer to a slot that isn't in use.
pub fn Survey.graph_of(self, fields: [Size]) -> Edges {
  var offsets: List<Size> = [0], targets = List<Size>()
  offsets.reserve(@structure.links.size)
  for slot, links in @structure.links {
    for link in links {
      if fields.has(link.field) and @is_current(slot, link) { targets.push(link.to) }
    }

    offsets.push(targets.size)
  }

  Edges(offsets, targets)
}

// Whether both ends of a link are in use, or else both are on a free list, as its role says.
pub fn Survey.is_current(self, slot: Size, link: Link) -> Bool {
  @holders(link.role).has(slot) and @holders(link.role).has(link.to)
}

pub fn Survey.slots_where(self, is_wanted: fn(Size) -> Bool) -> List<Size> {
  var slots = List<Size>()
  for slot in 0..@structure.links.size {
    if is_wanted(slot) { slots.push(slot) }
  }

  slots
}

// Returns the slots that have `field`, each after the children that `edges` gives it, which are the
// links of `children`. A ring is cut just before the slot that owns it from outside.
pub fn Survey.children_first(self, edges: Edges, children: [Size], field: Size) -> List<Size> {
  pool = @structure.pools[@structure.fields[field].pool]
  var starts = List<Size>()
  for slot in @census.in_use.order {
    for link in @structure.links[slot] {
      if link.role == :owns and pool.has(link.to) and not children.has(link.field) {
        starts.push(link.to)
      }
    }
  }

  starts.append(@slots_with(field))
  descent.children_first(edges, starts)
}
