// A structure together with its census, which is all that a check needs to know.
import ./census { Census }
import ./structure { Role, Structure }
import ./walk { Walk }

pub data Survey { structure: Structure, census: Census }

// Returns the slots whose fields of this role mean something. The rest hold leftovers: a free slot
// may still have its old children, and one in use its old place in the free list.
pub fn Survey.holders(self, role: Role) -> read Walk {
  if role == :frees { @census.free_list } else { @census.in_use }
}

// Returns the slots in which a field means something, nearest to the roots first.
pub fn Survey.slots_with(self, field: Size) -> List<Size> {
  pool = @structure.pools[@structure.fields[field].pool]
  role = if @structure.fields[field].content is :links(role, _) { role } else { :refers }
  @holders(role).order.filter(slot => pool.has(slot) and not pool.is_null(slot - pool.first))
}

pub fn Survey.is_contested(self, slot: Size) -> Bool {
  @census.classes[slot] == :reachable_and_free
}
