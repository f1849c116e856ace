// The copy of a user's structure that every check reads. The slots of all pools are numbered in one
// sequence, and so are the fields, so a check never has to ask which array a link leads into.

// What a link means for the slot that it points to.
pub type Role =
  | owns    // It keeps the target in use, and no other link may own it.
  | shares  // It keeps the target in use, and others may too.
  | refers  // It keeps nothing in use, so something else has to keep the target.
  | frees   // It puts the target on a free list.

// One field of one slot.
pub data Cell { slot: Size, field: Size }

// A link whose target exists.
pub data Link { field: Size, role: Role, to: Size }

// Whether a slot is in use even if nothing links to it.
pub type Anchor = loose | fixed | unless_free

pub data Pool { name: Text, first: Size, size: Size, null: i128? = none }

pub type Content = links(Role, Size) | free_marks

pub data Field { name: Text, pool: Size, content: Content }

// The slot that holds the fields of the structure as a whole, such as its root.
pub const header_slot = 0

pub data Structure {
  pools: List<Pool>,
  fields: List<Field> = [],
  // These have an item for each slot. A slot's links are in the order of their fields.
  links: List<List<Link>>,
  anchors: List<Anchor>,
  is_marked_free: List<Bool>,
}

pub fn Structure.new(name: Str) -> Structure {
  Structure {
    pools: [Pool { name, first: header_slot, size: 1 }],
    links: [[]],
    anchors: [:fixed],
    is_marked_free: [false],
  }
}

// Returns the new pool's number.
pub fn Structure.add_pool(edit self, name: Str, size: Size, null: i128?) -> Size {
  require @pools.all(pool => pool.name != name), "two pools have the same name"

  pool = Pool { name, first: @links.size, size, null }
  for index in 0..size {
    @links.push([])
    @anchors.push(if pool.is_null(index) { :fixed } else { :loose })
    @is_marked_free.push(false)
  }

  @pools.push(pool)
  @pools.size - 1
}

// Returns the new field's number.
pub fn Structure.add_field(edit self, take field: Field) -> Size {
  is_new = @fields.all(other => other.pool != field.pool or other.name != field.name)
  if not is_new { panic("a pool has two fields with the same name") }
  @fields.push(field)
  @fields.size - 1
}

// Records that a cell holds this index.
pub fn Structure.add_link(edit self, cell: Cell, role: Role, pool: Size, index: i128) {
  if @pools[pool].slot_at(index) is some(to) {
    @links[cell.slot].push(Link { field: cell.field, role, to })
  }
}

pub fn Pool.is_null(self, index: i128) -> Bool { @null == index }

// Returns the slot that an index leads to. Every link that a check follows has passed this test.
pub fn Pool.slot_at(self, index: i128) -> Size? {
  claim (result is not none) == (0 <= index < @size and @null != index)
  claim if result is some(slot) { slot == @first + index }

  if index < 0 or index >= @size or @is_null(index) { return none }
  @first + Int(index)
}
