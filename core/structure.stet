// The copy of a user's structure that every check reads. The slots of all pools are numbered in one
// sequence, and so are the fields, so a check never has to ask which array a link leads into.
import ./spans { Spans }

// What a link means for the slot that it points to.
pub type Role =
  | owns    // It keeps the target in use, and no other link may own it.
  | shares  // It keeps the target in use, and others may too.
  | refers  // It keeps nothing in use, so something else has to keep the target.
  | frees   // It puts the target on a free list, which starts in the header and stays in one pool.

// One field of one slot.
pub data Cell { slot: Size, field: Size }

// A link whose target exists.
pub data Link { field: Size, role: Role, to: Size }

// A link that leads nowhere, and so is never followed.
pub type BrokenLink = out_of_range(i128) | stale(Stale)

pub data Stale { slot: Size, held: i128, current: i128 }

// A broken link keeps its place in a list, after this many links that lead somewhere.
pub data Broken { link: BrokenLink, after: Size }

// One of a cell's broken links, by its position among those.
pub data BrokenAt { cell: Cell, position: Size }

// The first place in a list of links that has the index for "no slot", and another index after it.
pub data Hole { cell: Cell, position: Size }

// A slot as its user knows it. The header has no index.
pub data Slot { pool: Text, index: Size? }

Slot is Shown {
  fn text(self) -> Text {
    if @index is some(index) { "{@pool}[{index}]" } else { @pool }
  }
}

// A field of a slot, as its user knows it.
pub data Place { slot: Slot, field: Text }

Place is Shown {
  fn text(self) -> Text { "{@slot}.{@field}" }
}

// Whether a slot is in use even if nothing links to it.
pub type Anchor = loose | fixed | unless_free

pub data Pool {
  name: Text,
  first: Size,
  size: Size,
  null: i128? = none,
  generations: List<i128>? = none,
  mark_field: Size? = none,
  may_hold_garbage: Bool = false,
}

pub type Content =
  | links(Role, Size)  // Their role, and the number of the pool that they lead to.
  | free_marks
  | numbers(List<i128>)
  | colors(List<Bool>)  // Whether each slot is red.
  | key_lists(Spans, List<i128>)

pub data Field {
  name: Text,
  pool: Size,
  content: Content,
  is_list: Bool = false,
  // For keys that aren't integers, the numbers are their ranks, and these are what's shown.
  labels: List<Text>? = none,
}

// The slot that holds the fields of the structure as a whole, such as its root.
pub const header_slot = 0
pub const header_pool = 0

// Whatever the user's links held, each number in here is that of a slot, a field or a pool that
// exists. That's what lets the checks follow links without testing them again.
pub type Structure {
  pub readonly pools: List<Pool>,
  pub readonly fields: List<Field> = [],
  // These have an item for each slot. A slot's links are in the order of their fields.
  pub readonly links: List<List<Link>>,
  pub readonly anchors: List<Anchor>,
  pub readonly is_marked_free: List<Bool>,
  pub readonly broken: Map<Cell, List<Broken>> = Map(),
  pub readonly holes: List<Hole> = [],
}
  claim @anchors.size == @links.size and @is_marked_free.size == @links.size

  // The pools share out the slots, and the header's comes first.
  claim @pools.size > 0 and @pools[0].first == 0 and @pools[0].size == 1
  claim @pools.size > 0 and @pools[0].mark_field is none
  claim every pool in @pools { pool.first + pool.size <= @links.size }
  claim every slot in 0..@links.size { @pools.any(pool => pool.has(slot)) }
  claim every j, later in @pools {
    every i in 0..j { @pools[i].first + @pools[i].size <= later.first }
  }

  claim every pool in @pools { (pool.mark_field else -1) < @fields.size }
  claim every field in @fields { field.fits(@pools) }

  // A link leads into the pool that its field says, and not to the header or a sentinel.
  claim every links in @links {
    every link in links {
      link.field < @fields.size
        and @fields[link.field].content is :links(role, pool)
        and role == link.role
        and pool < @pools.size
        and @pools[pool].has(link.to)
        and link.to < @anchors.size
        and @anchors[link.to] != :fixed
    }
  }

  claim every links in @links {
    every j, later in links {
      every i in 0..j { links[i].field <= later.field }
    }
  }

  // Nor can those be marked free, and only a pool that has a mark has marked slots.
  claim every slot, is_marked in @is_marked_free { not is_marked or @anchors.get(slot) != :fixed }

  claim every pool in @pools {
    every slot in pool.first..pool.first + pool.size {
      pool.mark_field is not none or @is_marked_free.get(slot) != true
    }
  }

  claim every cell, links in @broken {
    cell.slot < @links.size
      and cell.field < @fields.size
      and @fields[cell.field].content is :links(_, _)
      and every each in links {
        not (each.link is :stale(stale) and stale.slot >= @links.size)
      }
  }

  claim every hole in @holes {
    hole.cell.slot < @links.size and hole.cell.field < @fields.size
  }

pub fn Field.fits(self, pools: [Pool]) -> Bool {
  @pool < pools.size and match @content {
    :links(_, to) => to < pools.size
    :free_marks => true
    :numbers(values) =>
      values.size == pools[@pool].size and (@labels?.size else values.size) == values.size
    :colors(colors) => colors.size == pools[@pool].size
    :key_lists(spans, keys) => spans.all.size == pools[@pool].size
      and spans.total == keys.size
      and (@labels?.size else keys.size) == keys.size
  }
}

pub fn Structure.new(name: Str) -> Structure {
  Structure {
    pools: [Pool { name, first: header_slot, size: 1 }],
    links: [[]],
    anchors: [:fixed],
    is_marked_free: [false],
  }
}

// Returns the new pool's number.
pub fn Structure.add_pool(edit self, name: Str, size: Size, null: i128?) -> Size {
  pool = Pool { name, first: @links.size, size, null }
  for index in 0..size {
    @links.push([])
    @anchors.push(if pool.is_null(index) { :fixed } else { :loose })
    @is_marked_free.push(false)
  }

  @pools.push(pool)
  @pools.size - 1
}

// Returns the new field's number.
pub fn Structure.add_field(edit self, take field: Field) -> Size {
  require field.fits(@pools)

  @fields.push(field)
  @fields.size - 1
}

pub fn Structure.set_generations(edit self, pool: Size, take generations: List<i128>) {
  @pools[pool].generations = generations
}

pub fn Structure.set_mark_field(edit self, pool: Size, field: Size) {
  require pool != header_pool, field < @fields.size

  @pools[pool].mark_field = field
}

pub fn Structure.allow_garbage(edit self, pool: Size) { @pools[pool].may_hold_garbage = true }

// Makes a slot a root unless it's free. The header is one whatever it's told.
pub fn Structure.anchor(edit self, slot: Size) {
  if @anchors[slot] == :loose { @anchors[slot] = :unless_free }
}

pub fn Structure.mark_free(edit self, pool: Size, slot: Size) {
  require pool < @pools.size, slot < @anchors.size
  require @pools[pool].has(slot), @pools[pool].mark_field is not none, @anchors[slot] != :fixed

  @is_marked_free[slot] = true
}

// Records that a cell of the latest field holds this index, or a handle if there's a generation
// too.
pub fn Structure.add_link(edit self, cell: Cell, index: i128, generation: i128? = none) {
  require cell.slot < @links.size, cell.field == @fields.size - 1

  (role, target_pool) = @link_type(cell.field)
  pool = @pools[target_pool]
  if pool.is_null(index) { return }
  to = pool.slot_at(index) else return @add_broken(cell, :out_of_range(index))
  if generation is some(held) {
    generations = pool.generations else panic("a handle's pool has generations")
    current = generations[to - pool.first]
    if held != current {
      return @add_broken(cell, :stale(Stale { slot: to, held, current }))
    }
  }

  if @anchors[to] == :fixed { panic("no link leads to the header or a sentinel") }
  @links[cell.slot].push(Link { field: cell.field, role, to })
}

// Records that a cell of the latest field holds a list of indexes, or of handles.
pub fn Structure.add_links<T>(
  edit self,
  cell: Cell,
  items: [T],
  index: fn(T) -> i128,
  generation: fn(T) -> i128?,
) {
  require cell.slot < @links.size, cell.field == @fields.size - 1

  for item in items { @add_link(cell, index(item), generation(item)) }

  null = @pools[@link_type(cell.field).1].null
  position = items.find_where(item => null == index(item)) else return
  if items[position..].any(item => null != index(item)) { @holes.push(Hole { cell, position }) }
}

fn Structure.add_broken(edit self, cell: Cell, link: BrokenLink) {
  proved require cell.slot < @links.size and @has_links(cell.field)
  proved require not (link is :stale(stale) and stale.slot >= @links.size)

  after = @links_in(cell).size
  @broken.get_or_insert(cell, []).push(Broken { link, after })
}

// Returns the role of a field of links, and the pool that they lead to.
pub fn Structure.link_type(self, field: Size) -> (Role, Size) {
  :links(role, pool) = @fields[field].content else panic("the field holds links")
  (role, pool)
}

// Returns the values of a field of numbers, by their index in its pool.
pub fn Structure.numbers(self, field: Size) -> [i128] {
  :numbers(values) = @fields[field].content else panic("the field holds numbers")
  values
}

internal fn Structure.number(self, cell: Cell) -> i128 {
  proved require @has_numbers(cell.field) and @has_field(cell.slot, cell.field)
  claim never panics
  claim result == @number_at(cell.slot, cell.field)

  @numbers(cell.field)[@index_in_pool(cell)]
}

// Returns a number or a key as it's shown.
internal fn Structure.value(self, cell: Cell) -> Text {
  proved require @has_numbers(cell.field) and @has_field(cell.slot, cell.field)
  claim never panics

  if @fields[cell.field].labels is some(labels) {
    labels[@index_in_pool(cell)]
  } else {
    "{@number(cell)}"
  }
}

internal fn Structure.is_red(self, cell: Cell) -> Bool {
  proved require @has_colors(cell.field) and @has_field(cell.slot, cell.field)
  claim never panics

  :colors(colors) = @fields[cell.field].content else panic("the field holds colors")
  colors[@index_in_pool(cell)]
}

internal fn Structure.keys_in(self, cell: Cell) -> [i128] {
  proved require @has_key_lists(cell.field) and @has_field(cell.slot, cell.field)
  claim never panics
  claim result.size == @key_count(cell.slot, cell.field)

  :key_lists(spans, keys) = @fields[cell.field].content else panic("the field holds lists of keys")
  span = spans.all[@index_in_pool(cell)]
  keys[span.start..span.end]
}

// Returns the key at this position of a cell's list, as it's shown.
internal fn Structure.key_at(self, cell: Cell, position: Size) -> Text {
  proved require @has_key_lists(cell.field) and @has_field(cell.slot, cell.field)
  proved require position < @key_count(cell.slot, cell.field)
  claim never panics

  :key_lists(spans, keys) = @fields[cell.field].content else panic("the field holds lists of keys")
  at = spans.all[@index_in_pool(cell)].start + position
  if @fields[cell.field].labels is some(labels) { labels[at] } else { "{keys[at]}" }
}

fn Structure.index_in_pool(self, cell: Cell) -> Size {
  cell.slot - @pools[@fields[cell.field].pool].first
}

// Returns the links in a cell that lead somewhere.
pub fn Structure.links_in(self, cell: Cell) -> [Link] {
  require cell.slot < @links.size
  claim never panics
  claim every link in result {
    link.field == cell.field and link.to < @links.size and @can_lead_to(cell.field, link.to)
  }

  links = @links[cell.slot][..]
  start = links.partition_point(link => link.field < cell.field)
  links[start..links.partition_point(link => link.field <= cell.field)]
}

// Returns the slot that a cell with a single link leads to.
pub fn Structure.target(self, cell: Cell) -> Size? { @links_in(cell).first()?.to }

// Counts a cell's links, including the broken ones.
pub fn Structure.link_count(self, cell: Cell) -> Int {
  require cell.slot < @links.size
  claim never panics
  claim result >= 0

  @links_in(cell).size + (@broken.get(cell)?.size else 0)
}

// Whether a cell has no link, not even a broken one.
pub fn Structure.is_empty(self, cell: Cell) -> Bool {
  @links_in(cell).is_empty() and not @broken.has(cell)
}

pub fn Structure.frees(self, cell: Cell) -> Bool {
  @fields[cell.field].content is :links(:frees, _)
}

// Whether a field keeps slots of another pool in use, as the head of a list or a root does.
pub fn Field.is_head(self) -> Bool { @content is :links(:owns | :shares, to) and to != @pool }

pub fn Structure.is_empty_head(self, cell: Cell) -> Bool {
  require @has_cell(cell)
  claim never panics
  claim not result or @has_links(cell.field)

  @fields[cell.field].is_head() and @is_empty(cell)
}

// Returns the fields of the heads that lead into a pool.
pub fn Structure.head_fields(self, pool: Size) -> List<Size> {
  claim never panics
  claim every field in result { field < @fields.size }

  @fields_where(field => field.is_head()).filter(field => @link_type(field).1 == pool)
}

pub fn Structure.fields_where(self, is_wanted: fn(Field) -> Bool) -> List<Size> {
  claim every field in result { field < @fields.size and is_wanted(@fields[field]) }

  var fields = List<Size>()
  for number, field in @fields {
    if is_wanted(field) { fields.push(number) }
  }

  fields
}

// Returns the cell that says whether a slot is free, if its pool has such a field.
pub fn Structure.free_mark(self, slot: Size) -> Cell? {
  require slot < @links.size
  claim never panics
  claim if result is some(cell) {
    @has_cell(cell) and slot != header_slot
  } else {
    not @is_marked_free[slot]
  }

  Cell { slot, field: try @pools[@pool_of(slot)].mark_field }
}

// Returns the number of the pool that a slot is in.
pub fn Structure.pool_of(self, slot: Size) -> Size {
  require slot < @links.size
  claim never panics
  claim result < @pools.size and @pools[result].has(slot)

  @pools.find_where(pool => pool.has(slot)) else panic("every slot is in a pool")
}

internal fn Structure.pools_of(self, slots: [Size]) -> Set<Size> {
  proved require @has_slots(slots)
  claim never panics

  Set.of(slots.map(slot => @pool_of(slot)))
}

pub fn Structure.name(self, slot: Size) -> Slot {
  require slot < @links.size
  claim never panics
  claim @is_named(slot, result)

  pool = @pools[@pool_of(slot)]
  Slot { pool: pool.name, index: if slot == header_slot { none } else { slot - pool.first } }
}

pub fn Structure.place(self, cell: Cell) -> Place {
  require @has_cell(cell)
  claim never panics

  Place { slot: @name(cell.slot), field: @fields[cell.field].name }
}

// Says what a cell of links holds, as in "node[2].left is node[5]".
pub fn Structure.contents(self, cell: Cell) -> Text {
  require @has_cell(cell)
  claim never panics

  place = @place(cell)
  if @is_empty(cell) { return "{place} is empty" }
  if @fields[cell.field].is_list { return "{place} leads elsewhere" }
  target = @target(cell) else return "{place} leads nowhere"
  "{place} is {@name(target)}"
}

pub fn Pool.has(self, slot: Size) -> Bool { @first <= slot < @first + @size }

pub fn Pool.is_null(self, index: i128) -> Bool { @null == index }

// Returns the slot that an index leads to. Every link that a check follows has passed this test.
pub fn Pool.slot_at(self, index: i128) -> Size? {
  claim (result is not none) == (0 <= index < @size)
  claim if result is some(slot) { slot == @first + index }

  if index < 0 or index >= @size { return none }
  @first + Int(index)
}

// ## Words for claims and requirements

pub fn Structure.has_cell(self, cell: Cell) -> Bool {
  cell.slot < @links.size and cell.field < @fields.size
}

pub spec fn Structure.has_cells(self, cells: [Cell]) -> Bool {
  every cell in cells { cell.slot < @links.size and cell.field < @fields.size }
}

pub spec fn Structure.has_slots(self, slots: [Size]) -> Bool {
  every slot in slots { slot < @links.size }
}

// Whether a slot is in the pool that has this field.
pub spec fn Structure.has_field(self, slot: Int, field: Size) -> Bool {
  slot < @links.size
    and @fields.get(field) is some(declared)
    and @pools.get(declared.pool) is some(pool)
    and pool.has(slot)
}

// Whether a slot is in the pool that this field's links lead to.
pub spec fn Structure.can_lead_to(self, field: Size, slot: Size) -> Bool {
  @fields.get(field) is some(declared)
    and declared.content is :links(_, to)
    and @pools.get(to) is some(pool)
    and pool.has(slot)
}

// Whether the user knows a slot by this name.
pub spec fn Structure.is_named(self, slot: Size, name: Slot) -> Bool {
  any pool in @pools {
    pool.has(slot)
      and name.pool == pool.name
      and if name.index is some(index) { index == slot - pool.first } else { slot == header_slot }
  }
}

pub fn Structure.has_links(self, field: Size) -> Bool {
  field < @fields.size and @fields[field].content is :links(_, _)
}

pub fn Structure.has_numbers(self, field: Size) -> Bool {
  field < @fields.size and @fields[field].content is :numbers(_)
}

pub fn Structure.has_colors(self, field: Size) -> Bool {
  field < @fields.size and @fields[field].content is :colors(_)
}

pub fn Structure.has_key_lists(self, field: Size) -> Bool {
  field < @fields.size and @fields[field].content is :key_lists(_, _)
}

// Whether a field holds the user's own numbers, and not the ranks of keys, which can't be added up.
pub fn Structure.has_amounts(self, field: Size) -> Bool {
  @has_numbers(field) and @fields[field].labels is none
}

// Returns what a slot holds in a field of numbers, or 0 if it has no such field.
pub spec fn Structure.number_at(self, slot: Size, field: Size) -> Int {
  declared = @fields.get(field) else return 0
  pool = @pools.get(declared.pool) else return 0
  if declared.content is :numbers(values) { values.get(slot - pool.first) else 0 } else { 0 }
}

// Returns how many keys a slot holds in a field of lists, or 0 if it has no such field.
pub spec fn Structure.key_count(self, slot: Size, field: Size) -> Int {
  declared = @fields.get(field) else return 0
  pool = @pools.get(declared.pool) else return 0
  :key_lists(spans, _) = declared.content else return 0
  span = spans.all.get(slot - pool.first) else return 0
  span.end - span.start
}

pub fn Structure.are_in_one_pool(self, field: Size, other: Size) -> Bool {
  field < @fields.size and other < @fields.size and @fields[field].pool == @fields[other].pool
}

// Whether a field's links lead to slots that have the other field.
pub fn Structure.leads_to(self, field: Size, other: Size) -> Bool {
  field < @fields.size
    and other < @fields.size
    and @fields[field].content is :links(_, pool)
    and pool == @fields[other].pool
}
