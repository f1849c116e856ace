// Lists of any shape that share one allocator, with any mix of rules, for tests to damage.
import inspector { LinkField, Pool, Report, Snapshot, header }

// Lists 0 and 1 are held by the header, and lists 2 and 3 by a pool of queues.
pub const list_count = 4
const free_home = 4

type Home = Int where 0 <= it <= free_home
type Leftover = Int where -2 <= it <= 8
type Items = List<Item> where it.size <= 8

// `rank` orders the items of one home. A field that means nothing there holds its leftover.
pub data Item { home: Home, rank: u8, next_free: Leftover, next: Leftover, prev: Leftover }

pub data Records { has_tail: Bool, has_length: Bool }

// Where each item belongs, and which rules are declared.
pub data Layout {
  items: Items,
  records: [Records; 3],  // The queues share the last of these.
  has_prev: Bool,
  has_free_count: Bool,
  names_queue: Bool = false,  // An item that's on no queue names any of them, or none.
}

pub fn Layout.members(self, home: Int) -> List<Int> {
  List
    .filled_by(@items.size, at => at)
    .filter(at => @items[at].home == home)
    .sorted_by(at => @items[at].rank)
}

pub fn Layout.free_slots(self) -> List<Int> { @members(free_home) }

pub fn Layout.keeps_record(self, list: Int) -> Bool {
  @records[min(list, 2)].has_tail or @records[min(list, 2)].has_length
}

// The links that tests damage. The other fields keep what the layout gives them.
pub data Allocator {
  layout: Layout,
  heads: List<Int>,
  next: List<Int>,
  free: Int,
  next_free: List<Int>,
}

pub fn Allocator.new(layout: Layout) -> Allocator {
  var next: List<Int> = layout.items.map(item => item.next)
  var next_free: List<Int> = layout.items.map(item => item.next_free)
  var heads = List<Int>()
  for list in 0..list_count { heads.push(chain(layout.members(list), edit next)) }
  free = chain(layout.free_slots(), edit next_free)
  Allocator { layout, heads, next, free, next_free }
}

// Links each member to the one after it, and returns the first.
fn chain(members: [Int], edit links: [Int]) -> Int {
  for position, member in members { links[member] = (members.get(position + 1) else -1) }
  members.first() else -1
}

// Sets the link that leads to this position of a list, and returns its name.
pub fn Allocator.cut(edit self, list: Int, position: Int, value: Int) -> Text {
  if position == 0 {
    @heads[list] = value
    return if list < 2 { "top.head{list}" } else { "queue[{list - 2}].head" }
  }

  item = @layout.members(list)[position - 1]
  @next[item] = value
  "item[{item}].next"
}

// Makes the free list skip the slot at this position, and returns the name of the link that does.
pub fn Allocator.skip_free(edit self, position: Int) -> Text {
  slots = @layout.free_slots()
  after = @next_free[slots[position]]
  if position == 0 {
    @free = after
    return "top.free"
  }

  @next_free[slots[position - 1]] = after
  "item[{slots[position - 1]}].next_free"
}

pub fn Allocator.inspect(self) -> Report {
  layout = @layout
  var snapshot = Snapshot("top")
  items = snapshot.pool("item", layout.items.size, null: -1)
  queues = snapshot.pool("queue", 2, null: -1)
  snapshot.all_in_use(queues)
  next = snapshot.link(items, "next", :owns, items, at => @next[at])
  for list in 0..2 {
    _ = @declare_lists(edit snapshot, header, "{list}", list, items, next)
  }

  head = @declare_lists(edit snapshot, queues, "", 2, items, next)

  if layout.has_prev {
    var prev: List<Int> = layout.items.map(item => item.prev)
    for list in 0..list_count { _ = chain(layout.members(list).reversed(), edit prev) }
    snapshot.mirror(snapshot.link(items, "prev", :refers, items, at => prev[at]), [next])
  }

  if layout.names_queue {
    queue = snapshot.link(items, "queue", :refers, queues, at => {
      item = layout.items[at]
      if item.home is 2 | 3 { item.home - 2 } else { Int(item.rank) % 3 - 1 }
    })

    snapshot.points_back(queue, head, along: [next])
  }

  free = snapshot.link(header, "free", :frees, items, _ => @free)
  next_free = snapshot.link(items, "next_free", :frees, items, at => @next_free[at])
  if layout.has_free_count {
    count = snapshot.number(header, "free_count", _ => layout.free_slots().size)
    snapshot.count(count, free, along: [next_free])
  }

  snapshot.inspect()
}

// Declares a list for each of the holders, numbered from `first`, and returns their heads' field.
fn Allocator.declare_lists(
  self,
  edit snapshot: Snapshot,
  holders: Pool,
  suffix: Str,
  first: Int,
  items: Pool,
  next: LinkField,
) -> LinkField {
  head = snapshot.link(holders, "head{suffix}", :owns, items, at => @heads[first + at])
  if @layout.records[first].has_tail {
    tail = snapshot.link(holders, "tail{suffix}", :refers, items, at => {
      @layout.members(first + at).last()
    })

    snapshot.tail(tail, head, next)
  }

  if @layout.records[first].has_length {
    length = snapshot.number(holders, "length{suffix}", at => @layout.members(first + at).size)
    snapshot.count(length, head, along: [next])
  }

  head
}
