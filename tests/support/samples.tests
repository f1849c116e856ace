// Draws sound stores of any shape and with any mix of rules, for tests to damage. What isn't in use
// holds any leftovers.
import random { Rng }
import ./stores { PoolKind, Store }

pub type Shape = list | ring | tree | buckets

// `used` has the items that are in the structure, in its order, and `free` those on the free list.
pub data Sample { store: Store, shape: Shape, used: List<Int>, free: List<Int> }

pub fn draw(seed: u64, kind: PoolKind, shapes: [Shape] = Shape.all) -> Sample {
  var rng = random.new(seed)
  shape = shapes[rng.below(shapes.size)]
  used = rng.between(1, 5)
  free = rng.below(4)
  garbage = if kind == :arena { rng.below(3) } else { 0 }
  var slots = List.filled_by(used + free + garbage, at => at)
  rng.shuffle(edit slots)

  var store = Store { columns: Map(), kind }
  if kind == :all_in_use { store = Store { ..store, head_role: :refers, role: :refers } }
  var draft = Draft { store, size: slots.size, rng }
  draft.add_structure(shape, slots[..used])
  if draft.rng.chance(0.5) { draft.add_second_list(slots[..used]) }
  draft.add_free_list(slots[used..used + free])
  Sample { store: draft.store, shape, used: slots[..used], free: slots[used..used + free] }
}

// One link of a structure that's in use.
pub data Link { column: Text, index: Size, target: Int }

// Returns the links that make up the structure, including the empty ones.
pub fn Sample.links(self) -> List<Link> {
  var links = List<Link>()
  for column in ["h.head", "bucket.head", "item.next", "item.left", "item.right"] {
    for index, target in @store.column(column) {
      if column.starts_with("item") and not @used.has(index) { continue }
      links.push(Link { column, index, target })
    }
  }

  links
}

type Draft { store: Store, size: Size, rng: Rng }

fn Draft.add_structure(edit self, shape: Shape, items: [Int]) {
  match shape {
    :list | :ring => {
      @store.columns["h.head"] = [items[0]]
      @chain("item.next", items, shape == :ring)
      @chain("item.back", items.reversed(), shape == :ring)
      @store.columns["h.tail"] = [items[items.size - 1]]
    }
    :tree => {
      root = @branch(items, -1)
      @store.columns["h.head"] = [root]
    }
    :buckets => {
      split = @rng.between(0, items.size)
      @store.columns["bucket.head"] = [
        items[..split].first() else -1,
        items[split..].first() else -1,
      ]
      for part in [items[..split], items[split..]] { @chain("item.next", part) }
    }
  }

  if shape != :buckets { @store.columns["h.length"] = [items.size] }
  for key, item in items { @set("item.key", item, key) }
  @leave_out_some(["item.back", "h.tail", "h.length", "item.size", "item.key"])
}

// Makes a tree of the items, and returns its root.
fn Draft.branch(edit self, items: [Int], parent: Int) -> Int {
  if items.is_empty() { return -1 }
  at = @rng.below(items.size)
  (left, right) = (@branch(items[..at], items[at]), @branch(items[at + 1..], items[at]))
  @set("item.left", items[at], left)
  @set("item.right", items[at], right)
  @set("item.back", items[at], parent)
  @set("item.size", items[at], items.size)
  items[at]
}

fn Draft.add_second_list(edit self, used: [Int]) {
  var items = copy used
  @rng.shuffle(edit items)
  is_ring = @rng.chance(0.3)
  @store.columns["h.first"] = [items[0]]
  @chain("item.after", items, is_ring)
  @chain("item.before", items.reversed(), is_ring)
  @store.columns["h.last"] = [items[items.size - 1]]
  @store.columns["h.count"] = [items.size]
  @leave_out_some(["item.before", "h.last", "h.count"])
}

fn Draft.add_free_list(edit self, items: [Int]) {
  @store.columns["h.free"] = [items.first() else -1]
  @store.columns["item.next_free"] = @leftovers()
  @chain("item.next_free", items)
  @store.columns["h.free_count"] = [items.size]
  if @rng.chance(0.3) or @store.kind == :all_in_use {
    @store.columns["item.is_vacant"] = List.filled_by(@size, at => Int(items.has(at)))
  }
}

fn Draft.chain(edit self, column: Text, items: [Int], is_ring: Bool = false) {
  end = if is_ring { items[0] } else { -1 }
  for at, item in items { @set(column, item, items.get(at + 1) else end) }
  if is_ring and column is "item.next" | "item.after" {
    @store.rings.push(column.trim_prefix("item."))
  }
}

fn Draft.set(edit self, column: Text, item: Int, value: Int) {
  if not @store.columns.has(column) { @store.columns[column] = @leftovers() }
  @store.columns.get_or_insert(column, [])[item] = value
}

fn Draft.leftovers(edit self) -> List<Int> {
  List.filled_by(@size, _ => if @rng.chance(0.4) { -1 } else { @rng.below(@size) })
}

fn Draft.leave_out_some(edit self, columns: [Text]) {
  dropped = columns.filter(_ => @rng.chance(0.5))
  @store.columns.retain((name, _) => not dropped.has(name))
}
