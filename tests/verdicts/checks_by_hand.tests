// Compares the package's verdict with plain checks, written by hand for each specimen.
import ../support/specimens { Species, specimen }
import ../support/stores { Store }

type Value = Int where -2 <= it <= 13
type Damage = set(u8, u8, Value) | swap(u8, u8, u8)

fn damaged(species: Species, damages: [Damage]) -> Store {
  var store = specimen(species)
  names = store.columns.keys()
  for damage in damages {
    (:set(column, index, _) | :swap(column, index, _)) = damage
    edit values = store.columns.get_or_insert(names[Int(column) % names.size], [])
    at = Int(index) % values.size
    match damage {
      :set(_, _, value) => values[at] = value
      :swap(_, _, other) => values.swap(at, Int(other) % values.size)
    }
  }

  store
}

fn is_sound(species: Species, store: Store) -> Bool {
  match species {
    :tree => is_sound_tree(store)
    :balanced_tree => is_sound_tree(store) and is_balanced(store)
    :lists => are_sound_lists(store)
    :mesh => is_sound_mesh(store)
  }
}

test "a specimen has a finding exactly if it breaks a rule" (
  species: Species,
  damages: List<Damage>,
) {
  // Light damage is the likeliest to be missed, so each prefix is tried.
  for count in 0..=min(damages.size, 4) {
    store = damaged(species, damages[..count])
    expect store.inspect().is_sound() == is_sound(species, store)
  }

  wreck = damaged(species, damages)
  expect wreck.inspect().is_sound() == is_sound(species, wreck)
}

test "no change to a single field is missed, and no harmless one is reported" {
  set_time_limit(120s)
  species = each(Species.all)
  for column, values in specimen(species).columns.values() {
    for index in 0..values.size {
      for value in -2..=13 {
        store = damaged(species, [:set(u8(column), u8(index), value)])
        expect store.inspect().is_sound() == is_sound(species, store)
      }
    }
  }
}

// Returns the slots of a chain that ends in -1, or none if it doesn't.
fn chain(head: Int, next: [Int]) -> List<Int>? {
  var slots = List<Int>(), at = head
  while at != -1 {
    if slots.has(at) { return none }
    slots.push(at)
    at = try next.get(at)
  }

  slots
}

fn is_each_slot_once(slots: [Int], size: Size) -> Bool {
  slots.sorted() == List.filled_by(size, at => at)
}

// Returns a subtree's nodes from left to right, or none if a parent or a size in it is wrong.
fn subtree(tree: Store, at: Int, parent: Int, depth: Int) -> List<Int>? {
  if at == -1 { return [] }
  if depth > 10 or tree.column("node.parent").get(at) != parent { return none }
  left = try subtree(tree, tree.column("node.left")[at], at, depth + 1)
  right = try subtree(tree, tree.column("node.right")[at], at, depth + 1)
  nodes = left + [at] + right
  if tree.column("node.size")[at] == nodes.size { nodes } else { none }
}

fn is_sound_tree(tree: Store) -> Bool {
  nodes = subtree(tree, tree.column("top.root")[0], -1, 0) else return false
  free = chain(tree.column("top.free")[0], tree.column("node.left")) else return false
  keys = nodes.map(at => tree.column("node.key")[at])
  is_each_slot_once(nodes + free, 10)
    and keys.is_sorted()
    and Set.of(keys).size == keys.size
    and free.size == tree.column("top.free_count")[0]
}

fn is_balanced(tree: Store) -> Bool {
  root = tree.column("top.root")[0]
  (tree.column("node.is_red").get(root) else 0) == 0 and heights(tree, root, false) is not none
}

// Returns a subtree's height and its black height, or none if a factor or a color in it is wrong.
fn heights(tree: Store, at: Int, has_red_parent: Bool) -> (Int, Int)? {
  if at == -1 { return (0, 0) }
  is_red = tree.column("node.is_red")[at] != 0
  (left, left_blacks) = try heights(tree, tree.column("node.left")[at], is_red)
  (right, right_blacks) = try heights(tree, tree.column("node.right")[at], is_red)
  if (is_red and has_red_parent) or left_blacks != right_blacks { return none }
  if tree.column("node.factor")[at] != right - left or (right - left).abs() > 1 { return none }
  (max(left, right) + 1, left_blacks + Int(not is_red))
}

fn are_sound_lists(lists: Store) -> Bool {
  next = lists.column("item.next")
  free = chain(lists.column("top.free")[0], next) else return false
  var all = copy free
  for list, head in lists.column("list.head") {
    items = chain(head, next) else return false
    if lists.column("list.length")[list] != items.size { return false }
    if lists.column("list.tail")[list] != (items.last() else -1) { return false }
    for position, item in items {
      if lists.column("item.prev")[item] != (items.get(position - 1) else -1) { return false }
      if lists.column("item.list")[item] != list { return false }
    }

    all.extend(items)
  }

  is_each_slot_once(all, 8)
    and all.all(item => (lists.column("item.is_vacant")[item] != 0) == free.has(item))
}

fn is_sound_mesh(mesh: Store) -> Bool {
  next = mesh.column("edge.next")
  twin = mesh.column("edge.twin")
  origin = mesh.column("edge.origin")
  var edges = List<Int>()
  for face, first in mesh.column("face.edge") {
    var at = first
    loop {
      if edges.has(at) or mesh.column("edge.face").get(at) != face { return false }
      edges.push(at)
      at = next[at]
      if at == first { break }
    }
  }

  for vertex, leaving in mesh.column("vertex.edge") {
    if origin.get(leaving) != vertex { return false }
    if mesh.column("vertex.degree")[vertex] != origin.count(from => from == vertex) { return false }
  }

  edges.size == 12 and edges.all(at => {
    mesh.column("edge.prev")[next[at]] == at
      and twin.get(twin[at]) == at
      and 0 <= origin[at] < 4
      and origin[next[at]] == origin[twin[at]]
  })
}
