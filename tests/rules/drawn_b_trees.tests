// Mended worlds are too small to hold a deep B-tree. These are grown sound, and then damaged.
import inspector { Role }
import random { Rng }
import ../support/reports { suspects }
import ../support/verdicts { disagreements }
import ../support/worlds { Array, KeyLists, Links, World }

type Depth = Int where 0 <= it <= 2

data Tree {
  is_plus: Bool,
  children: List<List<Int>> = [],
  keys: List<List<Int>> = [],
  last_key: Int = 0,
}

// Adds a sound subtree, and returns its top. That comes last, so the root is the last slot.
fn Tree.grow(edit self, depth: Int, edit rng: Rng) -> Int {
  var children = List<Int>(), keys = List<Int>()
  for _ in 0..rng.between(1, 2) {
    if depth > 0 { children.push(@grow(depth - 1, edit rng)) }
    @last_key += 2
    keys.push(@last_key)

    // In a B+ tree, the next key may then be the same as this separator.
    if depth > 0 and @is_plus and rng.chance(0.5) { @last_key -= 2 }
  }

  if depth > 0 { children.push(@grow(depth - 1, edit rng)) }
  @children.push(children)
  @keys.push(keys)
  @keys.size - 1
}

fn Tree.world(self, role: Role = :owns) -> World {
  size = @keys.size
  World {
    arrays: [Array { size: 1 }, Array { size, null: -1, generations: List.filled(size, 0) }],
    links: [
      Links { from: 0, to: 1, role, cells: [[size - 1]] },
      Links { from: 1, to: 1, role, cells: @children, is_list: true },
    ],
    key_lists: [KeyLists { array: 1, cells: @keys }],
    rules: [:b_tree(0, 1, 1, 2, @is_plus)],
  }
}

test "one changed key gives at most one finding, which suspects its list" (
  depth: Depth,
  is_plus: Bool,
  seed: u64,
) {
  var rng = random.new(seed), sound = Tree { is_plus }
  _ = sound.grow(depth, edit rng)
  expect sound.world().inspect().is_sound()
  for at, keys in sound.keys {
    var tree = copy sound
    tree.keys[at][rng.below(keys.size)] += rng.between(-1, 1) * rng.between(1, rng.between(2, 50))
    report = tree.world().inspect()
    expect disagreements(tree.world(), report) == []
    expect report.findings.size <= 1
    expect suspects(report).all(places => places.has("pool1[{at}].keys0"))
  }
}

test "a B-tree gets the model's verdict after each change to its lists" (
  depth: Depth,
  is_plus: Bool,
  is_shared: Bool,
  seed: u64,
) {
  var rng = random.new(seed), tree = Tree { is_plus }
  _ = tree.grow(depth, edit rng)
  for _ in 0..4 {
    at = rng.below(tree.keys.size)
    if rng.chance(0.7) {
      change(edit tree.children[at], rng.between(-1, tree.keys.size), edit rng)
    } else {
      change(edit tree.keys[at], rng.between(0, tree.last_key), edit rng)
    }

    world = tree.world(if is_shared { :shares } else { :owns })
    expect disagreements(world, world.inspect()) == []
  }
}

// Inserts an item, removes one or does both.
fn change(edit items: List<Int>, item: Int, edit rng: Rng) {
  at = rng.between(0, items.size)
  if at < items.size and rng.chance(0.8) { _ = items.remove(at) }
  if rng.chance(0.8) { items.insert(at, item) }
}

test "with parents, one changed child link gives one finding, which suspects its list" (
  depth: Depth,
  seed: u64,
) {
  var rng = random.new(seed), tree = Tree { is_plus: false }
  _ = tree.grow(depth, edit rng)
  size = tree.keys.size
  parents =
    List<List<Int>>.filled_by(size, at => [tree.children.find_where(list => list.has(at)) else -1])
  var sound = tree.world()
  sound.links.push(Links { from: 1, to: 1, role: :refers, cells: parents })
  sound.rules.push(:mirror(2, [1]))
  for at, children in tree.children {
    for position, child in children {
      var world = copy sound
      target = rng.between(-1, size)
      world.links[1].cells[at][position] = target
      report = world.inspect()
      expect report.findings.size == Int(target != child)
      expect suspects(report).all(places => places.has("pool1[{at}].link1"))
    }
  }
}

// Searches as a user's code would, taking the child at the key's position.
fn Tree.finds(self, key: Int) -> Bool {
  var at = @keys.size - 1
  while not @keys[at].has(key) {
    at = @children[at].get(@keys[at].count(each => each < key)) else -1
    if at == -1 { return false }
  }

  true
}

test "wherever a list has no slot, the tree is sound just if a search finds each key" (
  depth: Depth,
  is_handle: Bool,
  seed: u64,
) {
  var rng = random.new(seed), sound = Tree { is_plus: false }
  _ = sound.grow(depth, edit rng)
  for at in 0..sound.keys.size {
    var tree = copy sound
    for _ in 0..rng.between(1, 3) {
      tree.children[at].insert(rng.between(0, tree.children[at].size), -1)
    }

    var world = tree.world()
    world.links[1].is_handle = is_handle
    is_searchable = tree.keys.all(keys => keys.all(key => tree.finds(key)))
    expect suspects(world.inspect()) == if is_searchable { [] } else { [["pool1[{at}].link1"]] }
  }
}
