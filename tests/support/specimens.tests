// Some structures of the kinds that the package is for, which tests can damage a field at a time.
import inspector { LinkField, NumberField, Pool, Report, Role, Snapshot, header }

pub type Species = tree | balanced_tree | lists | mesh

// Each column is one field of one pool, as in ("node", "left"). The header is called "top".
pub data Specimen { species: Species, columns: Map<(Text, Text), List<Int>> }

pub fn Specimen.new(species: Species) -> Specimen {
  columns = match species {
    :tree => tree
    :balanced_tree => tree + balance
    :lists => lists
    :mesh => mesh
  }

  Specimen { species, columns: Map.of(columns, ((pool, field, values)) => ((pool, field), values)) }
}

pub fn Specimen.column(self, pool: Text, field: Text) -> [Int] {
  @columns.get((pool, field)) else panic("there's no such column")
}

pub fn Specimen.set(edit self, pool: Text, field: Text, index: Size, value: Int) {
  @columns.get_or_insert((pool, field), [])[index] = value
}

// A search tree with sizes. Nodes 7 to 9 are free, and chained through `left`. Their other fields
// are leftovers.
const tree: List<(Text, Text, List<Int>)> = [
  ("top", "root", [2]),
  ("top", "free", [8]),
  ("top", "free_count", [3]),
  ("node", "left", [4, -1, 0, 6, -1, -1, -1, 9, 7, -1]),
  ("node", "right", [1, 5, 3, -1, -1, -1, -1, 5, -1, 8]),
  ("node", "parent", [2, 0, -1, 2, 0, 1, 3, 1, 9, 3]),
  ("node", "size", [4, 2, 7, 2, 1, 1, 1, 2, 1, 2]),
  ("node", "key", [2, 4, 8, 12, 0, 6, 10, 5, 14, 13]),
]

// With these, that tree is both an AVL tree and a red-black one.
const balance: List<(Text, Text, List<Int>)> = [
  ("node", "factor", [1, 1, -1, -1, 0, 0, 0, 1, 0, -1]),
  ("node", "is_red", [1, 0, 0, 0, 0, 1, 1, 1, 1, 1]),
]

// Three doubly linked lists in one pool, of which one is empty. Items 6 and 7 are marked free.
const lists: List<(Text, Text, List<Int>)> = [
  ("top", "free", [7]),
  ("list", "head", [3, -1, 1]),
  ("list", "tail", [2, -1, 4]),
  ("list", "length", [4, 0, 2]),
  ("item", "next", [5, 4, -1, 0, -1, 2, -1, 6]),
  ("item", "prev", [3, -1, 5, -1, 1, 0, 2, 4]),
  ("item", "list", [0, 2, 0, 0, 2, 0, 0, 2]),
  ("item", "is_vacant", [0, 0, 0, 0, 0, 0, 1, 1]),
]

// A tetrahedron, as half-edges.
const mesh: List<(Text, Text, List<Int>)> = [
  ("face", "edge", [0, 3, 6, 9]),
  ("edge", "next", [1, 2, 0, 4, 5, 3, 7, 8, 6, 10, 11, 9]),
  ("edge", "prev", [2, 0, 1, 5, 3, 4, 8, 6, 7, 11, 9, 10]),
  ("edge", "twin", [3, 6, 9, 0, 11, 7, 1, 5, 10, 2, 8, 4]),
  ("edge", "face", [0, 0, 0, 1, 1, 1, 2, 2, 2, 3, 3, 3]),
  ("edge", "origin", [0, 1, 2, 1, 0, 3, 2, 1, 3, 0, 2, 3]),
  ("vertex", "edge", [0, 1, 2, 5]),
  ("vertex", "degree", [3, 3, 3, 3]),
]

pub fn Specimen.inspect(self) -> Report {
  var builder = Builder { specimen: self, snapshot: Snapshot("top") }
  for (pool, _), values in @columns {
    if builder.pools.has(pool) { continue }
    builder.pools[pool] = builder.snapshot.pool(pool, values.size, null: -1)
  }

  match @species {
    :tree | :balanced_tree => builder.declare_tree()
    :lists => builder.declare_lists()
    :mesh => builder.declare_mesh()
  }

  builder.snapshot.inspect()
}

type Builder {
  specimen: Specimen,
  snapshot: Snapshot,
  pools: Map<Text, Pool> = Map.of_pairs([("top", header)]),
}

fn Builder.pool(self, name: Str) -> Pool { @pools.get(name) else panic("there's no such pool") }

fn Builder.link(edit self, from: Text, name: Text, role: Role, to: Text) -> LinkField {
  values = copy @specimen.column(from, name)
  @snapshot.link(@pool(from), name, role, @pool(to), at => values[at])
}

fn Builder.number(edit self, pool: Text, name: Text) -> NumberField {
  values = copy @specimen.column(pool, name)
  @snapshot.number(@pool(pool), name, at => values[at])
}

fn Builder.free_list(edit self, pool: Text, through: Text) -> (LinkField, LinkField) {
  values = copy @specimen.column(pool, through)
  head = @link("top", "free", :frees, pool)
  (head, @snapshot.link(@pool(pool), "next_free", :frees, @pool(pool), at => values[at]))
}

fn Builder.declare_tree(edit self) {
  _ = @link("top", "root", :owns, "node")
  left = @link("node", "left", :owns, "node")
  right = @link("node", "right", :owns, "node")
  parent = @link("node", "parent", :refers, "node")
  size = @number("node", "size")
  key = @number("node", "key")
  (free, next_free) = @free_list("node", "left")
  free_count = @number("top", "free_count")
  if @specimen.species == :balanced_tree {
    is_red = copy @specimen.column("node", "is_red")
    color = @snapshot.color(@pool("node"), "is_red", at => is_red[at] != 0)
    factor = @number("node", "factor")
    @snapshot.red_black(color, left, right)
    @snapshot.height_balanced(left, right, factor)
  }

  @snapshot.mirror(parent, [left, right])
  @snapshot.total(size, [left, right])
  @snapshot.search_tree(key, left, right)
  @snapshot.count(free_count, free, along: [next_free])
}

fn Builder.declare_lists(edit self) {
  head = @link("list", "head", :owns, "item")
  tail = @link("list", "tail", :refers, "item")
  next = @link("item", "next", :owns, "item")
  prev = @link("item", "prev", :refers, "item")
  holder = @link("item", "list", :refers, "list")
  length = @number("list", "length")
  _ = @free_list("item", "next")
  marks = copy @specimen.column("item", "is_vacant")
  @snapshot.free_mark(@pool("item"), "is_vacant", at => marks[at] != 0)
  @snapshot.all_in_use(@pool("list"))
  @snapshot.mirror(prev, [next])
  @snapshot.points_back(holder, head, along: [next])
  @snapshot.tail(tail, head, next)
  @snapshot.count(length, head, along: [next])
}

fn Builder.declare_mesh(edit self) {
  entry = @link("face", "edge", :owns, "edge")
  next = @link("edge", "next", :owns, "edge")
  prev = @link("edge", "prev", :refers, "edge")
  twin = @link("edge", "twin", :refers, "edge")
  face = @link("edge", "face", :refers, "face")
  origin = @link("edge", "origin", :shares, "vertex")
  leaving = @link("vertex", "edge", :refers, "edge")
  degree = @number("vertex", "degree")
  @snapshot.all_in_use(@pool("face"))
  for field in [entry, twin, origin, leaving] { @snapshot.required(field) }
  @snapshot.ring(next)
  @snapshot.mirror(prev, [next])
  @snapshot.mirror(twin, [twin])
  @snapshot.points_back(face, entry, along: [next])
  @snapshot.points_back(origin, leaving)
  @snapshot.paths_meet([next, origin], [twin, origin])
  @snapshot.ref_count(degree, [origin])
}
