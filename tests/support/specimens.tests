// Some structures of the kinds that the package is for, which tests can damage a field at a time.
import ./stores { Builder, Store }

pub type Species = tree | balanced_tree | lists | mesh

pub fn specimen(species: Species) -> Store {
  store = match species {
    :tree => Store { ..Store(tree), declare: declare_tree(_, false) }
    :balanced_tree => Store { ..Store(tree + balance), declare: declare_tree(_, true) }
    :lists => Store { ..Store(lists), declare: declare_lists }
    :mesh => Store { ..Store(mesh), declare: declare_mesh }
  }

  Store { ..store, header_name: "top" }
}

// A search tree with sizes. Nodes 7 to 9 are free, and chained through `left`. Their other fields
// are leftovers.
const tree: List<(Text, List<Int>)> = [
  ("top.root", [2]),
  ("top.free", [8]),
  ("top.free_count", [3]),
  ("node.left", [4, -1, 0, 6, -1, -1, -1, 9, 7, -1]),
  ("node.right", [1, 5, 3, -1, -1, -1, -1, 5, -1, 8]),
  ("node.parent", [2, 0, -1, 2, 0, 1, 3, 1, 9, 3]),
  ("node.size", [4, 2, 7, 2, 1, 1, 1, 2, 1, 2]),
  ("node.key", [2, 4, 8, 12, 0, 6, 10, 5, 14, 13]),
]

// With these, that tree is both an AVL tree and a red-black one.
const balance: List<(Text, List<Int>)> = [
  ("node.factor", [1, 1, -1, -1, 0, 0, 0, 1, 0, -1]),
  ("node.is_red", [1, 0, 0, 0, 0, 1, 1, 1, 1, 1]),
]

// Three doubly linked lists in one pool, of which one is empty. Items 6 and 7 are marked free.
const lists: List<(Text, List<Int>)> = [
  ("top.free", [7]),
  ("list.head", [3, -1, 1]),
  ("list.tail", [2, -1, 4]),
  ("list.length", [4, 0, 2]),
  ("item.next", [5, 4, -1, 0, -1, 2, -1, 6]),
  ("item.prev", [3, -1, 5, -1, 1, 0, 2, 4]),
  ("item.list", [0, 2, 0, 0, 2, 0, 0, 2]),
  ("item.is_vacant", [0, 0, 0, 0, 0, 0, 1, 1]),
]

// A tetrahedron, as half-edges.
const mesh: List<(Text, List<Int>)> = [
  ("face.edge", [0, 3, 6, 9]),
  ("edge.next", [1, 2, 0, 4, 5, 3, 7, 8, 6, 10, 11, 9]),
  ("edge.prev", [2, 0, 1, 5, 3, 4, 8, 6, 7, 11, 9, 10]),
  ("edge.twin", [3, 6, 9, 0, 11, 7, 1, 5, 10, 2, 8, 4]),
  ("edge.face", [0, 0, 0, 1, 1, 1, 2, 2, 2, 3, 3, 3]),
  ("edge.origin", [0, 1, 2, 1, 0, 3, 2, 1, 3, 0, 2, 3]),
  ("vertex.edge", [0, 1, 2, 5]),
  ("vertex.degree", [3, 3, 3, 3]),
]

fn declare_tree(edit builder: Builder, is_balanced: Bool) {
  builder.add_pool("node")
  builder.link("top.root", :owns, "node")
  left = builder.link("node.left", :owns, "node")
  right = builder.link("node.right", :owns, "node")
  parent = builder.link("node.parent", :refers, "node")
  size = builder.number("node.size")
  key = builder.number("node.key")
  free = builder.link("top.free", :frees, "node")
  next_free = builder.link("node.next_free", :frees, "node", through: "node.left")
  free_count = builder.number("top.free_count")
  if is_balanced {
    color = builder.color("node.is_red")
    factor = builder.number("node.factor")
    builder.snapshot.red_black(color, left, right)
    builder.snapshot.height_balanced(left, right, factor)
  }

  edit snapshot = builder.snapshot
  snapshot.mirror(parent, [left, right])
  snapshot.total(size, [left, right])
  snapshot.search_tree(key, left, right)
  snapshot.count(free_count, free, along: [next_free])
}

fn declare_lists(edit builder: Builder) {
  holders = builder.add_pool("list")
  builder.add_pool("item")
  head = builder.link("list.head", :owns, "item")
  tail = builder.link("list.tail", :refers, "item")
  next = builder.link("item.next", :owns, "item")
  prev = builder.link("item.prev", :refers, "item")
  holder = builder.link("item.list", :refers, "list")
  length = builder.number("list.length")
  builder.link("top.free", :frees, "item")
  builder.link("item.next_free", :frees, "item", through: "item.next")
  builder.free_mark("item.is_vacant")

  edit snapshot = builder.snapshot
  snapshot.all_in_use(holders)
  snapshot.mirror(prev, [next])
  snapshot.points_back(holder, head, along: [next])
  snapshot.tail(tail, head, next)
  snapshot.count(length, head, along: [next])
}

fn declare_mesh(edit builder: Builder) {
  faces = builder.add_pool("face")
  builder.add_pool("edge")
  builder.add_pool("vertex")
  entry = builder.link("face.edge", :owns, "edge")
  next = builder.link("edge.next", :owns, "edge")
  prev = builder.link("edge.prev", :refers, "edge")
  twin = builder.link("edge.twin", :refers, "edge")
  face = builder.link("edge.face", :refers, "face")
  origin = builder.link("edge.origin", :shares, "vertex")
  leaving = builder.link("vertex.edge", :refers, "edge")
  degree = builder.number("vertex.degree")

  edit snapshot = builder.snapshot
  snapshot.all_in_use(faces)
  for field in [entry, twin, origin, leaving] { snapshot.required(field) }
  snapshot.ring(next)
  snapshot.mirror(prev, [next])
  snapshot.mirror(twin, [twin])
  snapshot.points_back(face, entry, along: [next])
  snapshot.points_back(origin, leaving)
  snapshot.paths_meet([next, origin], [twin, origin])
  snapshot.ref_count(degree, [origin])
}
