import inspector { SlotClass, Snapshot, header }

test "each of the four classes is found" {
  next = [1, -1, -1, 1, 4]
  var snapshot = Snapshot("list")
  nodes = snapshot.pool("node", next.size, null: -1)
  snapshot.link(header, "head", :owns, nodes, _ => 0)
  snapshot.link(nodes, "next", :owns, nodes, at => next[at])
  snapshot.link_list(header, "free", :frees, nodes, _ => [1, 2])
  expect snapshot.inspect().classes("node")
    == [:reachable, :reachable_and_free, :free, :leaked, :leaked]
}

test "a link that only refers keeps nothing in use" {
  var snapshot = Snapshot("list")
  nodes = snapshot.pool("node", 2)
  snapshot.link(header, "tail", :refers, nodes, _ => 0)
  snapshot.link(header, "cached", :shares, nodes, _ => 1)
  expect snapshot.inspect().classes("node") == [:leaked, :reachable]
}

test "slots that aren't free can be the roots, and lead into another pool" {
  var snapshot = Snapshot("mesh")
  faces = snapshot.pool("face", 2)
  corners = snapshot.pool("corner", 2)
  snapshot.all_in_use(faces)
  snapshot.free_mark(faces, "is_deleted", at => at == 1)
  snapshot.link(faces, "corner", :shares, corners, at => at)
  report = snapshot.inspect()
  expect report.classes("face") == [:reachable, :free]
  expect report.classes("corner") == [:reachable, :leaked]
}

test "a sentinel is reachable, and its fields aren't read" {
  var snapshot = Snapshot("tree")
  nodes = snapshot.pool("node", 2, null: 0)
  snapshot.link(nodes, "left", :owns, nodes, at => if at == 0 { panic("it was read") } else { 0 })
  expect snapshot.inspect().classes("node") == [:reachable, :leaked]
}

type Index = Int where -2 <= it <= 8
data Node { children: List<Index>, next_free: Index?, is_marked: Bool }

// The model adds the targets of all that it has, over and over.
fn closure(size: Int, starts: [Index], targets: fn(Int) -> List<Index>) -> Set<Int> {
  var found = Set<Int>()
  for start in starts { found.add(start) }
  for _ in 0..size {
    for at in 0..size {
      if not found.has(at) { continue }
      for target in targets(at) { found.add(target) }
    }
  }

  found
}

test "classes agree with a plain model" (nodes: List<Node>, roots: List<Index>, free: Index) {
  var snapshot = Snapshot("heap")
  pool = snapshot.pool("node", nodes.size)
  snapshot.link_list(header, "roots", :shares, pool, _ => roots.map(root => root))
  snapshot.link_list(pool, "children", :owns, pool, at => nodes[at].children.map(child => child))
  snapshot.link(header, "free", :frees, pool, _ => free)
  snapshot.link(pool, "next_free", :frees, pool, at => nodes[at].next_free)
  snapshot.free_mark(pool, "is_marked", at => nodes[at].is_marked)

  reached = closure(nodes.size, roots, at => nodes[at].children)
  listed = closure(nodes.size, [free], at => if nodes[at].next_free is some(n) { [n] } else { [] })
  expected = List<SlotClass>.filled_by(nodes.size, at => {
    is_free = listed.has(at) or nodes[at].is_marked
    if reached.has(at) {
      if is_free { :reachable_and_free } else { :reachable }
    } else {
      if is_free { :free } else { :leaked }
    }
  })

  expect snapshot.inspect().classes("node") == expected
}
