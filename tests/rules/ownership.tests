import inspector { Report, Role, Snapshot, header }
import ../support/reports { outline }

fn inspect_tree(children: [List<Int>], role: Role = :owns) -> Report {
  var snapshot = Snapshot("tree")
  nodes = snapshot.pool("node", children.size)
  snapshot.link(header, "root", role, nodes, _ => 0)
  snapshot.link_list(nodes, "children", role, nodes, at => children[at])
  snapshot.inspect()
}

test "a slot with two owners is found, and either may be to blame" {
  expect outline(inspect_tree([[1, 2], [3], [3], []]))
    == ["second_owner at node[3]: node[1].children or node[2].children"]
}

test "of three owners, the first is no likelier to be the false one than the others" {
  report = inspect_tree([[1, 2, 3], [4], [4], [4], []])
  expect outline(report)
    == ["second_owner at node[4]: node[1].children or node[2].children or node[3].children"]
  expect report.findings[0].cause.message
    == "node[4] is owned by node[1].children and again by node[2].children (and 1 other)"
}

test "a cycle is blamed on the link that leads back up" {
  expect outline(inspect_tree([[1], [2], [each(0, 1, 2)]]))
    == ["cycle at node[2]: node[2].children"]
}

test "links that share may meet and loop" {
  expect inspect_tree([[1, 2], [3], [3], [0]], :shares).is_sound()
}

test "a cycle is found even if nothing outside owns it" {
  var snapshot = Snapshot("forest")
  nodes = snapshot.pool("node", 3)
  snapshot.all_in_use(nodes)
  snapshot.link(nodes, "child", :owns, nodes, at => [2, 0, 1][at])
  expect outline(snapshot.inspect()) == ["cycle at node[1]: node[1].child"]
}

fn inspect_rings(entries: [Int], next: [Int], role: Role = :owns) -> Report {
  var snapshot = Snapshot("mesh")
  faces = snapshot.pool("face", entries.size)
  edges = snapshot.pool("edge", next.size, null: -1)
  snapshot.all_in_use(faces)
  snapshot.link(faces, "edge", role, edges, at => entries[at])
  snapshot.ring(snapshot.link(edges, "next", role, edges, at => next[at]))
  snapshot.inspect()
}

test "a ring may close, even on a single slot" {
  expect inspect_rings([1, 3], [1, 2, 0, 3]).is_sound()
}

test "a ring that stops, loops short or runs into another is broken" {
  expect outline(inspect_rings([0], [1, 2, -1])) == ["missing_link at edge[2]: edge[2].next"]
  expect outline(inspect_rings([0], [1, 2, 1]))
    == ["broken_ring at edge[1]: edge[0].next or edge[2].next"]
  expect outline(inspect_rings([0, 2], [1, 3, 3, 2]))
    == ["broken_ring at edge[3]: edge[2].next or edge[1].next"]
}

test "a ring can have only one owner, wherever the two enter it" {
  report = inspect_rings([0, 2], [1, 2, 0])
  expect outline(report) == ["second_owner at edge[2]: face[0].edge or face[1].edge"]
  expect report.findings[0].cause.message
    == "the ring of edge[2] is owned by face[0].edge and again by face[1].edge"
  expect inspect_rings([0, 2], [1, 2, 0], :shares).is_sound()
}

test "a member of a ring can't own that ring" {
  var snapshot = Snapshot("heap")
  nodes = snapshot.pool("node", 2, null: -1)
  snapshot.link(header, "least", :shares, nodes, _ => 0)
  snapshot.ring(snapshot.link(nodes, "sibling", :owns, nodes, at => 1 - at))
  snapshot.link(nodes, "child", :owns, nodes, at => [1, -1][at])
  expect outline(snapshot.inspect()) == ["cycle at node[0]: node[0].child"]
}

test "a free list can be a ring" {
  var snapshot = Snapshot("arena")
  blocks = snapshot.pool("block", 2)
  snapshot.link(header, "free", :frees, blocks, _ => 0)
  snapshot.ring(snapshot.link(blocks, "next", :frees, blocks, at => 1 - at))
  expect snapshot.inspect().is_sound()
}
