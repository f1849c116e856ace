// A free list that loops, leads nowhere, or has a slot that's in use or isn't marked free.
import inspector { Report, Snapshot, header }
import ../support/reports { consequences, outline }

// A list whose free slots are chained through the same field as those in use.
fn inspect_list(head: Int, free: Int, next: [Int], is_vacant: [Bool] = []) -> Report {
  var snapshot = Snapshot("list")
  nodes = snapshot.pool("node", next.size, null: -1)
  snapshot.link(header, "head", :owns, nodes, _ => head)
  snapshot.link(nodes, "next", :owns, nodes, at => next[at])
  snapshot.link(header, "free", :frees, nodes, _ => free)
  snapshot.link(nodes, "next_free", :frees, nodes, at => next[at])
  if not is_vacant.is_empty() { snapshot.free_mark(nodes, "is_vacant", at => is_vacant[at]) }
  snapshot.inspect()
}

test "a list and its free list are sound" {
  expect inspect_list(0, 2, [1, -1, 3, -1], [false, false, true, true]).is_sound()
}

test "a link into the free list is one finding, with the rest of that list as consequences" {
  report = inspect_list(0, 1, [2, 2, 3, 4, -1])
  expect outline(report) == ["reachable_and_free at node[2]: node[0].next or node[1].next_free"]
  expect consequences(report) == ["reachable_and_free at node[3]", "reachable_and_free at node[4]"]
  expect report.findings[0].cause.message
    == "node[2] is reachable by node[0].next and free by node[1].next_free"
}

test "a mark shows that it's the free list that strayed" {
  report = inspect_list(0, 3, [1, 2, -1, 1], [false, false, false, true])
  expect outline(report) == ["reachable_and_free at node[1]: node[3].next_free"]
  expect consequences(report)
    == ["reachable_and_free at node[2]", "not_marked_free at node[1]", "not_marked_free at node[2]"]
}

test "a slot in use that's marked free is contested" {
  expect outline(inspect_list(0, -1, [1, -1], [false, true]))
    == ["reachable_and_free at node[1]: node[0].next or node[1].is_vacant"]
}

test "what a contested slot holds is a consequence" {
  report = inspect_list(0, 1, [1, 99])
  expect report.findings.size == 1
  expect consequences(report) == ["out_of_range at node[1]", "out_of_range at node[1]"]
}

test "a free list that loops frees a slot twice" {
  expect outline(inspect_list(-1, 0, [1, 2, 1])) == ["freed_twice at node[2]: node[2].next_free"]
}

test "separate damage in a stack of free slots gives separate findings" {
  var snapshot = Snapshot("arena")
  blocks = snapshot.pool("block", 1)
  snapshot.link_list(header, "free", :frees, blocks, _ => [0, 5, 6])
  expect outline(snapshot.inspect())
    == ["out_of_range at arena: arena.free", "out_of_range at arena: arena.free"]
}

test "a slot that's in a stack of free slots twice is found" {
  var snapshot = Snapshot("arena")
  blocks = snapshot.pool("block", 2)
  snapshot.link_list(header, "free", :frees, blocks, _ => [0, 1, 0])
  expect outline(snapshot.inspect()) == ["freed_twice at block[0]: arena.free"]
}
