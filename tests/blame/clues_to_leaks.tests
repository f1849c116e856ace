// How leaked slots are grouped, and what their own links show of the link that lost them.
import inspector { Report, Snapshot, header }
import ../support/reports { consequences, outline }

// A list that starts at node 0. It has back links and marks only if they're given.
fn inspect_list(next: [Int], prev: [Int] = [], free: Int = -1, is_vacant: [Bool] = []) -> Report {
  var snapshot = Snapshot("list")
  nodes = snapshot.pool("node", next.size, null: -1)
  snapshot.link(header, "head", :owns, nodes, _ => 0)
  forward = snapshot.link(nodes, "next", :owns, nodes, at => next[at])
  snapshot.link(header, "free", :frees, nodes, _ => free)
  snapshot.link(nodes, "next_free", :frees, nodes, at => next[at])
  if not prev.is_empty() {
    snapshot.mirror(snapshot.link(nodes, "prev", :refers, nodes, at => prev[at]), [forward])
  }

  if not is_vacant.is_empty() { snapshot.free_mark(nodes, "is_vacant", at => is_vacant[at]) }
  snapshot.inspect()
}

test "a leaked chain is one finding, at its first slot" {
  report = inspect_list([-1, -1, 1, 2])
  expect outline(report) == ["leaked at node[3]: "]
  expect consequences(report) == ["leaked at node[2]", "leaked at node[1]"]
}

test "a leaked cycle is one finding, and a separate leak is another" {
  expect outline(inspect_list([-1, 2, 1, -1])) == ["leaked at node[1]: ", "leaked at node[3]: "]
}

test "a leaked slot's back link shows which link lost it" {
  expect outline(inspect_list([1, -1, -1], [-1, 0, 1])) == ["leaked at node[2]: node[1].next"]
}

test "a leaked slot's old successor shows which link skipped it" {
  expect outline(inspect_list([2, 2, -1])) == ["leaked at node[1]: node[0].next"]
  report = inspect_list([2, 2, -1], [-1, 0, 1])
  expect outline(report) == ["wrong_back_link at node[0]: node[0].next"]
  expect consequences(report) == ["leaked at node[1]", "dangling_link at node[2]"]
}

test "no link is blamed for a slot that was unlinked properly and never freed" {
  expect outline(inspect_list([2, 2, -1], [-1, 0, 0])) == ["leaked at node[1]: "]
}

test "a leak with no clues goes under a bad link into its pool, but a second one doesn't" {
  report = inspect_list([77, 2, -1, -1])
  expect outline(report) == ["out_of_range at node[0]: node[0].next", "leaked at node[3]: "]
  expect consequences(report) == ["leaked at node[1]", "leaked at node[2]"]
}

test "a leak with clues of its own isn't put under another bad link" {
  expect outline(inspect_list([-1, -1], [9, 0]))
    == ["out_of_range at node[0]: node[0].prev", "leaked at node[1]: node[0].next"]
}

test "marked slots that a free list has lost are still free, and are put under the bad link" {
  marks = [false, true, true, true]
  skipped = inspect_list([-1, 3, 3, -1], free: 1, is_vacant: marks)
  expect outline(skipped) == ["not_listed_free at node[2]: node[1].next_free"]
  cut = inspect_list([-1, 77, 3, -1], free: 1, is_vacant: marks)
  expect outline(cut) == ["out_of_range at node[1]: node[1].next_free"]
  expect consequences(cut) == ["not_listed_free at node[2]", "not_listed_free at node[3]"]
  expect cut.classes("node") == [:reachable, :free, :free, :free]
}
