import inspector { Order, Report, Snapshot, header }
import ../support/reports { consequences, outline }

// The tree is full, and node n has the children 2n + 1 and 2n + 2.
fn inspect_tree(keys: [Int], order: Order = :increasing, is_heap: Bool = false) -> Report {
  var snapshot = Snapshot("tree")
  nodes = snapshot.pool("node", keys.size)
  snapshot.link(header, "root", :owns, nodes, _ => child(0, keys))
  left = snapshot.link(nodes, "left", :owns, nodes, at => child(2 * at + 1, keys))
  right = snapshot.link(nodes, "right", :owns, nodes, at => child(2 * at + 2, keys))
  key = snapshot.number(nodes, "key", at => keys[at])
  if is_heap {
    snapshot.ordered(key, [left, right], order)
  } else {
    snapshot.search_tree(key, left, right, order)
  }

  snapshot.inspect()
}

fn child(index: Int, keys: [Int]) -> Int? {
  if index < keys.size { index } else { none }
}

test "a key is checked against its ancestors, and not just its parent" {
  expect inspect_tree([40, 20, 60, 10, 30, 50, 70]).is_sound()
  report = inspect_tree([40, 20, 60, 10, 55, 50, 70])
  expect outline(report) == ["out_of_order at node[4]: node[4].key"]
  expect report.findings[0].cause.message
    == "node[4].key is 55, but has to be less than node[0].key, which is 40"
}

test "a bad key at the root is one fault, and its neighbors show that it's the bad one" {
  report = inspect_tree([99, 20, 60, 10, 30, 50, 70])
  expect outline(report) == ["out_of_order at node[0]: node[0].key"]
  expect consequences(report).is_empty()
}

test "equal keys are allowed only if the order says so" {
  order = each(Order.all)
  expect inspect_tree([5, 5, 5], order).is_sound() == (order is :non_decreasing | :non_increasing)
}

type Key = Int where 0 <= it <= 5

fn in_order(keys: [Key], at: Int) -> List<Int> {
  if at >= keys.size { return [] }
  in_order(keys, 2 * at + 1) + [keys[at]] + in_order(keys, 2 * at + 2)
}

test "a search tree is sound exactly if its keys are sorted from left to right" (keys: List<Key>) {
  flat = in_order(keys, 0)
  expect inspect_tree(keys, :non_decreasing).is_sound() == flat.is_sorted()
  expect inspect_tree(keys, :non_increasing).is_sound() == flat.reversed().is_sorted()
}

test "a heap's key that's out of order with both children is one finding" {
  expect inspect_tree([9, 7, 8, 1, 2], :decreasing, is_heap: true).is_sound()
  expect outline(inspect_tree([9, 0, 8, 1, 2], :decreasing, is_heap: true))
    == ["out_of_order at node[1]: node[1].key"]
}

fn inspect_ring(entry: Int, names: [Str]) -> Report {
  var snapshot = Snapshot("rota")
  turns = snapshot.pool("turn", names.size)
  snapshot.link(header, "current", :shares, turns, _ => 0)
  snapshot.link(header, "first", :owns, turns, _ => entry)
  next = snapshot.link(turns, "next", :owns, turns, at => (at + 1) % names.size)
  snapshot.ring(next)
  snapshot.ordered(snapshot.key(turns, "name", at => "{names[at]}"), [next])
  snapshot.inspect()
}

test "a ring of texts is sorted from the slot that's owned" {
  expect inspect_ring(1, ["cy", "ann", "bo", "bo"]).is_sound()
  expect inspect_ring(0, ["cy", "ann", "bo", "bo"]).findings.map(finding => finding.cause.message)
    == ["turn[0].name is cy, but has to be at most turn[1].name, which is ann"]
}

test "keys show which of two owners is the false one" {
  var snapshot = Snapshot("tree")
  nodes = snapshot.pool("node", 4, null: -1)
  snapshot.link(header, "root", :owns, nodes, _ => 0)
  left = snapshot.link(nodes, "left", :owns, nodes, at => [1, 3, 3, -1][at])
  right = snapshot.link(nodes, "right", :owns, nodes, at => [2, -1, -1, -1][at])
  snapshot.search_tree(snapshot.number(nodes, "key", at => [40, 20, 60, 50][at]), left, right)
  expect outline(snapshot.inspect()) == ["second_owner at node[3]: node[1].left"]
}

test "a float that isn't a number comes last, and doesn't upset the other keys" {
  var snapshot = Snapshot("list")
  nodes = snapshot.pool("node", 3, null: -1)
  snapshot.free_mark(nodes, "is_vacant", at => at == 1)
  snapshot.link(header, "head", :owns, nodes, _ => 2)
  next = snapshot.link(nodes, "next", :owns, nodes, at => [-1, -1, 0][at])
  snapshot.ordered(
    snapshot.key(nodes, "time", at => [2.5, 0.0 / 0.0, 1.5][at]),
    [next],
    :increasing,
  )
  expect snapshot.inspect().is_sound()
}

// The header owns the first slot of each of two rings, and each slot of the upper ring also leads
// down to the lower one.
fn inspect_skip_list(keys: [Int]) -> Report {
  var snapshot = Snapshot("list")
  nodes = snapshot.pool("node", 5, null: -1)
  snapshot.link_list(header, "levels", :owns, nodes, _ => [0, 2])
  next = snapshot.link(nodes, "next", :owns, nodes, at => [1, 0, 3, 4, 2][at])
  down = snapshot.link(nodes, "down", :refers, nodes, at => [2, 4, -1, -1, -1][at])
  snapshot.ring(next)
  snapshot.ordered(snapshot.number(nodes, "key", at => keys[at]), [next, down])
  snapshot.inspect()
}

test "a ring starts at the slot that's owned, wherever another ordered link enters it" {
  expect inspect_skip_list([1, 3, 1, 2, 3]).is_sound()
  expect inspect_skip_list([1, 1, 1, 4, 1]).findings.map(finding => finding.cause.message)
    == ["node[3].key is 4, but has to be at most node[4].key, which is 1"]
}

test "a ring that nothing owns from outside starts at the slot that's nearest to a root" {
  var snapshot = Snapshot("rota")
  turns = snapshot.pool("turn", 3)
  snapshot.link(header, "first", :shares, turns, _ => 0)
  next = snapshot.link(turns, "next", :refers, turns, at => (at + 1) % 3)
  snapshot.link_list(turns, "helpers", :owns, turns, at => if at == 0 { [1, 2] } else { [] })
  snapshot.ring(next)
  snapshot.ordered(snapshot.number(turns, "hour", at => at), [next])
  expect snapshot.inspect().is_sound()
}

test "a key that a cycle puts on the wrong side is found, even if its neighbors are in order" {
  last = each(5, 6)
  var snapshot = Snapshot("tree")
  nodes = snapshot.pool("node", 3, null: -1)
  snapshot.link(header, "root", :shares, nodes, _ => 0)
  left = snapshot.link(nodes, "left", :shares, nodes, at => [1, -1, -1][at])
  right = snapshot.link(nodes, "right", :shares, nodes, at => [2, 0, -1][at])
  key = snapshot.number(nodes, "key", at => [5, 5, last][at])
  snapshot.search_tree(key, left, right, :non_decreasing)
  expect snapshot.inspect().findings.map(finding => finding.cause.message)
    == if last == 5 {
      []
    } else {
      ["node[2].key is 6, but has to be at most node[0].key, which is 5"]
    }
}
