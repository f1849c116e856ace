// Counts of slots that are shared.
import inspector { Report, Snapshot, header }
import ../support/reports { consequences, outline }

const diamond: [Int] = [1, 3, 3, -1]

// Node n has 10 to the n bytes, so a sum shows how often each was taken.
fn inspect_graph(low: [Int], nodes: Int, bytes: Int, each_once: Bool) -> Report {
  var snapshot = Snapshot("graph")
  pool = snapshot.pool("node", 4, null: -1)
  root = snapshot.link(header, "root", :shares, pool, _ => 0)
  along = [
    snapshot.link(pool, "low", :shares, pool, at => low[at]),
    snapshot.link(pool, "high", :shares, pool, at => [2, -1, -1, -1][at]),
  ]

  amount = snapshot.number(pool, "bytes", at => Int(10).pow(at))
  snapshot.count(snapshot.number(header, "nodes", _ => nodes), root, along, each_once: each_once)
  snapshot.count(snapshot.number(header, "bytes", _ => bytes), root, along, amount, each_once)
  snapshot.inspect()
}

test "a count can take each slot once, even on a cycle" {
  expect outline(inspect_graph(diamond, 4, 1111, each_once: true)) == []
  expect outline(inspect_graph([1, 3, 3, 0], 4, 1111, each_once: true)) == []
}

test "a count that should take each slot once is wrong if it takes each way" {
  expect inspect_graph(diamond, 5, 1111, each_once: true).findings.map(each => each.cause.message)
    == ["graph.nodes is 5, but should be 4"]
  expect inspect_graph(diamond, 4, 2111, each_once: true).findings.map(each => each.cause.message)
    == ["graph.bytes is 2111, but should be 1111"]
}

test "otherwise a slot counts once for each way to it" {
  expect outline(inspect_graph(diamond, 5, 2111, each_once: false)) == []
}

test "the counts of a graph are consequences of the bad link that lost a node" {
  report = inspect_graph([9, 3, 3, -1], 4, 1111, each_once: true)
  expect outline(report) == ["out_of_range at node[0]: node[0].low"]
  expect consequences(report)
    == ["leaked at node[1]", "wrong_count at graph", "wrong_count at graph"]
}

test "a count of each slot once shows where a chain was cut" {
  var snapshot = Snapshot("list")
  items = snapshot.pool("item", 3, null: -1)
  head = snapshot.link(header, "head", :shares, items, _ => 0)
  next = snapshot.link(items, "next", :shares, items, at => [1, -1, -1][at])
  snapshot.count(snapshot.number(header, "length", _ => 3), head, along: [next], each_once: true)
  expect outline(snapshot.inspect()) == ["leaked at item[2]: item[1].next"]
}

// Both of the header's links lead to the first node, whose one edge leads to the second.
fn inspect_degrees(edges: Int) -> Report {
  var snapshot = Snapshot("graph")
  nodes = snapshot.pool("node", 2, null: -1)
  roots = snapshot.link_list(header, "roots", :shares, nodes, _ => [0, 0])
  next = snapshot.link(nodes, "next", :shares, nodes, at => [1, -1][at])
  degree = snapshot.number(nodes, "degree", at => [0, 7][at])
  snapshot.count(
    snapshot.number(header, "edges", _ => edges),
    roots,
    [next],
    degree,
    each_once: true,
  )
  snapshot.ref_count(degree, [next])
  snapshot.inspect()
}

test "a sum of each slot once is judged by its amounts' true values" {
  right = inspect_degrees(1)
  expect outline(right) == ["wrong_ref_count at node[1]: node[1].degree"]
  expect consequences(right).is_empty()

  inherited = inspect_degrees(7)
  expect outline(inherited) == outline(right)
  expect inherited.findings[0].consequences.map(fault => fault.message)
    == ["graph.edges is 7, but should be 1, as it was worked out from node[1].degree"]
}
