// Compares each search with the graph package's.
import graph { Graph }

type Node = Int where 0 <= it <= 7

const size = 8

fn both(pairs: [(Node, Node)]) -> (Edges, Graph) {
  edges = Edges.of(size, pairs.map(((from, to)) => Edge { from, to }))
  reference = Graph.from_edges(size, pairs.map(((from, to)) => (from, to))) else panic("in range")
  (edges, reference)
}

fn sizes(nodes: [u32]) -> List<Size> { nodes.map(node => node) }

test "edges keep their order, and are reversed" (pairs: List<(Node, Node)>) {
  (edges, reference) = both(pairs)
  for node in 0..size {
    expect edges.successors(node) == sizes(reference.successors(node))
    expect edges.reversed().successors(node) == sizes(reference.reversed().successors(node))
  }
}

test "postorder is the same" (pairs: List<(Node, Node)>, starts: List<Node>) {
  (edges, reference) = both(pairs)
  expect edges.postorder(starts.map(node => node)) == sizes(reference.postorder(starts))
}

test "each start gets what no earlier one leads to" (
  pairs: List<(Node, Node)>,
  starts: List<Node>,
) {
  (edges, reference) = both(pairs)
  var is_marked = List.filled(size, false), order = List<Size>()
  var start_of = List<Size>.filled_by(size, node => node)
  for start in starts {
    for node in reference.mark_reached(edit is_marked, [start], (_, _) => true) {
      order.push(node)
      start_of[node] = start
    }
  }

  expect edges.territories(starts.map(node => node)) == Territories { order, start_of }
}

test "cycles are the same, and each comes after those that it leads to" (
  pairs: List<(Node, Node)>,
) {
  (edges, reference) = both(pairs)
  cycles = edges.cycles()
  labels = reference.strongly_connected_components().labels
  for a in 0..size {
    for b in 0..size {
      expect (cycles.start_of[a] == cycles.start_of[b]) == (labels[a] == labels[b])
    }
  }

  expect cycles.order.sorted() == List.filled_by(size, node => node)
  expect cycles.order.chunks_by(node => labels[node]).size == Set.of(labels).size
  for (from, to) in pairs {
    expect labels[from] == labels[to]
      or (cycles.order.find(to) else size) < (cycles.order.find(from) else 0)
  }
}
