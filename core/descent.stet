// Orders slots from the leaves up, even if their links have cycles.
import graph { Graph }

// Returns the nodes that `starts` lead to, each after its children. The exception is a link that
// closes a cycle, whose target comes no earlier than its source. A cycle is entered from outside if
// it can be, and otherwise at the first of `starts` that's on it.
pub fn children_first(edges: Graph, starts: [Size]) -> List<u32> {
  var has_parent = List.filled(edges.node_count, false)
  for target in edges.targets { has_parent[target] = true }
  var tops_first = starts.filter(node => not has_parent[node])
  tops_first.extend(starts)

  // allow(slow-guard): The nodes are checked once for the whole search.
  edges.postorder(tops_first)
}
