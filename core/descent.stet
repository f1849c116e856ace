// Orders slots from the leaves up, even if their links have cycles.
import ./edges { Edges }

// Returns the nodes that `starts` lead to, each after its children. The exception is a link that
// closes a cycle, whose target comes no earlier than its source. A cycle is entered from outside if
// it can be, and otherwise at the first of `starts` that's on it.
internal fn children_first(edges: Edges, starts: [Size]) -> List<Size> {
  proved require every start in starts { start < edges.size }
  claim never panics
  claim every node in result {
    node < edges.size and (starts.has(node) or edges.targets.has(node))
  }

  claim every start in starts { result.has(start) }
  claim every heights: List<Size?> {
    if edges.descend(heights) { edges.are_children_first(result, heights) }
  }

  var has_parent = List.filled(edges.size, false)
  for target in edges.targets { has_parent[target] = true }
  var tops_first = starts.filter(node => not has_parent[node])
  tops_first.extend(starts)
  edges.postorder(tops_first)
}
