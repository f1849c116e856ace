// Finds where damage that spreads along links began.
import graph { Graph }

// Splits the slots into as few clusters as it can, so that the first slot of each leads to the rest
// of it. `spreads_to` may name other slots too, which are ignored. Where a cycle leaves a choice,
// an earlier slot is preferred, and the clusters are in the order of their first slots.
pub fn clusters(slots: [Size], spreads_to: fn(Size) -> List<Size>) -> List<List<Size>> {
  var node_of = Map<Size, Size>()
  for node, slot in slots { node_of[slot] = node }
  spread = Graph.of(slots, (edit edges, slot) => {
    for target in spreads_to(slot) {
      if node_of.get(target) is some(node) { edges.add(node) }
    }
  })

  // In reverse postorder, the first node that's left is one that only its own cycle leads to.
  // allow(slow-guard): The nodes are checked once for the whole search.
  finished = spread.postorder(List.filled_by(slots.size, node => node))
  var is_taken = List.filled(slots.size, false), found = List<List<u32>>()
  for node in reverse finished {
    if is_taken[node] { continue }

    // allow(slow-guard): There's only one node to check.
    found.push(spread.mark_reached(edit is_taken, [Int(node)], (_, _) => true))
  }

  found.sort_by_int(nodes => nodes[0])
  found.map(nodes => nodes.map(node => slots[node]))
}
