// Finds where damage that spreads along links began.
import ./edges { Edge, Edges }

// Splits the slots into as few clusters as it can, so that the first slot of each leads to the rest
// of it. `spreads_to` may name other slots too, which are ignored. Where a cycle leaves a choice,
// an earlier slot is preferred, and the clusters are in the order of their first slots.
pub fn clusters(slots: [Size], spreads_to: fn(Size) -> List<Size>) -> List<List<Size>> {
  var node_of = Map<Size, Size>()
  for node, slot in slots { node_of[slot] = node }
  var steps = List<Edge>()
  for from, slot in slots {
    for target in spreads_to(slot) {
      if node_of.get(target) is some(to) { steps.push(Edge { from, to }) }
    }
  }

  edges = Edges.of(slots.size, steps)
  reached = edges.territories(edges.tops_first())
  var found = reached.order.chunks_by(node => reached.start_of[node]).list()
  found.sort_by_int(nodes => nodes[0])
  found.map(nodes => nodes.map(node => slots[node]))
}
