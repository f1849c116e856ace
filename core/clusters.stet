// Finds where damage that spreads along links began.
import ./edges { Edge, Edges }

// Splits the slots into as few clusters as it can, so that the first slot of each leads to the rest
// of it. `spreads_to` may name other slots too, which are ignored. Where a cycle leaves a choice,
// an earlier slot is preferred, and the clusters are in the order of their first slots.
pub fn clusters(slots: [Size], spreads_to: fn(Size) -> List<Size>) -> List<List<Size>> {
  claim every cluster in result {
    cluster.size > 0 and every slot in cluster { slots.has(slot) }
  }

  var node_of = Map<Size, Size>()
  for node, slot in slots {
    invariant every _, known in node_of { known < slots.size }

    node_of[slot] = node
  }

  var steps = List<Edge>()
  for from, slot in slots {
    for target in spreads_to(slot) {
      if node_of.get(target) is some(to) { steps.push(Edge { from, to }) }
    }
  }

  split(slots, Edges.of(slots.size, steps))
}

// Each node stands for the slot at that position.
fn split(slots: [Size], edges: Edges) -> List<List<Size>> {
  require edges.size == slots.size
  claim never panics
  claim every cluster in result {
    cluster.size > 0 and every slot in cluster { slots.has(slot) }
  }

  reached = edges.territories(edges.tops_first())
  var found = reached.order.chunks_by(node => reached.start_of[node]).list()
  found.sort_by_int(nodes => nodes[0])
  found.map(nodes => nodes.map(node => slots[node]))
}
