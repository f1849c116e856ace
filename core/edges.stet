// A graph whose nodes are numbers, with the two searches that the checks are built from.
//
// The graph package has these too, but it doesn't claim what they return or that they never panic,
// so nothing that used its answers could be proved. The tests compare the two.

// The edges of node n lead to targets[offsets[n]..offsets[n + 1]].
pub type Edges {
  pub readonly size: Size,
  pub readonly offsets: List<Size>,
  pub readonly targets: List<Size>,
}
  claim @offsets.size == @size + 1 and divides_up(@offsets, @targets.size)
  claim every target in @targets { target < @size }

pub spec fn divides_up(offsets: [Size], count: Int) -> Bool {
  (every offset in offsets { offset <= count })
    and every i in 1..offsets.size { offsets[i - 1] <= offsets[i] }
}

internal fn Edges.new(take offsets: List<Size>, take targets: List<Size>) -> Edges {
  proved require offsets.size > 0 and divides_up(offsets, targets.size)
  proved require every target in targets { target < offsets.size - 1 }

  Edges { size: offsets.size - 1, offsets, targets }
}

pub data Edge { from: Size, to: Size }

// Each node's edges keep their order.
internal fn Edges.of(size: Size, edges: [Edge]) -> Edges {
  proved require every edge in edges { edge.from < size and edge.to < size }
  claim never panics
  claim result.size == size

  var counts = List<Size>.filled(size, 0)
  for at, edge in edges {
    invariant every node in 0..size { counts[node] == edges[..at].count(each => each.from == node) }

    counts[edge.from] += 1
  }

  var offsets: List<Size> = [0]
  offsets.reserve(size)
  for node, count in counts {
    invariant offsets.size == node + 1 and divides_up(offsets, edges.size)
    invariant every n in 0..=node { offsets[n] == edges.count(each => each.from < n) }

    offsets.push(offsets[node] + count)
  }

  var targets = List<Size>.filled(edges.size, 0), next = copy offsets
  for at, edge in edges {
    invariant every node in 0..size {
      next[node] == offsets[node] + edges[..at].count(each => each.from == node)
    }

    invariant every target in targets { target < size }

    prove edges[..at].count(each => each.from == edge.from)
      < edges.count(each => each.from == edge.from)
    prove next[edge.from] < offsets[edge.from + 1]
    targets[next[edge.from]] = edge.to
    next[edge.from] += 1
  }

  Edges { size, offsets, targets }
}

pub fn Edges.successors(self, node: Size) -> [Size] { @targets[@offsets[node]..@offsets[node + 1]] }

pub fn Edges.reversed(self) -> Edges {
  claim never panics
  claim result.size == @size

  var edges = List<Edge>()
  edges.reserve(@targets.size)
  for node in 0..@size {
    for target in @successors(node) { edges.push(Edge { from: target, to: node }) }
  }

  Edges.of(@size, edges)
}

// Says for each node whether no other has an edge to it.
pub fn Edges.roots(self) -> List<Bool> {
  claim never panics
  claim result.size == @size

  var is_root = List.filled(@size, true)
  for node in 0..@size {
    for target in @successors(node) {
      if target != node { is_root[target] = false }
    }
  }

  is_root
}

// A node that a search has entered, and the next of its edges to follow.
data Step { node: Size, edge: Size }

// Whether every edge from a node that has a height leads to a lower one. Such heights can be given
// to just the nodes that lead to no cycle.
pub spec fn Edges.descend(self, heights: [Size?]) -> Bool {
  heights.size == @size and every node in 0..@size {
    every edge in @offsets[node]..@offsets[node + 1] { is_above(node, @targets[edge], heights) }
  }
}

// Whether the second node is lower than the first, if that has a height.
pub spec fn is_above(node: Size, other: Size, heights: [Size?]) -> Bool {
  if heights.get(node) is some(some(height)) {
    heights.get(other) is some(some(lower)) and lower < height
  }
}

// Whether each node of `order` that has a height comes after all of its children.
pub spec fn Edges.are_children_first(self, order: [Size], heights: [Size?]) -> Bool {
  every at, node in order {
    node < @size
      and if heights.get(node) is some(some(_)) {
        every edge in @offsets[node]..@offsets[node + 1] { order[..at].has(@targets[edge]) }
      }
  }
}

// Whether the path goes down, and each edge that it has passed leads to its own next node, or else
// to one that's finished.
spec fn Edges.is_descent(self, path: [Step], finished: [Size], heights: [Size?]) -> Bool {
  (every j in 0..path.size {
    every i in 0..j { is_above(path[i].node, path[j].node, heights) }
  })
    and every i, step in path {
      step.node < @size
        and @offsets[step.node] <= step.edge <= @offsets[step.node + 1]
        and if heights.get(step.node) is some(some(_)) {
          every edge in @offsets[step.node]..step.edge {
            finished.has(@targets[edge])
              or (i + 1 < path.size and path[i + 1].node == @targets[edge])
          }
        }
    }
}

// Returns the nodes that `starts` lead to, each after its children. The exception is an edge that
// closes a cycle, whose target comes no earlier than its source.
internal fn Edges.postorder(self, starts: [Size]) -> List<Size> {
  proved require every start in starts { start < @size }
  claim never panics
  claim terminates
  claim every node in result { node < @size and (starts.has(node) or @targets.has(node)) }
  claim every start in starts { result.has(start) }
  claim every heights: List<Size?> {
    if @descend(heights) { @are_children_first(result, heights) }
  }

  var is_seen = List.filled(@size, false), order = List<Size>(), path = List<Step>()
  for at, start in starts {
    invariant path.is_empty() and every node, seen in is_seen { not seen or order.has(node) }

    if is_seen[start] { continue }
    is_seen[start] = true
    path.push(Step { node: start, edge: @offsets[start] })
    while path.last() is some(step) {
      invariant every node, seen in is_seen {
        not seen or order.has(node) or any each in path { each.node == node }
      }

      invariant every i in 0..=at { is_seen[starts[i]] }

      invariant every heights: List<Size?> {
        if @descend(heights) { @is_descent(path, order, heights) }
      }

      decreases (
        is_seen.count(seen => not seen),
        path.size,
        max(@targets.size - (path.last()?.edge else 0), 0),
      )

      if step.edge >= @offsets[step.node + 1] {
        order.push(step.node)
        _ = path.pop()
        continue
      }

      target = @targets[step.edge]
      path[path.size - 1].edge += 1
      if is_seen[target] { continue }
      is_seen[target] = true
      path.push(Step { node: target, edge: @offsets[target] })
    }
  }

  order
}

// The nodes that some starts lead to, divided among those starts.
pub data Territories {
  // Each start is followed by the rest of its territory, nearest first.
  order: List<Size>,
  // For each node, the first of the starts that leads to it. If none does, it's the node itself.
  start_of: List<Size>,
}

pub spec fn Territories.are_within(self, size: Int) -> Bool {
  @start_of.size == size and @order.all(node => node < size) and @start_of.all(node => node < size)
}

internal fn Edges.territories(self, starts: [Size]) -> Territories {
  proved require every start in starts { start < @size }
  claim never panics
  claim terminates
  claim result.are_within(@size)
  claim every node, start in result.start_of { start == node or starts.has(start) }

  var is_seen = List.filled(@size, false), order = List<Size>(), done = 0
  var start_of = List<Size>.filled_by(@size, node => node)
  for start in starts {
    if is_seen[start] { continue }
    is_seen[start] = true
    order.push(start)
    while done < order.size {
      decreases order.size - done + is_seen.count(seen => not seen)

      spec work_left = order.size + is_seen.count(seen => not seen)
      for target in @successors(order[done]) {
        invariant order.size + is_seen.count(seen => not seen) == work_left

        if is_seen[target] { continue }
        is_seen[target] = true
        start_of[target] = start
        order.push(target)
      }

      done += 1
    }
  }

  Territories { order, start_of }
}

// Returns the strongly connected components, by Kosaraju's algorithm: each territory is a whole
// cycle, or a node that's on none. Each comes after all those that it leads to.
pub fn Edges.cycles(self) -> Territories {
  claim never panics
  claim terminates
  claim result.are_within(@size)

  @territories(@reversed().tops_first())
}

// Returns all of the nodes, in an order in which the first that's left is one that only its own
// cycle leads to.
pub fn Edges.tops_first(self) -> List<Size> {
  var nodes = @postorder(List.filled_by(@size, node => node))
  nodes.reverse()
  nodes
}
