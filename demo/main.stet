// A program that uses the package. It keeps a search tree in an array, and removes a key with a
// bug that's easy to write.
import inspector { Report, Snapshot, header }

data Node { key: Int, size: Int = 1, left: Int? = none, right: Int? = none, parent: Int? = none }

data Tree { nodes: List<Node> = [], root: Int? = none, free: List<Int> = [] }

fn inspect(tree: Tree) -> Report {
  var snapshot = Snapshot("tree")
  nodes = snapshot.pool("node", tree.nodes.size)

  // The fields, and what each link means.
  snapshot.link(header, "root", :owns, nodes, _ => tree.root)
  snapshot.link_list(header, "free", :frees, nodes, _ => tree.free)
  left = snapshot.link(nodes, "left", :owns, nodes, at => tree.nodes[at].left)
  right = snapshot.link(nodes, "right", :owns, nodes, at => tree.nodes[at].right)
  parent = snapshot.link(nodes, "parent", :refers, nodes, at => tree.nodes[at].parent)
  key = snapshot.number(nodes, "key", at => tree.nodes[at].key)
  size = snapshot.number(nodes, "size", at => tree.nodes[at].size)

  // The rules.
  snapshot.mirror(parent, [left, right])
  snapshot.total(size, [left, right])
  snapshot.search_tree(key, left, right)
  snapshot.inspect()
}

fn Tree.insert(edit self, key: Int) {
  var parent: Int? = none, place = @root

  // allow(may-not-terminate): Each step goes down the tree.
  while place is some(at) {
    @nodes[at].size += 1
    parent = at
    place = if key < @nodes[at].key { @nodes[at].left } else { @nodes[at].right }
  }

  slot = @free.pop() else @nodes.size
  if slot == @nodes.size {
    @nodes.push(Node { key, parent })
  } else {
    @nodes[slot] = Node { key, parent }
  }

  above = parent else {
    @root = slot
    return
  }

  if key < @nodes[above].key { @nodes[above].left = slot } else { @nodes[above].right = slot }
}

// The bug is that the parent's link to the leaf is never cleared.
fn Tree.remove_leaf(edit self, leaf: Int) {
  var ancestor = @nodes[leaf].parent

  // allow(may-not-terminate): Each step goes up the tree.
  while ancestor is some(at) {
    @nodes[at].size -= 1
    ancestor = @nodes[at].parent
  }

  @free.push(leaf)
}

fn main() {
  var tree = Tree {}
  for key in [40, 20, 60, 10, 30] { tree.insert(key) }
  Console.print("{inspect(tree)}")

  // The stale link does no visible harm until its slot is used again.
  tree.remove_leaf(3)
  tree.insert(70)
  Console.print("\n{inspect(tree)}")
}
