import inspector { Report, Role, Snapshot, header }
import ../support/reports { consequences, messages, outline }

// By default, node 1 has the children 0 and 2, and node 2 has node 3 on its right. A column that's
// empty isn't declared.
data Tree {
  root: Int = 1,
  left: List<Int> = [-1, 0, -1, -1],
  right: List<Int> = [-1, 2, 3, -1],
  role: Role = :owns,
  is_all_in_use: Bool = false,
  factor: List<Int> = [],
  height: List<Int> = [],
  parent: List<Int> = [],
}

fn chain(size: Size) -> Tree {
  right = List.filled_by(size, at => if at + 1 < size { at + 1 } else { -1 })
  Tree { root: 0, left: List.filled(size, -1), right }
}

fn Tree.inspect(self) -> Report {
  var snapshot = Snapshot("tree")
  nodes = snapshot.pool("node", @left.size, null: -1)
  if @is_all_in_use { snapshot.all_in_use(nodes) }
  snapshot.link(header, "root", @role, nodes, _ => @root)
  left = snapshot.link(nodes, "left", @role, nodes, at => @left[at])
  right = snapshot.link(nodes, "right", @role, nodes, at => @right[at])
  factor = if @factor.is_empty() {
    none
  } else {
    some(snapshot.number(nodes, "factor", at => @factor[at]))
  }

  snapshot.height_balanced(left, right, factor)
  if not @height.is_empty() {
    snapshot.total(snapshot.number(nodes, "height", at => @height[at]), [left, right], :height)
  }

  if not @parent.is_empty() {
    snapshot.mirror(snapshot.link(nodes, "parent", :refers, nodes, at => @parent[at]), [
      left,
      right,
    ])
  }

  snapshot.inspect()
}

test "sides may differ by 1" { expect Tree {}.inspect().is_sound() }

test "a slot whose taller side holds an imbalance is a consequence of it" {
  report = chain(4).inspect()
  expect outline(report) == ["out_of_balance at node[1]: node[1].left or node[1].right"]
  expect messages(report) == [
    "node[1] is out of balance: its left has height 0, and its right has height 2",
    "node[0] is out of balance: its left has height 0, and its right has height 3",
  ]
}

test "an imbalance is a consequence of one that's further down than its child" {
  report =
    Tree { root: 0, left: [-1, 5, -1, -1, -1, 6, -1], right: [1, 2, 3, 4, -1, -1, -1] }.inspect()
  expect outline(report) == ["out_of_balance at node[2]: node[2].left or node[2].right"]
  expect consequences(report) == ["out_of_balance at node[0]"]
}

test "an imbalance on the shorter side explains nothing" {
  // The left is a chain of three, and the right a balanced tree of height 5 whose slots are shared.
  tree = Tree {
    root: 0,
    left: [1, 2, 3, -1, 5, 6, 7, 8, -1],
    right: [4, -1, -1, -1, 5, 6, 7, 8, -1],
    role: :shares,
  }

  expect tree.inspect().findings.map(finding => "{finding.cause.slot}") == ["node[1]", "node[0]"]
}

test "an imbalance that's measured through a bad link goes in that link's finding" {
  report = Tree { left: [-1, 99, -1, -1] }.inspect()
  expect outline(report) == ["out_of_range at node[1]: node[1].left"]
  expect consequences(report) == ["leaked at node[0]", "out_of_balance at node[1]"]
}

test "so does one that's measured through a link that only a back link shows to be cut" {
  report = Tree { left: [-1, -1, -1, -1], parent: [1, -1, 1, 2] }.inspect()
  expect outline(report) == ["leaked at node[0]: node[1].left"]
  expect consequences(report) == ["out_of_balance at node[1]"]
}

test "a bad link that an imbalance isn't measured through is another finding" {
  report = Tree { ..chain(4), left: [99, -1, -1, -1] }.inspect()
  expect outline(report) == [
    "out_of_range at node[0]: node[0].left",
    "out_of_balance at node[1]: node[1].left or node[1].right",
  ]

  expect consequences(report) == ["out_of_balance at node[0]"]
}

test "an imbalance from a link that refers to a leaked slot goes under the leak" {
  var snapshot = Snapshot("index")
  nodes = snapshot.pool("node", 4, null: -1)
  snapshot.link_list(header, "all", :owns, nodes, _ => [1, 2, 3])
  left = snapshot.link(nodes, "left", :refers, nodes, at => Tree {}.left[at])
  right = snapshot.link(nodes, "right", :refers, nodes, at => Tree {}.right[at])
  snapshot.height_balanced(left, right)
  expect consequences(snapshot.inspect())
    == ["dangling_link at node[1]", "out_of_balance at node[1]"]
}

test "cached heights can't hide an imbalance" {
  report = Tree { ..chain(3), height: [2, 1, 1] }.inspect()
  expect outline(report) == [
    "wrong_total at node[1]: node[1].height",
    "out_of_balance at node[0]: node[0].left or node[0].right",
  ]

  expect messages(report)[..2] == [
    "node[1].height is 1, but should be 2",
    "node[0].height is 2, but should be 3, as it was worked out from node[1].height",
  ]
}

test "cached heights can't make an imbalance up" {
  report = Tree { height: [5, 6, 2, 1] }.inspect()
  expect outline(report) == ["wrong_total at node[0]: node[0].height"]
  expect messages(report) == [
    "node[0].height is 5, but should be 1",
    "node[1].height is 6, but should be 3, as it was worked out from node[0].height",
  ]
}

test "a cycle is a fault whatever the links' role, and nothing that leads to it has a height" {
  (role, root) = (each(Role.owns, :shares, :refers), each(1, 2))
  tree = if root == 1 {
    Tree { right: [-1, 2, 3, 1] }
  } else {
    Tree { root, left: [-1, -1, 0, -1], right: [-1, 3, 1, 2] }
  }

  report = Tree { ..tree, role, is_all_in_use: role == :refers }.inspect()
  kind = if role == :owns { "cycle" } else { "tree_cycle" }
  expect outline(report) == ["{kind} at node[3]: node[3].right"]
  expect consequences(report).is_empty()
}

test "a slot that doesn't lead to the cycle is still judged" {
  tree = Tree { root: 0, left: [0, -1, -1, -1], right: [1, 2, 3, -1], role: :shares }
  expect messages(tree.inspect()) == [
    "node[0].left leads back to node[0], but a tree has no cycles",
    "node[1] is out of balance: its left has height 0, and its right has height 2",
  ]
}

test "the slots that a cycle's link has lost are in its finding" {
  report = Tree { left: [-1, 1, -1, -1], role: :shares }.inspect()
  expect outline(report) == ["tree_cycle at node[1]: node[1].left"]
  expect consequences(report) == ["leaked at node[0]"]
}

test "a cycle through a suspected link goes in that link's finding, wherever it's entered" {
  tree = Tree { root: 2, right: [-1, 2, 3, 1], parent: [1, -1, 1, 2], role: :shares }
  report = tree.inspect()
  expect outline(report) == ["wrong_back_link at node[3]: node[3].right or node[1].parent"]
  expect consequences(report) == ["tree_cycle at node[1]"]
}

test "a factor is the right height less the left" {
  expect Tree { factor: [0, 1, 1, 0] }.inspect().is_sound()
  expect messages(Tree { factor: [0, -1, 1, 0] }.inspect())
    == ["node[1].factor is -1, but should be 1"]
}

test "a wrong factor is a consequence of a child's" {
  report = Tree { factor: [0, 0, 0, 0] }.inspect()
  expect outline(report) == ["wrong_factor at node[2]: node[2].factor"]
  expect messages(report)
    == ["node[2].factor is 0, but should be 1", "node[1].factor is 0, but should be 1"]
  expect outline(Tree { factor: [1, 0, 1, 0] }.inspect())
    == ["wrong_factor at node[0]: node[0].factor"]
}

test "a wrong factor isn't a consequence of a grandchild's" {
  expect outline(Tree { factor: [0, 0, 1, 1] }.inspect())
    == ["wrong_factor at node[3]: node[3].factor", "wrong_factor at node[1]: node[1].factor"]
}

test "a wrong factor is a consequence of its slot's imbalance, which no factor can hide" {
  report = Tree { ..chain(3), factor: [1, 1, 0] }.inspect()
  expect outline(report) == ["out_of_balance at node[0]: node[0].left or node[0].right"]
  expect consequences(report) == ["wrong_factor at node[0]"]
  expect Tree { ..chain(3), factor: [2, 1, 0] }.inspect().findings[0].cause.kind == :out_of_balance
}

test "a wrong factor isn't a consequence of an imbalance further down" {
  tree = Tree { root: 0, left: [4, -1, -1, -1, 5, -1], right: [1, 2, 3, -1, -1, -1] }
  expect outline(Tree { ..tree, factor: [0, 2, 1, 0, -1, 0] }.inspect()) == [
    "out_of_balance at node[1]: node[1].left or node[1].right",
    "wrong_factor at node[0]: node[0].factor",
  ]
}

test "factors that are measured through a bad link go in that link's finding" {
  report = Tree { right: [-1, 2, 99, -1], factor: [0, 1, 1, 0] }.inspect()
  expect outline(report) == ["out_of_range at node[2]: node[2].right"]
  expect consequences(report)
    == ["leaked at node[3]", "wrong_factor at node[2]", "wrong_factor at node[1]"]
}

test "a leak is put down to the empty link that leaves a side too short" {
  report = Tree { left: [-1, -1, -1, -1] }.inspect()
  expect outline(report) == ["leaked at node[0]: node[1].left"]
  expect consequences(report) == ["out_of_balance at node[1]"]
}

test "a factor shows which link lost a leak, and what's measured through that link follows" {
  tree = Tree { root: 0, left: [1, -1, 4, -1, -1, -1, -1], right: [2, -1, 3, 5, -1, -1, -1] }
  report = Tree { ..tree, factor: [1, -1, 1, 1, 0, 0, 0] }.inspect()
  expect outline(report) == ["leaked at node[6]: node[1].left"]
  expect consequences(report)
    == ["wrong_factor at node[1]", "out_of_balance at node[0]", "wrong_factor at node[0]"]
}

test "a leak is left alone if the side that's too short has a link" {
  tree = Tree { root: 0, left: [1, -1, 4, -1, -1, -1, -1], right: [2, -1, 3, 5, -1, -1, -1] }
  expect outline(tree.inspect())
    == ["leaked at node[6]: ", "out_of_balance at node[0]: node[0].left or node[0].right"]
}

test "an imbalance goes with a cut link that only a total shows, though that's declared later" {
  tree = Tree { root: 0, left: [1, -1, 4, -1, -1, -1, -1], right: [2, -1, 3, 5, -1, -1, -1] }
  report = Tree { ..tree, height: [4, 2, 3, 2, 1, 1, 1] }.inspect()
  expect outline(report) == ["leaked at node[6]: node[1].left or node[1].right"]
  expect consequences(report) == ["wrong_total at node[1]", "out_of_balance at node[0]"]
}
