import inspector { Report, Role, Snapshot, header }
import random { Rng }
import ../support/reports { consequences, messages, outline, suspects }

// By default, node 1 has the children 0 and 2, and node 2 has node 3 on its right. `red` has the
// indexes of the red slots.
data Tree {
  root: Int = 1,
  left: List<Int> = [-1, 0, -1, -1],
  right: List<Int> = [-1, 2, 3, -1],
  red: List<Int> = [3],
  role: Role = :owns,
  root_may_be_red: Bool = false,
}

fn Tree.inspect(self) -> Report {
  var snapshot = Snapshot("tree")
  nodes = snapshot.pool("node", @left.size, null: -1)
  snapshot.link(header, "root", @role, nodes, _ => @root)
  left = snapshot.link(nodes, "left", @role, nodes, at => @left[at])
  right = snapshot.link(nodes, "right", @role, nodes, at => @right[at])
  color = snapshot.color(nodes, "color", at => @red.has(at))
  snapshot.red_black(color, left, right, @root_may_be_red)
  snapshot.inspect()
}

test "an empty link counts as black" { expect Tree {}.inspect().is_sound() }

test "a slot that has turned red is the only suspect, and colors are drawn" {
  expect "{Tree { red: [2, 3] }.inspect()}" == """
    tree: 1 finding
      node: 4 reachable

    1. node[2] is red, and so is its child node[3]
       Likely damage: node[2].color
       Consequences:
       - node[1] has 1 black slot on each way down its left, but 0 down its right

       tree
       └─ root ─▶ node[1]  (color: black)
          ├─ left ─▶ node[0] …
          └─ right ─▶ node[2]  (left: none)
             ├─ right ─▶ node[3]  (left: none, right: none, color: red)
             └─ color: red  ◀━━ suspect
    """
}

test "only the lowest slot whose ways are uneven is a fault" {
  report = Tree { red: [] }.inspect()
  expect outline(report) == ["uneven_blacks at node[2]: node[3].color"]
  expect messages(report)
    == ["node[2] has 0 black slots on each way down its left, but 1 down its right"]
}

test "a root is black, unless it may be red" {
  expect outline(Tree { red: [1, 3] }.inspect()) == ["red_root at node[1]: node[1].color"]
  expect Tree { red: [1, 3], root_may_be_red: true }.inspect().is_sound()
}

test "the links are suspected if no child's color could even the sides" {
  tree = Tree { root: 0, left: [-1, 2, -1, -1], right: [1, 3, -1, -1], red: [] }
  expect outline(tree.inspect()) == ["uneven_blacks at node[0]: node[0].left or node[0].right"]
}

test "uneven ways through a bad link or a cut one go in that link's finding" {
  report = Tree { left: [-1, each(99, -1), -1, -1] }.inspect()
  expect suspects(report) == [["node[1].left"]]
  expect consequences(report).last() == "uneven_blacks at node[1]"
}

test "a slot that leads to a cycle has no ways to count, but its color is judged" {
  report = Tree { right: [-1, 2, 3, 3], role: :shares }.inspect()
  expect outline(report) == ["tree_cycle at node[3]: node[3].right"]
  expect consequences(report) == ["red_child at node[3]"]
}

test "a link to itself doesn't keep a slot from being a root" {
  report = Tree { root: 0, left: [0], right: [-1], red: [0], role: :shares }.inspect()
  expect messages(report).has("node[0] is red, but a root has to be black")
}

test "a red slot that a suspected root link has made a root goes in that link's finding" {
  var snapshot = Snapshot("tree")
  nodes = snapshot.pool("node", 2, null: -1)
  snapshot.link(header, "root", :owns, nodes, _ => 1)
  left = snapshot.link(nodes, "left", :owns, nodes, at => [1, -1][at])
  right = snapshot.link(nodes, "right", :owns, nodes, _ => -1)
  snapshot.red_black(snapshot.color(nodes, "color", at => at == 1), left, right)
  report = snapshot.inspect()
  expect outline(report) == ["leaked at node[0]: tree.root"]
  expect consequences(report) == ["red_root at node[1]"]
}

test "a sentinel is an empty link, whatever its color" {
  var snapshot = Snapshot("tree")
  nodes = snapshot.pool("node", 3, null: 0)
  snapshot.link(header, "root", :owns, nodes, _ => 1)
  left = snapshot.link(nodes, "left", :owns, nodes, at => [0, 2, 0][at])
  right = snapshot.link(nodes, "right", :owns, nodes, _ => 0)
  snapshot.red_black(snapshot.color(nodes, "color", at => at != 1), left, right)
  expect snapshot.inspect().is_sound()
}

// Adds a sound subtree whose ways each pass this many black slots, and returns its top.
fn Tree.grow(edit self, blacks: Int, may_be_red: Bool, edit rng: Rng) -> Int {
  is_red = may_be_red and rng.chance(0.5)
  if blacks == 0 and not is_red { return -1 }
  below = if is_red { blacks } else { blacks - 1 }
  left = @grow(below, not is_red, edit rng)
  right = @grow(below, not is_red, edit rng)
  if is_red { @red.push(@left.size) }
  @left.push(left)
  @right.push(right)
  @left.size - 1
}

type Blacks = Int where 0 <= it <= 3

test "one changed color in a sound tree gives at most one finding, which suspects it" (
  blacks: Blacks,
  root_may_be_red: Bool,
  seed: u64,
) {
  var rng = random.new(seed), sound = Tree { left: [], right: [], red: [], root_may_be_red }
  root = sound.grow(blacks, root_may_be_red, edit rng)
  sound.root = root
  expect sound.inspect().is_sound()
  for at in 0..sound.left.size {
    red = if sound.red.has(at) { sound.red.filter(other => other != at) } else { sound.red + [at] }
    report = Tree { ..sound, red }.inspect()
    is_harmless = at == root
      and root_may_be_red
      and not red.has(sound.left[at])
      and not red.has(sound.right[at])
    expect report.findings.size == Int(not is_harmless)
    expect suspects(report).all(places => places.has("node[{at}].color"))
  }
}
