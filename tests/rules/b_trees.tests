import inspector { Handle, Report, Role, Snapshot, header }
import ../support/reports { consequences, messages, outline, suspects }

data Tree {
  children: List<List<Int>>,
  keys: List<List<Int>>,
  least: Int = 1,
  most: Int = 2,
  is_plus: Bool = false,
  role: Role = :owns,
}

fn two_levels() -> Tree {
  Tree { children: [[1, 2], [], []], keys: [[20], [5, 10], [30, 40]], least: 2, most: 4 }
}

fn three_levels() -> Tree {
  Tree {
    children: [[1, 2], [3, 4], [5, 6], [], [], [], []],
    keys: [[40], [20], [60], [10], [30], [50], [70]],
  }
}

fn Tree.with_keys(take self, at: Size, take keys: List<Int>) -> Tree {
  @keys[at] = keys
  self
}

fn Tree.with_children(take self, at: Size, take children: List<Int>) -> Tree {
  @children[at] = children
  self
}

fn Tree.inspect(self) -> Report {
  var snapshot = Snapshot("tree")
  pages = snapshot.pool("page", @keys.size, null: -1)
  snapshot.link(header, "root", @role, pages, _ => 0)
  children = snapshot.link_list(pages, "children", @role, pages, at => @children[at])
  keys = snapshot.number_list(pages, "keys", at => @keys[at])
  snapshot.b_tree(keys, children, @least, @most, @is_plus)
  snapshot.inspect()
}

test "a root may have fewer keys than the least" {
  expect two_levels().inspect().is_sound() and three_levels().inspect().is_sound()
  expect Tree { children: [[]], keys: [[]] }.inspect().is_sound()
}

test "any other slot may not" {
  report = two_levels().with_keys(2, [30]).inspect()
  expect outline(report) == ["too_few_keys at page[2]: page[2].keys"]
  expect messages(report) == ["page[2].keys has 1 key, but has to have at least 2"]
}

test "no slot may have more keys than the most" {
  report = two_levels().with_keys(1, [1, 2, 3, 4, 5]).inspect()
  expect outline(report) == ["too_many_keys at page[1]: page[1].keys"]
  expect messages(report) == ["page[1].keys has 5 keys, but has to have at most 4"]
  expect outline(Tree { children: [[]], keys: [[1, 2, 3]] }.inspect())
    == ["too_many_keys at page[0]: page[0].keys"]
}

test "a slot has one more child than it has keys" {
  report = two_levels().with_keys(0, [20, 50]).inspect()
  expect outline(report) == ["wrong_child_count at page[0]: page[0].keys or page[0].children"]
  expect messages(report) == ["page[0] has 2 children, but with 2 keys it needs 3 or none"]
}

test "the index for no slot is padding after the last child, or in a leaf" {
  tree = Tree { children: [[1, 2, -1], [-1, -1, -1], [-1, -1, -1]], keys: [[20], [10], [30]] }
  expect tree.inspect().is_sound()
}

test "before a child, it's a hole" {
  tree = Tree { children: [each([1, -1, 2], [-1, 1, 2]), [], []], keys: [[20], [10], [30]] }
  expect suspects(tree.inspect()) == [["page[0].children"]]
}

test "a list's first hole is named, and only in a page that's in use" {
  tree = Tree { children: [[1, -1, -1, 2], [], [], [-1, 0]], keys: [[20], [10], [30], []] }
  expect messages(tree.inspect()).filter(message => not message.contains("leaked"))
    == ["page[0].children[1] is empty, but there's a child after it"]
}

test "a hole is one finding with the child that it lost, or that its keys call for" {
  lost = Tree { children: [[1, -1, 3], [], [], []], keys: [[20, 40], [10], [30], [50]] }
  expect suspects(lost.inspect()) == [["page[0].children"]]
  freed = Tree { children: [[1, -1, 2], [], []], keys: [[20, 40], [10], [50]] }
  expect suspects(freed.inspect()) == [["page[0].children"]]
}

test "a hole before a link that leads nowhere is in that link's finding" {
  report = Tree { children: [[1, -1, 9], []], keys: [[20], [10]] }.inspect()
  expect outline(report) == ["out_of_range at page[0]: page[0].children"]
  expect consequences(report) == ["missing_child at page[0]"]
}

test "a child link that's out of range still counts" {
  report = three_levels().with_children(1, [99, 4]).inspect()
  expect outline(report) == ["out_of_range at page[1]: page[1].children"]
  expect consequences(report) == ["leaked at page[3]"]
}

test "a slot whose links all lead nowhere isn't a leaf" {
  report = three_levels().with_children(1, [98, 99]).inspect()
  expect messages(report).all(message => message.contains("leaked") or message.contains("7 slots"))
}

test "leaves are equally deep" {
  tree = Tree { children: [[1, 2], [3, 4], [], [], []], keys: [[40], [20], [60], [10], [30]] }
  expect outline(tree.inspect()) == ["uneven_leaves at page[0]: page[0].children"]
  expect messages(tree.inspect()) == [
    "the leaves under page[0] aren't equally deep: they're 1 down by way of page[2], and 2 by way of page[1]",
  ]
}

test "only the lowest slot whose leaves are uneven is a fault" {
  tree = Tree {
    children: [[1, 2], [3, 4], [], [5, 6], [], [], []],
    keys: [[40], [20], [60], [10], [30], [5], [15]],
  }

  expect outline(tree.inspect()) == ["uneven_leaves at page[1]: page[1].children"]
  expect consequences(tree.inspect()).is_empty()
}

test "a list that has lost children is suspected of their leaks" {
  report = three_levels().with_children(1, each([], [3], [4])).inspect()
  expect suspects(report) == [["page[1].children"]]
}

test "a root isn't short of keys of its own accord if a cycle leads back to it" {
  tree = Tree { ..two_levels(), role: each(Role.owns, :shares) }
  report = tree.with_children(2, [0]).inspect()
  expect suspects(report) == [["page[2].children"]]
  expect consequences(report).has("too_few_keys at page[0]")
}

test "a child is short of keys of its own accord, even beside a bad link" {
  expect outline(two_levels().with_children(0, [99, 2]).with_keys(2, [30]).inspect())
    == ["out_of_range at page[0]: page[0].children", "too_few_keys at page[2]: page[2].keys"]
}

test "a slot's keys increase, even in a B+ tree" {
  tree = Tree { ..two_levels(), is_plus: each(false, true) }
  report = tree.with_keys(1, [10, 5]).inspect()
  expect outline(report) == ["out_of_order at page[1]: page[1].keys"]
  expect messages(report)
    == ["page[1].keys[0] is 10, but has to be less than page[1].keys[1], which is 5"]
  expect not tree.with_keys(1, [5, 5]).inspect().is_sound()
}

test "only in a B+ tree may a key equal the one on its left, and in neither the one on its right" {
  expect messages(two_levels().with_keys(2, [20, 40]).inspect())
    == ["page[2].keys[0] is 20, but has to be greater than page[0].keys[0], which is 20"]

  plus = Tree { ..two_levels(), is_plus: true }
  expect plus.with_keys(2, [20, 40]).inspect().is_sound()
  expect messages(plus.with_keys(2, [19, 40]).inspect())
    == ["page[2].keys[0] is 19, but has to be at least page[0].keys[0], which is 20"]
  expect messages(plus.with_keys(1, [5, 20]).inspect())
    == ["page[1].keys[1] is 20, but has to be less than page[0].keys[0], which is 20"]
}

test "a key is checked against its ancestors, and not just its parent" {
  report = three_levels().with_keys(4, [45]).inspect()
  expect outline(report) == ["out_of_order at page[4]: page[4].keys or page[0].keys"]
  expect messages(report)
    == ["page[4].keys[0] is 45, but has to be less than page[0].keys[0], which is 40"]
}

test "a separator isn't suspected if no other would do" {
  expect outline(three_levels().with_keys(4, [55]).inspect())
    == ["out_of_order at page[4]: page[4].keys"]
}

test "two children that were swapped are one finding, which suspects their list" {
  report = three_levels().with_children(1, [4, 3]).inspect()
  expect outline(report) == ["out_of_order at page[4]: page[1].children"]
  expect consequences(report) == ["out_of_order at page[3]"]
}

test "the keys under a slot that has the wrong number of children still have to fit its parent's" {
  report = three_levels().with_keys(1, [1, 2]).with_keys(4, [45]).inspect()
  expect report.findings.map(finding => finding.cause.kind) == [:wrong_child_count, :out_of_order]
  expect messages(report).size == 2
}

test "keys that are out of order through a shared child go in its link's finding" {
  report = three_levels().with_children(1, [3, 5]).inspect()
  expect report.findings.map(finding => finding.cause.kind) == [:second_owner]
  expect consequences(report).has("out_of_order at page[5]")
}

test "a child keeps its position among links that are stale or out of range" {
  (good, bad) =
    (each(0..4), each(Handle { index: 1, generation: 6 }, Handle { index: 9, generation: 7 }))
  key = each(0..4)
  var snapshot = Snapshot("tree")
  pages = snapshot.pool_with_generations("page", 2, _ => 7)
  snapshot.link(header, "root", :owns, pages, _ => 0)
  children = snapshot.handle_list(pages, "children", :owns, pages, at => {
    List.filled_by([4, 0][at], n => if n == good {
      Handle { index: 1, generation: 7 }
    } else {
      bad
    })
  })

  keys =
    snapshot.number_list(pages, "keys", at => if at == 0 { [10, 20, 30] } else { [key * 10 + 5] })
  snapshot.b_tree(keys, children, 1, 3)
  expect messages(snapshot.inspect()).any(message => message.contains("keys")) == (key != good)
}

fn inspect_words(words: List<List<Text>>) -> Report {
  var snapshot = Snapshot("tree")
  pages = snapshot.pool("page", 3, null: -1)
  snapshot.link(header, "root", :owns, pages, _ => 0)
  children = snapshot.link_list(pages, "children", :owns, pages, at => two_levels().children[at])
  snapshot.b_tree(snapshot.key_list(pages, "keys", at => words[at]), children, least: 2, most: 4)
  snapshot.inspect()
}

test "keys may be anything that has an order" {
  expect inspect_words([["m"], ["a", "c"], ["p", "z"]]).is_sound()
  expect messages(inspect_words([["m"], ["a", "c"], ["m", "z"]]))
    == ["page[2].keys[0] is m, but has to be greater than page[0].keys[0], which is m"]
}
