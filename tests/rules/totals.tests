import inspector { Combine, Report, Role, Snapshot, header }
import ../support/reports { consequences, outline }

fn inspect_tree(
  children: [List<Int>],
  totals: [i128],
  combine: Combine = :sum,
  amounts: [i128] = [],
  role: Role = :owns,
) -> Report {
  var snapshot = Snapshot("tree")
  nodes = snapshot.pool("node", children.size)
  snapshot.link(header, "root", role, nodes, _ => 0)
  below = snapshot.link_list(nodes, "children", role, nodes, at => children[at])
  total = snapshot.number(nodes, "total", at => totals[at])
  own = if amounts.is_empty() {
    none
  } else {
    some(snapshot.number(nodes, "amount", at => amounts[at]))
  }

  snapshot.total(total, [below], combine, own)
  snapshot.inspect()
}

const shape: List<List<Int>> = [[1, 2], [3], [], []]

test "each way of combining accepts the right totals" {
  expect inspect_tree(shape, [4, 2, 1, 1]).is_sound()
  expect inspect_tree(shape, [3, 2, 1, 1], :height).is_sound()
  expect inspect_tree(shape, [4, -3, 2, -8], :sum, [5, 5, 2, -8]).is_sound()
  expect inspect_tree(shape, [7, 5, 7, -8], :max, [1, 5, 7, -8]).is_sound()
  expect inspect_tree(shape, [-8, -8, 7, -8], :min, [1, 5, 7, -8]).is_sound()
}

test "totals that were worked out from a wrong one are its consequences" {
  report = inspect_tree(shape, [6, 4, 1, 3])
  expect outline(report) == ["wrong_total at node[3]: node[3].total"]
  expect report.findings[0].consequences.map(fault => fault.message) == [
    "node[1].total is 4, but should be 2, as it was worked out from node[3].total",
    "node[0].total is 6, but should be 4, as it was worked out from node[1].total",
  ]
}

test "a right total above a wrong one isn't reported" {
  report = inspect_tree(shape, [4, 2, 1, 3])
  expect outline(report) == ["wrong_total at node[3]: node[3].total"]
  expect consequences(report).is_empty()
}

test "a total that a wrong child doesn't account for is a cause of its own" {
  expect outline(inspect_tree(shape, [4, 9, 1, 3]))
    == ["wrong_total at node[3]: node[3].total", "wrong_total at node[1]: node[1].total"]
}

test "a wrong greatest value is blamed on the child that supplied it" {
  report = inspect_tree([[1, 2], [], []], [90, 2, 90], :max, [5, 1, 1])
  expect report.findings.map(finding => finding.consequences.size) == [0, 1]
}

test "totals above a bad link are its consequences" {
  report = inspect_tree([[1, 2], [33], [], []], [4, 2, 1, 1])
  expect outline(report) == ["out_of_range at node[1]: node[1].children"]
  expect consequences(report)
    == ["leaked at node[3]", "wrong_total at node[1]", "wrong_total at node[0]"]
}

test "a total that's too large shows where a leaked slot was" {
  expect outline(inspect_tree([[1, 2], [], [], []], [4, 2, 1, 1]))
    == ["leaked at node[3]: node[1].children"]
}

test "a total shows which of two owners is the false one" {
  expect outline(inspect_tree([[1, 2], [3], [3], []], [4, 2, 1, 1]))
    == ["second_owner at node[3]: node[2].children"]
}

test "totals on a cycle are its consequences" {
  report = inspect_tree([[1, 2], [3], [], [0]], [4, 2, 1, 1])
  expect outline(report) == ["cycle at node[3]: node[3].children"]
  expect report.findings[0].consequences.size == 3
}

test "a shared child counts each time, and a total that overflows is still reported" {
  expect inspect_tree([[1, 1], []], [3, 1], role: :shares).is_sound()
  doubling = List<List<Int>>.filled_by(200, at => if at == 199 { [] } else { [at + 1, at + 1] })
  report = inspect_tree(doubling, List.filled(200, i128(1)), role: :shares)
  expect report.findings.any(finding => finding.cause.message.ends_with("fit in 128 bits"))
}

// Node n + 1 is a child of an earlier node. Its total may be right, be worked out from its
// children's cached totals, or be off by some amount.
type Upkeep = exact | from_children | off_by(i8)
data Node { parent: u8, amount: i8, upkeep: Upkeep }

fn fold(combine: Combine, own: i128, children: [i128]) -> i128 {
  ordered = children.sorted()
  if ordered.is_empty() { return own }
  match combine {
    :sum => own + ordered.sum()
    :height => own + ordered[ordered.size - 1]
    :max => max(own, ordered[ordered.size - 1])
    :min => min(own, ordered[0])
  }
}

test "a wrong total is a consequence exactly if its children's cached totals give it" (
  nodes: List<Node>,
  combine: Combine,
) {
  if nodes.is_empty() { return }
  var children = List<List<Int>>.filled(nodes.size, [])
  for at in 1..nodes.size { children[Int(nodes[at].parent) % at].push(at) }
  amounts = nodes.map(node => i128(node.amount))

  var truth = copy amounts, cached = copy amounts, causes = Set<Int>(), inherited = Set<Int>()
  for at in reverse 0..nodes.size {
    truth[at] = fold(combine, amounts[at], children[at].map(child => truth[child]))
    local = fold(combine, amounts[at], children[at].map(child => cached[child]))
    cached[at] = match nodes[at].upkeep {
      :exact => truth[at]
      :from_children => local
      :off_by(error) => truth[at] + error
    }

    if cached[at] == truth[at] { continue }
    if cached[at] == local { inherited.add(at) } else { causes.add(at) }
  }

  findings = inspect_tree(children, cached, combine, amounts).findings
  effects = findings.flat_map(finding => finding.consequences)
  expect findings.size == causes.size and effects.size == inherited.size
  expect findings.all(finding => finding.cause.slot.index is some(at) and causes.has(at))
  expect effects.all(fault => fault.slot.index is some(at) and inherited.has(at))
}

test "a sum that fits is right, even if it overflows part of the way" {
  most = i128.max_value()
  expect inspect_tree([[1, 2], [], []], [most, 1, -1], :sum, [most, 1, -1]).is_sound()
  expect outline(inspect_tree([[1, 2], [], []], [most, 1, 0], :sum, [most, 1, 0]))
    == ["wrong_total at node[0]: node[0].total or node[0].amount"]
}

// The root's 7 came from the 5, before the other leaf went wrong.
test "a total that came from only some of its wrong children is a cause" {
  var snapshot = Snapshot("tree")
  nodes = snapshot.pool("node", 3)
  snapshot.link(header, "root", :owns, nodes, _ => 0)
  kids = snapshot.link_list(nodes, "kids", :owns, nodes, at => if at == 0 { [1, 2] } else { [] })
  snapshot.total(snapshot.number(nodes, "size", at => [7, 5, 9][at]), [kids])
  expect outline(snapshot.inspect()) == [
    "wrong_total at node[1]: node[1].size",
    "wrong_total at node[2]: node[2].size",
    "wrong_total at node[0]: node[0].size",
  ]
}
