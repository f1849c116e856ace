// Totals and counts that are worked out from other totals and counts.
import inspector { Combine, Fault, NumberField, Report, Snapshot, header }
import random
import ../support/reports { consequences, outline }

// The first level has orders for 30 shares, and the second for 5.
fn inspect_book(volume: Int, levels: [Int]) -> Report {
  var snapshot = Snapshot("book")
  prices = snapshot.pool("level", 2)
  orders = snapshot.pool("order", 3, null: -1)
  all = snapshot.link_list(header, "levels", :owns, prices, _ => [0, 1])
  head = snapshot.link(prices, "head", :owns, orders, at => [0, 2][at])
  next = snapshot.link(orders, "next", :owns, orders, at => [1, -1, -1][at])
  shares = snapshot.number(orders, "shares", at => [10, 20, 5][at])
  level_volume = snapshot.number(prices, "volume", at => levels[at])
  snapshot.count(snapshot.number(header, "volume", _ => volume), all, amount: level_volume)
  snapshot.count(level_volume, head, along: [next], amount: shares)
  snapshot.inspect()
}

test "a right count above a wrong one isn't reported" {
  report = inspect_book(35, [99, 5])
  expect outline(report) == ["wrong_count at level[0]: level[0].volume"]
  expect consequences(report).is_empty()
}

test "a count that was worked out from a wrong one is its consequence" {
  report = inspect_book(104, [99, 5])
  expect outline(report) == ["wrong_count at level[0]: level[0].volume"]
  expect report.findings[0].consequences.map(fault => fault.message)
    == ["book.volume is 104, but should be 35, as it was worked out from level[0].volume"]
}

// The first folder holds the second, and each has one file of 10 bytes.
fn inspect_folders(totals: [Int], file_bytes: [Int]) -> Report {
  var snapshot = Snapshot("disk")
  folders = snapshot.pool("folder", 2, null: -1)
  files = snapshot.pool("file", 2)
  snapshot.link(header, "root", :owns, folders, _ => 0)
  child = snapshot.link(folders, "child", :owns, folders, at => [1, -1][at])
  file = snapshot.link(folders, "file", :owns, files, at => at)
  own = snapshot.number(folders, "file_bytes", at => file_bytes[at])
  snapshot.total(snapshot.number(folders, "bytes", at => totals[at]), [child], own: own)
  snapshot.count(own, file, amount: snapshot.number(files, "bytes", _ => 10))
  snapshot.inspect()
}

test "a total is judged by what its own amount should be" {
  right = inspect_folders([20, 10], [10, 15])
  expect outline(right) == ["wrong_count at folder[1]: folder[1].file_bytes"]
  expect consequences(right).is_empty()

  inherited = inspect_folders([25, 15], [10, 15])
  expect outline(inherited) == outline(right)
  expect inherited.findings[0].consequences.map(fault => fault.message) == [
    "folder[1].bytes is 15, but should be 10, as it was worked out from folder[1].file_bytes",
    "folder[0].bytes is 25, but should be 20, as it was worked out from folder[1].bytes",
  ]
}

// Each of three nodes owns the next, and `cost` is a total of each subtree's `amount`. That's its
// size, or else the number of links to it.
fn inspect_chain(amounts: [Int], costs: [Int], is_ref_count: Bool = false) -> Report {
  var snapshot = Snapshot("chain")
  nodes = snapshot.pool("node", 3, null: -1)
  root = snapshot.link(header, "root", :owns, nodes, _ => 0)
  child = snapshot.link(nodes, "child", :owns, nodes, at => [1, 2, -1][at])
  amount = snapshot.number(nodes, if is_ref_count { "users" } else { "size" }, at => amounts[at])
  snapshot.total(snapshot.number(nodes, "cost", at => costs[at]), [child], own: amount)
  if is_ref_count {
    snapshot.ref_count(amount, [root, child])
  } else {
    snapshot.total(amount, [child])
  }

  snapshot.inspect()
}

fn messages(report: Report) -> List<List<Text>> {
  report.findings.map(
    finding => ([finding.cause] + finding.consequences).map(fault => fault.message)
  )
}

test "a total of totals is judged by their true values" {
  expect messages(inspect_chain([3, 2, 5], [6, 3, 1])) == [["node[2].size is 5, but should be 1"]]
  expect messages(inspect_chain([3, 2, 5], [6, 7, 5])) == [
    [
      "node[2].size is 5, but should be 1",
      "node[2].cost is 5, but should be 1, as it was worked out from node[2].size",
      "node[1].cost is 7, but should be 3, as it was worked out from node[2].cost",
    ],
  ]
}

test "a total of ref counts is judged by their true values" {
  expect messages(inspect_chain([1, 1, 5], [3, 2, 1], is_ref_count: true))
    == [["node[2].users is 5, but 1 link leads there"]]
  expect messages(inspect_chain([1, 1, 5], [3, 6, 5], is_ref_count: true)) == [
    [
      "node[2].users is 5, but 1 link leads there",
      "node[2].cost is 5, but should be 1, as it was worked out from node[2].users",
      "node[1].cost is 6, but should be 2, as it was worked out from node[2].cost",
    ],
  ]
}

test "in a tree of first children and siblings, the counts above a wrong one are consequences" {
  var snapshot = Snapshot("page")
  nodes = snapshot.pool("node", 5, null: -1)
  snapshot.link(header, "root", :owns, nodes, _ => 0)
  child = snapshot.link(nodes, "child", :owns, nodes, at => [1, 2, 3, -1, -1][at])
  sibling = snapshot.link(nodes, "sibling", :owns, nodes, at => [-1, 4, -1, -1, -1][at])
  below = snapshot.number(nodes, "descendants", at => [5, 3, 2, 0, 0][at])
  snapshot.count(below, child, along: [child, sibling])
  report = snapshot.inspect()
  expect outline(report) == ["wrong_count at node[2]: node[2].descendants"]
  expect consequences(report) == ["wrong_count at node[1]", "wrong_count at node[0]"]
}

// A cached number may be right, be worked out from its parts' cached numbers, or be off.
type Upkeep = exact | from_parts | off_by(i8)

// Node n + 1 is a child of an earlier node.
data Node { parent: u8, files: List<i8>, upkeeps: [Upkeep; 7] }

// `sources` has the wrong numbers that this one is, or comes from.
data Number { truth: i128, cached: i128, sources: Set<Text> = Set() }

// The places of the wrong numbers. Each that its parts account for has its sources.
data Ledger { causes: Set<Text> = Set(), inherited: Map<Text, Set<Text>> = Map() }

// `from_children` is what a total's cached children give, together with its true own amount.
fn Ledger.cache(
  edit self,
  place: Text,
  upkeep: Upkeep,
  parts: [Number],
  fold: fn([i128]) -> i128,
  from_children: i128? = none,
) -> Number {
  truth = fold(parts.map(part => part.truth))
  local = fold(parts.map(part => part.cached))
  cached = match upkeep {
    :exact => truth
    :from_parts => local
    :off_by(error) => truth + error
  }

  if cached == truth { return Number { truth, cached } }
  if cached != local and cached != from_children {
    @causes.add(place)
    return Number { truth, cached, sources: Set.of([place]) }
  }

  sources = Set.of(parts.flat_map(part => part.sources.keys()))
  @inherited[place] = sources
  Number { truth, cached, sources }
}

// Returns each node's total of the amounts in its subtree.
fn Ledger.cache_totals(
  edit self,
  field: Str,
  upkeeps: [Upkeep],
  amounts: [Number],
  children: [List<Int>],
  combine: Combine,
) -> List<Number> {
  var totals = copy amounts
  for at, family in reverse children {
    parts = [amounts[at]] + family.map(child => totals[child])
    mended = combined(combine, [amounts[at].truth] + family.map(child => totals[child].cached))
    totals[at] =
      @cache("node[{at}].{field}", upkeeps[at], parts, each => combined(combine, each), mended)
  }

  totals
}

fn given(value: i128) -> Number { Number { truth: value, cached: value } }

// The node's own amount comes first.
fn combined(combine: Combine, parts: [i128]) -> i128 {
  ordered = parts.sorted()
  match combine {
    :sum => parts.sum()
    :height => parts[0] + (parts[1..].max() else 0)
    :max => ordered[ordered.size - 1]
    :min => ordered[0]
  }
}

fn place_of(fault: Fault) -> Text { fault.message.cut(' ').0 }

// Each node caches `own`, the sum of its files, and `total` and `below`, which are of the `own` in
// its subtree, and `users`, the links to it. The header adds up three of those, and each node also
// caches a total of each of the three.
test "whatever rules feed each other, just the wrong numbers are reported, each under its source" (
  nodes: List<Node>,
  top_upkeeps: [Upkeep; 3],
  combine: Combine,
  cost_combine: Combine,
  seed: u64,
) {
  if nodes.is_empty() { return }
  var children = List<List<Int>>.filled(nodes.size, []), siblings = List.filled(nodes.size, -1)
  for at in 1..nodes.size {
    edit family = children[Int(nodes[at].parent) % at]
    if family.last() is some(elder) { siblings[elder] = at }
    family.push(at)
  }

  var ledger = Ledger {}, own = List.filled(nodes.size, given(0))
  var below = copy own, users = copy own
  for at, node in reverse nodes {
    (name, upkeeps, family) = ("node[{at}]", node.upkeeps, children[at])
    sizes = node.files.map(size => given(size))
    own[at] = ledger.cache("{name}.own", upkeeps[0], sizes, parts => parts.sum())
    lower = family.map(child => own[child]) + family.map(child => below[child])
    below[at] = ledger.cache("{name}.below", upkeeps[2], lower, parts => parts.sum())
    users[at] = ledger.cache("{name}.users", upkeeps[3], [given(1)], parts => parts.sum())
  }

  total = ledger.cache_totals("total", nodes.map(node => node.upkeeps[1]), own, children, combine)

  var snapshot = Snapshot("top"), sizes = List<i8>(), held = List<List<Int>>()
  for node in nodes {
    held.push(List.filled_by(node.files.size, at => sizes.size + at))
    sizes.extend(node.files)
  }

  pool = snapshot.pool("node", nodes.size, null: -1)
  file_pool = snapshot.pool("file", sizes.size)
  all = snapshot.link_list(header, "all", :owns, pool, _ => List.filled_by(nodes.size, at => at))
  kids = snapshot.link_list(pool, "children", :refers, pool, at => children[at])
  child = snapshot.link(pool, "child", :refers, pool, at => children[at].first() else -1)
  sibling = snapshot.link(pool, "sibling", :refers, pool, at => siblings[at])
  files = snapshot.link_list(pool, "files", :owns, file_pool, at => held[at])
  size = snapshot.number(file_pool, "size", at => sizes[at])
  own_field = snapshot.number(pool, "own", at => own[at].cached)

  var fields = List<NumberField>(), sums = List<NumberField>(), costs = List<NumberField>()
  for position, (name, numbers) in [("total", total), ("below", below), ("users", users)] {
    sum = ledger.cache("top.{name}", top_upkeeps[position], numbers, parts => parts.sum())
    fields.push(snapshot.number(pool, name, at => numbers[at].cached))
    sums.push(snapshot.number(header, name, _ => sum.cached))
    upkeeps = nodes.map(node => node.upkeeps[4 + position])
    cost = ledger.cache_totals("{name}_cost", upkeeps, numbers, children, cost_combine)
    costs.push(snapshot.number(pool, "{name}_cost", at => cost[at].cached))
  }

  var rng = random.new(seed), order = List.filled_by(10, rule => rule)
  rng.shuffle(edit order)
  for rule in order {
    match rule {
      0..=2 => snapshot.count(sums[rule], all, amount: fields[rule])
      3 => snapshot.count(own_field, files, amount: size)
      4 => snapshot.total(fields[0], [kids], combine, own_field)
      5 => snapshot.count(fields[1], child, along: [child, sibling], amount: own_field)
      6 => snapshot.ref_count(fields[2], [all])
      else => snapshot.total(costs[rule - 7], [kids], cost_combine, fields[rule - 7])
    }
  }

  findings = snapshot.inspect().findings
  expect findings.map(finding => place_of(finding.cause)).sorted() == ledger.causes.keys().sorted()
  expect findings.flat_map(finding => finding.consequences.map(place_of)).sorted()
    == ledger.inherited.keys().sorted()
  for finding in findings {
    for fault in finding.consequences {
      expect ledger.inherited.get(place_of(fault))?.has(place_of(finding.cause)) == true
    }
  }
}
