// Inspects structures of a million slots, in the shapes that would overflow a stack or take
// quadratic time. It prints how long each took.
import inspector { Handle, Report, Role, Snapshot, header }
import random

const size = 1_000_000

data Node {
  left: Int = -1,
  right: Int = -1,
  parent: Int = -1,
  size: Int = 1,
  key: Int = 0,
  is_red: Bool = false,
}

data Unexpected { name: Text, findings: Size }

data WrongCause { message: Text }

data WrongClasses { report: Text }

data SlowDrawings { name: Text }

// That many take under half a second, unless each one reads the whole of a long list.
const drawings = 20_000
const drawing_limit = 5s

fn inspect_tree(nodes: [Node], root: Int) -> Report {
  var snapshot = Snapshot("tree")
  pool = snapshot.pool("node", nodes.size, null: -1)
  top = snapshot.link(header, "root", :owns, pool, _ => root)
  left = snapshot.link(pool, "left", :owns, pool, at => nodes[at].left)
  right = snapshot.link(pool, "right", :owns, pool, at => nodes[at].right)
  snapshot.mirror(snapshot.link(pool, "parent", :refers, pool, at => nodes[at].parent), [
    left,
    right,
  ])
  snapshot.total(snapshot.number(pool, "size", at => nodes[at].size), [left, right])
  snapshot.search_tree(snapshot.number(pool, "key", at => nodes[at].key), left, right)
  snapshot.count(snapshot.number(header, "length", _ => nodes.size), top, along: [left, right])
  snapshot.inspect()
}

// Makes a balanced tree of the nodes in from..to, and returns its root.
fn balance(edit nodes: [Node], from: Int, to: Int, parent: Int) -> Int {
  if from == to { return -1 }
  at = (from + to) / 2

  // allow(may-not-terminate): Each call has half of the range.
  left = balance(edit nodes, from, at, at)
  right = balance(edit nodes, at + 1, to, at)
  nodes[at] = Node { left, right, parent, size: to - from, key: at }
  at
}

fn spine() -> List<Node> {
  List.filled_by(size, at => {
    Node {
      right: if at + 1 < size { at + 1 } else { -1 },
      parent: at - 1,
      size: size - at,
      key: at,
    }
  })
}

type TreeRule = search_tree | height_balanced | red_black

// This declares one rule by itself, so that their times can be compared.
fn inspect_by(rule: TreeRule, nodes: [Node], root: Int, role: Role = :owns) -> Report {
  var snapshot = Snapshot("tree")
  pool = snapshot.pool("node", nodes.size, null: -1)
  snapshot.link(header, "root", role, pool, _ => root)
  left = snapshot.link(pool, "left", role, pool, at => nodes[at].left)
  right = snapshot.link(pool, "right", role, pool, at => nodes[at].right)
  match rule {
    :search_tree =>
      snapshot.search_tree(snapshot.number(pool, "key", at => nodes[at].key), left, right)
    :height_balanced => snapshot.height_balanced(left, right)
    :red_black =>
      snapshot.red_black(snapshot.color(pool, "color", at => nodes[at].is_red), left, right)
  }

  snapshot.inspect()
}

// Colors the nodes that are this far under one. A balanced tree needs its last level to be red.
fn redden(edit nodes: [Node], top: Int, depth: Int) {
  var level: List<Int> = [top]
  for _ in 0..depth {
    level = level.flat_map(at => [nodes[at].left, nodes[at].right]).filter(at => at != -1)
  }

  for at in level { nodes[at].is_red = true }
}

data Page { children: List<Int> = [], keys: List<Int> = [] }

fn inspect_pages(pages: [Page], most: Int, role: Role = :owns, is_ranked: Bool = false) -> Report {
  var snapshot = Snapshot("index")
  pool = snapshot.pool("page", pages.size)
  snapshot.link(header, "root", role, pool, _ => 0)
  children = snapshot.link_list(pool, "children", role, pool, at => pages[at].children)
  keys = if is_ranked {
    snapshot.key_list(pool, "keys", at => pages[at].keys)
  } else {
    snapshot.number_list(pool, "keys", at => pages[at].keys)
  }

  snapshot.b_tree(keys, children, 0, most)
  snapshot.inspect()
}

// Adds a full B-tree of 2 keys to a page, whose keys come after `last`.
fn fill(edit pages: List<Page>, depth: Int, edit last: Int) {
  at = pages.size
  pages.push(Page {})
  for position in 0..3 {
    if depth > 0 {
      child = pages.size
      pages[at].children.push(child)

      // allow(may-not-terminate): Each call is one level lower.
      fill(edit pages, depth - 1, edit last)
    }

    last += 1
    if position < 2 { pages[at].keys.push(last) }
  }
}

// One node has all the others as its children, and each of them names `parent` as its parent.
fn inspect_star(parent: Int) -> Report {
  var snapshot = Snapshot("star")
  pool = snapshot.pool("node", size, null: -1)
  snapshot.link(header, "root", :owns, pool, _ => 0)
  children = snapshot.link_list(pool, "children", :owns, pool, at => {
    if at == 0 { List.filled_by(size - 1, child => child + 1) } else { [] }
  })

  up = snapshot.link(pool, "parent", :refers, pool, at => if at == 0 { -1 } else { parent })
  snapshot.mirror(up, [children])
  snapshot.inspect()
}

// Each node leads to the next two, so there are far more ways to the last than could be counted.
fn inspect_graph(nodes: Int) -> Report {
  var snapshot = Snapshot("graph")
  pool = snapshot.pool("node", size, null: size)
  root = snapshot.link(header, "root", :shares, pool, _ => 0)
  low = snapshot.link(pool, "low", :shares, pool, at => at + 1)
  high = snapshot.link(pool, "high", :shares, pool, at => min(at + 2, size))
  snapshot.count(snapshot.number(header, "nodes", _ => nodes), root, [low, high], each_once: true)
  bytes = snapshot.number(pool, "bytes", _ => 8)
  snapshot.count(
    snapshot.number(header, "bytes", _ => 8 * size),
    root,
    [low, high],
    bytes,
    each_once: true,
  )
  snapshot.inspect()
}

// The timers make one ring, which starts in the middle of the array. `step` is how much later each
// is due than the one before.
fn inspect_timers(step: Int) -> Report {
  half = size / 2
  var snapshot = Snapshot("wheel")
  pool = snapshot.pool("timer", size)
  snapshot.all_in_use(pool)
  head = snapshot.link(header, "head", :refers, pool, _ => half)
  next = snapshot.link(pool, "next", :refers, pool, at => (at + 1) % size)
  snapshot.ring(next)
  snapshot.tail(snapshot.link(header, "tail", :refers, pool, _ => half - 1), head, next)
  snapshot.ordered(snapshot.number(pool, "due", at => (at + half) % size * step), [next])
  snapshot.inspect()
}

// Every list has run into the same long chain.
fn inspect_merged_lists() -> Report {
  var snapshot = Snapshot("lists")
  lists = snapshot.pool("list", size / 2)
  items = snapshot.pool("item", size / 2)
  snapshot.all_in_use(lists)
  head = snapshot.link(lists, "head", :owns, items, _ => 0)
  next =
    snapshot.link(items, "next", :owns, items, at => if at + 1 < size / 2 { at + 1 } else { none })
  snapshot.count(snapshot.number(lists, "length", _ => 1), head, along: [next])
  snapshot.inspect()
}

// The first half of the items is on the first of many queues, and the second half is free. Each
// item that was taken still leads to a free one of its own. If they aren't `chained`, the queue
// has no rules, and each was lost by itself.
fn inspect_queues(first: Int, chained: Bool) -> Report {
  half = size / 2
  var snapshot = Snapshot("queues")
  queues = snapshot.pool("queue", half, null: -1)
  items = snapshot.pool("item", size, null: -1)
  snapshot.all_in_use(queues)
  snapshot.link(header, "free", :frees, items, _ => half)
  snapshot.link(items, "next_free", :frees, items, at => {
    if at < half { at + half } else if at + 1 < size { at + 1 } else { -1 }
  })

  head = snapshot.link(queues, "head", :owns, items, at => if at == 0 { first } else { -1 })
  if chained {
    next = snapshot.link(items, "next", :owns, items, at => if at + 1 < half { at + 1 } else { -1 })
    length = snapshot.number(queues, "length", at => if at == 0 { half } else { 0 })
    snapshot.count(length, head, along: [next])
    snapshot.points_back(snapshot.link(items, "queue", :refers, queues, _ => 0), head, along: [
      next,
    ])
  }

  snapshot.inspect()
}

// The header has a handle to each slot, in one list. Each slot's generation is its index, modulo
// `generations`, and each handle's is 0.
fn inspect_registry(generations: Int, users: Int) -> Report {
  var snapshot = Snapshot("registry")
  pool = snapshot.pool_with_generations("entry", size, at => at % generations)
  all = snapshot.handle_list(header, "all", :owns, pool, _ => {
    List.filled_by(size, index => Handle { index, generation: 0 })
  })

  snapshot.ref_count(snapshot.number(pool, "users", _ => users), [all])
  snapshot.inspect()
}

// The items make one chain, of which the list has only the last thousand.
fn inspect_arena(may_hold_garbage: Bool) -> Report {
  var snapshot = Snapshot("list")
  pool = snapshot.pool("item", size, null: -1)
  if may_hold_garbage { snapshot.may_hold_garbage(pool) }
  head = snapshot.link(header, "head", :owns, pool, _ => size - 1000)
  next = snapshot.link(pool, "next", :owns, pool, at => if at + 1 < size { at + 1 } else { -1 })
  snapshot.count(snapshot.number(header, "length", _ => 1000), head, along: [next])
  snapshot.inspect()
}

// What's wrong with the queues below.
type Damage = cut_in_arena | cut | turned_to_free | marked_free

// Each makes several faults, which take memory, so there are fewer slots than elsewhere.
const damaged_queues = 50_000

// Each of many queues has three items, whose middle one is damaged. The items are also on one
// long list that refers to them, and each fourth is free.
fn inspect_damaged_queues(damage: Damage) -> Report {
  slots = 4 * damaged_queues
  var snapshot = Snapshot("queues")
  queues = snapshot.pool("queue", damaged_queues)
  items = snapshot.pool("item", slots, null: -1)
  snapshot.all_in_use(queues)
  if damage == :cut_in_arena { snapshot.may_hold_garbage(items) }
  if damage == :marked_free {
    snapshot.all_in_use(items)
    snapshot.free_mark(items, "is_vacant", at => at % 2 == 1)
  }

  role: Role = if damage == :marked_free { :refers } else { :owns }
  head = snapshot.link(queues, "head", role, items, at => 4 * at)
  next = snapshot.link(items, "next", role, items, at => match (at % 4, damage) {
    (1, :cut | :cut_in_arena) => slots
    (1, :turned_to_free) => at + 2
    (0 | 1, _) => at + 1
    else => -1
  })

  snapshot.tail(snapshot.link(queues, "tail", :refers, items, at => 4 * at + 2), head, next)
  first = snapshot.link(header, "first", :refers, items, _ => 0)
  after = snapshot.link(items, "after", :refers, items, at => {
    if at % 4 < 2 { at + 1 } else if at + 2 < slots { at + 2 } else { -1 }
  })

  snapshot.count(snapshot.number(header, "length", _ => 3 * damaged_queues), first, along: [after])
  free = snapshot.link(header, "free", :frees, items, _ => 3)
  next_free =
    snapshot.link(items, "next_free", :frees, items, at => if at + 4 < slots { at + 4 } else { -1 })
  snapshot.count(snapshot.number(header, "free_count", _ => damaged_queues), free, along: [
    next_free,
  ])
  snapshot.inspect()
}

fn run(name: Text, is_expected: fn(Size) -> Bool, inspect: fn() -> Report) {
  start = Clock.monotonic()
  report = inspect()
  lines = "{report}".lines().size
  Console.print(
    "{name}: {report.findings.size} findings, {lines} lines, {Clock.monotonic() - start}"
  )
  if not is_expected(report.findings.size) or lines > 1000 {
    fail Unexpected { name, findings: report.findings.size }
  }

  deadline = Clock.monotonic() + drawing_limit
  for finding in report.findings.first_items(drawings) {
    _ = report.draw(finding)
    if Clock.monotonic() > deadline { fail SlowDrawings { name } }
  }
}

fn run_binary_trees() {
  var tree = List.filled(size, Node {})
  root = balance(edit tree, 0, size, -1)
  redden(edit tree, root, 19)
  for rule in TreeRule.all {
    run("only {rule.name}", count => count == 0, () => inspect_by(rule, tree, root))
  }

  chain = spine()
  run("red-black chain", count => count == 1, () => inspect_by(:red_black, chain, 0))
  run("unbalanced chain", count => count == 1, () => inspect_by(:height_balanced, chain, 0))
  finding = inspect_by(:height_balanced, chain, 0).findings[0]
  if finding.cause.slot.index != size - 3 or finding.consequences.size != size - 3 {
    fail WrongCause { message: finding.cause.message }
  }

  // Both of each node's links lead to the next.
  var ladder = chain.map(node => Node { ..node, left: node.right })
  for rule in [TreeRule.height_balanced, :red_black] {
    run("shared, {rule.name}", count => count == 0, () => inspect_by(rule, ladder, 0, :shares))
  }

  ladder[size - 1].left = 0
  run("shared cycle", count => count == 1, () => inspect_by(:height_balanced, ladder, 0, :shares))
}

fn run_b_trees() {
  // Four trees of 265,720 pages each are under one root.
  var pages: List<Page> = [Page {}], last = 0
  for position in 0..4 {
    child = pages.size
    pages[0].children.push(child)
    fill(edit pages, 11, edit last)
    if position < 3 { pages[0].keys.push(last) }
  }

  run("B-tree", count => count == 0, () => inspect_pages(pages, 3))
  run("B-tree of ranked keys", count => count == 0, () => inspect_pages(pages, 3, is_ranked: true))

  pages = List.filled_by(size, at => Page { children: if at + 1 < size { [at + 1] } else { [] } })
  run("B-tree chain", count => count == 0, () => inspect_pages(pages, 1))

  // Each page's two children are both the next, so no key fits.
  pages = List.filled_by(size, at => {
    Page { children: if at + 1 < size { [at + 1, at + 1] } else { [] }, keys: [at] }
  })

  run("shared B-tree", count => count > 0, () => inspect_pages(pages, 1, :shares))

  // One page has all the others as its children, and a key between each two of them.
  pages = List.filled_by(size, at => Page { keys: [2 * at] })
  pages[0] = Page {
    children: List.filled_by(size - 1, at => at + 1),
    keys: List.filled_by(size - 2, at => 2 * at + 3),
  }

  run("wide B-tree", count => count == 0, () => inspect_pages(pages, size))
  pages[0].children.reverse()
  run("wide B-tree, reversed", count => count > 0, () => inspect_pages(pages, size))
}

fn run_arenas() {
  run("garbage", count => count == 0, () => inspect_arena(may_hold_garbage: true))
  run("garbage, not allowed", count => count == 1, () => inspect_arena(may_hold_garbage: false))
  report = "{inspect_arena(may_hold_garbage: true)}"
  if report != "list: sound\n  item: 1,000 reachable, 999,000 leaked" {
    fail WrongClasses { report }
  }
}

fn main() {
  run_binary_trees()
  run_b_trees()
  run_arenas()

  var tree = List.filled(size, Node {})
  root = balance(edit tree, 0, size, -1)
  run("balanced tree", count => count == 0, () => inspect_tree(tree, root))
  tree[root].left = size
  run("half of it lost", count => count == 1, () => inspect_tree(tree, root))

  var deep = spine()
  run("deep tree", count => count == 0, () => inspect_tree(deep, 0))
  deep[size - 1].left = 0
  run("deep cycle", count => count == 1, () => inspect_tree(deep, 0))

  run("wide tree", count => count == 0, () => inspect_star(0))

  // One list of children has too many, and another has too few.
  run("wide tree, wrong parents", count => count == 2, () => inspect_star(1))
  run("merged lists", count => count == 1, () => inspect_merged_lists())

  run("shared graph", count => count == 0, () => inspect_graph(size))
  run("shared graph, miscounted", count => count == 1, () => inspect_graph(size + 1))

  run("sorted ring", count => count == 0, () => inspect_timers(1))
  run("reversed ring", count => count > 0, () => inspect_timers(-1))

  run("long queue", count => count == 0, () => inspect_queues(0, chained: true))
  run("its head emptied", count => count == 1, () => inspect_queues(-1, chained: true))
  run("many leaks, many empty heads", count => count == 1, () => inspect_queues(-1, chained: false))

  for damage in Damage.all {
    run(
      "each queue {damage.name}",
      count => count == damaged_queues,
      () => inspect_damaged_queues(damage),
    )
  }

  run("half of one list stale", count => count == size / 2, () => inspect_registry(2, users: 1))
  run("many findings in one list", count => count == size, () => inspect_registry(1, users: 2))

  zeroed = List.filled(size, Node { left: 0, right: 0, parent: 0, size: 0 })
  run("zeroed memory", count => count > 0, () => inspect_tree(zeroed, 0))

  // Noise breaks several rules in each slot, and every fault takes memory, so there's less of it.
  var rng = random.new(1)
  part = size / 5
  noise = List.filled_by(part, at => {
    Node { left: rng.below(part), right: rng.below(part + 99), parent: rng.below(part), key: at }
  })

  run("noise", count => count > 0, () => inspect_tree(noise, 0))
}
