// A slot that's taken from a free list usually keeps its old link, which mustn't mislead the blame.
import inspector { Handle, Pool, Report, Snapshot, header }
import ../support/reports { blames, consequences, outline }

// Items 0 to 2 are on the list, and 3 and 4 are free.
data ItemList {
  head: Int = 0,
  tail: Int = 2,
  length: Int = 3,
  free: Int = 3,
  next: [Int; 5] = [1, 2, -1, -1, -1],
  prev: [Int; 5] = [-1, 0, 1, -1, -1],
}

fn inspect_list(list: ItemList) -> Report {
  var snapshot = Snapshot("list")
  items = snapshot.pool("item", 5, null: -1)
  head = snapshot.link(header, "head", :owns, items, _ => list.head)
  tail = snapshot.link(header, "tail", :refers, items, _ => list.tail)
  length = snapshot.number(header, "length", _ => list.length)
  snapshot.link(header, "free", :frees, items, _ => list.free)
  next = snapshot.link(items, "next", :owns, items, at => list.next[at])
  prev = snapshot.link(items, "prev", :refers, items, at => list.prev[at])
  snapshot.link(items, "next_free", :frees, items, at => [1, 2, 3, 4, -1][at])
  snapshot.mirror(prev, [next])
  snapshot.tail(tail, head, next)
  snapshot.count(length, head, along: [next])
  snapshot.inspect()
}

test "leftovers are no fault" { expect inspect_list(ItemList {}).is_sound() }

test "an emptied head is the only suspect for its leaks, its tail and its length" {
  report = inspect_list(ItemList { head: -1 })
  expect report.classes("item") == [:leaked, :leaked, :leaked, :free, :free]
  expect outline(report) == ["leaked at item[0]: list.head"]
  expect consequences(report) == [
    "leaked at item[1]",
    "leaked at item[2]",
    "dangling_link at list",
    "wrong_tail at list",
    "wrong_count at list",
  ]
}

test "a head that's out of range is the cause of its leaks" {
  report = inspect_list(ItemList { head: 99 })
  expect report.classes("item") == [:leaked, :leaked, :leaked, :free, :free]
  expect outline(report) == ["out_of_range at list: list.head"]
}

test "a free list that skips a slot is the only suspect" {
  report = inspect_list(ItemList { free: 4 })
  expect report.classes("item") == [:reachable, :reachable, :reachable, :leaked, :free]
  expect outline(report) == ["leaked at item[3]: list.free"]
}

const all_free_but_one = ItemList {
  head: -1,
  tail: -1,
  length: 0,
  free: 1,
  next: [-1; 5],
  prev: [-1; 5],
}

test "a free list that skips a slot is suspected beside an empty list" {
  report = inspect_list(all_free_but_one)
  expect report.classes("item") == [:leaked, :free, :free, :free, :free]
  expect blames(report, "list.free")
}

test "a free list that skips a slot isn't let off by a bad link that can't have lost it" {
  for list in [
    ItemList { free: 4, length: 4 },
    ItemList { free: 4, next: [1, 2, 99, -1, -1] },
    ItemList { ..all_free_but_one, head: 99 },
  ] {
    findings = outline(inspect_list(list))
    expect findings.size == 2
    expect findings.any(finding => finding.starts_with("leaked") and finding.ends_with("list.free"))
  }
}

// Nodes 0 to 2 were the tree, and 3 and 4 were free.
fn inspect_rootless_tree(next_free: [Int], free: Int = 3) -> Report {
  var snapshot = Snapshot("tree")
  nodes = snapshot.pool("node", 5, null: -1)
  snapshot.link(header, "root", :owns, nodes, _ => -1)
  snapshot.link(header, "free", :frees, nodes, _ => free)
  left = snapshot.link(nodes, "left", :owns, nodes, at => [1, -1, -1, -1, -1][at])
  right = snapshot.link(nodes, "right", :owns, nodes, at => [2, -1, -1, -1, -1][at])
  parent = snapshot.link(nodes, "parent", :refers, nodes, at => [-1, 0, 0, -1, -1][at])
  snapshot.link(nodes, "next_free", :frees, nodes, at => next_free[at])
  snapshot.mirror(parent, [left, right])
  snapshot.inspect()
}

test "where nothing shows which lost the slots, both the root and the free list are suspected" {
  report = inspect_rootless_tree([1, 2, 3, 4, -1])
  expect report.classes("node") == [:leaked, :leaked, :leaked, :free, :free]
  expect outline(report) == ["leaked at node[0]: tree.free or tree.root"]
  expect outline(inspect_rootless_tree([1, 2, -1, 4, -1]))
    == ["leaked at node[0]: tree.root or node[4].next_free"]
}

test "a root is the only suspect for slots that weren't chained as free" {
  expect outline(inspect_rootless_tree([-1, -1, -1, 4, -1])) == ["leaked at node[0]: tree.root"]
}

test "an emptied root is suspected even if the free list is damaged too" {
  expect outline(inspect_rootless_tree([1, 2, 3, 4, -1], free: 99))
    == ["out_of_range at tree: tree.free or tree.root"]
}

test "a lost head and a skipped free slot are two findings" {
  expect outline(inspect_list(ItemList { head: -1, free: 4 }))
    == ["leaked at item[0]: list.head", "leaked at item[3]: list.free"]
}

// Nodes 3 and 4 are free, and nodes 0 to 2 still lead there. `declare` adds what held those.
fn inspect_heap(declare: fn(edit Snapshot, Pool)) -> Report {
  var snapshot = Snapshot("heap")
  nodes = snapshot.pool_with_generations("node", 5, _ => 1, null: -1)
  snapshot.link(header, "free", :frees, nodes, _ => 3)
  snapshot.link(nodes, "next_free", :frees, nodes, at => [3, 4, 3, 4, -1][at])
  declare(edit snapshot, nodes)
  snapshot.inspect()
}

test "an emptied list of roots is one finding" {
  report = inspect_heap((edit snapshot, nodes) => {
    roots = snapshot.link_list(header, "roots", :owns, nodes, _ => [])
    snapshot.count(snapshot.number(header, "size", _ => 3), roots)
  })

  expect outline(report) == ["leaked at node[0]: heap.roots"]
}

test "a stale handle to a ring is the cause of its leaks" {
  report = inspect_heap((edit snapshot, nodes) => {
    snapshot.handle(header, "head", :owns, nodes, _ => Handle { index: 1, generation: 0 })
    snapshot.ring(snapshot.link(nodes, "next", :owns, nodes, at => [1, 2, 0, -1, -1][at]))
  })

  expect outline(report) == ["stale_handle at heap: heap.head"]
}

test "marks show that leaked slots weren't lost from the free list" {
  report = inspect_heap((edit snapshot, nodes) => {
    snapshot.link(header, "head", :owns, nodes, _ => -1)
    snapshot.link(nodes, "next", :owns, nodes, at => [1, 2, -1, -1, -1][at])
    snapshot.free_mark(nodes, "is_vacant", at => at >= 3)
  })

  expect outline(report) == ["leaked at node[0]: heap.head"]
}

test "a total shows that a lost branch wasn't lost from the free list" {
  report = inspect_heap((edit snapshot, nodes) => {
    snapshot.link(header, "root", :owns, nodes, _ => 0)
    child = snapshot.link(nodes, "child", :owns, nodes, at => [-1, 2, -1, -1, -1][at])
    snapshot.total(snapshot.number(nodes, "size", at => 3 - at), [child])
  })

  expect outline(report) == ["leaked at node[1]: node[0].child"]
}

test "an emptied head is suspected when its tail keeps the last slot in use" {
  report = inspect_heap((edit snapshot, nodes) => {
    head = snapshot.link(header, "head", :owns, nodes, _ => -1)
    tail = snapshot.link(header, "tail", :shares, nodes, _ => 2)
    next = snapshot.link(nodes, "next", :owns, nodes, at => [1, 2, -1, -1, -1][at])
    snapshot.tail(tail, head, next)
    snapshot.count(snapshot.number(header, "length", _ => 3), head, along: [next])
  })

  expect outline(report) == ["leaked at node[0]: heap.head"]
}

test "an emptied root is suspected when free links close a cycle through another pool" {
  var snapshot = Snapshot("disk")
  entries = snapshot.pool("entry", 1)
  folders = snapshot.pool("folder", 2, null: -1)
  snapshot.link(header, "root", :owns, folders, _ => -1)
  snapshot.link(folders, "first", :owns, entries, at => if at == 0 { 0 } else { none })
  snapshot.link(entries, "target", :owns, folders, _ => 1)
  snapshot.link(header, "free", :frees, folders, _ => -1)
  snapshot.link(folders, "next_free", :frees, folders, at => [-1, 0][at])
  expect outline(snapshot.inspect()) == ["leaked at entry[0]: disk.root"]
}

test "an empty root and a stack of free slots are both suspected" {
  var snapshot = Snapshot("arena")
  blocks = snapshot.pool("block", 3)
  snapshot.link(header, "root", :owns, blocks, _ => none)
  snapshot.link_list(header, "free", :frees, blocks, _ => [2])
  expect outline(snapshot.inspect()) == ["leaked at block[0]: arena.root or arena.free"]
}

test "slots that were unlinked from each other too go under the emptied head" {
  report = inspect_heap((edit snapshot, nodes) => {
    head = snapshot.link(header, "head", :owns, nodes, _ => -1)
    next = snapshot.link(nodes, "next", :owns, nodes, _ => -1)
    snapshot.count(snapshot.number(header, "length", _ => 3), head, along: [next])
    snapshot.free_mark(nodes, "is_vacant", at => at >= 3)
  })

  expect outline(report) == ["leaked at node[0]: heap.head"]
}
