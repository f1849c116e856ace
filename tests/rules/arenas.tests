// Pools that may hold garbage.
import inspector { LinkField, Pool, Report, Snapshot, header }
import ../support/reports { consequences, messages, outline }
import ../support/stores { Store }

// When a list's pool is said to hold garbage.
type Allowed = first | last | twice | not_at_all

data Parts { items: Pool, head: LinkField, next: LinkField }

// Unless it's told otherwise, the list is item 0 and item 2, and the other two were left behind.
fn declare_list(
  edit snapshot: Snapshot,
  allowed: Allowed = :first,
  head: Int = 0,
  next: [Int] = [2, 2, -1, 99],
  length: Int = 2,
) -> ignorable Parts {
  items = snapshot.pool("item", next.size, null: -1)
  if allowed is :first | :twice { snapshot.may_hold_garbage(items) }
  entry = snapshot.link(header, "head", :owns, items, _ => head)
  step = snapshot.link(items, "next", :owns, items, at => next[at])
  snapshot.count(snapshot.number(header, "length", _ => length), entry, along: [step])
  if allowed is :last | :twice { snapshot.may_hold_garbage(items) }
  Parts { items, head: entry, next: step }
}

test "garbage is no fault, whenever it's allowed, and is still classed and counted as leaked" {
  var snapshot = Snapshot("list")
  declare_list(edit snapshot, each(Allowed.first, :last, :twice))
  report = snapshot.inspect()
  expect report.is_sound()
  expect report.classes("item") == [:reachable, :leaked, :reachable, :leaked]
  expect "{report}" == "list: sound\n  item: 2 reachable, 2 leaked"
}

test "garbage that isn't allowed is leaked" {
  var snapshot = Snapshot("list")
  declare_list(edit snapshot, :not_at_all)
  expect outline(snapshot.inspect()) == ["leaked at item[1]: item[0].next", "leaked at item[3]: "]
}

test "a pool may be all garbage" {
  var snapshot = Snapshot("list")
  declare_list(edit snapshot, head: -1, length: 0)
  report = snapshot.inspect()
  expect report.is_sound()
  expect report.classes("item") == [:leaked, :leaked, :leaked, :leaked]
}

test "garbage is no consequence of a bad link, and adds no suspect" {
  var snapshot = Snapshot("list")
  declare_list(edit snapshot, next: [2, 2, 7, 99])
  report = snapshot.inspect()
  expect outline(report) == ["out_of_range at item[2]: item[2].next"]
  expect consequences(report) == []
}

test "each pool has to allow its own garbage" {
  names_may_hold_garbage = each(false, true)
  var snapshot = Snapshot("list")
  declare_list(edit snapshot)
  names = snapshot.pool("name", 2, null: -1)
  snapshot.link(header, "title", :owns, names, _ => 0)
  if names_may_hold_garbage { snapshot.may_hold_garbage(names) }
  expect messages(snapshot.inspect())
    == if names_may_hold_garbage {
      []
    } else {
      ["name[1] is leaked: nothing keeps it in use, and it isn't free"]
    }
}

// Node 1 is an old version of the root, and still leads to node 0.
fn inspect_persistent_tree(users: [Int]) -> Report {
  (lefts, rights) = ([-1, 0, 0, -1], [-1, -1, 3, -1])
  var snapshot = Snapshot("tree")
  nodes = snapshot.pool("node", 4, null: -1)
  snapshot.may_hold_garbage(nodes)
  root = snapshot.link(header, "root", :shares, nodes, _ => 2)
  left = snapshot.link(nodes, "left", :shares, nodes, at => lefts[at])
  right = snapshot.link(nodes, "right", :shares, nodes, at => rights[at])
  snapshot.height_balanced(left, right)
  snapshot.ref_count(snapshot.number(nodes, "users", at => users[at]), [root, left, right])
  snapshot.inspect()
}

test "a persistent tree may leave a path behind" {
  report = inspect_persistent_tree([1, 0, 1, 1])
  expect report.is_sound()
  expect report.classes("node") == [:reachable, :leaked, :reachable, :reachable]
}

test "a ref count that includes a link from garbage is wrong" {
  expect outline(inspect_persistent_tree([2, 0, 1, 1]))
    == ["wrong_ref_count at node[0]: node[0].users"]
}

test "a link that refers to garbage is a fault of its own, and the garbage is drawn as leaked" {
  var snapshot = Snapshot("list")
  list = declare_list(edit snapshot)
  snapshot.link(header, "cursor", :refers, list.items, _ => 1)
  report = snapshot.inspect()
  expect outline(report) == ["dangling_link at list: list.cursor"]
  expect messages(report) == ["list.cursor refers to item[1], which is leaked"]
  expect report.draw(report.findings[0]).contains("item[1] LEAKED")
}

test "a tail that was left on garbage is one finding" {
  var snapshot = Snapshot("list")
  list = declare_list(edit snapshot)
  snapshot.tail(snapshot.link(header, "tail", :refers, list.items, _ => 3), list.head, list.next)
  report = snapshot.inspect()
  expect outline(report) == ["dangling_link at list: list.tail"]
  expect consequences(report) == ["wrong_tail at list"]
}

test "a length that still counts garbage is a cause of its own" {
  var snapshot = Snapshot("list")
  declare_list(edit snapshot, head: each(0, -1), length: 3)
  report = snapshot.inspect()
  expect outline(report) == ["wrong_count at list: list.length"]
  expect consequences(report) == []
}

// Each item owns the name at its own index.
fn inspect_named_items(names_may_hold_garbage: Bool) -> Report {
  var snapshot = Snapshot("list")
  list = declare_list(edit snapshot)
  names = snapshot.pool("name", 4, null: -1)
  snapshot.link(list.items, "name", :owns, names, at => at)
  if names_may_hold_garbage { snapshot.may_hold_garbage(names) }
  snapshot.inspect()
}

test "a slot that only garbage owns is leaked, unless its own pool may hold garbage too" {
  expect messages(inspect_named_items(names_may_hold_garbage: false)) == [
    "name[1] is leaked: nothing keeps it in use, and it isn't free",
    "name[3] is leaked: nothing keeps it in use, and it isn't free",
  ]

  expect inspect_named_items(names_may_hold_garbage: true).is_sound()
}

test "garbage isn't a consequence of another pool's leak that owns it" {
  var snapshot = Snapshot("list")
  list = declare_list(edit snapshot)
  snapshot.link(snapshot.pool("job", 1), "item", :owns, list.items, _ => 1)
  expect messages(snapshot.inspect())
    == ["job[0] is leaked: nothing keeps it in use, and it isn't free"]
}

// Item 3 is on the free list, and item 1 still has its old link to it.
fn inspect_with_free_list(marks: [Bool] = []) -> Report {
  var snapshot = Snapshot("list")
  list = declare_list(edit snapshot)
  snapshot.link(header, "free", :frees, list.items, _ => 3)
  snapshot.link(list.items, "next_free", :frees, list.items, at => if at == 1 { 3 } else { -1 })
  if not marks.is_empty() { snapshot.free_mark(list.items, "is_vacant", at => marks[at]) }
  snapshot.inspect()
}

test "garbage may lie beside a free list, with or without marks" {
  for report in [inspect_with_free_list(), inspect_with_free_list([false, false, false, true])] {
    expect "{report}" == "list: sound\n  item: 2 reachable, 1 free, 1 leaked"
  }
}

test "a slot that's marked free isn't garbage, so its free list has to have it" {
  expect outline(inspect_with_free_list([false, true, false, true]))
    == ["not_listed_free at item[1]: list.free"]
}

test "a slot that an arena's free list has lost is garbage, so only a count shows it" {
  list = Store([
    ("h.head", [0]),
    ("item.next", [-1, -1]),
    ("h.free", [-1]),
    ("item.next_free", [-1, -1]),
  ])

  arena = Store { ..list, kind: :arena }
  report = arena.inspect()
  expect report.is_sound() and report.classes("item") == [:reachable, :leaked]
  expect outline(arena.and_column("h.free_count", [1]).inspect())
    == ["wrong_count at h: h.free_count"]
}

test "a pool that's all in use has no garbage, so all of its links are checked" {
  var snapshot = Snapshot("list")
  snapshot.all_in_use(declare_list(edit snapshot, next: [2, -1, -1, 99]).items)
  report = snapshot.inspect()
  expect outline(report) == ["out_of_range at item[3]: item[3].next"]
  expect report.classes("item").all(class => class == :reachable)
}
