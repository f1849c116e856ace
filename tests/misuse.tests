// A mistake in a call panics at once and says why, so that it can't make the inspection panic.
import inspector { LinkField, NumberField, Pool, Report, Snapshot, header }
import runtime
import sim
import tasks

// Returns the message of the panic that ends `run`, if one does.
fn panic_in(run: concurrent fn()) -> Text? {
  sim.allow_panics(1)
  tasks.isolated(() => run()) catch _ { return runtime.last_stop()?.message }
  none
}

test "a field from another snapshot is refused where it's used" {
  rule = each(0..11)
  message = panic_in(() => {
    var other = Snapshot("list")
    items = other.pool("item", 1)
    (left, right) = (
      other.link(items, "left", :refers, items, _ => none),
      other.link(items, "right", :refers, items, _ => none),
    )

    size = other.number(items, "size", _ => 1)

    // This one has as many fields, but of other kinds.
    var snapshot = Snapshot("list")
    for name in ["a", "b"] { snapshot.number(header, name, _ => 0) }
    snapshot.link(header, "c", :owns, snapshot.pool("item", 1), _ => 0)
    match rule {
      0 => snapshot.required(left)
      1 => snapshot.ring(left)
      2 => snapshot.mirror(left, [right])
      3 => snapshot.points_back(left, right)
      4 => snapshot.paths_meet([left], [])
      5 => snapshot.total(size, [])
      6 => snapshot.count(size, left)
      7 => snapshot.tail(left, left, right)
      8 => snapshot.ref_count(size, [])
      9 => snapshot.ordered(size, [])
      else => snapshot.search_tree(size, left, right)
    }
  })

  expect message == "the field is from another snapshot"
}

test "a field from another snapshot isn't taken for the one that has its position here" {
  message = panic_in(() => {
    var other = Snapshot("list"), snapshot = Snapshot("list")
    (others, items) = (other.pool("item", 1, null: -1), snapshot.pool("item", 1, null: -1))
    other.all_in_use(others)
    snapshot.all_in_use(items)
    next = other.link(others, "next", :refers, others, _ => -1)
    snapshot.link(items, "prev", :refers, items, _ => 0)
    snapshot.link(items, "next", :refers, items, _ => -1)
    snapshot.required(next)
  })

  expect message == "the field is from another snapshot"
}

test "a pool from another snapshot is refused by each call that takes one" {
  (call, has_rival) = (each(0..11), each(false, true))
  message = panic_in(() => {
    var other = Snapshot("list"), snapshot = Snapshot("list")
    items = other.pool_with_generations("item", 1, _ => 0)

    // This one may have a pool in the same position, which differs only in its name.
    own = if has_rival { snapshot.pool_with_generations("node", 1, _ => 0) } else { header }
    match call {
      0 => snapshot.all_in_use(items)
      1 => snapshot.free_mark(items, "is_vacant", _ => false)
      2 => { snapshot.number(items, "size", _ => 1) }
      3 => { snapshot.key(items, "time", _ => 1.5) }
      4 => { snapshot.link(header, "head", :owns, items, _ => none) }
      5 => { snapshot.link(items, "next", :owns, items, _ => none) }
      6 => { snapshot.link_list(header, "heads", :owns, items, _ => []) }
      7 => { snapshot.handle(header, "head", :owns, items, _ => none) }
      8 => { snapshot.handle_list(header, "heads", :owns, items, _ => []) }
      9 => { snapshot.link(items, "owner", :refers, own, _ => none) }
      else => { snapshot.link_list(items, "owners", :refers, own, _ => []) }
    }
  })

  expect message == "the pool is from another snapshot"
}

// The one thing that another snapshot declares differently from this one.
type Difference = field_name | field_kind | pool_name

data Parts { pool: Pool, link: LinkField, number: NumberField }

fn declare_parts(edit snapshot: Snapshot, difference: Difference?) -> Parts {
  pool_name = if difference == :pool_name { "node" } else { "item" }
  (next, size) = if difference == :field_name { ("prev", "height") } else { ("next", "size") }
  pool = snapshot.pool_with_generations(pool_name, 1, _ => 0)
  if difference == :field_kind {
    link = snapshot.link_list(pool, next, :refers, pool, _ => [])
    return Parts { pool, link, number: snapshot.key(pool, size, _ => 1.5) }
  }

  link = snapshot.link(pool, next, :refers, pool, _ => none)
  Parts { pool, link, number: snapshot.number(pool, size, _ => 1) }
}

test "each argument of each rule refuses a field that differs in its name, its kind or its pool" {
  (difference, argument) = (each(Difference.all), each(0..26))
  message = panic_in(() => {
    var other = Snapshot("list"), snapshot = Snapshot("list")
    foreign = declare_parts(edit other, difference)
    Parts { pool, link, number } = declare_parts(edit snapshot, none)
    right = snapshot.link(pool, "right", :refers, pool, _ => none)
    match argument {
      0 => snapshot.required(foreign.link)
      1 => snapshot.ring(foreign.link)
      2 => snapshot.mirror(foreign.link, [link])
      3 => snapshot.mirror(link, [link, foreign.link])
      4 => snapshot.points_back(foreign.link, link)
      5 => snapshot.points_back(link, foreign.link)
      6 => snapshot.points_back(link, link, along: [foreign.link])
      7 => snapshot.paths_meet([foreign.link], [link])
      8 => snapshot.paths_meet([link], [foreign.link])
      9 => snapshot.total(foreign.number, [link])
      10 => snapshot.total(number, [foreign.link])
      11 => snapshot.total(number, [link], own: foreign.number)
      12 => snapshot.count(foreign.number, link)
      13 => snapshot.count(number, foreign.link)
      14 => snapshot.count(number, link, along: [foreign.link])
      15 => snapshot.count(number, link, amount: foreign.number)
      16 => snapshot.tail(foreign.link, link, link)
      17 => snapshot.tail(link, foreign.link, link)
      18 => snapshot.tail(link, link, foreign.link)
      19 => snapshot.ref_count(foreign.number, [link])
      20 => snapshot.ref_count(number, [foreign.link])
      21 => snapshot.ordered(foreign.number, [link])
      22 => snapshot.ordered(number, [foreign.link])
      23 => snapshot.search_tree(foreign.number, link, right)
      24 => snapshot.search_tree(number, foreign.link, right)
      else => snapshot.search_tree(number, right, foreign.link)
    }
  })

  expect message == "the field is from another snapshot"
}

test "a key is refused as a total, since its rank isn't its value" {
  message = panic_in(() => {
    var snapshot = Snapshot("intervals")
    nodes = snapshot.pool("node", 2)
    snapshot.link(header, "root", :owns, nodes, _ => 0)
    left = snapshot.link(nodes, "left", :owns, nodes, at => if at == 0 { 1 } else { none })
    end = snapshot.key(nodes, "end", at => [2.5, 9.5][at])
    snapshot.total(snapshot.key(nodes, "max_end", _ => 9.5), [left], :max, own: end)
  })

  expect message == "a key only has an order, so a total or a count needs a `number`"
}

test "only the header may count each slot once" {
  message = panic_in(() => {
    var snapshot = Snapshot("graph")
    nodes = snapshot.pool("node", 1)
    low = snapshot.link(nodes, "low", :shares, nodes, _ => none)
    snapshot.count(snapshot.number(nodes, "below", _ => 0), low, along: [low], each_once: true)
  })

  expect message
    == "only the header can count each slot once, since each holder would need its own search"
}

fn leaked_blocks(count: Size) -> Report {
  var snapshot = Snapshot("arena")
  _ = snapshot.pool("block", count)
  snapshot.inspect()
}

test "a finding about a slot that a report doesn't have can't be drawn by it" {
  message = panic_in(() => { _ = leaked_blocks(1).draw(leaked_blocks(2).findings[1]) })
  expect message == "the finding is from another report"
}

test "a pool that wasn't declared has no classes" {
  expect panic_in(() => { _ = leaked_blocks(1).classes("node").size }) == "no pool has that name"
}
