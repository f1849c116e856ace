// A mistake in a call panics at once and says why, so that it can't make the inspection panic.
import inspector {
  ColorField, KeyListField, LinkField, NumberField, Pool, Report, Role, Snapshot, header,
}
import runtime
import sim
import tasks

// Returns the message of the panic that ends `run`, if one does.
fn panic_in(run: concurrent fn()) -> Text? {
  sim.allow_panics(1)
  tasks.isolated(() => run()) catch _ { return runtime.last_stop()?.message }
  none
}

test "a field from another snapshot is refused where it's used" {
  rule = each(0..11)
  message = panic_in(() => {
    var other = Snapshot("list")
    items = other.pool("item", 1)
    (left, right) = (
      other.link(items, "left", :refers, items, _ => none),
      other.link(items, "right", :refers, items, _ => none),
    )

    size = other.number(items, "size", _ => 1)

    // This one has as many fields, but of other kinds.
    var snapshot = Snapshot("list")
    for name in ["a", "b"] { snapshot.number(header, name, _ => 0) }
    snapshot.link(header, "c", :owns, snapshot.pool("item", 1), _ => 0)
    match rule {
      0 => snapshot.required(left)
      1 => snapshot.ring(left)
      2 => snapshot.mirror(left, [right])
      3 => snapshot.points_back(left, right)
      4 => snapshot.paths_meet([left], [])
      5 => snapshot.total(size, [])
      6 => snapshot.count(size, left)
      7 => snapshot.tail(left, left, right)
      8 => snapshot.ref_count(size, [])
      9 => snapshot.ordered(size, [])
      else => snapshot.search_tree(size, left, right)
    }
  })

  expect message == "the field is from another snapshot"
}

test "a field from another snapshot isn't taken for the one that has its position here" {
  message = panic_in(() => {
    var other = Snapshot("list"), snapshot = Snapshot("list")
    (others, items) = (other.pool("item", 1, null: -1), snapshot.pool("item", 1, null: -1))
    other.all_in_use(others)
    snapshot.all_in_use(items)
    next = other.link(others, "next", :refers, others, _ => -1)
    snapshot.link(items, "prev", :refers, items, _ => 0)
    snapshot.link(items, "next", :refers, items, _ => -1)
    snapshot.required(next)
  })

  expect message == "the field is from another snapshot"
}

test "a pool from another snapshot is refused by each call that takes one" {
  (call, has_rival) = (each(0..15), each(false, true))
  message = panic_in(() => {
    var other = Snapshot("list"), snapshot = Snapshot("list")
    items = other.pool_with_generations("item", 1, _ => 0)

    // This one may have a pool in the same position, which differs only in its name.
    own = if has_rival { snapshot.pool_with_generations("node", 1, _ => 0) } else { header }
    match call {
      0 => snapshot.all_in_use(items)
      1 => snapshot.free_mark(items, "is_vacant", _ => false)
      2 => { snapshot.number(items, "size", _ => 1) }
      3 => { snapshot.key(items, "time", _ => 1.5) }
      4 => { snapshot.link(header, "head", :owns, items, _ => none) }
      5 => { snapshot.link(items, "next", :owns, items, _ => none) }
      6 => { snapshot.link_list(header, "heads", :owns, items, _ => []) }
      7 => { snapshot.handle(header, "head", :owns, items, _ => none) }
      8 => { snapshot.handle_list(header, "heads", :owns, items, _ => []) }
      9 => { snapshot.link(items, "owner", :refers, own, _ => none) }
      10 => { snapshot.color(items, "color", _ => true) }
      11 => { snapshot.number_list(items, "keys", _ => [1]) }
      12 => { snapshot.key_list<F64>(items, "times", _ => [1.5]) }
      13 => snapshot.may_hold_garbage(items)
      else => { snapshot.link_list(items, "owners", :refers, own, _ => []) }
    }
  })

  expect message == "the pool is from another snapshot"
}

test "the header can't hold garbage" {
  message = panic_in(() => {
    var snapshot = Snapshot("list")
    snapshot.may_hold_garbage(header)
  })

  expect message == "the header is always in use, so it can't hold garbage"
}

// The one thing that another snapshot declares differently from this one.
type Difference = field_name | field_kind | pool_name

data Parts { pool: Pool, link: LinkField, number: NumberField }

fn declare_parts(edit snapshot: Snapshot, difference: Difference?) -> Parts {
  pool_name = if difference == :pool_name { "node" } else { "item" }
  (next, size) = if difference == :field_name { ("prev", "height") } else { ("next", "size") }
  pool = snapshot.pool_with_generations(pool_name, 1, _ => 0)
  if difference == :field_kind {
    link = snapshot.link_list(pool, next, :refers, pool, _ => [])
    return Parts { pool, link, number: snapshot.key(pool, size, _ => 1.5) }
  }

  link = snapshot.link(pool, next, :refers, pool, _ => none)
  Parts { pool, link, number: snapshot.number(pool, size, _ => 1) }
}

test "each argument of each rule refuses a field that differs in its name, its kind or its pool" {
  (difference, argument) = (each(Difference.all), each(0..26))
  message = panic_in(() => {
    var other = Snapshot("list"), snapshot = Snapshot("list")
    foreign = declare_parts(edit other, difference)
    Parts { pool, link, number } = declare_parts(edit snapshot, none)
    right = snapshot.link(pool, "right", :refers, pool, _ => none)
    match argument {
      0 => snapshot.required(foreign.link)
      1 => snapshot.ring(foreign.link)
      2 => snapshot.mirror(foreign.link, [link])
      3 => snapshot.mirror(link, [link, foreign.link])
      4 => snapshot.points_back(foreign.link, link)
      5 => snapshot.points_back(link, foreign.link)
      6 => snapshot.points_back(link, link, along: [foreign.link])
      7 => snapshot.paths_meet([foreign.link], [link])
      8 => snapshot.paths_meet([link], [foreign.link])
      9 => snapshot.total(foreign.number, [link])
      10 => snapshot.total(number, [foreign.link])
      11 => snapshot.total(number, [link], own: foreign.number)
      12 => snapshot.count(foreign.number, link)
      13 => snapshot.count(number, foreign.link)
      14 => snapshot.count(number, link, along: [foreign.link])
      15 => snapshot.count(number, link, amount: foreign.number)
      16 => snapshot.tail(foreign.link, link, link)
      17 => snapshot.tail(link, foreign.link, link)
      18 => snapshot.tail(link, link, foreign.link)
      19 => snapshot.ref_count(foreign.number, [link])
      20 => snapshot.ref_count(number, [foreign.link])
      21 => snapshot.ordered(foreign.number, [link])
      22 => snapshot.ordered(number, [foreign.link])
      23 => snapshot.search_tree(foreign.number, link, right)
      24 => snapshot.search_tree(number, foreign.link, right)
      else => snapshot.search_tree(number, right, foreign.link)
    }
  })

  expect message == "the field is from another snapshot"
}

data TreeParts {
  left: LinkField,
  children: LinkField,
  factor: NumberField,
  color: ColorField,
  keys: KeyListField,
}

fn declare_tree(edit snapshot: Snapshot, difference: Difference?) -> TreeParts {
  pool = snapshot.pool(if difference == :pool_name { "node" } else { "item" }, 1)
  suffix = if difference == :field_name { "2" } else { "" }
  role: Role = if difference == :field_kind { :owns } else { :refers }
  left = snapshot.link(pool, "left{suffix}", role, pool, _ => none)
  children = snapshot.link_list(pool, "children{suffix}", role, pool, _ => [])
  if difference == :field_kind {
    color = snapshot.color(pool, "factor", _ => true)
    factor = snapshot.number(pool, "color", _ => 0)
    return TreeParts {
      left,
      children,
      factor,
      color,
      keys: snapshot.key_list<F64>(pool, "keys", _ => []),
    }
  }

  factor = snapshot.number(pool, "factor{suffix}", _ => 0)
  color = snapshot.color(pool, "color{suffix}", _ => true)
  TreeParts {
    left,
    children,
    factor,
    color,
    keys: snapshot.number_list(pool, "keys{suffix}", _ => []),
  }
}

test "so does each argument of each rule of balance" {
  (difference, argument) = (each(Difference.all), each(0..8))
  message = panic_in(() => {
    var other = Snapshot("tree"), snapshot = Snapshot("tree")
    foreign = declare_tree(edit other, difference)
    TreeParts { left, children, color, keys, .. } = declare_tree(edit snapshot, none)
    match argument {
      0 => snapshot.height_balanced(foreign.left, left)
      1 => snapshot.height_balanced(left, foreign.left)
      2 => snapshot.height_balanced(left, left, foreign.factor)
      3 => snapshot.red_black(foreign.color, left, left)
      4 => snapshot.red_black(color, foreign.left, left)
      5 => snapshot.red_black(color, left, foreign.left)
      6 => snapshot.b_tree(foreign.keys, children, 1, 2)
      else => snapshot.b_tree(keys, foreign.children, 1, 2)
    }
  })

  expect message == "the field is from another snapshot"
}

table Nonsense       | reason: Str {
  same_sides         | "a binary tree has two different single links"
  list_as_side       | "a binary tree has two different single links"
  side_leaves_pool   | "the links have to stay in the pool that the rule is about"
  side_frees         | "this rule isn't for a free list's links"
  factor_elsewhere   | "`factor` has to be in the tree's pool"
  key_as_factor      | "a key only has an order, so a balance factor needs a `number`"
  same_colored_sides | "a binary tree has two different single links"
  color_elsewhere    | "the links have to stay in the pool that the rule is about"
  single_child       | "a B-tree's children are a list of links"
  children_free      | "this rule isn't for a free list's links"
  keys_elsewhere     | "the links have to stay in the pool that the rule is about"
  negative_least     | "the least number of keys can't be negative"
  three_to_two       | "the least number of keys can't be more than the most"
}

test "a rule of balance that makes no sense says why" {
  nonsense = each(Nonsense.all)
  message = panic_in(() => {
    var snapshot = Snapshot("tree")
    (nodes, others) = (snapshot.pool("node", 1), snapshot.pool("other", 1))
    left = snapshot.link(nodes, "left", :owns, nodes, _ => none)
    right = snapshot.link(nodes, "right", :owns, nodes, _ => none)
    children = snapshot.link_list(nodes, "children", :owns, nodes, _ => [])
    keys = snapshot.number_list(nodes, "keys", _ => [])
    match nonsense {
      :same_sides => snapshot.height_balanced(left, left)
      :list_as_side => snapshot.height_balanced(left, children)
      :side_leaves_pool =>
        snapshot.height_balanced(left, snapshot.link(nodes, "x", :owns, others, _ => none))
      :side_frees =>
        snapshot.height_balanced(left, snapshot.link(nodes, "x", :frees, nodes, _ => none))
      :factor_elsewhere =>
        snapshot.height_balanced(left, right, snapshot.number(others, "x", _ => 0))
      :key_as_factor => snapshot.height_balanced(left, right, snapshot.key(nodes, "x", _ => 0.5))
      :same_colored_sides => snapshot.red_black(snapshot.color(nodes, "x", _ => true), left, left)
      :color_elsewhere => snapshot.red_black(snapshot.color(others, "x", _ => true), left, right)
      :single_child => snapshot.b_tree(keys, left, 1, 2)
      :children_free =>
        snapshot.b_tree(keys, snapshot.link_list(nodes, "x", :frees, nodes, _ => []), 1, 2)
      :keys_elsewhere => snapshot.b_tree(snapshot.number_list(others, "x", _ => []), children, 1, 2)
      :negative_least => snapshot.b_tree(keys, children, -1, 2)
      :three_to_two => snapshot.b_tree(keys, children, 3, 2)
    }
  })

  expect message == "{nonsense.reason}"
}

table Mistake            | reason: Str {
  second_item_pool       | "each pool needs a name of its own"
  pool_named_as_header   | "each pool needs a name of its own"
  number_named_as_link   | "each field of a pool needs a name of its own"
  second_free_mark       | "a pool has only one free mark"
  handle_into_plain_pool | "a handle needs a pool with generations"
  link_into_header       | "a link can't lead to the header"
  one_sided_search_tree  | "a search tree has two single links"
}

test "any other declaration that makes no sense says why" {
  mistake = each(Mistake.all)
  message = panic_in(() => {
    var snapshot = Snapshot("h")
    items = snapshot.pool("item", 1, null: -1)
    next = snapshot.link(items, "next", :owns, items, _ => -1)
    key = snapshot.number(items, "key", _ => 0)
    snapshot.free_mark(items, "is_vacant", _ => false)
    match mistake {
      :second_item_pool => { _ = snapshot.pool("item", 1) }
      :pool_named_as_header => { _ = snapshot.pool("h", 1) }
      :number_named_as_link => { snapshot.number(items, "next", _ => 0) }
      :second_free_mark => snapshot.free_mark(items, "is_deleted", _ => false)
      :handle_into_plain_pool => { snapshot.handle(header, "head", :owns, items, _ => none) }
      :link_into_header => { snapshot.link(items, "owner", :refers, header, _ => none) }
      :one_sided_search_tree => snapshot.search_tree(key, next, next)
    }
  })

  expect message == "{mistake.reason}"
}

test "a key is refused as a total, since its rank isn't its value" {
  message = panic_in(() => {
    var snapshot = Snapshot("intervals")
    nodes = snapshot.pool("node", 2)
    snapshot.link(header, "root", :owns, nodes, _ => 0)
    left = snapshot.link(nodes, "left", :owns, nodes, at => if at == 0 { 1 } else { none })
    end = snapshot.key(nodes, "end", at => [2.5, 9.5][at])
    snapshot.total(snapshot.key(nodes, "max_end", _ => 9.5), [left], :max, own: end)
  })

  expect message == "a key only has an order, so a total or a count needs a `number`"
}

test "only the header may count each slot once" {
  message = panic_in(() => {
    var snapshot = Snapshot("graph")
    nodes = snapshot.pool("node", 1)
    low = snapshot.link(nodes, "low", :shares, nodes, _ => none)
    snapshot.count(snapshot.number(nodes, "below", _ => 0), low, along: [low], each_once: true)
  })

  expect message
    == "only the header can count each slot once, since each holder would need its own search"
}

fn leaked_blocks(count: Size) -> Report {
  var snapshot = Snapshot("arena")
  _ = snapshot.pool("block", count)
  snapshot.inspect()
}

test "a finding about a slot that a report doesn't have can't be drawn by it" {
  message = panic_in(() => { _ = leaked_blocks(1).draw(leaked_blocks(2).findings[1]) })
  expect message == "the finding is from another report"
}

test "a pool that wasn't declared has no classes" {
  expect panic_in(() => { _ = leaked_blocks(1).classes("node").size }) == "no pool has that name"
}
