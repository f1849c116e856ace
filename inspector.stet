// Checks a structure that's built from handles or array indexes against the rules that you declare.
//
// Make a Snapshot, describe your arrays and fields to it, and call `inspect`. Each accessor is
// called straight away, and only with its own pool's indexes, so nothing that a link holds ever
// reaches your code. Declaring something that makes no sense, such as a rule about the fields of
// the wrong pool, is a mistake in the caller, and panics. (A `require` would give a warning at each
// of the caller's declarations.)

pub module

import printf
import ./core/checks/b_trees { BTree }
import ./core/checks/back_links { Agreement, Answer }
import ./core/checks/counts { Count }
import ./core/checks/heights { HeightBalance }
import ./core/checks/orders { Ordering }
import ./core/checks/paths { Meeting }
import ./core/checks/red_black { RedBlack }
import ./core/checks/ref_counts { RefCount }
import ./core/checks/rules { Rules }
import ./core/checks/tails { Tail }
import ./core/checks/totals { Total }
import ./core/inspection { find_faults }
import ./core/spans { Spans }
import ./core/structure { Cell, Field, Structure }
import ./core/survey { Survey }
import ./report

pub type Role = structure.Role
pub type Combine = totals.Combine
pub type Order = orders.Order
pub type Report = report.Report
pub type Finding = report.Finding
pub type Fault = report.Fault
pub type Kind = report.Kind
pub type Slot = report.Slot
pub type Place = report.Place
pub type SlotClass = report.SlotClass

// An index, together with the generation that its slot had when the handle was made.
pub data Handle { index: i128, generation: i128 }

// One of your arrays. Use it only with the snapshot that it came from.
pub type Pool { id: Size, name: Text }

// A field that holds links. Use it only with the snapshot that it came from.
pub type LinkField { id: Size, name: Text, from: Pool, to: Pool, role: Role, is_list: Bool }

// A field that holds a number. Use it only with the snapshot that it came from.
pub type NumberField {
  id: Size,
  name: Text,
  pool: Pool,
  is_ranked: Bool,  // The snapshot holds each key's rank, and not the key itself.
}

// A field that holds a color. Use it only with the snapshot that it came from.
pub type ColorField { id: Size, name: Text, pool: Pool }

// A field that holds a list of keys. Use it only with the snapshot that it came from.
pub type KeyListField { id: Size, name: Text, pool: Pool, is_ranked: Bool }

// A pool of one slot, which is always in use. Its fields are those of the structure as a whole,
// such as the root, the length and the head of the free list. It belongs to every snapshot.
pub const header: Pool = Pool { id: structure.header_pool, name: "" }

pub type Snapshot { structure: Structure, rules: Rules = Rules {} }
  claim @rules.fit(@structure)

// The name is what reports call the header, as in "tree.root".
pub fn Snapshot.new(name: Str) -> Snapshot { Snapshot { structure: Structure.new(name) } }

// Declares an array. `null` is the index that means "no slot", such as -1, if you use one. If it's
// in range, then that slot is a sentinel, which counts as reachable and whose fields aren't read.
pub fn Snapshot.pool(edit self, name: Str, size: Size, null: i128? = none) -> Pool {
  if @structure.pools.any(pool => pool.name == name) { panic("each pool needs a name of its own") }
  Pool { id: @structure.add_pool(name, size, null), name }
}

// Declares an array whose slots have generations, which the handles that lead to them have to
// match.
pub fn Snapshot.pool_with_generations(
  edit self,
  name: Str,
  size: Size,
  generation: fn(Size) -> i128,
  null: i128? = none,
) -> Pool {
  pool = @pool(name, size, null)
  @structure.set_generations(pool.id, List.filled_by(size, index => generation(index)))
  pool
}

// Makes each slot of the pool that isn't free a root, as the faces of a mesh are.
pub fn Snapshot.all_in_use(edit self, pool: Pool) {
  @need_pool(pool)
  @each_slot(pool, (edit structure, slot, _) => structure.anchor(slot))
}

// Says that a leaked slot of this pool isn't a fault, as in an arena that leaves what it removes
// where it is. Such a slot is still classed as leaked, and a link in use still mustn't refer to it.
pub fn Snapshot.may_hold_garbage(edit self, pool: Pool) {
  @need_pool(pool)
  if pool == header {
    panic("the header is always in use, so it can't hold garbage")
  }

  @structure.allow_garbage(pool.id)
}

// Declares a flag or a tag that says that a slot is free.
pub fn Snapshot.free_mark(edit self, pool: Pool, name: Str, is_free: fn(Size) -> Bool) {
  @need_pool(pool)
  if pool == header { panic("the header can't be free") }
  if @structure.pools[pool.id].mark_field is not none { panic("a pool has only one free mark") }

  field = @add_field(Field { name, pool: pool.id, content: :free_marks })
  @structure.set_mark_field(pool.id, field)
  @each_slot(pool, (edit structure, slot, index) => {
    if is_free(index) { structure.mark_free(pool.id, slot) }
  })
}

// Declares a field of `from` that holds an index into `to`, or none. Any integer type will do.
pub fn Snapshot.link(
  edit self,
  from: Pool,
  name: Str,
  role: Role,
  to: Pool,
  target: fn(Size) -> i128?,
) -> ignorable LinkField {
  field = @add_link_field(from, name, role, to, is_list: false)
  @each_slot(from, (edit structure, slot, index) => {
    if target(index) is some(held) { structure.add_link(Cell { slot, field: field.id }, held) }
  })

  field
}

// Declares a field that holds any number of indexes, such as a list of children or a stack of free
// slots.
pub fn Snapshot.link_list(
  edit self,
  from: Pool,
  name: Str,
  role: Role,
  to: Pool,
  targets: fn(Size) -> List<Int>,
) -> ignorable LinkField {
  field = @add_link_field(from, name, role, to, is_list: true)
  @each_slot(from, (edit structure, slot, index) => {
    structure.add_links(Cell { slot, field: field.id }, targets(index), held => held, _ => none)
  })

  field
}

// Declares a field that holds a handle, or none. A stale handle is a fault, and isn't followed.
pub fn Snapshot.handle(
  edit self,
  from: Pool,
  name: Str,
  role: Role,
  to: Pool,
  target: fn(Size) -> Handle?,
) -> ignorable LinkField {
  @need_generations(to)
  field = @add_link_field(from, name, role, to, is_list: false)
  @each_slot(from, (edit structure, slot, index) => {
    if target(index) is some(held) {
      structure.add_link(Cell { slot, field: field.id }, held.index, held.generation)
    }
  })

  field
}

// Declares a field that holds any number of handles.
pub fn Snapshot.handle_list(
  edit self,
  from: Pool,
  name: Str,
  role: Role,
  to: Pool,
  targets: fn(Size) -> List<Handle>,
) -> ignorable LinkField {
  @need_generations(to)
  field = @add_link_field(from, name, role, to, is_list: true)
  @each_slot(from, (edit structure, slot, index) => {
    cell = Cell { slot, field: field.id }
    structure.add_links(cell, targets(index), held => held.index, held => held.generation)
  })

  field
}

// Declares a field that holds an integer of any type.
pub fn Snapshot.number(
  edit self,
  pool: Pool,
  name: Str,
  value: fn(Size) -> i128,
) -> ignorable NumberField {
  @need_pool(pool)

  // A sentinel keeps the 0, which no rule looks at.
  var values = List<i128>.filled(@structure.pools[pool.id].size, 0)
  @each_slot(pool, (edit _, _, index) => { values[index] = value(index) })
  id = @add_field(Field { name, pool: pool.id, content: :numbers(values) })
  NumberField { id, name, pool, is_ranked: false }
}

// Declares a key that isn't an integer, such as a text or a tuple. The field that's returned holds
// each key's rank, so only the rules about order accept it.
pub fn Snapshot.key<K: Ordered + Shown + Owned>(
  edit self,
  pool: Pool,
  name: Str,
  key: fn(Size) -> K,
) -> ignorable NumberField {
  @need_pool(pool)
  var keys = List<(K, Size)>()
  @each_slot(pool, (edit _, _, index) => keys.push((key(index), index)))
  (ranks, labels) = ranked(keys, @structure.pools[pool.id].size)
  id = @add_field(Field { name, pool: pool.id, content: :numbers(ranks), labels })
  NumberField { id, name, pool, is_ranked: true }
}

// Declares a field that holds any number of integers as keys, as a B-tree's slots do.
pub fn Snapshot.number_list(
  edit self,
  pool: Pool,
  name: Str,
  keys: fn(Size) -> List<Int>,
) -> ignorable KeyListField {
  @need_pool(pool)
  size = @structure.pools[pool.id].size
  var spans = Spans(size), all = List<i128>()
  @each_slot(pool, (edit _, _, index) => {
    invariant spans.total == all.size and spans.all.size == size

    for key in keys(index) { all.push(key) }
    spans.extend_to(index, all.size)
  })

  id = @add_field(Field { name, pool: pool.id, content: :key_lists(spans, all) })
  KeyListField { id, name, pool, is_ranked: false }
}

// The same for keys of any other type that has an order. It's slower, since it sorts them all.
pub fn Snapshot.key_list<K: Ordered + Shown + Owned>(
  edit self,
  pool: Pool,
  name: Str,
  keys: fn(Size) -> List<K>,
) -> ignorable KeyListField {
  @need_pool(pool)
  size = @structure.pools[pool.id].size
  var spans = Spans(size), all = List<(K, Size)>()
  @each_slot(pool, (edit _, _, index) => {
    invariant spans.total == all.size and spans.all.size == size

    for key in take keys(index) { all.push((key, all.size)) }
    spans.extend_to(index, all.size)
  })

  count = all.size
  (ranks, labels) = ranked(all, count)
  id = @add_field(Field { name, pool: pool.id, content: :key_lists(spans, ranks), labels })
  KeyListField { id, name, pool, is_ranked: true }
}

// Declares a field that says whether a slot is red, or else black.
pub fn Snapshot.color(
  edit self,
  pool: Pool,
  name: Str,
  is_red: fn(Size) -> Bool,
) -> ignorable ColorField {
  @need_pool(pool)
  var colors = List.filled(@structure.pools[pool.id].size, false)
  @each_slot(pool, (edit _, _, index) => { colors[index] = is_red(index) })
  id = @add_field(Field { name, pool: pool.id, content: :colors(colors) })
  ColorField { id, name, pool }
}

// The field is never empty.
pub fn Snapshot.required(edit self, field: LinkField) {
  @need_own([field])
  @rules.required.push_unique(field.id)
}

// Following the field from any slot leads back to that slot. If the field owns, then a whole ring
// may have one owner from outside.
pub fn Snapshot.ring(edit self, next: LinkField) {
  @need_own([next])
  if not next.is_chain() {
    panic("a ring is made of single links that stay in one pool")
  }

  @required(next)
  @rules.rings.push_unique(next.id)
}

// `back` leads from b to a exactly when one of `forwards` leads from a to b. So `parent` mirrors
// `left` and `right`, `prev` mirrors `next`, and `twin` mirrors itself.
pub fn Snapshot.mirror(edit self, back: LinkField, forwards: [LinkField]) {
  @need_own([back] + forwards)
  if forwards.is_empty() { panic("a mirror needs a link to mirror") }
  for forward in forwards { need_opposite(back, forward) }

  @rules.answers.push_unique(Answer { forwards: ids(forwards), backs: [back.id], is_mutual: true })
  @rules.answers.push_unique(Answer { forwards: [back.id], backs: ids(forwards), is_mutual: true })
}

// In the slot that `entry` leads to, and in all those that `along` leads to from there, `back`
// leads to the slot that holds `entry`. So each edge around a face names that face. The rule says
// nothing of the pool's other slots.
pub fn Snapshot.points_back(edit self, back: LinkField, entry: LinkField, along: [LinkField] = []) {
  @need_own([back, entry] + along)
  need_opposite(back, entry)
  need_within(entry.to, along)
  if not along.is_empty() and back.is_list {
    panic("`back` has to be a single link to go with `along`")
  }

  @rules.answers.push_unique(Answer { forwards: [entry.id], backs: [back.id] })
  if not along.is_empty() {
    @rules.agreements.push_unique(Agreement { back: back.id, entry: entry.id, along: ids(along) })
  }
}

// From any slot, the two paths end at the same place, unless one meets an empty link. In a mesh,
// `[next, origin]` meets `[twin, origin]`. An empty `second` stays where it starts.
pub fn Snapshot.paths_meet(edit self, first: [LinkField], second: [LinkField]) {
  @need_own(first + second)
  if first.is_empty() { panic("the first path can't be empty") }
  end = path_end(first[0].from, first)
  if end is none { panic("a path is made of single links that join up") }
  if path_end(first[0].from, second) != end {
    panic("both paths have to go between the same pools")
  }

  meeting = Meeting { first: first.map(field => field.id), second: second.map(field => field.id) }
  @rules.meetings.push_unique(meeting)
}

// Each slot caches a total of its subtree: its size, unless you say otherwise. `own` is what the
// slot itself contributes, which is 1 if it's left out. A child that's shared counts each time.
pub fn Snapshot.total(
  edit self,
  total: NumberField,
  children: [LinkField],
  combine: Combine = :sum,
  own: NumberField? = none,
) {
  @need_own(children)
  @need_amounts(total, own)
  need_within(total.pool, children)
  if own is some(field) and field.pool != total.pool {
    panic("`own` has to be in the total's pool")
  }

  if own is none and combine is :max | :min { panic("a greatest or least value needs `own`") }

  @rules.totals.push_unique(Total {
    field: total.id,
    children: ids(children),
    combine,
    own: own?.id,
  })
}

// `count` is the number of slots that `entry` leads to, together with those that `along` leads to
// from there: the length of a list, a ring or a free list, or the size of a whole tree. With
// `amount`, it's the sum of that field over those slots instead. That field may be another rule's
// total or count, and so may a total's `own`. A slot that's shared counts once for each way to it,
// as in a rope, unless you say `each_once`, as for the nodes of a graph. Only the header may hold
// such a count.
pub fn Snapshot.count(
  edit self,
  count: NumberField,
  entry: LinkField,
  along: [LinkField] = [],
  amount: NumberField? = none,
  each_once: Bool = false,
) {
  @need_own([entry] + along)
  @need_amounts(count, amount)
  if count.pool != entry.from { panic("a count has to be in the same pool as its entry") }
  if each_once and count.pool != header {
    panic("only the header can count each slot once, since each holder would need its own search")
  }

  if not all_stay_in(entry.to, along) { panic("`along` has to stay in the pool that's counted") }
  if amount is some(field) and field.pool != entry.to {
    panic("`amount` has to be in the pool that's counted")
  }

  for field in along {
    if (field.role == :frees) != (entry.role == :frees) {
      panic("a count is of free slots or used ones")
    }
  }

  @rules.counts.push_unique(Count {
    field: count.id,
    entry: entry.id,
    along: ids(along),
    amount: amount?.id,
    each_once,
  })
}

// `tail` leads to the last slot of the chain that starts at `head`, and is empty just if `head` is.
// If `next` is declared a ring, then the last slot is the one whose `next` leads to the first.
pub fn Snapshot.tail(edit self, tail: LinkField, head: LinkField, next: LinkField) {
  @need_own([tail, head, next])
  if tail.from != head.from or tail.to != head.to {
    panic("a tail and its head go between the same pools")
  }

  if [tail, head, next].any(field => field.is_list) { panic("a chain is made of single links") }
  need_in_use([tail, head])
  need_within(head.to, [next])

  @rules.tails.push_unique(Tail { field: tail.id, entry: head.id, next: next.id })
}

// `count` is the number of these links that lead to its slot, from slots that are in use.
pub fn Snapshot.ref_count(edit self, count: NumberField, links: [LinkField]) {
  @need_own(links)
  @need_amounts(count)
  if links.any(field => field.to != count.pool) {
    panic("the links have to lead to the count's pool")
  }

  need_in_use(links)

  @rules.ref_counts.push_unique(RefCount { field: count.id, links: ids(links) })
}

// Each of the links leads to a later key, as in a sorted list or a heap. A ring's last link is let
// off, and its first slot is the one that's owned from outside, or else the nearest to a root. But
// in a pool that's `all_in_use`, a ring that nothing owns from outside may start at any slot.
pub fn Snapshot.ordered(
  edit self,
  key: NumberField,
  links: [LinkField],
  order: Order = :non_decreasing,
) {
  @need_own([key])
  @need_own(links)
  need_within(key.pool, links)
  @rules.orderings.push_unique(Ordering { key: key.id, order, shape: :along(ids(links)) })
}

// All the keys under `left` come before a slot's own, and all those under `right` come after it.
pub fn Snapshot.search_tree(
  edit self,
  key: NumberField,
  left: LinkField,
  right: LinkField,
  order: Order = :increasing,
) {
  @need_own([key])
  @need_own([left, right])
  if left == right or not left.is_chain() or not right.is_chain() {
    panic("a search tree has two single links")
  }

  need_within(key.pool, [left, right])

  @rules.orderings.push_unique(Ordering {
    key: key.id,
    order,
    shape: :search_tree(left.id, right.id),
  })
}

// The heights of each slot's two sides differ by at most 1, as in an AVL tree. A side's height is
// the number of slots on its longest way down, and `factor` holds the right height less the left.
// In this rule and the other rules of balance, subtrees may be shared, but a cycle is a fault
// whatever the links' roles are.
pub fn Snapshot.height_balanced(
  edit self,
  left: LinkField,
  right: LinkField,
  factor: NumberField? = none,
) {
  @need_own([left, right])
  if factor is some(field) { @need_own([field]) }
  need_sides(left.from, left, right)
  if factor is some(field) {
    if field.pool != left.from { panic("`factor` has to be in the tree's pool") }
    if field.is_ranked {
      panic("a key only has an order, so a balance factor needs a `number`")
    }
  }

  rule = HeightBalance { left: left.id, right: right.id, factor: factor?.id }
  @rules.balances.push_unique(:by_height(rule))
}

// A red slot has no red child, and every way from a slot down to an empty link passes equally many
// black slots. A root is black, unless it may be red. That's any slot that neither link leads to
// from another.
pub fn Snapshot.red_black(
  edit self,
  color: ColorField,
  left: LinkField,
  right: LinkField,
  root_may_be_red: Bool = false,
) {
  @need_own([color])
  @need_own([left, right])
  need_sides(color.pool, left, right)
  rule = RedBlack { color: color.id, left: left.id, right: right.id, root_may_be_red }
  @rules.balances.push_unique(:red_black(rule))
}

// Each slot holds from `least` to `most` keys, though a root may have fewer. It has no children, or
// one more than it has keys, and all the leaves under it are equally deep. Its keys increase, and
// all those under a child lie strictly between the two on either side of that child. In a B+ tree,
// they may also equal the one on the left. A child link that's out of range or stale still counts,
// and keeps its position. The index for "no slot" is padding, and may only come after the children.
pub fn Snapshot.b_tree(
  edit self,
  keys: KeyListField,
  children: LinkField,
  least: Int,
  most: Int,
  is_plus: Bool = false,
) {
  @need_own([keys])
  @need_own([children])
  if not children.is_list { panic("a B-tree's children are a list of links") }
  need_within(keys.pool, [children])
  if least < 0 { panic("the least number of keys can't be negative") }
  if least > most {
    panic("the least number of keys can't be more than the most")
  }

  rule = BTree { keys: keys.id, children: children.id, least, most, is_plus }
  @rules.balances.push_unique(:b_tree(rule))
}

// Checks everything that was declared.
pub fn Snapshot.inspect(take self) -> Report {
  claim never panics
  claim terminates
  claim result.is_about(@structure)

  // A total that is wrong only because a child's total is wrong is reported as a consequence. Where
  // another rule checks its own amounts, it's judged by their true values.
  claim result.shows_totals(@rules.caches())

  // No cached height or factor can hide an imbalance.
  claim result.shows_imbalances(@rules.balances)

  Snapshot { structure, rules } = take self
  survey = Survey(structure)
  faults = find_faults(survey, rules)
  Report.new(survey, faults)
}

// What a field of any kind has to have in common with the one that a snapshot has in its position.
data Signature { id: Size, name: Str, pool: read Pool, holds: Holds, is_ranked: Bool = false }

type Holds = links(read LinkField) | numbers | colors | key_lists

trait Declared { signature(self) -> Signature }

LinkField is Declared {
  fn signature(self) -> Signature {
    Signature { id: @id, name: @name, pool: @from, holds: :links(self) }
  }
}

NumberField is Declared {
  fn signature(self) -> Signature {
    Signature { id: @id, name: @name, pool: @pool, holds: :numbers, is_ranked: @is_ranked }
  }
}

ColorField is Declared {
  fn signature(self) -> Signature {
    Signature { id: @id, name: @name, pool: @pool, holds: :colors }
  }
}

KeyListField is Declared {
  fn signature(self) -> Signature {
    Signature { id: @id, name: @name, pool: @pool, holds: :key_lists, is_ranked: @is_ranked }
  }
}

// A field from another snapshot is refused here, so that it can't make `inspect` panic later, or
// be taken for this snapshot's field in the same position.
fn Snapshot.need_own<F: Declared>(self, fields: [F]) {
  if not fields.all(field => @has_field(field.signature())) {
    panic("the field is from another snapshot")
  }
}

fn Snapshot.has_field(self, field: Signature) -> Bool {
  declared = @structure.fields.get(field.id) else return false
  declared.name == field.name
    and (declared.labels is not none) == field.is_ranked
    and @has_pool(field.pool)
    and declared.pool == field.pool.id
    and match field.holds {
      :links(link) => declared.content is :links(role, to)
        and role == link.role
        and to == link.to.id
        and @has_pool(link.to)
        and declared.is_list == link.is_list
      :numbers => declared.content is :numbers(_)
      :colors => declared.content is :colors(_)
      :key_lists => declared.content is :key_lists(_, _)
    }
}

// Totals and counts need numbers of this snapshot's that can be added up.
fn Snapshot.need_amounts(self, number: NumberField, other: NumberField? = none) {
  numbers = [number, other else number]
  @need_own(numbers)
  if numbers.any(field => field.is_ranked) {
    panic("a key only has an order, so a total or a count needs a `number`")
  }
}

fn Snapshot.has_pool(self, pool: Pool) -> Bool {
  declared = @structure.pools.get(pool.id) else return false
  pool == header or declared.name == pool.name
}

// Whether a field holds at most one link, which leads into its own pool.
fn LinkField.is_chain(self) -> Bool { @from == @to and not @is_list }

// Returns the pool that a path ends in, or none if its steps aren't single links that join up.
fn path_end(start: Pool, path: [LinkField]) -> Pool? {
  var pool = start
  for field in path {
    if field.from != pool or field.role == :frees or field.is_list { return none }

    pool = field.to
  }

  pool
}

fn Snapshot.need_pool(self, pool: Pool) {
  if not @has_pool(pool) { panic("the pool is from another snapshot") }
}

fn Snapshot.need_generations(self, pool: Pool) {
  @need_pool(pool)
  if @structure.pools[pool.id].generations is none {
    panic("a handle needs a pool with generations")
  }
}

fn Snapshot.add_field(edit self, take field: Field) -> Size {
  proved require field.fits(@structure.pools)

  is_new = @structure.fields.all(other => other.pool != field.pool or other.name != field.name)
  if not is_new { panic("each field of a pool needs a name of its own") }
  @structure.add_field(field)
}

fn Snapshot.add_link_field(
  edit self,
  from: Pool,
  name: Str,
  role: Role,
  to: Pool,
  is_list: Bool,
) -> LinkField {
  @need_pool(from)
  @need_pool(to)
  if to == header { panic("a link can't lead to the header") }
  if role == :frees and from != header and from != to {
    panic("a free list starts in the header, and then stays in one pool")
  }

  id = @add_field(Field { name, pool: from.id, content: :links(role, to.id), is_list })
  LinkField { id, name, from, to, role, is_list }
}

// Calls `visit` with the number and the index of each slot in a pool, apart from a sentinel.
fn Snapshot.each_slot(edit self, pool: Pool, visit: fn(edit Structure, Size, Size)) {
  first = @structure.pools[pool.id].first
  for index in 0..@structure.pools[pool.id].size {
    if not @structure.pools[pool.id].is_null(index) { visit(edit @structure, first + index, index) }
  }
}

// Returns two lists of this size, which have each key's rank and its text at the position that it's
// paired with.
fn ranked<K: Ordered + Shown + Owned>(
  take keys: List<(K, Size)>,
  size: Size,
) -> (List<i128>, List<Text>) {
  claim result.0.size == size and result.1.size == size

  keys.sort_with((a, b) => comes_before(a.0, b.0))
  var ranks = List<i128>.filled(size, 0), labels = List<Text>.filled(size, ""), rank = 0
  for at, (value, position) in keys {
    if at > 0 and comes_before(keys[at - 1].0, value) { rank += 1 }
    ranks[position] = rank
    labels[position] = printf.replace_control_chars("{value}")
  }

  (ranks, labels)
}

// A key with a NaN anywhere in it isn't equal to itself, and comes after those that are. Left to
// `<`, one such key would spoil the whole sort.
fn comes_before<K: Ordered>(a: K, b: K) -> Bool {
  if (a == a) == (b == b) { a < b } else { a == a }
}

fn need_in_use(fields: [LinkField]) {
  if fields.any(field => field.role == :frees) { panic("this rule isn't for a free list's links") }
}

fn need_within(pool: Pool, fields: [LinkField]) {
  if not all_stay_in(pool, fields) {
    panic("the links have to stay in the pool that the rule is about")
  }

  need_in_use(fields)
}

fn need_sides(pool: Pool, left: LinkField, right: LinkField) {
  if left == right or left.is_list or right.is_list {
    panic("a binary tree has two different single links")
  }

  need_within(pool, [left, right])
}

fn need_opposite(back: LinkField, forward: LinkField) {
  if back.from != forward.to or back.to != forward.from {
    panic("a back link has to go the other way")
  }

  need_in_use([back, forward])
}

fn all_stay_in(pool: Pool, fields: [LinkField]) -> Bool {
  fields.all(field => field.from == pool and field.to == pool)
}

// A field that's named twice counts once.
fn ids(fields: [LinkField]) -> List<Size> { Set.of(fields.map(field => field.id)).keys() }
