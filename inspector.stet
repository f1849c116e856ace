// Checks a structure that's built from handles or array indexes against the rules that you declare.
//
// Make a Snapshot, describe your arrays and fields to it, and call `inspect`. Each accessor is
// called straight away, and only with its own pool's indexes, so nothing that a link holds ever
// reaches your code. Declaring something that makes no sense, such as a rule about the fields of
// the wrong pool, is a mistake in the caller, and panics.

pub module

import printf
import ./checks/back_links { Agreement, Answer }
import ./checks/chains { Count, Tail }
import ./checks/ordering { Ordering }
import ./checks/paths { Meeting }
import ./checks/ref_counts { RefCount }
import ./checks/totals { Total }
import ./core/census { take_census }
import ./core/rules { Rules }
import ./core/structure { Cell, Field, Structure }
import ./core/survey { Survey }
import ./report

pub type Role = structure.Role
pub type Combine = totals.Combine
pub type Order = ordering.Order
pub type Report = report.Report
pub type Finding = report.Finding
pub type Fault = report.Fault
pub type Kind = report.Kind
pub type Slot = report.Slot
pub type Place = report.Place
pub type SlotClass = report.SlotClass

// An index, together with the generation that its slot had when the handle was made.
pub data Handle { index: i128, generation: i128 }

// One of your arrays. Use it only with the snapshot that it came from.
pub type Pool { id: Size }

// A field that holds links. Use it only with the snapshot that it came from.
pub type LinkField { id: Size, from: Pool, to: Pool, role: Role }

// A field that holds a number. Use it only with the snapshot that it came from.
pub type NumberField { id: Size, pool: Pool }

// A pool of one slot, which is always in use. Its fields are those of the structure as a whole,
// such as the root, the length and the head of the free list.
pub const header: Pool = Pool { id: structure.header_pool }

pub type Snapshot { structure: Structure, rules: Rules = Rules {} }

// The name is what reports call the header, as in "tree.root".
pub fn Snapshot.new(name: Str) -> Snapshot { Snapshot { structure: Structure.new(name) } }

// Declares an array. `null` is the index that means "no slot", such as -1, if you use one. If it's
// in range, then that slot is a sentinel, which counts as reachable and whose fields aren't read.
pub fn Snapshot.pool(edit self, name: Str, size: Size, null: i128? = none) -> Pool {
  require @is_new_pool(name)

  Pool { id: @structure.add_pool(name, size, null) }
}

// Declares an array whose slots have generations, which the handles that lead to them have to
// match.
pub fn Snapshot.pool_with_generations(
  edit self,
  name: Str,
  size: Size,
  generation: fn(Size) -> i128,
  null: i128? = none,
) -> Pool {
  require @is_new_pool(name)

  pool = @pool(name, size, null)
  @structure.pools[pool.id].generations = List.filled_by(size, index => generation(index))
  pool
}

// Makes each slot of the pool that isn't free a root, as the faces of a mesh are.
pub fn Snapshot.all_in_use(edit self, pool: Pool) {
  @each_slot(pool, (edit structure, slot, _) => { structure.anchors[slot] = :unless_free })
}

// Declares a flag or a tag that says that a slot is free.
pub fn Snapshot.free_mark(edit self, pool: Pool, name: Str, is_free: fn(Size) -> Bool) {
  require pool != header, @is_new_field(pool, name), @structure.pools[pool.id].mark_field is none

  field = @structure.add_field(Field { name, pool: pool.id, content: :free_marks })
  @structure.pools[pool.id].mark_field = field
  @each_slot(pool, (edit structure, slot, index) => {
    if is_free(index) { structure.is_marked_free[slot] = true }
  })
}

// Declares a field of `from` that holds an index into `to`, or none. Any integer type will do.
pub fn Snapshot.link(
  edit self,
  from: Pool,
  name: Str,
  role: Role,
  to: Pool,
  target: fn(Size) -> i128?,
) -> ignorable LinkField {
  require @is_new_field(from, name), can_link(from, role, to)

  field = @add_link_field(from, name, role, to, is_list: false)
  @each_slot(from, (edit structure, slot, index) => {
    if target(index) is some(held) { structure.add_link(Cell { slot, field: field.id }, held) }
  })

  field
}

// Declares a field that holds any number of indexes, such as a list of children or a stack of free
// slots.
pub fn Snapshot.link_list(
  edit self,
  from: Pool,
  name: Str,
  role: Role,
  to: Pool,
  targets: fn(Size) -> List<Int>,
) -> ignorable LinkField {
  require @is_new_field(from, name), can_link(from, role, to)

  field = @add_link_field(from, name, role, to, is_list: true)
  @each_slot(from, (edit structure, slot, index) => {
    for held in targets(index) { structure.add_link(Cell { slot, field: field.id }, held) }
  })

  field
}

// Declares a field that holds a handle, or none. A stale handle is a fault, and isn't followed.
pub fn Snapshot.handle(
  edit self,
  from: Pool,
  name: Str,
  role: Role,
  to: Pool,
  target: fn(Size) -> Handle?,
) -> ignorable LinkField {
  require @is_new_field(from, name), can_link(from, role, to), @has_generations(to)

  field = @add_link_field(from, name, role, to, is_list: false)
  @each_slot(from, (edit structure, slot, index) => {
    if target(index) is some(held) {
      structure.add_link(Cell { slot, field: field.id }, held.index, held.generation)
    }
  })

  field
}

// Declares a field that holds any number of handles.
pub fn Snapshot.handle_list(
  edit self,
  from: Pool,
  name: Str,
  role: Role,
  to: Pool,
  targets: fn(Size) -> List<Handle>,
) -> ignorable LinkField {
  require @is_new_field(from, name), can_link(from, role, to), @has_generations(to)

  field = @add_link_field(from, name, role, to, is_list: true)
  @each_slot(from, (edit structure, slot, index) => {
    for held in targets(index) {
      structure.add_link(Cell { slot, field: field.id }, held.index, held.generation)
    }
  })

  field
}

// Declares a field that holds an integer of any type.
pub fn Snapshot.number(
  edit self,
  pool: Pool,
  name: Str,
  value: fn(Size) -> i128,
) -> ignorable NumberField {
  require @is_new_field(pool, name)

  // A sentinel keeps the 0, which no rule looks at.
  var values = List<i128>.filled(@structure.pools[pool.id].size, 0)
  @each_slot(pool, (edit _, _, index) => { values[index] = value(index) })
  id = @structure.add_field(Field { name, pool: pool.id, content: :numbers(values) })
  NumberField { id, pool }
}

// Declares a key that isn't an integer, such as a text or a tuple. The field that's returned holds
// each key's rank, so it's for the rules about order.
pub fn Snapshot.key<K: Ordered + Shown + Owned>(
  edit self,
  pool: Pool,
  name: Str,
  key: fn(Size) -> K,
) -> ignorable NumberField {
  require @is_new_field(pool, name)

  var keys = List<(K, Size)>()
  @each_slot(pool, (edit _, _, index) => keys.push((key(index), index)))
  keys.sort_with((a, b) => comes_before(a.0, b.0))

  size = @structure.pools[pool.id].size
  var ranks = List<i128>.filled(size, 0), labels = List<Text>.filled(size, ""), rank = 0
  for at, (value, index) in keys {
    if at > 0 and comes_before(keys[at - 1].0, value) { rank += 1 }
    ranks[index] = rank
    labels[index] = printf.replace_control_chars("{value}")
  }

  id = @structure.add_field(Field { name, pool: pool.id, content: :numbers(ranks), labels })
  NumberField { id, pool }
}

// The field is never empty.
pub fn Snapshot.required(edit self, field: LinkField) { @rules.required.push_unique(field.id) }

// Following the field from any slot leads back to that slot. If the field owns, then a whole ring
// may have one owner from outside.
pub fn Snapshot.ring(edit self, next: LinkField) {
  require @is_chain(next)

  @required(next)
  @rules.rings.push_unique(next.id)
}

// `back` leads from b to a exactly when one of `forwards` leads from a to b. So `parent` mirrors
// `left` and `right`, `prev` mirrors `next`, and `twin` mirrors itself.
pub fn Snapshot.mirror(edit self, back: LinkField, forwards: [LinkField]) {
  require not forwards.is_empty(), forwards.all(forward => can_answer(back, forward))

  @rules.answers.push_unique(Answer { forwards: ids(forwards), backs: [back.id], is_mutual: true })
  @rules.answers.push_unique(Answer { forwards: [back.id], backs: ids(forwards), is_mutual: true })
}

// In the slot that `entry` leads to, and in all those that `along` leads to from there, `back`
// leads to the slot that holds `entry`. So each edge around a face names that face.
pub fn Snapshot.points_back(edit self, back: LinkField, entry: LinkField, along: [LinkField] = []) {
  require can_answer(back, entry), all_stay_in(entry.to, along)
  require along.is_empty() or not @structure.fields[back.id].is_list
  require along.all(field => field.role != :frees)

  @rules.answers.push_unique(Answer { forwards: [entry.id], backs: [back.id] })
  for field in along {
    @rules.agreements.push_unique(Agreement { back: back.id, along: field.id })
  }
}

// From any slot, the two paths end at the same place, unless one meets an empty link. In a mesh,
// `[next, origin]` meets `[twin, origin]`. An empty `second` stays where it starts.
pub fn Snapshot.paths_meet(edit self, first: [LinkField], second: [LinkField]) {
  require not first.is_empty()
  require @path_end(first[0].from, first) is some(end) and @path_end(first[0].from, second) == end

  meeting = Meeting { first: first.map(field => field.id), second: second.map(field => field.id) }
  @rules.meetings.push_unique(meeting)
}

// Each slot caches a total of its subtree: its size, unless you say otherwise. `own` is what the
// slot itself contributes, which is 1 if it's left out. A child that's shared counts each time.
pub fn Snapshot.total(
  edit self,
  total: NumberField,
  children: [LinkField],
  combine: Combine = :sum,
  own: NumberField? = none,
) {
  require all_stay_in(total.pool, children), children.all(field => field.role != :frees)
  require if own is some(field) { field.pool == total.pool } else { combine is :sum | :height }

  @rules.totals.push_unique(Total {
    field: total.id,
    children: ids(children),
    combine,
    own: own?.id,
  })
}

// `count` is the number of slots that `entry` leads to, together with those that `along` leads to
// from there: the length of a list, a ring or a free list, or the size of a whole tree. With
// `amount`, it's the sum of that field over those slots instead.
pub fn Snapshot.count(
  edit self,
  count: NumberField,
  entry: LinkField,
  along: [LinkField] = [],
  amount: NumberField? = none,
) {
  require count.pool == entry.from, all_stay_in(entry.to, along)
  require along.all(field => (field.role == :frees) == (entry.role == :frees))
  require if amount is some(field) { field.pool == entry.to } else { true }

  @rules.counts.push_unique(Count {
    field: count.id,
    entry: entry.id,
    along: ids(along),
    amount: amount?.id,
  })
}

// `tail` leads to the last slot of the chain that starts at `head`, and is empty if `head` is.
pub fn Snapshot.tail(edit self, tail: LinkField, head: LinkField, next: LinkField) {
  require tail.from == head.from, tail.to == head.to, next.from == head.to, @is_chain(next)
  require not @structure.fields[tail.id].is_list, not @structure.fields[head.id].is_list
  require [tail, head, next].all(field => field.role != :frees)

  @rules.tails.push_unique(Tail { field: tail.id, entry: head.id, next: next.id })
}

// `count` is the number of these links that lead to its slot, from slots that are in use.
pub fn Snapshot.ref_count(edit self, count: NumberField, links: [LinkField]) {
  require links.all(field => field.to == count.pool and field.role != :frees)

  @rules.ref_counts.push_unique(RefCount { field: count.id, links: ids(links) })
}

// Each of the links leads to a later key, as in a sorted list or a heap. A ring's last link is let
// off, and its first slot is the one that's owned from outside, or else the nearest to a root.
pub fn Snapshot.ordered(
  edit self,
  key: NumberField,
  links: [LinkField],
  order: Order = :non_decreasing,
) {
  require all_stay_in(key.pool, links), links.all(field => field.role != :frees)

  @rules.orderings.push_unique(Ordering { key: key.id, order, shape: :along(ids(links)) })
}

// All the keys under `left` come before a slot's own, and all those under `right` come after it.
pub fn Snapshot.search_tree(
  edit self,
  key: NumberField,
  left: LinkField,
  right: LinkField,
  order: Order = :increasing,
) {
  require left != right
  require [left, right].all(
    field => field.from == key.pool and @is_chain(field) and field.role != :frees
  )

  @rules.orderings.push_unique(Ordering {
    key: key.id,
    order,
    shape: :search_tree(left.id, right.id),
  })
}

// Checks everything that was declared.
pub fn Snapshot.inspect(take self) -> Report {
  claim terminates

  census = take_census(@structure)
  survey = Survey { structure: take @structure, census }
  faults = @rules.check(survey)
  Report.new(survey, faults)
}

// Whether a field holds at most one link, which leads into its own pool.
fn Snapshot.is_chain(self, field: LinkField) -> Bool {
  field.from == field.to and not @structure.fields[field.id].is_list
}

// Returns the pool that a path ends in, or none if its steps aren't single links that join up.
fn Snapshot.path_end(self, start: Pool, path: [LinkField]) -> Pool? {
  var pool = start
  for field in path {
    if field.from != pool or field.role == :frees or @structure.fields[field.id].is_list {
      return none
    }

    pool = field.to
  }

  pool
}

fn Snapshot.has_generations(self, pool: Pool) -> Bool {
  @structure.pools[pool.id].generations is not none
}

// Reports go by names, so two that were the same couldn't be told apart.
fn Snapshot.is_new_pool(self, name: Str) -> Bool { @structure.pools.all(pool => pool.name != name) }

fn Snapshot.is_new_field(self, pool: Pool, name: Str) -> Bool {
  @structure.fields.all(field => field.pool != pool.id or field.name != name)
}

fn Snapshot.add_link_field(
  edit self,
  from: Pool,
  name: Str,
  role: Role,
  to: Pool,
  is_list: Bool,
) -> LinkField {
  id = @structure.add_field(Field { name, pool: from.id, content: :links(role, to.id), is_list })
  LinkField { id, from, to, role }
}

// Calls `visit` with the number and the index of each slot in a pool, apart from a sentinel.
fn Snapshot.each_slot(edit self, pool: Pool, visit: fn(edit Structure, Size, Size)) {
  first = @structure.pools[pool.id].first
  for index in 0..@structure.pools[pool.id].size {
    if not @structure.pools[pool.id].is_null(index) { visit(edit @structure, first + index, index) }
  }
}

// A NaN comes last. It isn't equal to itself, and left to `<`, one would spoil the whole sort.
fn comes_before<K: Ordered>(a: K, b: K) -> Bool { a < b or (a == a and b != b) }

// A free list starts in the header, and then stays in one pool. No other would ever be followed.
fn can_link(from: Pool, role: Role, to: Pool) -> Bool {
  to != header and (role != :frees or from == header or from == to)
}

fn can_answer(back: LinkField, forward: LinkField) -> Bool {
  back.from == forward.to
    and back.to == forward.from
    and back.role != :frees
    and forward.role != :frees
}

fn all_stay_in(pool: Pool, fields: [LinkField]) -> Bool {
  fields.all(field => field.from == pool and field.to == pool)
}

// A field that's named twice counts once.
fn ids(fields: [LinkField]) -> List<Size> { Set.of(fields.map(field => field.id)).keys() }
