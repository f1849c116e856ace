// A slow, plain model of what each rule means, written from README.md and NOTES.md. It says which
// rules a world breaks and where, and nothing about blame. It shares no code with the package.
import big { Integer }
import graph { reachable }
import inspector { Combine, Kind, Order, Role, SlotClass }
import ./worlds { Rule, World }

pub data Slot { array: Size, index: Size }

pub data Breach { kind: Kind, slot: Slot }

// Both lists have the slots that are nearest to a root first.
pub type Model { world: World, in_use: List<Slot> = [], listed: List<Slot> = [] }

const header = Slot { array: 0, index: 0 }

pub fn Model.new(take world: World) -> Model {
  var model = Model { world }
  model.listed = model.reach([header], model.fields_that([:frees]), is_trusting: true)
  roots = model.slots().filter(slot => {
    slot == header
      or model.is_sentinel(slot)
      or (model.world.arrays[slot.array].is_all_in_use and not model.is_free(slot))
  })

  model.in_use = model.reach(roots, model.fields_that([:owns, :shares]), is_trusting: true)
  model
}

pub fn Model.class(self, slot: Slot) -> SlotClass {
  if @in_use.has(slot) {
    if @is_free(slot) { :reachable_and_free } else { :reachable }
  } else {
    if @is_free(slot) { :free } else { :leaked }
  }
}

pub fn Model.breaches(self) -> List<Breach> {
  @slots().flat_map(slot => @slot_breaches(slot))
    + @link_breaches()
    + @ownership_breaches(:owns)
    + @ownership_breaches(:frees)
    + @world.rules.flat_map(rule => @breaches_of(rule))
}

pub fn Model.breaches_of(self, rule: Rule) -> List<Breach> {
  match rule {
    :required(link) => @missing_links(link)
    :ring(next) => @missing_links(next) + breaches(:broken_ring, @holders(next), slot => {
      @reach(@step(slot, [next]), [next]).has(slot)
    })
    :mirror(back, forwards) => breaches(:wrong_back_link, @in_use, slot => {
      @step(slot, forwards).all(to => @step(to, [back]).has(slot))
        and @step(slot, [back]).all(to => @step(to, forwards).has(slot))
    })
    :points_back(back, entry, along) => breaches(:wrong_back_link, @in_use, slot => {
      @reach(@step(slot, [entry]), along).all(member => @step(member, [back]).has(slot))
    })
    :paths_meet(first, second) => breaches(:paths_differ, @holders(first[0]), slot => {
      (one, other) = (@path_end(slot, first), @path_end(slot, second))
      one is none or other is none or one == other
    })

    // Every total is the true one just if each follows from those of its children.
    :total(total, children, combine, own) => breaches(:wrong_total, @keepers(total), slot => {
      below = @step(slot, distinct(children)).map(child => @number(total, child))
      @number(total, slot) == fold(combine, @number(own, slot), below)
    })
    :count(count, entry, along, amount, true) => breaches(:wrong_count, @keepers(count), slot => {
      amounts = @reach(@step(slot, [entry]), along).map(member => @number(amount, member))
      @number(count, slot) == fold(:sum, Integer.from_int(0), amounts)
    })
    :count(count, entry, along, amount, false) => breaches(:wrong_count, @keepers(count), slot => {
      @number(count, slot) == @sum_from(@step(slot, [entry]), distinct(along), amount)
    })
    :tail(tail, head, next) => breaches(:wrong_tail, @holders(tail), slot => {
      first = @step(slot, [head])
      before = @holders(next).filter(other => @step(other, [next]).any(to => first.has(to)))
      if @world.rules.has(:ring(next)) and not before.is_empty() {
        return @targets(slot, tail).any(last => before.has(last))
      }

      chain = @reach(first, [next])
      ends = chain.filter(member => @step(member, [next]).is_empty())
      @targets(slot, tail) == ends and ends.is_empty() == chain.is_empty()
    })
    :ref_count(count, links) => breaches(:wrong_ref_count, @keepers(count), slot => {
      leading_here = @in_use.sum(from => @step(from, distinct(links)).count(to => to == slot))
      @number(count, slot) == Integer.from_int(leading_here)
    })
    :ordered(key, links, order) => breaches(:out_of_order, @keepers(key), slot => {
      links.all(link => @step(slot, [link]).all(to => {
        @is_in_order(key, order, slot, to) or @is_let_off(key, order, slot, link, to)
      }))
    })
    :search_tree(key, left, right, order) => breaches(:out_of_order, @keepers(key), slot => {
      before = @reach(@step(slot, [left]), [left, right])
      after = @reach(@step(slot, [right]), [left, right])
      before.all(other => @is_in_order(key, order, other, slot))
        and after.all(other => @is_in_order(key, order, slot, other))
    })
    :height_balanced(left, right, factor) => @height_breaches(left, right, factor)
    :red_black(color, left, right, root_may_be_red) => {
      @color_breaches(@world.colors[color].is_red, [left, right], root_may_be_red)
    }
    :b_tree(keys, children, least, most, is_plus) => {
      lists = @world.key_lists[keys].cells
      @page_breaches(lists, children, least, most) + @key_breaches(lists, children, is_plus)
    }
  }
}

fn Model.height_breaches(self, left: Size, right: Size, factor: Size?) -> List<Breach> {
  slots = @measurable([left, right])
  @cycle_breaches([left, right])
    + breaches(:out_of_balance, slots, slot => -1 <= @lean(slot, left, right) <= 1)
    + breaches(:wrong_factor, slots, slot => {
      factor is none or @number(factor, slot) == Integer.from_int(@lean(slot, left, right))
    })
}

// Returns the height of a slot's right side less that of its left.
fn Model.lean(self, slot: Slot, left: Size, right: Size) -> Int {
  heights =
    [left, right].map(side => @ways_down(slot, side, [left, right]).map(way => way.size).max())
  (heights[1] else 0) - (heights[0] else 0)
}

fn Model.color_breaches(
  self,
  is_red: [Bool],
  sides: [Size],
  root_may_be_red: Bool,
) -> List<Breach> {
  reds = @holders(sides[0]).filter(slot => is_red[slot.index])
  uneven = @measurable(sides).filter(slot => {
    ways = sides.flat_map(side => @ways_down(slot, side, sides))
    distinct(ways.map(way => way.count(each => not is_red[each.index]))).size > 1
  })

  @cycle_breaches(sides)
    + breaches(:red_child, reds, slot => not @step(slot, sides).any(child => reds.has(child)))
    + breaches(:red_root, reds, slot => root_may_be_red or not @is_root(slot, sides))
    + @lowest_breaches(:uneven_blacks, uneven, sides)
}

fn Model.page_breaches(self, keys: [List<Int>], link: Size, least: Int, most: Int) -> List<Breach> {
  pages = @holders(link)
  uneven = @measurable([link]).filter(slot => @leaf_depths(slot, link).size > 1)
  @cycle_breaches([link])
    + breaches(
      :too_few_keys,
      pages,
      slot => keys[slot.index].size >= least or @is_root(slot, [link]),
    )
    + breaches(:too_many_keys, pages, slot => keys[slot.index].size <= most)
    + breaches(:wrong_child_count, pages, slot => {
      [0, keys[slot.index].size + 1].has(@listed_in(slot, link).size)
    })
    + breaches(:missing_child, pages, slot => {
      children = @listed_in(slot, link)
      @world.links[link].cells[slot.index].first_items(children.size) == children
    })
    + @lowest_breaches(:uneven_leaves, uneven, [link])
}

fn Model.key_breaches(self, keys: [List<Int>], link: Size, is_plus: Bool) -> List<Breach> {
  breaches(:out_of_order, @holders(link), slot => {
    own = keys[slot.index]
    if distinct(own).sorted() != own { return false }
    children = @listed_in(slot, link)
    if children.size != own.size + 1 { return true }
    for position, index in children {
      under = @reach(@step(slot, [link]).filter(child => child.index == index), [link])
      for key in under.flat_map(below => keys[below.index]) {
        if own.get(position) is some(right) and key >= right { return false }
        if own.get(position - 1) is some(left) and (key < left or (key == left and not is_plus)) {
          return false
        }
      }
    }

    true
  })
}

// Returns each depth at which a slot has a leaf.
fn Model.leaf_depths(self, slot: Slot, link: Size) -> List<Int> {
  if @listed_in(slot, link).is_empty() { return [0] }
  below = distinct(@step(slot, [link])).flat_map(child => @leaf_depths(child, link))
  distinct(below).map(depth => depth + 1)
}

// Returns the indexes in a list of links, whether or not they lead anywhere.
fn Model.listed_in(self, slot: Slot, link: Size) -> List<Int> {
  field = @world.links[link]
  field.cells[slot.index].filter(index => index != @world.arrays[field.to].null)
}

pub fn Model.has_cycle(self, link: Size) -> Bool {
  @holders(link).any(slot => @is_on_cycle(slot, [link]))
}

// Only those of the slots that have none of the others under them are breaches.
fn Model.lowest_breaches(self, kind: Kind, slots: [Slot], links: [Size]) -> List<Breach> {
  breaches(kind, slots, slot => @reach(@step(slot, links), links).any(below => slots.has(below)))
}

fn Model.is_root(self, slot: Slot, links: [Size]) -> Bool {
  @in_use.all(other => other == slot or not @step(other, links).has(slot))
}

// Returns the slots on each way from a link down to an empty one.
fn Model.ways_down(self, slot: Slot, side: Size, sides: [Size]) -> List<List<Slot>> {
  [child] = @step(slot, [side]) else return [[]]
  sides.flat_map(next => @ways_down(child, next, sides)).map(way => [child] + way)
}

// A cycle of links that all own breaks the rule of ownership instead, unless one is a ring's.
fn Model.cycle_breaches(self, links: [Size]) -> List<Breach> {
  if links.all(link => @world.links[link].role == :owns and not @world.rules.has(:ring(link))) {
    return []
  }

  breaches(:tree_cycle, @holders(links[0]), slot => not @is_on_cycle(slot, links))
}

// Returns a tree's slots that lead to no cycle.
fn Model.measurable(self, links: [Size]) -> List<Slot> {
  @holders(links[0]).filter(slot => not @reach([slot], links).any(to => @is_on_cycle(to, links)))
}

fn Model.is_on_cycle(self, slot: Slot, links: [Size]) -> Bool {
  @reach(@step(slot, links), links).has(slot)
}

fn breaches(kind: Kind, slots: [Slot], keeps_rule: fn(Slot) -> Bool) -> List<Breach> {
  slots.filter(slot => not keeps_rule(slot)).map(slot => Breach { kind, slot })
}

fn Model.slot_breaches(self, slot: Slot) -> List<Breach> {
  class = @class(slot)
  has_list = @world.links.any(field => field.role == :frees and field.to == slot.array)
  has_marks = @world.arrays[slot.array].marks is not none
  var kinds = List<Kind>()
  if class == :leaked and not @world.arrays[slot.array].may_hold_garbage { kinds.push(:leaked) }
  if class == :reachable_and_free { kinds.push(:reachable_and_free) }
  if has_marks and @listed.has(slot) and not @is_marked(slot) { kinds.push(:not_marked_free) }
  if has_list and class == :free and not @listed.has(slot) { kinds.push(:not_listed_free) }
  kinds.map(kind => Breach { kind, slot })
}

fn Model.link_breaches(self) -> List<Breach> {
  var found = List<Breach>()
  for link, field in @world.links {
    for slot in @holders(link) {
      for index in field.cells[slot.index] {
        if index == @world.arrays[field.to].null { continue }
        if @problem(link, index) is some(kind) {
          found.push(Breach { kind, slot })
        } else if field.role == :refers and not @in_use.has(Slot { array: field.to, index }) {
          found.push(Breach { kind: :dangling_link, slot })
        }
      }
    }
  }

  found
}

fn Model.missing_links(self, link: Size) -> List<Breach> {
  field = @world.links[link]
  breaches(:missing_link, @holders(link), slot => {
    field.cells[slot.index].any(index => index != @world.arrays[field.to].null)
  })
}

// A slot, or the whole of its ring, is held at most once, and not by anything that it holds. A
// ring's link that strays from its ring holds nothing, and breaks the rule of rings instead.
fn Model.ownership_breaches(self, role: Role) -> List<Breach> {
  links = @fields_that([role])
  rings = links.filter(link => @world.rules.has(:ring(link)))
  others = links.filter(link => not rings.has(link))
  slots = @slots_for(role)
  held = slots.flat_map(slot => @step(slot, others))
  breaches(if role == :frees { :freed_twice } else { :second_owner }, slots, slot => {
    ring = @cycle_of(slot, rings)
    below = reachable(@step(slot, others), next => @cycle_of(next, rings) + @step(next, others))
    held.count(target => ring.has(target)) <= 1 and not below.has(slot)
  })
}

// Whether a link that's out of order leads from a slot of a ring to its first slot. That's the one
// that's owned from outside. Failing that, it's any slot if the pool is all in use, and otherwise
// the nearest to a root.
fn Model.is_let_off(self, key: Size, order: Order, from: Slot, link: Size, to: Slot) -> Bool {
  ring = @cycle_of(from, [link])
  if not @world.rules.has(:ring(link)) or not ring.has(to) { return false }
  outside = @in_use.filter(other => not ring.has(other))
  owned = outside.flat_map(other => @step(other, @fields_that([:owns])))
  if @world.arrays[from.array].is_all_in_use and not owned.any(other => ring.has(other)) {
    return ring.all(other => {
      other == from or @step(other, [link]).all(next => @is_in_order(key, order, other, next))
    })
  }

  (owned + @in_use).first_where(other => ring.has(other)) == to
}

fn Model.is_in_order(self, key: Size, order: Order, earlier: Slot, later: Slot) -> Bool {
  values = @world.numbers[key].values
  (a, b) = (values[earlier.index], values[later.index])
  match order {
    :increasing => a < b
    :non_decreasing => a <= b
    :decreasing => a > b
    :non_increasing => a >= b
  }
}

fn Model.path_end(self, start: Slot, path: [Size]) -> Slot? {
  var slot = start
  for link in path { slot = try @step(slot, [link]).first() }
  slot
}

// A slot counts once for each way to it, but a cycle is only gone round once.
fn Model.sum_from(self, starts: [Slot], along: [Size], amount: Size?) -> Integer {
  var sum = Integer.from_int(0)
  for start in distinct(starts) {
    cycle = @cycle_of(start, along)
    exits = cycle.flat_map(slot => @step(slot, along)).filter(slot => not cycle.has(slot))
    part = fold(:sum, @sum_from(exits, along, amount), cycle.map(slot => @number(amount, slot)))
    sum = sum.add(part.mul_int(starts.count(slot => slot == start)))
  }

  sum
}

fn fold(combine: Combine, take own: Integer, below: [Integer]) -> Integer {
  var sorted = copy below
  sorted.sort_with((a, b) => a.compare(b) < 0)
  [least, ..] = sorted else return own
  greatest = sorted[sorted.size - 1]
  match combine {
    :sum => fold(:sum, own.add(least), sorted[1..])
    :height => own.add(greatest)
    :max => if own.compare(greatest) < 0 { greatest } else { own }
    :min => if least.compare(own) < 0 { least } else { own }
  }
}

// Without a field, each slot's amount is 1.
fn Model.number(self, field: Size?, slot: Slot) -> Integer {
  Integer.from_i128(if field is some(at) { @world.numbers[at].values[slot.index] } else { 1 })
}

// Returns the slot and all those that it both leads to and is led to from.
fn Model.cycle_of(self, slot: Slot, links: [Size]) -> List<Slot> {
  @reach([slot], links).filter(other => @reach([other], links).has(slot))
}

// Returns the starts and all that they lead to, nearest first. Unless it's trusting, it leaves out
// the links that `step` does.
fn Model.reach(self, starts: [Slot], links: [Size], is_trusting: Bool = false) -> List<Slot> {
  var found = distinct(starts), done = 0
  while done < found.size {
    for link in links {
      next = if is_trusting { @targets(found[done], link) } else { @step(found[done], [link]) }
      for slot in next { found.push_unique(slot) }
    }

    done += 1
  }

  found
}

// Returns where these links lead, apart from leftovers and links to slots that aren't in use.
fn Model.step(self, slot: Slot, links: [Size]) -> List<Slot> {
  links.flat_map(link => {
    current = @slots_for(@world.links[link].role)
    if current.has(slot) { @targets(slot, link).filter(to => current.has(to)) } else { [] }
  })
}

fn Model.targets(self, slot: Slot, link: Size) -> List<Slot> {
  field = @world.links[link]
  if field.from != slot.array or @is_sentinel(slot) { return [] }
  field.cells[slot.index]
    .filter(index => index != @world.arrays[field.to].null and @problem(link, index) is none)
    .map(index => Slot { array: field.to, index })
}

fn Model.problem(self, link: Size, index: Int) -> Kind? {
  field = @world.links[link]
  generation = @world.arrays[field.to].generations.get(index) else return :out_of_range
  if field.is_handle and generation != 0 { :stale_handle } else { none }
}

fn Model.slots_for(self, role: Role) -> [Slot] {
  if role == :frees { @listed } else { @in_use }
}

// Returns the slots in which a field of links means something.
fn Model.holders(self, link: Size) -> List<Slot> {
  field = @world.links[link]
  @slots_for(field.role).filter(slot => slot.array == field.from and not @is_sentinel(slot))
}

// Returns the slots in which a field of numbers means something.
fn Model.keepers(self, field: Size) -> List<Slot> {
  @in_use.filter(slot => slot.array == @world.numbers[field].array and not @is_sentinel(slot))
}

fn Model.fields_that(self, roles: [Role]) -> List<Size> {
  List<Size>.filled_by(@world.links.size, at => at).filter(at => roles.has(@world.links[at].role))
}

fn Model.slots(self) -> List<Slot> {
  var slots = List<Slot>()
  for array, each in @world.arrays {
    for index in 0..each.size { slots.push(Slot { array, index }) }
  }

  slots
}

fn Model.is_sentinel(self, slot: Slot) -> Bool { @world.arrays[slot.array].null == slot.index }

fn Model.is_marked(self, slot: Slot) -> Bool {
  @world.arrays[slot.array].marks is some(marks) and marks[slot.index] and not @is_sentinel(slot)
}

fn Model.is_free(self, slot: Slot) -> Bool {
  slot != header and (@listed.has(slot) or @is_marked(slot))
}

fn distinct<T: Key + Copy + Owned>(items: [T]) -> List<T> { Set.of(items).keys() }
