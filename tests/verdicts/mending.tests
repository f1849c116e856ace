// Nonsense is hardly ever sound, and it's nearly sound structures that show a missed fault or a
// false alarm. So this draws any pools, fields and rules, and mends them a field at a time, keeping
// each change that the model finds no worse. Every world on the way has to get the model's verdict.
import inspector { Combine, Order, Report, Role }
import random { Rng }
import ../support/model { Model }
import ../support/verdicts { disagreements }
import ../support/worlds { Array, Colors, KeyLists, Links, Numbers, Rule, World, pool_name }

const max_slots = 5
const changes = 300

// These make a sum overflow part of the way, or altogether.
const extremes: [i128] = [i128.max_value(), i128.min_value(), -i128.max_value(), 1, -1, 0]

test "each world on the way from nonsense to soundness gets the model's verdict" (seed: u64) {
  set_time_limit(120s)
  mend(seed, world => {
    report = world.inspect()
    expect disagreements(world, report) == []
    expect report.describe().lines().size > report.findings.first_items(10).size
  })
}

// The test above could pass by only ever seeing wrecks. These runs are known not to.
test "each rule gets the model's verdict where all are kept, and where it alone is broken" {
  set_time_limit(120s)
  var kept = Set<(Text, u64)>(), broken = Set<(Text, u64)>()
  for seed in u64(0)..800 {
    mend(seed, world => {
      expect disagreements(world, world.inspect()) == []
      model = Model(world)
      faults = model.breaches().size
      for rule in world.rules {
        if faults == 0 {
          kept.add((name_of(rule), seed))
        } else if model.breaches_of(rule).size == faults {
          broken.add((name_of(rule), seed))
        }
      }
    })
  }

  for runs in [kept, broken] {
    by_rule = runs.keys().group_by(run => run.0)
    expect by_rule.size == 15 and by_rule.all((_, seeds) => seeds.size >= 10)
  }
}

test "each world with an arena gets the model's verdict too" (seed: u64) {
  set_time_limit(120s)
  mend(seed, has_arena: true, visit: world => {
    report = world.inspect()
    expect disagreements(world, report) == []
    expect report.findings.all(finding => report.draw(finding).contains("{finding.cause.slot}"))
  })
}

// These two don't ask the model, so they hold even if it shares a mistake with the package.
test "a slot that's left behind in an arena keeps a sound world sound, whatever it holds" {
  set_time_limit(120s)
  var rng = random.new(0), tried = Set<u64>()
  for seed in u64(0)..200 {
    mend(seed, has_arena: true, visit: world => {
      if not world.inspect().is_sound() { return }
      for array, pool in world.arrays {
        // The new slot can't be garbage if its pool is all in use, or its index means "no slot".
        if not pool.may_hold_garbage or pool.is_all_in_use or pool.null == pool.size { continue }
        var grown = copy world
        grown.add_slot(array)
        grown.scramble(array, pool.size, edit rng)
        report = grown.inspect()
        expect report.is_sound() and report.classes(pool_name(array))[pool.size] == :leaked
        tried.add(seed)
      }
    })
  }

  expect tried.size >= 50
}

test "what garbage holds has no say in any fault, or in its blame" (seed: u64) {
  set_time_limit(120s)
  var rng = random.new(seed)
  mend(seed, has_arena: true, visit: world => {
    report = world.inspect()
    var scrambled = copy world
    for array, pool in world.arrays {
      if not pool.may_hold_garbage { continue }
      for index, class in report.classes(pool_name(array)) {
        if class == :leaked { scrambled.scramble(array, index, edit rng) }
      }
    }

    expect without_drawings(scrambled.inspect()) == without_drawings(report)
  })
}

fn without_drawings(report: Report) -> List<Text> {
  report.findings.map(finding => "{finding.cause} {finding.consequences} {finding.suspects}")
}

// Adds a slot that isn't marked free to the end of an array.
fn World.add_slot(edit self, array: Size) {
  edit pool = @arrays[array]
  pool.size += 1
  pool.generations.push(0)
  if edit pool.marks is some(marks) { marks.push(false) }
  for edit field in @links {
    if field.from == array { field.cells.push([]) }
  }

  for edit field in @numbers {
    if field.array == array { field.values.push(0) }
  }

  for edit field in @colors {
    if field.array == array { field.is_red.push(false) }
  }

  for edit field in @key_lists {
    if field.array == array { field.cells.push([]) }
  }
}

// Draws all of a slot's fields afresh, apart from its free mark.
fn World.scramble(edit self, array: Size, index: Size, edit rng: Rng) {
  for edit field in @links {
    if field.from == array {
      field.cells[index] = draw_cell(@arrays[field.to], field, edit rng)
    }
  }

  for edit field in @numbers {
    if field.array == array { field.values[index] = draw_number(edit rng) }
  }

  for edit field in @colors {
    if field.array == array { field.is_red[index] = rng.chance(0.5) }
  }

  for edit field in @key_lists {
    if field.array == array { field.cells[index] = draw_keys(edit rng) }
  }
}

fn name_of(rule: Rule) -> Text {
  if rule is :count(_, _, _, _, true) { "count each once" } else { "{rule}".cut('(').0 }
}

// An arena is a pool that may hold garbage. If there's one, any other pool may be one too.
fn mend(seed: u64, visit: fn(World), has_arena: Bool = false) {
  var rng = random.new(seed)
  var world = draw_world(edit rng)
  if has_arena {
    for array in 1..world.arrays.size { world.arrays[array].may_hold_garbage = rng.chance(0.3) }
    edit arena = world.arrays[1 + rng.below(world.arrays.size - 1)]
    arena.may_hold_garbage = true
    arena.is_all_in_use = rng.chance(0.1)
  }

  var faults = Model(world).breaches().size
  for _ in 0..changes {
    next = changed(world, edit rng)
    visit(next)
    next_faults = Model(next).breaches().size
    if next_faults <= faults {
      world = next
      faults = next_faults
    }
  }
}

fn changed(take world: World, edit rng: Rng) -> World {
  var next = world
  if rng.chance(0.6) {
    edit field = next.links[rng.below(next.links.size)]
    if not field.cells.is_empty() {
      field.cells[rng.below(field.cells.size)] = draw_cell(next.arrays[field.to], field, edit rng)
    }
  } else if not next.colors.is_empty() and rng.chance(0.4) {
    edit is_red = next.colors[rng.below(next.colors.size)].is_red
    if not is_red.is_empty() { is_red[rng.below(is_red.size)] = rng.chance(0.5) }
  } else if not next.key_lists.is_empty() and rng.chance(0.6) {
    edit cells = next.key_lists[rng.below(next.key_lists.size)].cells
    if not cells.is_empty() { cells[rng.below(cells.size)] = draw_keys(edit rng) }
  } else if rng.chance(0.8) {
    edit values = next.numbers[rng.below(next.numbers.size)].values
    if not values.is_empty() { values[rng.below(values.size)] = draw_number(edit rng) }
  } else {
    edit array = next.arrays[1 + rng.below(next.arrays.size - 1)]
    if array.size > 0 {
      at = rng.below(array.size)
      if edit array.marks is some(marks) { marks[at] = rng.chance(0.3) }
      array.generations[at] = Int(rng.chance(0.2))
    }
  }

  next
}

fn draw_world(edit rng: Rng) -> World {
  var world = World { arrays: [Array { size: 1 }] }
  for _ in 0..rng.between(1, 2) {
    size = if rng.chance(0.03) { 0 } else { rng.between(1, max_slots) }
    world.arrays.push(Array {
      size,
      null: pick([none, -1, -1, 0], edit rng),
      generations: List.filled(size, 0),
      marks: if rng.chance(0.25) { List.filled_by(size, _ => rng.chance(0.3)) } else { none },
      is_all_in_use: rng.chance(0.4),
    })

    pool = world.arrays.size - 1
    _ = world.add_links(0, pool, pick([:owns, :shares], edit rng), rng.chance(0.3), edit rng)
    if rng.chance(0.3) {
      head = world.add_links(0, pool, :frees, rng.chance(0.3), edit rng)
      next = world.add_links(pool, pool, :frees, false, edit rng)
      if rng.chance(0.2) { world.rules.push(:ring(next)) }
      if rng.chance(0.5) {
        world.rules.push(:count(world.number(0, edit rng), head, [next], none, rng.chance(0.3)))
      }
    }
  }

  _ = world.number(1, edit rng)
  for _ in 0..rng.between(1, 3) { world.rules.append(world.draw_rules(edit rng)) }
  world
}

// Adds any fields that the rules need and the world lacks.
fn World.draw_rules(edit self, edit rng: Rng) -> List<Rule> {
  pool = 1 + rng.below(@arrays.size - 1)
  other = 1 + rng.below(@arrays.size - 1)
  holder = rng.below(@arrays.size)
  order = pick(Order.all, edit rng)
  match rng.below(15) {
    0 => [:required(@link(holder, pool, edit rng))]
    1 => [:ring(@single(pool, pool, edit rng))]
    2 => [:mirror(@link(pool, other, edit rng), @some_links(other, pool, 1, edit rng))]
    3 => {
      along = @some_links(pool, pool, 0, edit rng)
      [:points_back(@single(pool, other, edit rng), @link(other, pool, edit rng), along)]
    }
    4 => {
      first: List<Size> = [@single(pool, pool, edit rng), @single(pool, other, edit rng)]
      is_loop = pool == other and rng.chance(0.5)
      [:paths_meet(first, if is_loop { [] } else { [@single(pool, other, edit rng)] })]
    }
    5 => {
      own = if rng.chance(0.6) { some(@number(pool, edit rng)) } else { none }
      combine =
        pick(if own is none { [Combine.sum, :height][..] } else { Combine.all[..] }, edit rng)
      [:total(@number(pool, edit rng), @some_links(pool, pool, 1, edit rng), combine, own)]
    }
    6 => {
      amount = if rng.chance(0.4) { some(@number(pool, edit rng)) } else { none }
      along = @some_links(pool, pool, 0, edit rng)
      each_once = rng.chance(0.4)
      keeper = if each_once { 0 } else { holder }
      [:count(@number(keeper, edit rng), @link(keeper, pool, edit rng), along, amount, each_once)]
    }
    7 => {
      next = @single(pool, pool, edit rng)
      tail = Rule.tail(@single(holder, pool, edit rng), @single(holder, pool, edit rng), next)
      match rng.below(4) {
        0 => [:ring(next), tail]
        1 => [tail, :ring(next)]
        else => [tail]
      }
    }
    8 => [:ref_count(@number(pool, edit rng), @some_links(holder, pool, 1, edit rng))]
    9 => [:ordered(@number(pool, edit rng), @some_links(pool, pool, 1, edit rng), order)]
    10 => {
      next = @single(pool, pool, edit rng)
      along = @some_links(pool, pool, 0, edit rng) + [next]
      [:ring(next), :ordered(@number(pool, edit rng), along, order)]
    }
    11 => {
      (left, right) = @sides(pool, edit rng)
      [:search_tree(@number(pool, edit rng), left, right, order)]
    }
    12 => {
      (left, right) = @sides(pool, edit rng)
      is_red = List.filled_by(@arrays[pool].size, _ => rng.chance(0.5))
      @colors.push(Colors { array: pool, is_red })
      [:red_black(@colors.size - 1, left, right, rng.chance(0.5))]
    }
    13 => {
      children = @add_links(pool, pool, draw_role(edit rng), true, edit rng)
      cells = List.filled_by(@arrays[pool].size, _ => draw_keys(edit rng))
      @key_lists.push(KeyLists { array: pool, cells, is_ranked: rng.chance(0.5) })
      [:b_tree(@key_lists.size - 1, children, rng.below(2), rng.between(1, 2), rng.chance(0.5))]
    }
    else => {
      (left, right) = @sides(pool, edit rng)
      factor = if rng.chance(0.5) { some(@number(pool, edit rng)) } else { none }
      [:height_balanced(left, right, factor)]
    }
  }
}

fn World.sides(edit self, pool: Size, edit rng: Rng) -> (Size, Size) {
  (@single(pool, pool, edit rng), @add_links(pool, pool, draw_role(edit rng), false, edit rng))
}

fn World.some_links(edit self, from: Size, to: Size, least: Size, edit rng: Rng) -> List<Size> {
  var links = List<Size>()
  for _ in 0..rng.between(least, 2) { links.push(@link(from, to, edit rng)) }
  links
}

fn World.link(edit self, from: Size, to: Size, edit rng: Rng) -> Size {
  if rng.chance(0.75) { return @single(from, to, edit rng) }
  @add_links(from, to, draw_role(edit rng), true, edit rng)
}

// Rules often share a field, so that they bear on each other.
fn World.single(edit self, from: Size, to: Size, edit rng: Rng) -> Size {
  at = rng.below(@links.size)
  field = @links[at]
  if (field.from, field.to) == (from, to) and field.role != :frees and not field.is_list {
    return at
  }

  @add_links(from, to, draw_role(edit rng), false, edit rng)
}

fn World.add_links(
  edit self,
  from: Size,
  to: Size,
  role: Role,
  is_list: Bool,
  edit rng: Rng,
) -> Size {
  var field = Links { from, to, role, cells: [], is_list, is_handle: rng.chance(0.2) }
  field.cells = List.filled_by(@arrays[from].size, _ => draw_cell(@arrays[to], field, edit rng))
  @links.push(field)
  @links.size - 1
}

fn World.number(edit self, array: Size, edit rng: Rng) -> Size {
  if @numbers.find_where(field => field.array == array) is some(at) and rng.chance(0.2) {
    return at
  }

  values = List.filled_by(@arrays[array].size, _ => draw_number(edit rng))
  @numbers.push(Numbers { array, values })
  @numbers.size - 1
}

fn draw_role(edit rng: Rng) -> Role { pick([:owns, :shares, :refers], edit rng) }

fn draw_cell(target: Array, field: Links, edit rng: Rng) -> List<Int> {
  count = if field.is_list { rng.below(4) } else { Int(rng.chance(0.8)) }
  List.filled_by(count, _ => {
    if target.size > 0 and rng.chance(0.9) {
      rng.below(target.size)
    } else {
      pick([-1, 9], edit rng)
    }
  })
}

fn draw_keys(edit rng: Rng) -> List<Int> { List.filled_by(rng.below(3), _ => rng.below(6)) }

fn draw_number(edit rng: Rng) -> i128 {
  if rng.chance(0.15) { pick(extremes, edit rng) } else { rng.below(5) }
}

fn pick<T: Copy>(choices: [T], edit rng: Rng) -> T { choices[rng.below(choices.size)] }
