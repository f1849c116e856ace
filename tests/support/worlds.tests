// Any structure together with any rules, as plain data, so that it can be given both to the package
// and to the model in model.tests.
import inspector {
  ColorField, Combine, Handle, KeyListField, LinkField, NumberField, Order, Pool, Report, Role,
  Snapshot,
}

// The first array is the header. Arrays and fields are given by their positions.
pub data World {
  arrays: List<Array>,
  links: List<Links> = [],
  numbers: List<Numbers> = [],
  colors: List<Colors> = [],
  key_lists: List<KeyLists> = [],
  rules: List<Rule> = [],
}

pub data Array {
  size: Size,
  null: Int? = none,
  generations: List<Int> = [],
  marks: List<Bool>? = none,
  is_all_in_use: Bool = false,
  may_hold_garbage: Bool = false,
}

// A field that isn't a list has at most one index in each cell. Each handle is to generation 0.
pub data Links {
  from: Size,
  to: Size,
  role: Role,
  cells: List<List<Int>>,
  is_list: Bool = false,
  is_handle: Bool = false,
}

pub data Numbers { array: Size, values: List<i128> }

pub data Colors { array: Size, is_red: List<Bool> }

// Those that are ranked are declared by `key_list`, and the others by `number_list`.
pub data KeyLists { array: Size, cells: List<List<Int>>, is_ranked: Bool = false }

// Each has the arguments of the call that declares it.
pub type Rule =
  | required(Size)
  | ring(Size)
  | mirror(Size, List<Size>)
  | points_back(Size, Size, List<Size>)
  | paths_meet(List<Size>, List<Size>)
  | total(Size, List<Size>, Combine, Size?)
  | count(Size, Size, List<Size>, Size?, Bool)
  | tail(Size, Size, Size)
  | ref_count(Size, List<Size>)
  | ordered(Size, List<Size>, Order)
  | search_tree(Size, Size, Size, Order)
  | height_balanced(Size, Size, Size?)
  | red_black(Size, Size, Size, Bool)
  | b_tree(Size, Size, Int, Int, Bool)

pub fn pool_name(array: Size) -> Text { "pool{array}" }

pub fn World.inspect(self) -> Report {
  var snapshot = Snapshot(pool_name(0)), pools: List<Pool> = [inspector.header]
  for number in 1..@arrays.size {
    array = @arrays[number]
    name = pool_name(number)
    pool = snapshot.pool_with_generations(name, array.size, at => array.generations[at], array.null)
    if array.is_all_in_use { snapshot.all_in_use(pool) }
    if array.may_hold_garbage { snapshot.may_hold_garbage(pool) }
    if array.marks is some(marks) { snapshot.free_mark(pool, "mark", at => marks[at]) }
    pools.push(pool)
  }

  var links = List<LinkField>(), numbers = List<NumberField>()
  for number, field in @links {
    links.push(field.declare(edit snapshot, "link{number}", pools))
  }

  for number, field in @numbers {
    numbers.push(snapshot.number(pools[field.array], "number{number}", at => field.values[at]))
  }

  var colors = List<ColorField>()
  for number, field in @colors {
    colors.push(snapshot.color(pools[field.array], "color{number}", at => field.is_red[at]))
  }

  var key_lists = List<KeyListField>()
  for number, field in @key_lists {
    (pool, name) = (pools[field.array], "keys{number}")
    key_lists.push(
      if field.is_ranked {
        snapshot.key_list(pool, name, at => field.cells[at])
      } else {
        snapshot.number_list(pool, name, at => field.cells[at])
      }
    )
  }

  for rule in @rules {
    rule.declare(edit snapshot, links, numbers, colors, key_lists)
  }

  snapshot.inspect()
}

fn Links.declare(self, edit snapshot: Snapshot, name: Str, pools: [Pool]) -> LinkField {
  (from, to) = (pools[@from], pools[@to])
  match (@is_list, @is_handle) {
    (false, false) => snapshot.link(from, name, @role, to, at => try @cells[at].first())
    (true, false) => snapshot.link_list(from, name, @role, to, at => @cells[at])
    (false, true) => snapshot.handle(from, name, @role, to, at => handle(try @cells[at].first()))
    (true, true) => snapshot.handle_list(from, name, @role, to, at => @cells[at].map(handle))
  }
}

fn handle(index: Int) -> Handle { Handle { index, generation: 0 } }

fn Rule.declare(
  self,
  edit snapshot: Snapshot,
  links: [LinkField],
  numbers: [NumberField],
  colors: [ColorField],
  key_lists: [KeyListField],
) {
  match self {
    :required(link) => snapshot.required(links[link])
    :ring(next) => snapshot.ring(links[next])
    :mirror(back, forwards) => snapshot.mirror(links[back], picked(links, forwards))
    :points_back(back, entry, along) => {
      snapshot.points_back(links[back], links[entry], picked(links, along))
    }
    :paths_meet(first, second) => snapshot.paths_meet(picked(links, first), picked(links, second))
    :total(total, children, combine, own) => {
      snapshot.total(numbers[total], picked(links, children), combine, own.map(at => numbers[at]))
    }
    :count(count, entry, along, amount, each_once) => {
      amounts = amount.map(at => numbers[at])
      snapshot.count(numbers[count], links[entry], picked(links, along), amounts, each_once)
    }
    :tail(tail, head, next) => snapshot.tail(links[tail], links[head], links[next])
    :ref_count(count, counted) => snapshot.ref_count(numbers[count], picked(links, counted))
    :ordered(key, along, order) => snapshot.ordered(numbers[key], picked(links, along), order)
    :search_tree(key, left, right, order) => {
      snapshot.search_tree(numbers[key], links[left], links[right], order)
    }
    :height_balanced(left, right, factor) => {
      snapshot.height_balanced(links[left], links[right], factor.map(at => numbers[at]))
    }
    :red_black(color, left, right, root_may_be_red) => {
      snapshot.red_black(colors[color], links[left], links[right], root_may_be_red)
    }
    :b_tree(keys, children, least, most, is_plus) => {
      snapshot.b_tree(key_lists[keys], links[children], least, most, is_plus)
    }
  }
}

fn picked(links: [LinkField], positions: [Size]) -> List<LinkField> {
  positions.map(at => links[at])
}
