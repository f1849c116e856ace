// A pool of items that's described by its columns. Each field that has a column is declared, with
// its usual rule, so a test only lists the values.
//
// - `h.head`, or each `bucket.head`, leads to the items along `next`, or `left` and `right`. That
//   structure may have `back` links, a `tail`, a `length`, a `size` for each item and a sorted
//   `key`.
// - `h.first` refers to a second list along `after`, which may have `before`, `last` and `count`.
// - `h.free` starts a free list along `next_free`, which may have a `free_count`. `is_vacant` is
//   the free mark.
import inspector { LinkField, NumberField, Report, Role, Snapshot, header }
import ./reports

pub type PoolKind = plain | all_in_use | arena

// A column is named as in "item.next", and -1 means no slot.
pub data Store {
  columns: Map<Text, List<Int>>,
  kind: PoolKind = :plain,
  head_role: Role = :owns,
  role: Role = :owns,
  rings: List<Text> = [],
}

pub fn Store.new(columns: [(Text, List<Int>)]) -> Store { Store { columns: Map.of_pairs(columns) } }

pub fn Store.column(self, name: Str) -> [Int] { @columns.get(name) else [] }

pub fn Store.and_column(take self, name: Text, take values: List<Int>) -> Store {
  @columns[name] = values
  self
}

pub fn Store.without(take self, name: Str) -> Store {
  @columns.retain((column, _) => column != name)
  self
}

pub fn Store.changed(take self, name: Text, index: Size, value: Int) -> Store {
  @columns.get_or_insert(name, [])[index] = value
  self
}

// Returns a cell's name, as a report has it.
pub fn place(column: Str, index: Size) -> Text {
  if column.starts_with("h.") { column } else { column.replace(".", "[{index}].") }
}

pub fn Store.suspects(self) -> List<List<Text>> { reports.suspects(@inspect()) }

pub fn Store.blames(self, suspect: Text) -> Bool { reports.blames(@inspect(), suspect) }

pub fn Store.inspect(self) -> Report {
  var snapshot = Snapshot("h")
  size = @columns.filter((name, _) => name.starts_with("item.")).values()[0].size
  items = snapshot.pool("item", size, null: -1)
  buckets = snapshot.pool("bucket", @column("bucket.head").size)
  snapshot.all_in_use(buckets)
  if @kind == :all_in_use { snapshot.all_in_use(items) }
  if @kind == :arena { snapshot.may_hold_garbage(items) }

  var fields = Fields {}
  for name, values in @columns {
    (pool_name, rest) = name.cut('.')
    field = rest else panic("a column's name has a pool and a field")
    pool = if pool_name == "h" { header } else if pool_name == "item" { items } else { buckets }
    if field == "is_vacant" {
      snapshot.free_mark(pool, field, at => values[at] != 0)
    } else if @role_of(field) is some(role) {
      fields.links[field] = snapshot.link(pool, field, role, items, at => values[at])
    } else {
      fields.numbers[field] = snapshot.number(pool, field, at => values[at])
    }
  }

  for ring in fields.some_of(@rings) { snapshot.ring(ring) }
  fields.declare_rules(edit snapshot)
  snapshot.inspect()
}

// Returns none for a field that holds no links.
pub fn Store.role_of(self, field: Str) -> Role? {
  match field {
    "head" => @head_role
    "next" | "left" | "right" => @role
    "back" | "tail" | "first" | "after" | "before" | "last" | "cursor" => :refers
    "free" | "next_free" => :frees
    else => none
  }
}

data Fields { links: Map<Text, LinkField> = Map(), numbers: Map<Text, NumberField> = Map() }

fn Fields.some_of(self, names: [Text]) -> List<LinkField> {
  names.filter_map(name => copy @links.get(name))
}

fn Fields.declare_rules(self, edit snapshot: Snapshot) {
  steps = @some_of(["next", "left", "right"])
  @declare_list(edit snapshot, "head", steps, "back", "tail", "length")
  @declare_list(edit snapshot, "first", @some_of(["after"]), "before", "last", "count")
  @declare_list(edit snapshot, "free", @some_of(["next_free"]), length: "free_count")
  if @numbers.get("size") is some(size) { snapshot.total(size, steps) }
  key = @numbers.get("key") else return
  if steps is [left, right] {
    snapshot.search_tree(key, left, right)
  } else {
    snapshot.ordered(key, steps)
  }
}

fn Fields.declare_list(
  self,
  edit snapshot: Snapshot,
  head: Str,
  steps: [LinkField],
  back: Str = "",
  tail: Str = "",
  length: Str = "",
) {
  entry = @links.get(head) else return
  if @links.get(back) is some(field) { snapshot.mirror(field, steps) }
  if @links.get(tail) is some(field) { snapshot.tail(field, entry, steps[0]) }
  if @numbers.get(length) is some(field) { snapshot.count(field, entry, steps) }
}
