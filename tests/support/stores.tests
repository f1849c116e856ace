// A structure that's described by its columns, which tests can change a value at a time.
//
// Unless a store has a `declare` of its own, each field that has a column is declared with its
// usual rule, so a test only lists the values.
//
// - `h.head`, or each `bucket.head`, leads to the items along `next`, or `left` and `right`. That
//   structure may have `back` links, a `tail`, a `length`, a `size` for each item and a sorted
//   `key`.
// - `h.first` refers to a second list along `after`, which may have `before`, `last` and `count`.
// - `h.free` starts a free list along `next_free`, which may have a `free_count`. `is_vacant` is
//   the free mark.
import inspector { ColorField, LinkField, NumberField, Pool, Report, Role, Snapshot, header }
import ./reports

pub type PoolKind = plain | all_in_use | arena

// A column is named as in "item.next", and -1 means no slot.
pub data Store {
  columns: Map<Text, List<Int>>,
  header_name: Text = "h",
  declare: fn(edit Builder) = declare_usual,
  // These are for the usual declarations.
  kind: PoolKind = :plain,
  head_role: Role = :owns,
  role: Role = :owns,
  rings: List<Text> = [],
}

pub fn Store.new(columns: [(Text, List<Int>)]) -> Store { Store { columns: Map.of_pairs(columns) } }

pub fn Store.column(self, name: Str) -> [Int] { @columns.get(name) else [] }

pub fn Store.and_column(take self, name: Text, take values: List<Int>) -> Store {
  @columns[name] = values
  self
}

pub fn Store.without(take self, name: Str) -> Store {
  @columns.retain((column, _) => column != name)
  self
}

pub fn Store.changed(take self, name: Text, index: Size, value: Int) -> Store {
  @columns.get_or_insert(name, [])[index] = value
  self
}

// Returns a cell's name, as a report has it. A header is called "h" or "top", and has no index.
pub fn place(column: Str, index: Size) -> Text {
  if column.cut('.').0 is "h" | "top" { column } else { column.replace(".", "[{index}].") }
}

pub fn Store.suspects(self) -> List<List<Text>> { reports.suspects(@inspect()) }

pub fn Store.blames(self, suspect: Text) -> Bool { reports.blames(@inspect(), suspect) }

pub fn Store.inspect(self) -> Report {
  pools = Map.of_pairs([(@header_name, header)])
  var builder = Builder { store: self, snapshot: Snapshot(@header_name), pools }
  @declare(edit builder)
  builder.snapshot.inspect()
}

// Declares a store's pools and fields, with the values in its columns.
pub type Builder { store: Store, pub snapshot: Snapshot, pools: Map<Text, Pool> }

// The pool is empty if it has no column.
pub fn Builder.add_pool(edit self, name: Text) -> ignorable Pool {
  columns = @store.columns.filter((column, _) => column.starts_with("{name}.")).values()
  pool = @snapshot.pool(name, columns.first()?.size else 0, null: -1)
  @pools[name] = pool
  pool
}

// `through` is the column that holds the links, if they share another field's.
pub fn Builder.link(
  edit self,
  column: Str,
  role: Role,
  to: Str,
  through: Str? = none,
) -> ignorable LinkField {
  values = @values(through else column)
  @snapshot.link(@pool_of(column), field_of(column), role, @pool_of(to), at => values[at])
}

pub fn Builder.number(edit self, column: Str) -> NumberField {
  values = @values(column)
  @snapshot.number(@pool_of(column), field_of(column), at => values[at])
}

pub fn Builder.color(edit self, column: Str) -> ColorField {
  values = @values(column)
  @snapshot.color(@pool_of(column), field_of(column), at => values[at] != 0)
}

pub fn Builder.free_mark(edit self, column: Str) {
  values = @values(column)
  @snapshot.free_mark(@pool_of(column), field_of(column), at => values[at] != 0)
}

fn Builder.values(self, column: Str) -> List<Int> {
  @store.columns.get(column) else panic("there's no such column")
}

// Takes the name of a pool, or of one of its columns.
fn Builder.pool_of(self, name: Str) -> Pool {
  @pools.get(name.cut('.').0) else panic("there's no such pool")
}

fn field_of(column: Str) -> Str {
  column.cut('.').1 else panic("a column's name has a pool and a field")
}

fn declare_usual(edit builder: Builder) {
  store = copy builder.store
  (items, buckets) = (builder.add_pool("item"), builder.add_pool("bucket"))
  builder.snapshot.all_in_use(buckets)
  if store.kind == :all_in_use { builder.snapshot.all_in_use(items) }
  if store.kind == :arena { builder.snapshot.may_hold_garbage(items) }

  var fields = Fields {}
  for column, _ in store.columns {
    field = field_of(column)
    if field == "is_vacant" {
      builder.free_mark(column)
    } else if store.role_of(field) is some(role) {
      fields.links[field] = builder.link(column, role, "item")
    } else {
      fields.numbers[field] = builder.number(column)
    }
  }

  for ring in fields.some_of(store.rings) { builder.snapshot.ring(ring) }
  fields.declare_rules(edit builder.snapshot)
}

// Returns none for a field that holds no links.
fn Store.role_of(self, field: Str) -> Role? {
  match field {
    "head" => @head_role
    "next" | "left" | "right" => @role
    "back" | "tail" | "first" | "after" | "before" | "last" | "cursor" => :refers
    "free" | "next_free" => :frees
    else => none
  }
}

data Fields { links: Map<Text, LinkField> = Map(), numbers: Map<Text, NumberField> = Map() }

fn Fields.some_of(self, names: [Text]) -> List<LinkField> {
  names.filter_map(name => copy @links.get(name))
}

fn Fields.declare_rules(self, edit snapshot: Snapshot) {
  steps = @some_of(["next", "left", "right"])
  @declare_list(edit snapshot, "head", steps, "back", "tail", "length")
  @declare_list(edit snapshot, "first", @some_of(["after"]), "before", "last", "count")
  @declare_list(edit snapshot, "free", @some_of(["next_free"]), length: "free_count")
  if @numbers.get("size") is some(size) { snapshot.total(size, steps) }
  key = @numbers.get("key") else return
  if steps is [left, right] {
    snapshot.search_tree(key, left, right)
  } else {
    snapshot.ordered(key, steps)
  }
}

fn Fields.declare_list(
  self,
  edit snapshot: Snapshot,
  head: Str,
  steps: [LinkField],
  back: Str = "",
  tail: Str = "",
  length: Str = "",
) {
  entry = @links.get(head) else return
  if @links.get(back) is some(field) { snapshot.mirror(field, steps) }
  if @links.get(tail) is some(field) { snapshot.tail(field, entry, steps[0]) }
  if @numbers.get(length) is some(field) { snapshot.count(field, entry, steps) }
}
