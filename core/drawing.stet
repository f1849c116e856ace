// Draws a few slots and their links as an outline.
import ./long_lists { LongLists }
import ./structure { BrokenAt, Cell, header_slot }
import ./survey { Survey }

// A drawing should fit on a screen. What these leave out of a list is counted.
const max_slots = 12
const max_links = 4
const max_keys = 8

// One line under a slot. If it has a target that's in the drawing, that slot is drawn there.
data Branch { label: Text, target: Size? = none, is_suspect: Bool = false }

// A branch that has yet to be drawn.
data Pending { branch: Branch, indent: Text, is_last: Bool }

type Drawing {
  survey: read Survey,
  long_lists: read LongLists,
  slots: List<Size>,
  suspects: [Cell],
  broken_link: BrokenAt?,
  drawn: List<Size> = [],
  lines: List<Text> = [],
}
  claim @survey.structure.has_slots(@slots)

pub fn can_draw(survey: Survey, focus: [Size], suspects: [Cell]) -> Bool {
  (focus.all(slot => slot < survey.structure.links.size))
    and suspects.all(cell => survey.structure.has_cell(cell))
}

// `focus` has the slots to draw, with the most important first. `broken_link` is drawn even if its
// list has too many to show.
pub fn draw(
  survey: Survey,
  long_lists: LongLists,
  focus: [Size],
  suspects: [Cell],
  broken_link: BrokenAt?,
) -> Text {
  require can_draw(survey, focus, suspects)
  claim never panics
  claim terminates

  slots = neighborhood(survey, focus, suspects)
  var drawing = Drawing { survey, long_lists, slots, suspects, broken_link }

  // Starting from the slots that are nearest to a root makes the outline follow the links down.
  for slot in nearest_first(survey, slots) {
    if drawing.drawn.has(slot) { continue }
    if not drawing.lines.is_empty() { drawing.lines.push("") }
    drawing.lines.push(drawing.heading(slot))
    drawing.add_outline(slot)
  }

  drawing.lines.join("\n")
}

// Returns the focus, the suspects and their targets, and then the slots that hold those.
fn neighborhood(survey: Survey, focus: [Size], suspects: [Cell]) -> List<Size> {
  proved require survey.structure.has_slots(focus) and survey.structure.has_cells(suspects)
  claim never panics
  claim survey.structure.has_slots(result)

  var slots = Set.of(focus.first_items(1))
  for cell in suspects.first_items(max_slots) {
    slots.add(cell.slot)
    if survey.structure.links_in(cell) is [link] { slots.add(link.to) }
  }

  slots.extend(focus.first_items(max_slots))
  prove every slot in slots { slot < survey.structure.links.size }
  for slot in slots.keys() {
    holder = survey.census.in_use.via(slot) else survey.census.free_list.via(slot)
    if holder is some(cell) { slots.add(cell.slot) }
  }

  copy slots.keys().first_items(max_slots)
}

fn nearest_first(survey: Survey, slots: [Size]) -> List<Size> {
  proved require survey.structure.has_slots(slots)
  claim never panics
  claim survey.structure.has_slots(result)

  var ranked = slots.map(slot => (distance(survey, slot), slot))
  ranked.sort_by(each => each.0)
  ranked.map(each => each.1)
}

// Slots in use come first, then those on a free list, and last those that nothing leads to.
fn distance(survey: Survey, slot: Size) -> (Int, Int) {
  if survey.census.in_use.visits[slot] is some(visit) { return (0, visit.depth) }
  if survey.census.free_list.visits[slot] is some(visit) { return (1, visit.depth) }
  (2, 0)
}

// Whether a field means anything in this slot. A leaked slot is shown as if it were in use.
fn Drawing.shows(self, cell: Cell) -> Bool {
  field = @survey.structure.fields[cell.field]
  if not @survey.structure.pools[field.pool].has(cell.slot) { return false }
  if @suspects.has(cell) or cell.slot == header_slot { return true }
  class = @survey.census.classes[cell.slot]
  match field.content {
    :free_marks => false
    :links(:frees, _) => class is :free | :reachable_and_free
    :links(_, _) | :numbers(_) | :colors(_) | :key_lists(_, _) => class != :free
  }
}

// Returns what a field holds, unless that's links.
fn Drawing.value(self, cell: Cell) -> Text? {
  proved require @survey.structure.has_field(cell.slot, cell.field)
  claim never panics

  structure = @survey.structure
  match structure.fields[cell.field].content {
    :numbers(_) => structure.value(cell)
    :colors(_) => if structure.is_red(cell) { "red" } else { "black" }
    :key_lists(_, _) => {
      count = structure.keys_in(cell).size
      var keys = List.filled_by(min(count, max_keys), position => structure.key_at(cell, position))
      if count > max_keys { keys.push("… {(count - max_keys).with_commas()} more") }
      "[{keys.join(", ")}]"
    }
    :free_marks => "{structure.is_marked_free[cell.slot]}"
    :links(_, _) => none
  }
}

// Returns what a field holds, if that can go beside the slot's name without a line of its own.
fn Drawing.brief(self, cell: Cell) -> Text? {
  proved require @survey.structure.has_field(cell.slot, cell.field)
  claim never panics

  structure = @survey.structure
  field = structure.fields[cell.field]
  if @suspects.has(cell) { return none }
  if @value(cell) is some(value) { return value }
  if structure.is_empty(cell) { return "none" }
  :links(:refers, _) = field.content else return none
  if field.is_list { none } else { "{structure.name(try structure.target(cell))}" }
}

fn Drawing.cells(self, slot: Size) -> List<Cell> {
  require slot < @survey.structure.links.size
  claim never panics
  claim every cell in result { @survey.structure.has_field(cell.slot, cell.field) }

  List
    .filled_by(@survey.structure.fields.size, field => Cell { slot, field })
    .filter(cell => @shows(cell))
}

fn Drawing.name(self, slot: Size) -> Text {
  require slot < @survey.structure.links.size
  claim never panics

  tag = match @survey.census.classes[slot] {
    :reachable => ""
    :free => " FREE"
    :leaked => " LEAKED"
    :reachable_and_free => " REACHABLE AND FREE"
  }

  "{@survey.structure.name(slot)}{tag}"
}

fn Drawing.heading(self, slot: Size) -> Text {
  require slot < @survey.structure.links.size
  claim never panics

  values = @cells(slot)
    .filter_map(cell => "{@survey.structure.fields[cell.field].name}: {try @brief(cell)}")
  if values.is_empty() { @name(slot) } else { "{@name(slot)}  ({values.join(", ")})" }
}

fn Drawing.branches(self, cell: Cell) -> List<Branch> {
  proved require @survey.structure.has_field(cell.slot, cell.field)
  claim never panics
  claim every branch in result { (branch.target else -1) < @survey.structure.links.size }

  structure = @survey.structure
  field = structure.fields[cell.field]
  is_suspect = @suspects.has(cell)
  value = @value(cell)
    else if structure.is_empty(cell) { "none" } else { return @link_branches(cell) }
  [Branch { label: "{field.name}: {value}", is_suspect }]
}

fn Drawing.link_branches(self, cell: Cell) -> List<Branch> {
  require @survey.structure.has_cell(cell)
  claim never panics
  claim every branch in result { (branch.target else -1) < @survey.structure.links.size }

  structure = @survey.structure
  name = structure.fields[cell.field].name
  broken = structure.broken.get(cell) else []
  position = if @broken_link is some(link) and link.cell == cell { link.position } else { 0 }
  shown = broken[..min(max(position + 1, max_links), broken.size)].last_items(max_links)
  var branches = shown.map(each => Branch {
    label: match each.link {
      :out_of_range(index) => "{name} ─✗ {index}, out of range"
      :stale(stale) => "{name} ─✗ {structure.name(stale.slot)}, stale"
    },
  })

  // In a long list, the links to the slots of this drawing matter most.
  links = structure.links_in(cell)
  chosen = if links.size <= max_links {
    links.map(link => link.to)
  } else {
    @long_lists.first_among(cell, links, @slots, max_links)
  }

  for target in chosen { branches.push(Branch { label: "{name} ─▶ ", target }) }

  left_out = links.size + broken.size - branches.size
  for edit branch in branches { branch.is_suspect = @suspects.has(cell) }
  if left_out > 0 {
    is_suspect = branches.is_empty() and @suspects.has(cell)
    branches.push(Branch { label: "{name} … {left_out.with_commas()} more", is_suspect })
  }

  branches
}

// Draws a slot's branches, and under each those of its target, if that's in the drawing.
fn Drawing.add_outline(edit self, top: Size) {
  require top < @survey.structure.links.size
  claim never panics
  claim terminates

  @drawn.push(top)
  var pending = @branches_last_first(top, "")
  while pending.pop() is some(next) {
    invariant every each in pending { (each.branch.target else -1) < @survey.structure.links.size }
    decreases (@slots.count(slot => not @drawn.has(slot)), pending.size)

    start = "{next.indent}{if next.is_last { "└─" } else { "├─" }} {next.branch.label}"
    mark = if next.branch.is_suspect { "  ◀━━ suspect" } else { "" }
    target = next.branch.target else {
      @lines.push("{start}{mark}")
      continue
    }

    if @drawn.has(target) {
      @lines.push("{start}{@name(target)}, drawn above{mark}")
    } else if @slots.has(target) {
      @lines.push("{start}{@heading(target)}{mark}")
      @drawn.push(target)
      indent = "{next.indent}{if next.is_last { "   " } else { "│  " }}"
      pending.append(@branches_last_first(target, indent))
    } else {
      @lines.push("{start}{@name(target)} …{mark}")
    }
  }
}

fn Drawing.branches_last_first(self, slot: Size, indent: Str) -> List<Pending> {
  require slot < @survey.structure.links.size
  claim never panics
  claim every each in result { (each.branch.target else -1) < @survey.structure.links.size }

  var pending = List<Pending>()
  for cell in reverse @cells(slot) {
    if @brief(cell) is not none { continue }
    for branch in reverse @branches(cell) {
      pending.push(Pending { branch, indent, is_last: pending.is_empty() })
    }
  }

  pending
}
