// Draws a few slots and their links as an outline.
import ./structure { Cell, header_slot }
import ./survey { Survey }

// A drawing should fit on a screen. What these leave out of a list of links is counted.
const max_slots = 12
const max_links = 4

// One line under a slot. If it has a target that's in the drawing, that slot is drawn there.
data Branch { label: Text, target: Size? = none, is_suspect: Bool = false }

type Drawing {
  survey: read Survey,
  slots: List<Size>,
  suspects: [Cell],
  drawn: List<Size> = [],
  lines: List<Text> = [],
}

// `focus` has the slots to draw, with the most important first.
pub fn draw(survey: Survey, focus: [Size], suspects: [Cell]) -> Text {
  slots = neighborhood(survey, focus, suspects)
  var drawing = Drawing { survey, slots, suspects }

  // Starting from the slots that are nearest to a root makes the outline follow the links down.
  for slot in slots.sorted_by(slot => distance(survey, slot)) {
    if drawing.drawn.has(slot) { continue }
    if not drawing.lines.is_empty() { drawing.lines.push("") }
    drawing.lines.push(drawing.heading(slot))
    drawing.add_branches(slot, "")
  }

  drawing.lines.join("\n")
}

// Returns the focus, the suspects and their targets, and then the slots that hold those.
fn neighborhood(survey: Survey, focus: [Size], suspects: [Cell]) -> List<Size> {
  var slots = Set.of(focus.first_items(1))
  for cell in suspects.first_items(max_slots) {
    slots.add(cell.slot)
    if survey.structure.links_in(cell) is [link] { slots.add(link.to) }
  }

  slots.extend(focus.first_items(max_slots))
  for slot in slots.keys() {
    holder = survey.census.in_use.via(slot) else survey.census.free_list.via(slot)
    if holder is some(cell) { slots.add(cell.slot) }
  }

  copy slots.keys().first_items(max_slots)
}

// Slots in use come first, then those on a free list, and last those that nothing leads to.
fn distance(survey: Survey, slot: Size) -> (Int, Int) {
  if survey.census.in_use.visits[slot] is some(visit) { return (0, visit.depth) }
  if survey.census.free_list.visits[slot] is some(visit) { return (1, visit.depth) }
  (2, 0)
}

// Whether a field means anything in this slot. A leaked slot is shown as if it were in use.
fn Drawing.shows(self, cell: Cell) -> Bool {
  field = @survey.structure.fields[cell.field]
  if not @survey.structure.pools[field.pool].has(cell.slot) { return false }
  if @suspects.has(cell) or cell.slot == header_slot { return true }
  class = @survey.census.classes[cell.slot]
  match field.content {
    :free_marks => false
    :links(:frees, _) => class is :free | :reachable_and_free
    :links(_, _) | :numbers(_) => class != :free
  }
}

// Returns what a field holds, if that can go beside the slot's name without a line of its own.
fn Drawing.brief(self, cell: Cell) -> Text? {
  structure = @survey.structure
  field = structure.fields[cell.field]
  if @suspects.has(cell) { return none }
  if field.content is :numbers(_) { return structure.value(cell) }
  if structure.is_empty(cell) { return "none" }
  :links(:refers, _) = field.content else return none
  if field.is_list { none } else { "{structure.name(try structure.target(cell))}" }
}

fn Drawing.cells(self, slot: Size) -> List<Cell> {
  List
    .filled_by(@survey.structure.fields.size, field => Cell { slot, field })
    .filter(cell => @shows(cell))
}

fn Drawing.name(self, slot: Size) -> Text {
  tag = match @survey.census.classes[slot] {
    :reachable => ""
    :free => " FREE"
    :leaked => " LEAKED"
    :reachable_and_free => " REACHABLE AND FREE"
  }

  "{@survey.structure.name(slot)}{tag}"
}

fn Drawing.heading(self, slot: Size) -> Text {
  values = @cells(slot)
    .filter_map(cell => "{@survey.structure.fields[cell.field].name}: {try @brief(cell)}")
  if values.is_empty() { @name(slot) } else { "{@name(slot)}  ({values.join(", ")})" }
}

fn Drawing.branches(self, cell: Cell) -> List<Branch> {
  structure = @survey.structure
  field = structure.fields[cell.field]
  is_suspect = @suspects.has(cell)
  value = match field.content {
    :numbers(_) => structure.value(cell)
    :free_marks => "{structure.is_marked_free[cell.slot]}"
    :links(_, _) => if structure.is_empty(cell) { "none" } else { return @link_branches(cell) }
  }

  [Branch { label: "{field.name}: {value}", is_suspect }]
}

fn Drawing.link_branches(self, cell: Cell) -> List<Branch> {
  structure = @survey.structure
  name = structure.fields[cell.field].name
  broken = structure.broken.get(cell) else []
  var branches = broken.first_items(max_links).map(link => Branch {
    label: match link {
      :out_of_range(index) => "{name} ─✗ {index}, out of range"
      :stale(stale) => "{name} ─✗ {structure.name(stale.slot)}, stale"
    },
  })

  // In a long list, the links to the slots of this drawing matter most.
  links = structure.links_in(cell)
  chosen = if links.size <= max_links {
    copy links
  } else {
    links.filter(link => @slots.has(link.to))
  }

  for link in chosen.first_items(max_links) {
    branches.push(Branch { label: "{name} ─▶ ", target: link.to })
  }

  left_out = links.size + broken.size - branches.size
  for edit branch in branches { branch.is_suspect = @suspects.has(cell) }
  if left_out > 0 {
    is_suspect = branches.is_empty() and @suspects.has(cell)
    branches.push(Branch { label: "{name} … {left_out.with_commas()} more", is_suspect })
  }

  branches
}

fn Drawing.add_branches(edit self, slot: Size, indent: Str) {
  @drawn.push(slot)
  branches = @cells(slot).filter(cell => @brief(cell) is none).flat_map(cell => @branches(cell))
  for position, branch in branches {
    is_last = position == branches.size - 1
    start = "{indent}{if is_last { "└─" } else { "├─" }} {branch.label}"
    mark = if branch.is_suspect { "  ◀━━ suspect" } else { "" }
    target = branch.target else {
      @lines.push("{start}{mark}")
      continue
    }

    if @drawn.has(target) {
      @lines.push("{start}{@name(target)}, drawn above{mark}")
    } else if @slots.has(target) {
      @lines.push("{start}{@heading(target)}{mark}")

      // allow(may-not-terminate): Each call draws another of at most `max_slots` slots.
      @add_branches(target, "{indent}{if is_last { "   " } else { "│  " }}")
    } else {
      @lines.push("{start}{@name(target)} …{mark}")
    }
  }
}
