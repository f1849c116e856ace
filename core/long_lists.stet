// Finds the links of a list that lead to some slots, without reading all of the list. Many findings
// may be drawn beside the same long one.
import ./structure { Cell, Link, Structure }

// A list of up to this many links is sorted whenever it's needed.
const short = 64

data Entry { to: Size, position: Size }

pub type LongLists { by_target: Map<Cell, List<Entry>> = Map() }

pub fn LongLists.new(structure: Structure) -> LongLists {
  claim never panics

  var lists = LongLists {}
  for slot, all in structure.links {
    if all.size <= short { continue }
    for field in 0..structure.fields.size {
      cell = Cell { slot, field }
      links = structure.links_in(cell)
      if links.size > short { lists.by_target[cell] = by_target(links) }
    }
  }

  lists
}

// This is for a report that has nothing to draw.
pub fn LongLists.empty() -> LongLists { LongLists {} }

// Returns the targets of the first few of a cell's links that lead to one of `slots`.
pub fn LongLists.first_among(
  self,
  cell: Cell,
  links: [Link],
  slots: [Size],
  limit: Size,
) -> List<Size> {
  claim never panics
  claim every slot in result { slots.has(slot) }

  if @by_target.get(cell) is some(entries) {
    first_among(entries, slots, limit)
  } else {
    first_among(by_target(links), slots, limit)
  }
}

fn first_among(entries: [Entry], slots: [Size], limit: Size) -> List<Size> {
  claim never panics
  claim every slot in result { slots.has(slot) }

  var found = List<Entry>()
  for slot in slots {
    invariant every entry in found { slots.has(entry.to) }

    for entry in entries[entries.partition_point(entry => entry.to < slot)..].first_items(limit) {
      if entry.to == slot { found.push(entry) }
    }
  }

  found.sort_by_int(entry => entry.position)
  found.first_items(limit).map(entry => entry.to)
}

// Links to the same slot keep their order.
fn by_target(links: [Link]) -> List<Entry> {
  claim never panics

  var entries = List.filled_by(links.size, position => Entry { to: links[position].to, position })
  entries.sort_by_int(entry => entry.to)
  entries
}
