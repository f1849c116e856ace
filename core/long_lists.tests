import ./structure { Field }

type Slot = Int where 1 <= it <= 12
type Length = Int where 0 <= it <= 200

test "the first links to some slots are those that reading the whole list finds" (
  pattern: List<Slot>,
  length: Length,
  wanted: Set<Slot>,
) {
  if pattern.is_empty() { return }
  var structure = Structure.new("top")
  pool = structure.add_pool("node", 12, none)
  field = structure.add_field(Field { name: "all", pool: 0, content: :links(:shares, pool) })
  cell = Cell { slot: 0, field }
  targets: List<Size> = List.filled_by(length, at => pattern[at % pattern.size])
  for slot in targets { structure.add_link(cell, slot - 1) }

  slots: List<Size> = wanted.keys().map(slot => slot)
  expect LongLists(structure).first_among(cell, structure.links_in(cell), slots, 4)
    == targets.filter(slot => slots.has(slot)).first_items(4)
}
