// Tells which free lists are as long as their counts say.
import ../structure { Cell, Structure, header_pool, header_slot }
import ../survey { Survey }
import ./counts { Count }

// A list is known by the header's field that starts it.
pub type FreeLists { list_of: Map<Size, Size>, right: Set<Size>, right_pools: Set<Size> }

internal fn FreeLists.new(survey: Survey, counts: [Count]) -> FreeLists {
  proved require every rule in counts { rule.fits(survey.structure) }
  claim never panics

  structure = survey.structure
  var list_of = Map<Size, Size>(), lengths = Map<Size, Int>()
  for slot in survey.census.free_list.order {
    via = survey.census.free_list.via(slot) else continue
    list = list_of.get(via.slot) else via.field
    list_of[slot] = list
    lengths.increment(list)
  }

  var right = Set<Size>(), right_pools = Set<Size>()
  for pool in 0..structure.pools.size {
    entries = free_entries(structure, pool)
    for entry in entries {
      if stored_length(structure, counts, entry, pool) == (lengths.get(entry) else 0) {
        right.add(entry)
      }
    }

    if not entries.is_empty() and entries.all(entry => right.has(entry)) { right_pools.add(pool) }
  }

  FreeLists { list_of, right, right_pools }
}

// Whether a slot is on a free list whose count is right.
pub fn FreeLists.is_counted(self, slot: Size) -> Bool {
  @list_of.get(slot) is some(list) and @right.has(list)
}

// Whether a pool has free lists, and each has a count that's right.
pub fn FreeLists.are_right(self, pool: Size) -> Bool { @right_pools.has(pool) }

// Returns the fields that start a pool's free lists.
pub fn free_entries(structure: Structure, pool: Size) -> List<Size> {
  structure.fields_where(
    field => field.content == :links(:frees, pool) and field.pool == header_pool
  )
}

// Returns the length that the header gives one of a pool's free lists, if it counts all of it.
internal fn stored_length(structure: Structure, counts: [Count], entry: Size, pool: Size) -> Size? {
  proved require every rule in counts { rule.fits(structure) }
  proved require entry < structure.fields.size and structure.fields[entry].pool == header_pool
  claim never panics

  steps = structure.fields_where(
    field => field.content == :links(:frees, pool) and field.pool != header_pool
  )
  rule = try counts.first_where(rule => {
    rule.entry == entry and rule.amount is none and steps.all(field => rule.along.has(field))
  })

  Size.of(structure.number(Cell { slot: header_slot, field: rule.field }))
}
