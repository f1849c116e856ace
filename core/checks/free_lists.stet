// What's known of the free lists: how they compare with their counts, and where they end.
import ../structure { Cell, Link, Structure, header_pool, header_slot }
import ../survey { Survey }
import ./counts { Count }

// A list is known by the header's field that starts it.
pub type FreeLists { list_of: Map<Size, Size>, right: Set<Size>, right_pools: Set<Size> }

pub fn FreeLists.new(survey: Survey, counts: [Count]) -> FreeLists {
  require counts.all(rule => rule.fits(survey.structure))
  claim never panics

  structure = survey.structure
  var list_of = Map<Size, Size>(), lengths = Map<Size, Int>()
  for slot in survey.census.free_list.order {
    via = survey.census.free_list.via(slot) else continue
    list = list_of.get(via.slot) else via.field
    list_of[slot] = list
    lengths.increment(list)
  }

  var right = Set<Size>(), right_pools = Set<Size>()
  for pool in 0..structure.pools.size {
    entries = free_entries(structure, pool)
    for entry in entries {
      if stored_length(structure, counts, entry, pool) == (lengths.get(entry) else 0) {
        right.add(entry)
      }
    }

    if not entries.is_empty() and entries.all(entry => right.has(entry)) { right_pools.add(pool) }
  }

  FreeLists { list_of, right, right_pools }
}

// Whether a slot is on a free list whose count is right.
pub fn FreeLists.is_counted(self, slot: Size) -> Bool {
  @list_of.get(slot) is some(list) and @right.has(list)
}

// Whether a pool has free lists, and each has a count that's right.
pub fn FreeLists.are_right(self, pool: Size) -> Bool { @right_pools.has(pool) }

// Returns how many of a pool's leaked slots its free lists are short of, if marks or counts say.
pub fn free_shortfall(survey: Survey, counts: [Count], pool: Size) -> Int? {
  require pool < survey.structure.pools.size
  require counts.all(rule => rule.fits(survey.structure))
  claim never panics

  structure = survey.structure

  // A slot that's marked free isn't leaked, even if its list has lost it.
  if structure.pools[pool].mark_field is not none { return 0 }

  var counted = 0
  for entry in free_entries(structure, pool) {
    counted = try counted.checked_add(try stored_length(structure, counts, entry, pool))
  }

  listed = survey.census.free_list.order.count(slot => {
    structure.pools[pool].has(slot) and not survey.is_contested(slot)
  })

  if counted >= listed { counted - listed } else { none }
}

// Returns the fields that start a pool's free lists.
fn free_entries(structure: Structure, pool: Size) -> List<Size> {
  structure.fields_where(
    field => field.content == :links(:frees, pool) and field.pool == header_pool
  )
}

// Returns the length that the header gives one of a pool's free lists, if it counts all of it.
fn stored_length(structure: Structure, counts: [Count], entry: Size, pool: Size) -> Size? {
  proved require every rule in counts { rule.fits(structure) }
  proved require entry < structure.fields.size and structure.fields[entry].pool == header_pool
  claim never panics

  steps = structure.fields_where(
    field => field.content == :links(:frees, pool) and field.pool != header_pool
  )
  rule = try counts.first_where(rule => {
    rule.entry == entry and rule.amount is none and steps.all(field => rule.along.has(field))
  })

  Size.of(structure.number(Cell { slot: header_slot, field: rule.field }))
}

// Returns the slots that these links would put on a free list.
pub fn freed_by(links: [Link]) -> List<Size> {
  links.filter(link => link.role == :frees).map(link => link.to)
}

// Returns the free links that may have lost a cluster. `stale` has the handles that name it.
internal fn skippers(
  cluster: [Size],
  survey: Survey,
  ends: [List<Cell>],
  stale: [Cell],
) -> List<Cell> {
  proved require cluster.size > 0 and survey.structure.has_slots(cluster)
  proved require ends.size == survey.structure.pools.size and survey.structure.has_cells(stale)
  proved require every cells in ends { survey.structure.has_cells(cells) }
  claim never panics
  claim survey.structure.has_cells(result)

  structure = survey.structure
  successors = cluster.flat_map(slot => freed_by(structure.links[slot]))
  prove structure.has_slots(successors)
  cells = successors.filter_map(slot => survey.census.free_list.via(slot))
    + stale.filter(cell => structure.frees(cell))
  if cells.is_empty() and ends[structure.pool_of(cluster[0])] is [only] { [only] } else { cells }
}

// Returns the cells at which each pool's free lists stop, and so may have been cut.
pub fn free_list_ends(survey: Survey) -> List<List<Cell>> {
  claim never panics
  claim result.size == survey.structure.pools.size
  claim every cells in result { survey.structure.has_cells(cells) }

  structure = survey.structure
  var ends = List<List<Cell>>.filled(structure.pools.size, [])
  for field, declared in structure.fields {
    :links(:frees, pool) = declared.content else continue
    for slot in survey.slots_with(field) {
      cell = Cell { slot, field }
      if declared.is_list or structure.is_empty(cell) { ends[pool].push(cell) }
    }
  }

  ends
}
