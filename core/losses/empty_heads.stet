// Suspects the heads that are empty, for the leaks that no link in use is known to have caused. A
// head, or a root, is a link that keeps slots of another pool in use.
//
// An empty head usually looks just as it would if it had never held anything. So it gets no votes,
// and is added to a finding as a guess, beside whatever the votes chose.
import ../checks/free_lists { free_list_ends, freed_by }
import ../clusters { clusters }
import ../faults { Faults }
import ../structure { Cell, Structure, header_pool, header_slot }
import ../survey { Survey }
import ./coverage { Coverage }

// A cluster of leaked slots.
data Leak {
  number: Size,  // That of its first fault.
  top: Size,     // The slot that its first slot would be put under, if there were no free links.
  slots: List<Size> = [],
  is_mixed: Bool = false,  // Without free links, some of its slots would be under another.
  is_referred_to: Bool = false,
}

spec fn Leak.fits(self, structure: Structure, faults: Faults) -> Bool {
  @number < faults.all.size and @top < structure.links.size and structure.has_slots(@slots)
}

internal fn suspect_empty_heads(survey: Survey, coverage: Coverage, edit faults: Faults) {
  require coverage.free_shortfalls.size == survey.structure.pools.size
  proved require faults.are_about(survey.structure)
  claim never panics
  claim faults.keep(old faults.all)

  structure = survey.structure
  leaked = survey.leaks()
  if leaked.is_empty() or not has_empty_head(survey) { return }

  faulty = faults.suspects_apart_from_losses()
  by_pool = grouped_by_pool(open_leaks(survey, faults, faulty), structure)
  for _, leaks in by_pool {
    suspect_in_pool(survey, coverage, leaks, leaked, faulty, edit faults)
  }
}

fn grouped_by_pool(leaks: [Leak], structure: Structure) -> Map<Size, List<Leak>> {
  proved require every leak in leaks { leak.top < structure.links.size }
  claim never panics
  claim every _, group in result {
    group.size > 0 and every leak in group { leaks.has(leak) }
  }

  var groups = Map<Size, List<Leak>>()
  for leak in leaks {
    invariant every _, group in groups {
      group.size > 0 and every each in group { leaks.has(each) }
    }

    groups.get_or_insert(structure.pool_of(leak.top), []).push(leak)
  }

  groups
}

// The leaks are all in one pool.
fn suspect_in_pool(
  survey: Survey,
  coverage: Coverage,
  leaks: [Leak],
  leaked: [Size],
  faulty: Set<Cell>,
  edit faults: Faults,
) {
  require coverage.free_shortfalls.size == survey.structure.pools.size
  proved require faults.are_about(survey.structure)
  proved require leaks.size > 0 and every leak in leaks { leak.fits(survey.structure, faults) }
  claim never panics
  claim faults.keep(old faults.all)

  structure = survey.structure
  pool = structure.pool_of(leaks[0].top)
  shortfall = coverage.free_shortfalls[pool]
  lost = leaked.count(slot => structure.pools[pool].has(slot))
  if shortfall is some(count) and count >= lost { return }

  // A head that its old slots still name mustn't be outvoted, unless its records clear it.
  for leak in leaks {
    invariant faults.keep(old faults.all)

    named = faults.all[leak.number].suspects.filter(cell => {
      structure.is_empty_head(cell)
        and (faulty.has(cell) or not coverage.with_tail_or_length.has(cell.field))
    })

    faults.add_guesses(leak.number, named)
  }

  heads = unpaired_heads(structure, pool, faults, faulty) + unrecorded_heads(survey, pool, coverage)
  unexplained =
    leaks.filter(leak => not faults.all[leak.number].suspects.any(cell => faulty.has(cell)))
  if unexplained.is_empty() {
    faults.add_guesses(leaks[0].number, heads)
  } else {
    guess_heads(survey, unexplained, heads, faulty, shortfall is none, edit faults)
  }
}

fn has_empty_head(survey: Survey) -> Bool {
  claim never panics

  for field in survey.structure.fields_where(field => field.is_head()) {
    for slot in survey.slots_with(field) {
      if survey.structure.is_empty(Cell { slot, field }) { return true }
    }
  }

  false
}

// Makes one finding of leaks that no other fault explains, if an empty head might. A finding for
// each would take quadratic time with many leaks and many heads.
fn guess_heads(
  survey: Survey,
  leaks: [Leak],
  take heads: List<Cell>,
  faulty: Set<Cell>,
  may_be_free: Bool,
  edit faults: Faults,
) {
  proved require faults.are_about(survey.structure) and survey.structure.has_cells(heads)
  proved require leaks.size > 0 and every leak in leaks { leak.fits(survey.structure, faults) }
  claim never panics
  claim faults.keep(old faults.all)

  structure = survey.structure
  first = leaks.map(leak => leak.number).min() else panic("there is a leak")
  clues = leaks.flat_map(leak => faults.all[leak.number].suspects)

  // If the header keeps nothing in the pool, its roots are suspected whatever their records say.
  roots = emptied_roots(structure, structure.pool_of(leaks[0].top))
  faulty_root = roots.first_where(cell => faulty.has(cell))
  if faulty_root is none and clues.all(cell => structure.frees(cell)) { heads.extend(roots) }
  if heads.is_empty() {
    if faulty_root is some(root) and clues.is_empty() {
      for leak in leaks { faults.add_suspects(leak.number, [root]) }
    }

    return
  }

  for leak in leaks {
    if leak.number != first { faults.put_under(leak.number, first) }
  }

  faults.add_guesses(first, heads)
  if may_be_free and clues.is_empty() { faults.add_guesses(first, end_of_free_list(survey, leaks)) }
}

// Returns the leaks that may have begun at a head.
fn open_leaks(survey: Survey, faults: Faults, faulty: Set<Cell>) -> List<Leak> {
  proved require faults.are_about(survey.structure)
  claim never panics
  claim every leak in result { leak.fits(survey.structure, faults) }

  structure = survey.structure
  var leaks = Map<Size, Leak>(), counted = Set<Size>()
  top_of = tops(survey)
  for number, first in faults.origins() {
    invariant every first_number, leak in leaks {
      first_number < faults.all.size and leak.fits(structure, faults)
    }

    fault = faults.all[number]
    if faults.all[first].kind != :leaked { continue }
    edit leak = leaks.get_or_insert(first, Leak { number: first, top: top_of[fault.slot] })
    match fault.kind {
      :leaked => {
        leak.slots.push(fault.slot)
        if top_of[fault.slot] != leak.top { leak.is_mixed = true }
      }
      :dangling_link => leak.is_referred_to = true
      // Such a count is of a tree that has lost a branch, and still has its root. One with no
      // suspects has only inherited its error.
      :wrong_count if faults.all[first].suspects.is_empty() and not fault.suspects.is_empty() => {
        counted.add(first)
      }
      else => {}
    }
  }

  var leaks_blamed_on = Map<Cell, Int>()
  for first, _ in leaks {
    for cell in faults.all[first].suspects { leaks_blamed_on.increment(cell) }
  }

  leaks.values().filter(leak => {
    holders = faults.all[leak.number].suspects.filter(cell => not structure.frees(cell))
    is_traced = counted.has(leak.number)
      or holders.any(cell => faulty.has(cell) or not structure.is_empty_head(cell))

    // One link can only have lost one part, however many name it or are joined by free links.
    has_rival = holders.any(cell => {
      is_single = not structure.fields[cell.field].is_list
      is_single and structure.is_empty_head(cell) and leaks_blamed_on.get(cell) != 1
    })

    not is_traced or leak.is_mixed or has_rival
  })
}

// Returns the slot that each leaked one would be put under, if there were no free links.
fn tops(survey: Survey) -> List<Size> {
  claim never panics
  claim result.size == survey.structure.links.size and survey.structure.has_slots(result)

  var top_of = List<Size>.filled(survey.structure.links.size, 0)
  for part in clusters(survey.leaks(), slot => kept_by(survey.structure, slot)) {
    for slot in part { top_of[slot] = part[0] }
  }

  top_of
}

fn kept_by(structure: Structure, slot: Size) -> List<Size> {
  structure.links[slot].filter(link => link.role is :owns | :shares).map(link => link.to)
}

// Returns the empty heads into a pool that are loose ends, and were paired with no leak.
fn unpaired_heads(
  structure: Structure,
  pool: Size,
  faults: Faults,
  faulty: Set<Cell>,
) -> List<Cell> {
  proved require faults.are_about(structure)
  claim never panics
  claim structure.has_cells(result)

  faults.all
    .flat_map(fault => fault.loose_ends)
    .filter(cell => structure.is_empty_head(cell) and not faulty.has(cell))
    .filter(cell => structure.link_type(cell.field).1 == pool)
}

// Returns the empty heads into a pool that could have lost slots without breaking another rule.
fn unrecorded_heads(survey: Survey, pool: Size, coverage: Coverage) -> List<Cell> {
  claim never panics
  claim survey.structure.has_cells(result)

  survey.structure.head_fields(pool)
    .filter(
      field => not coverage.with_tail_or_length.has(field)
        and not coverage.with_back_link.has(field)
    )
    .flat_map(field => survey.slots_with(field).map(slot => Cell { slot, field }))
    .filter(cell => survey.structure.is_empty(cell))
}

// Returns the header's heads into a pool, if they're all empty.
fn emptied_roots(structure: Structure, pool: Size) -> List<Cell> {
  claim never panics
  claim structure.has_cells(result)

  cells = structure.head_fields(pool)
    .filter(field => structure.fields[field].pool == header_pool)
    .map(field => Cell { slot: header_slot, field })
  if cells.all(cell => structure.is_empty(cell)) { cells } else { [] }
}

// Returns the end of the pool's only free list, if all of these slots could have been cut from it.
fn end_of_free_list(survey: Survey, leaks: [Leak]) -> List<Cell> {
  proved require leaks.size > 0 and leaks[0].top < survey.structure.links.size
  proved require every leak in leaks { survey.structure.has_slots(leak.slots) }
  claim never panics
  claim survey.structure.has_cells(result)

  structure = survey.structure
  ends = free_list_ends(survey)[structure.pool_of(leaks[0].top)]
  if ends.size != 1 or leaks.any(leak => leak.is_referred_to) { return [] }

  chains = clusters(leaks.flat_map(leak => leak.slots), slot => freed_by(structure.links[slot]))
  if chains.size == 1 or structure.fields[ends[0].field].is_list { ends } else { [] }
}
