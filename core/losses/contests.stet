// Weighs the two links that make a slot both reachable and free, where other slots have leaked.
//
// Either of them may have been meant for one of those. That slot's leftovers can swing the vote to
// the other, so each is added as a guess unless there's better evidence.
import ../checks/counts { Count }
import ../checks/free_lists { FreeLists }
import ../faults { Faults }
import ../survey { Survey }
import ./coverage { Coverage }

internal fn weigh_contests(
  survey: Survey,
  counts: [Count],
  rings: [Size],
  coverage: Coverage,
  edit faults: Faults,
) {
  proved require faults.are_about(survey.structure)
  proved require every rule in counts { rule.fits(survey.structure) }
  claim never panics
  claim faults.keep(old faults.all)

  if not faults.all.any(fault => fault.kind == :reachable_and_free) { return }
  leaked = survey.leaks()
  if leaked.is_empty() { return }

  structure = survey.structure
  leaky_pools = structure.pools_of(leaked)
  lists = FreeLists(survey, counts)
  var contests = List<Size>(), counted = List<Size>()
  for number, fault in faults.all {
    if fault.kind != :reachable_and_free or not leaky_pools.has(structure.pool_of(fault.slot)) {
      continue
    }

    contests.push(number)
    if lists.is_counted(fault.slot) { counted.push(number) }
  }

  misfit_pools = pools_of_misfits(survey, rings, leaked)
  suspect_links_in_use(survey, coverage, counted, misfit_pools, edit faults)
  suspect_free_links(survey, contests, edit faults)
  adopt_leaks(survey, lists, counted, edit faults)
}

// Each of the contests is for a slot whose free list's count is right.
fn suspect_links_in_use(
  survey: Survey,
  coverage: Coverage,
  contests: [Size],
  misfit_pools: Set<Size>,
  edit faults: Faults,
) {
  proved require faults.are_about(survey.structure)
  proved require every number in contests { number < faults.all.size }
  claim never panics
  claim faults.keep(old faults.all)

  confirmed = confirmed_in_use(survey)
  has_wrong_record =
    faults.all.any(fault => fault.kind is :wrong_tail | :wrong_count | :wrong_total)
  for number in contests {
    slot = faults.all[number].slot
    link = survey.census.in_use.via(slot) else continue
    if survey.is_contested(link.slot) or confirmed.has(slot) { continue }

    // If the link has a back link, then a slot that it lost still names it, and has voted for it.
    if coverage.with_back_link.has(link.field) { continue }

    // A right tail, count or total would be just as right with a leaked slot in this one's place.
    is_measured = coverage.measured_through.has(link.field) and not has_wrong_record
    if is_measured and misfit_pools.has(survey.structure.pool_of(slot)) { continue }

    faults.add_guesses(number, [link])
  }
}

// Suspects the free links that have been outvoted by nothing but leaks.
fn suspect_free_links(survey: Survey, contests: [Size], edit faults: Faults) {
  proved require faults.are_about(survey.structure)
  proved require every number in contests { number < faults.all.size }
  claim never panics
  claim faults.keep(old faults.all)

  structure = survey.structure
  others = faults.all.filter(fault => not fault.is_loss() and fault.kind != :reachable_and_free)
  faulty = Set.of(others.flat_map(fault => fault.suspects))
  for number in contests {
    contest = faults.all[number]
    if faults.likeliest(contest).any(cell => structure.frees(cell) or faulty.has(cell)) { continue }
    faults.add_guesses(number, contest.suspects.filter(cell => structure.frees(cell)))
  }
}

// Free lists whose counts are right have skipped no slot, but by way of a contested one. So a leak
// whose only clue is an old free link goes with the first of those in its pool.
fn adopt_leaks(survey: Survey, lists: FreeLists, contests: [Size], edit faults: Faults) {
  proved require faults.are_about(survey.structure)
  proved require every number in contests { number < faults.all.size }
  claim never panics
  claim faults.keep(old faults.all)

  structure = survey.structure
  var firsts = Map<Size, Size>()
  for number in contests {
    pool = structure.pool_of(faults.all[number].slot)
    if lists.are_right(pool) { _ = firsts.get_or_insert(pool, number) }
  }

  for number in 0..faults.all.size {
    leak = faults.all[number]
    if leak.kind != :leaked or leak.suspects.is_empty() { continue }
    if leak.suspects.any(cell => not structure.frees(cell) or faults.votes_for(cell) > 1) {
      continue
    }

    if firsts.get(structure.pool_of(leak.slot)) is some(contest) and contest < number {
      faults.replace_suspects(number, [])
      faults.put_under(number, contest)
    }
  }
}

// Returns the contested slots that are shown to be in use, by their marks or by a second link.
fn confirmed_in_use(survey: Survey) -> Set<Size> {
  claim never panics

  structure = survey.structure
  var linked = Set<Size>(), confirmed = Set<Size>()
  for slot in survey.census.in_use.order {
    if survey.is_contested(slot) {
      if structure.free_mark(slot) is not none and not structure.is_marked_free[slot] {
        confirmed.add(slot)
      }

      continue
    }

    for link in structure.links[slot] {
      if link.role != :frees and survey.is_contested(link.to) and not linked.add(link.to) {
        confirmed.add(link.to)
      }
    }
  }

  confirmed
}

// Returns the pools in which a leaked slot couldn't take a contested one's place, since it owns a
// slot that doesn't hang from there.
fn pools_of_misfits(survey: Survey, rings: [Size], leaked: [Size]) -> Set<Size> {
  proved require survey.structure.has_slots(leaked)
  claim never panics

  var pools = Set<Size>()
  for slot in leaked {
    for link in survey.structure.links[slot] {
      if link.role != :owns { continue }
      owner = survey.census.in_use.via(link.to) else continue
      closes_ring = rings.has(link.field) and owner.field != link.field
      if closes_ring or survey.is_contested(owner.slot) { continue }
      pools.add(survey.structure.pool_of(slot))
    }
  }

  pools
}
