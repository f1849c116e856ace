// Checks the free lists, against what's in use and against the marks.
import ../clusters { clusters }
import ../dangling { report_references_to }
import ../faults { Fault, Faults }
import ../structure { Cell }
import ../survey { Survey }
import ./counts { Count }
import ./free_lists { FreeLists, free_list_ends, freed_by, skippers }
import ./links { stale_holders }

// Finds the slots that are both reachable and free. One bad link can make a whole chain so.
internal fn check_contested(survey: Survey, edit faults: Faults) {
  proved require faults.are_about(survey.structure)
  claim never panics

  for cluster in contested_clusters(survey) {
    // The damage is in one of the links that enter the cluster.
    var suspects = List<Cell>()
    for slot in cluster {
      for claimant in claimants(survey, slot) {
        is_mark = claimant.slot == slot and not survey.census.free_list.has(slot)
        if is_mark or not survey.is_contested(claimant.slot) { suspects.push(claimant) }
      }
    }

    first = faults.add(Fault { ..contest(survey, cluster[0]), suspects })
    for slot in cluster[1..] { faults.add(Fault { ..contest(survey, slot), cause: first }) }
  }
}

fn contested_clusters(survey: Survey) -> List<List<Size>> {
  claim never panics
  claim every cluster in result {
    cluster.size > 0
      and every slot in cluster { survey.census.classes.get(slot) == :reachable_and_free }
  }

  contested = survey.census.in_use.order.filter(slot => survey.is_contested(slot))
  clusters(contested, slot => first_reached_from(survey, slot))
}

fn first_reached_from(survey: Survey, slot: Size) -> List<Size> {
  require slot < survey.structure.links.size
  claim never panics

  survey.structure.links[slot]
    .filter(link => survey.holders(link.role).via(link.to) == Cell { slot, field: link.field })
    .map(link => link.to)
}

// Returns the cell that keeps a contested slot in use, and the one that makes it free.
fn claimants(survey: Survey, slot: Size) -> [Cell; 2] {
  require slot < survey.structure.links.size and survey.is_contested(slot)
  claim never panics
  claim survey.structure.has_cell(result[0]) and survey.structure.has_cell(result[1])

  keeper = survey.census.in_use.via(slot) else panic("a free slot isn't a root")
  freer = survey.census.free_list.via(slot) else survey.structure.free_mark(slot)
  [keeper, freer else panic("a free slot is listed or marked")]
}

fn contest(survey: Survey, slot: Size) -> Fault {
  structure = survey.structure
  [keeper, freer] = claimants(survey, slot)
  reasons = "reachable by {structure.place(keeper)} and free by {structure.place(freer)}"
  Fault { kind: :reachable_and_free, slot, message: "{structure.name(slot)} is {reasons}" }
}

// Finds the slots that are on a free list, but aren't marked free.
internal fn check_marks(survey: Survey, edit faults: Faults) {
  proved require faults.are_about(survey.structure)
  claim never panics

  structure = survey.structure
  for slot in survey.census.free_list.order {
    if structure.is_marked_free[slot] { continue }
    mark = structure.free_mark(slot) else continue
    entry = survey.census.free_list.via(slot) else panic("only the header starts a free list")
    listing = "{structure.name(slot)} is listed as free by {structure.place(entry)}"
    message = "{listing}, but {structure.place(mark)} says that it isn't"
    faults.add(Fault { kind: :not_marked_free, slot, message, suspects: [entry, mark] })
  }
}

// Returns the slots that are marked free, but that their pool's free lists don't have.
fn unlisted_slots(survey: Survey) -> List<Size> {
  claim never panics
  claim survey.structure.has_slots(result)

  structure = survey.structure
  survey.slots_where(slot => {
    survey.census.classes[slot] == :free
      and not survey.census.free_list.has(slot)
      and structure.fields.any(field => field.content == :links(:frees, structure.pool_of(slot)))
  })
}

// Returns those of them that no free list can have lost. Their pool's free counts are right, and it
// has no unmarked slot on a free list, which may have taken their place.
internal fn mismarked_slots(survey: Survey, counts: [Count]) -> List<Size> {
  proved require every rule in counts { rule.fits(survey.structure) }
  claim never panics
  claim survey.structure.has_slots(result)

  structure = survey.structure
  unlisted = unlisted_slots(survey)
  if unlisted.is_empty() { return [] }

  lists = FreeLists(survey, counts)
  unmarked = survey.census.free_list.order.filter(slot => not structure.is_marked_free[slot])
  doubtful_pools = structure.pools_of(unmarked)
  unlisted.filter(slot => {
    pool = structure.pool_of(slot)
    lists.are_right(pool) and not doubtful_pools.has(pool)
  })
}

// Reports the slots whose marks are to blame, and the links that refer to them.
internal fn check_mismarked(survey: Survey, slots: [Size], edit faults: Faults) {
  proved require faults.are_about(survey.structure) and survey.structure.has_slots(slots)
  claim never panics

  if slots.is_empty() { return }
  structure = survey.structure
  ends = free_list_ends(survey)

  // A slot that would only be leaked without its mark may have been freed, and not listed or
  // counted.
  for cluster in clusters(
    slots,
    slot => freed_by(structure.links[slot]).filter(to => would_leak(survey, to)),
  ) {
    var cause: Size? = none
    for slot in cluster {
      mark = structure.free_mark(slot) else continue
      fault = Fault { ..unlisted_fault(survey, slot), is_mismark: true, suspects: [mark] }
      if cause is none {
        guesses = if would_leak(survey, slot) { skippers(cluster, survey, ends, []) } else { [] }
        cause = faults.add(Fault { ..fault, guesses })
      } else {
        faults.add(Fault { ..fault, guesses: [mark], cause })
      }
    }
  }

  report_references_to(survey, faults.mismarked(), edit faults)
}

// Whether a slot would be a fault, if nothing kept it in use and it weren't free.
fn would_leak(survey: Survey, slot: Size) -> Bool {
  require slot < survey.structure.links.size
  claim never panics

  structure = survey.structure
  structure.anchors[slot] == :loose
    and not structure.pools[structure.pool_of(slot)].may_hold_garbage
}

// Finds the other slots that are marked free, but that their pool's free lists have lost.
pub fn check_unlisted(survey: Survey, edit faults: Faults) {
  require faults.are_about(survey.structure)
  claim never panics
  claim faults.keep(old faults.all)

  structure = survey.structure
  mismarked = faults.mismarked()
  lost = unlisted_slots(survey).filter(slot => not mismarked.has(slot))
  if lost.is_empty() { return }
  ends = free_list_ends(survey)
  stale = stale_holders(structure, faults)
  for cluster in clusters(lost, slot => freed_by(structure.links[slot])) {
    invariant faults.keep(old faults.all)

    suspects = skippers(cluster, survey, ends, stale.get(cluster[0]) else [])
    first = faults.add(Fault { ..unlisted_fault(survey, cluster[0]), suspects })
    for slot in cluster[1..] {
      faults.add(Fault { ..unlisted_fault(survey, slot), cause: first })
    }
  }
}

fn unlisted_fault(survey: Survey, slot: Size) -> Fault {
  message = "{survey.structure.name(slot)} is marked free, but it isn't on a free list"
  Fault { kind: :not_listed_free, slot, message }
}
