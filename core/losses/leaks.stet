// Reports the leaked slots, in clusters, and suspects the links that their own fields point to.
import ../checks/back_links { Answer, doubtful }
import ../checks/links { stale_holders }
import ../checks/rules { Rules }
import ../clusters { clusters }
import ../dangling { report_references_to }
import ../faults { Fault, Faults }
import ../rings { Rings }
import ../structure { Cell, Link, Structure }
import ../survey { Survey }
import ./lost_lists { LostLists }

// What a lost slot's old links can be compared with.
data Clues {
  answers: [Answer],
  rings: [Size],
  // For a slot and a ring's field, the cell that leads to that slot, or else where its ring is cut.
  ring_entries: Map<Cell, Cell>,
}

spec fn Clues.fit(self, structure: Structure) -> Bool {
  (every answer in @answers { answer.fits(structure) })
    and every _, cell in @ring_entries { structure.has_cell(cell) }
}

// The free links of the slots in `is_from_use` are leftovers, and no cluster mixes those slots
// with others.
internal fn check_leaks(survey: Survey, rules: Rules, is_from_use: [Bool], edit faults: Faults) {
  proved require rules.fit(survey.structure) and faults.are_about(survey.structure)
  proved require is_from_use.size == survey.structure.links.size
  claim never panics
  claim faults.keep(old faults.all)

  // Garbage is never reported as a leak, and nor is a slot of any other class.
  claim are_forbidden(faults, old faults.all.size, survey)

  structure = survey.structure
  lost = leaked_clusters(survey, is_from_use)
  if lost.is_empty() { return }

  clues = Clues {
    answers: rules.answers,
    rings: rules.rings,
    ring_entries: ring_entries(survey, rules.rings),
  }

  var lists = LostLists(survey, rules.tails, rules.counts, rules.answers)
  stale = stale_holders(structure, faults)
  unkept = kept_by_mismarked(structure, faults)
  for cluster in lost {
    var suspects = suspects_for(cluster, survey, clues, lists, is_from_use, faults)

    // A ring may have been held at any of its slots, but that's a weaker clue than the others.
    named = if suspects.is_empty() { cluster[..] } else { cluster[..1] }
    if named.filter_map(slot => stale.get(slot)).first() is some(cells) { suspects.extend(cells) }
    cause = cluster.filter_map(slot => unkept.get(slot)).first()
    if cause is not none {
      suspects = []
    } else if suspects.is_empty() and lists.take_as_long_as(cluster, structure) is some(cell) {
      suspects = [cell]
    }

    head = structure.name(cluster[0])
    message = "{head} is leaked: nothing keeps it in use, and it isn't free"
    first = faults.add(Fault { kind: :leaked, slot: cluster[0], message, suspects, cause })
    for slot in cluster[1..] {
      along = "{structure.name(slot)} is leaked along with {head}"
      faults.add(Fault { kind: :leaked, slot, message: along, cause: first })
    }
  }

  report_references_to(survey, faults.by_slot(:leaked), edit faults)
}

// Whether each leak among the faults, from this number on, is one that its pool doesn't allow.
spec fn are_forbidden(faults: Faults, from: Size, survey: Survey) -> Bool {
  every number in from..faults.all.size {
    fault = faults.all[number]
    if fault.kind == :leaked { survey.is_forbidden_leak(fault.slot) }
  }
}

// Returns the slots that would be in use but for a wrong free mark, each with that mark's fault.
fn kept_by_mismarked(structure: Structure, faults: Faults) -> Map<Size, Size> {
  proved require faults.are_about(structure)
  claim never panics
  claim every _, number in result { number < faults.all.size }

  var kept = Map<Size, Size>()
  for slot, number in faults.mismarked() {
    for link in structure.links[slot] {
      if link.role is :owns | :shares { kept[link.to] = number }
    }
  }

  kept
}

fn leaked_clusters(survey: Survey, is_from_use: [Bool]) -> List<List<Size>> {
  require is_from_use.size == survey.structure.links.size
  claim never panics
  claim every cluster in result { cluster.size > 0 and survey.structure.has_slots(cluster) }
  claim every cluster in result {
    every slot in cluster { survey.is_forbidden_leak(slot) }
  }

  clusters(survey.leaks(), slot => {
    held_by(trusted_links(survey, slot, is_from_use))
      .filter(to => is_from_use[to] == is_from_use[slot])
  })
}

// Returns the cells that may have lost a cluster, going by its links and by the tails of lists.
fn suspects_for(
  cluster: [Size],
  survey: Survey,
  clues: Clues,
  lists: LostLists,
  is_from_use: [Bool],
  faults: Faults,
) -> List<Cell> {
  require is_from_use.size == survey.structure.links.size
  proved require survey.structure.has_slots(cluster)
    and clues.fit(survey.structure)
    and lists.fit(survey.structure)
  claim never panics
  claim survey.structure.has_cells(result)

  var suspects = List<Cell>()
  for slot in cluster {
    for link in trusted_links(survey, slot, is_from_use) {
      suspects.append(former_holders(survey, clues, slot, link, faults))

      // A tail that shares its slot has kept that one from leaking.
      if link.role == :owns and survey.census.in_use.has(link.to) {
        suspects.append(lists.ending_in([link.to]))
      }
    }
  }

  suspects + lists.ending_in(cluster)
}

fn trusted_links(survey: Survey, slot: Size, is_from_use: [Bool]) -> List<Link> {
  require slot < survey.structure.links.size and slot < is_from_use.size
  claim never panics
  claim every link in result { link.to < survey.structure.links.size }

  survey.structure.links[slot].filter(link => link.role != :frees or not is_from_use[slot])
}

fn held_by(links: [Link]) -> List<Size> {
  links.filter(link => link.role != :refers).map(link => link.to)
}

fn ring_entries(survey: Survey, rings: [Size]) -> Map<Cell, Cell> {
  proved require every field in rings { survey.structure.has_links(field) }
  claim never panics
  claim every _, cell in result { survey.structure.has_cell(cell) }

  var entries = Map<Cell, Cell>()
  for field in rings {
    slots = survey.slots_with(field)
    for slot in slots {
      cell = Cell { slot, field }
      if survey.structure.target(cell) is some(next) { entries[Cell { slot: next, field }] = cell }
    }

    if survey.structure.link_type(field).0 == :refers { continue }
    parts = Rings(survey, field)
    for slot in slots {
      end = Cell { slot: parts.strand_end(slot) else continue, field }
      if survey.child(end) is none { _ = entries.get_or_insert(Cell { slot, field }, end) }
    }
  }

  entries
}

// Returns the cells that may once have led to a lost slot, going by one of the links in that slot.
fn former_holders(
  survey: Survey,
  clues: Clues,
  slot: Size,
  link: Link,
  faults: Faults,
) -> List<Cell> {
  proved require link.to < survey.structure.links.size and clues.fit(survey.structure)
  claim never panics
  claim survey.structure.has_cells(result)

  if not survey.holders(link.role).has(link.to) { return [] }

  // A back link still names the slot that held it.
  var cells = List<Cell>()
  for answer in clues.answers {
    if not answer.backs.has(link.field) { continue }
    keepers = answer.forwards.filter(field => survey.structure.link_type(field).0 != :refers)
    cells.append(
      doubtful(keepers.map(field => Cell { slot: link.to, field }), survey.structure, faults)
    )
  }

  // If that link now leads to a contested slot, then the lost slot may instead have come from the
  // free list that leads there too, and its back link be a leftover.
  prove survey.structure.has_cells(cells)
  held = cells.filter_map(cell => survey.structure.target(cell))
  cells.append(held.filter_map(target => survey.census.free_list.via(target)))

  // Whatever now holds its old successor may have skipped it. But if the back link there was
  // changed to match, then the slot was taken out on purpose, and just wasn't freed.
  var rivals = List<Cell>()
  if clues.ring_entries.get(Cell { slot: link.to, field: link.field }) is some(cell) {
    rivals.push(cell)
  }

  // A ring's slot may have a holder from outside as well, which is no rival.
  is_exclusive = link.role is :owns | :frees and not clues.rings.has(link.field)
  if is_exclusive and survey.holders(link.role).via(link.to) is some(cell) { rivals.push(cell) }

  for rival in rivals {
    mirrors = clues.answers.filter(answer => answer.is_mutual and answer.forwards.has(rival.field))
    backs = mirrors.flat_map(answer => answer.backs.map(field => Cell { slot: link.to, field }))
    prove survey.structure.has_cells(backs)
    if backs.all(back => survey.structure.target(back) == slot) { cells.push(rival) }
  }

  cells
}
