// Finds the links that lead nowhere, are missing, or refer to a slot that isn't in use.
import ../dangling { dangling_links }
import ../faults { Fault, Faults, Kind }
import ../structure { BrokenLink, Cell, Pool, Structure }
import ../survey { Survey }

internal fn check_targets(survey: Survey, edit faults: Faults) {
  proved require faults.are_about(survey.structure)
  claim never panics

  structure = survey.structure
  for cell, broken_links in structure.broken {
    (role, pool) = structure.link_type(cell.field)
    if not survey.holders(role).has(cell.slot) { continue }

    place = structure.place(cell)
    for position, broken in broken_links {
      (kind, problem) = describe(broken.link, structure.pools[pool], structure)
      faults.add(Fault {
        kind,
        slot: cell.slot,
        message: "{place} {problem}",
        subject: cell,
        broken_position: position,
        other_slot: if broken.link is :stale(stale) { stale.slot } else { none },
        suspects: [cell],
      })
    }
  }
}

fn describe(broken: BrokenLink, pool: Pool, structure: Structure) -> (Kind, Text) {
  match broken {
    :out_of_range(index) => {
      (:out_of_range, "is {index}, but {pool.name} has {pool.size.with_noun("slot", "slots")}")
    }
    :stale(stale) => {
      held = "generation {stale.held} of {structure.name(stale.slot)}"
      (:stale_handle, "is a handle to {held}, which is at generation {stale.current}")
    }
  }
}

internal fn check_required(survey: Survey, field: Size, edit faults: Faults) {
  proved require faults.are_about(survey.structure) and survey.structure.has_links(field)
  claim never panics

  structure = survey.structure
  for slot in survey.slots_with(field) {
    cell = Cell { slot, field }
    if structure.is_empty(cell) {
      message = "{structure.place(cell)} has to lead somewhere, but it's empty"
      faults.add(Fault { kind: :missing_link, slot, message, suspects: [cell] })
    }
  }
}

// Finds the links that refer to a slot that's free, or is garbage. One that refers to any other
// leaked slot, or to one that's `mismarked`, is reported with that slot. One that's `stranded`
// is reported with the link that lost its garbage.
internal fn check_references(
  survey: Survey,
  mismarked: Set<Size>,
  stranded: Map<Cell, Cell>,
  edit faults: Faults,
) {
  proved require faults.are_about(survey.structure)
  claim never panics

  for link in dangling_links(survey) {
    is_at_fault = if survey.is_garbage(link.to) {
      not stranded.has(link.cell)
    } else {
      survey.census.classes[link.to] == :free and not mismarked.has(link.to)
    }

    if is_at_fault { faults.add(link.fault(survey)) }
  }
}

// Returns, for each slot, the cells whose handles would hold it if they weren't stale.
pub fn stale_holders(structure: Structure, faults: Faults) -> Map<Size, List<Cell>> {
  require faults.are_about(structure)
  claim never panics
  claim every _, cells in result { structure.has_cells(cells) }

  var holders = Map<Size, List<Cell>>()
  for (cell, slot), _ in faults.stale_handles() {
    if structure.fields[cell.field].content is :links(:refers, _) { continue }
    holders.get_or_insert(slot, []).push(cell)
  }

  holders
}
