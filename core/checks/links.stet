// Finds links that lead nowhere.
import ../faults { Fault, Faults, Kind }
import ../structure { BrokenAt, BrokenLink, Cell, Link, Pool, Structure }
import ../survey { Survey }

internal fn check_targets(survey: Survey, edit faults: Faults) {
  proved require faults.are_about(survey.structure)
  claim never panics

  structure = survey.structure
  for cell, broken_links in structure.broken {
    (role, pool) = structure.link_type(cell.field)
    if not survey.holders(role).has(cell.slot) { continue }

    place = structure.place(cell)
    for position, broken in broken_links {
      (kind, problem) = describe(broken.link, structure.pools[pool], structure)
      faults.add(Fault {
        kind,
        slot: cell.slot,
        message: "{place} {problem}",
        other_slot: if broken.link is :stale(stale) { stale.slot } else { none },
        broken_link: BrokenAt { cell, position },
        suspects: [cell],
      })
    }
  }
}

fn describe(broken: BrokenLink, pool: Pool, structure: Structure) -> (Kind, Text) {
  match broken {
    :out_of_range(index) => {
      (:out_of_range, "is {index}, but {pool.name} has {pool.size.with_noun("slot", "slots")}")
    }
    :stale(stale) => {
      held = "generation {stale.held} of {structure.name(stale.slot)}"
      (:stale_handle, "is a handle to {held}, which is at generation {stale.current}")
    }
  }
}

internal fn check_required(survey: Survey, field: Size, edit faults: Faults) {
  proved require faults.are_about(survey.structure) and survey.structure.has_links(field)
  claim never panics

  structure = survey.structure
  for slot in survey.slots_with(field) {
    cell = Cell { slot, field }
    if structure.is_empty(cell) {
      message = "{structure.place(cell)} has to lead somewhere, but it's empty"
      faults.add(Fault { kind: :missing_link, slot, message, suspects: [cell] })
    }
  }
}

// Finds the links that refer to a slot that's free, or is garbage. One that refers to any other
// leaked slot, or to one that's `mismarked`, is reported with that slot. One that's `severed`
// is reported with the link that lost its garbage.
internal fn check_references(
  survey: Survey,
  mismarked: Set<Size>,
  severed: Map<Cell, Cell>,
  edit faults: Faults,
) {
  proved require faults.are_about(survey.structure)
  claim never panics

  structure = survey.structure
  for slot in survey.census.in_use.order {
    for link in structure.links[slot] {
      if link.role != :refers or mismarked.has(link.to) { continue }
      is_unexplained =
        survey.is_garbage(link.to) and not severed.has(Cell { slot, field: link.field })
      if is_unexplained or survey.census.classes[link.to] == :free {
        faults.add(dangling(survey, slot, link))
      }
    }
  }
}

// Returns the fault of a slot's link that refers to one that isn't in use.
internal fn dangling(survey: Survey, slot: Size, link: Link) -> Fault {
  proved require survey.structure.has_cell(Cell { slot, field: link.field })
    and link.to < survey.structure.links.size
  claim never panics
  claim result.is_new_in(survey.structure) and result.kind == :dangling_link

  cell = Cell { slot, field: link.field }
  message = "{survey.structure.place(cell)} refers to {survey.name_and_class(link.to)}"
  Fault { kind: :dangling_link, slot, message, suspects: [cell] }
}
