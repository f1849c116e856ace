// Checks the free lists, against each other and against what's in use.
import /core/clusters { clusters }
import /core/faults { Fault, Faults }
import /core/structure { Cell }
import /core/survey { Survey }

// Finds the slots that are both reachable and free. One bad link can make a whole chain so.
pub fn check_contested(survey: Survey, edit faults: Faults) {
  contested = survey.census.in_use.order.filter(slot => survey.is_contested(slot))
  for cluster in clusters(contested, slot => first_reached_from(survey, slot)) {
    // The damage is in one of the links that enter the cluster.
    var suspects = List<Cell>()
    for slot in cluster {
      for claimant in claimants(survey, slot) {
        is_mark = claimant.slot == slot and not survey.census.free_list.has(slot)
        if is_mark or not survey.is_contested(claimant.slot) { suspects.push(claimant) }
      }
    }

    first = faults.add(Fault { ..contest(survey, cluster[0]), suspects })
    for slot in cluster[1..] { faults.add(Fault { ..contest(survey, slot), cause: first }) }
  }
}

fn first_reached_from(survey: Survey, slot: Size) -> List<Size> {
  survey.structure.links[slot]
    .filter(link => survey.holders(link.role).via(link.to) == Cell { slot, field: link.field })
    .map(link => link.to)
}

// Returns the cell that keeps a contested slot in use, and the one that makes it free.
fn claimants(survey: Survey, slot: Size) -> [Cell; 2] {
  keeper = survey.census.in_use.via(slot) else panic("a free slot isn't a root")
  freer = survey.census.free_list.via(slot) else survey.structure.free_mark(slot)
  [keeper, freer else panic("a free slot is listed or marked")]
}

fn contest(survey: Survey, slot: Size) -> Fault {
  structure = survey.structure
  [keeper, freer] = claimants(survey, slot)
  reasons = "reachable by {structure.place(keeper)} and free by {structure.place(freer)}"
  Fault { kind: :reachable_and_free, slot, message: "{structure.name(slot)} is {reasons}" }
}

pub fn check_lists(survey: Survey, edit faults: Faults) {
  structure = survey.structure
  var first_entry = List<Cell?>.filled(structure.links.size, none)
  for slot in survey.census.free_list.order {
    for link in structure.links[slot] {
      if link.role != :frees { continue }

      cell = Cell { slot, field: link.field }
      if first_entry[link.to] is some(first) {
        places = "{structure.place(first)} and again by {structure.place(cell)}"
        message = "{structure.name(link.to)} is listed as free by {places}"
        faults.add(Fault { kind: :freed_twice, slot: link.to, message, suspects: [cell, first] })
      } else {
        first_entry[link.to] = cell
        check_mark(survey, link.to, cell, edit faults)
      }
    }
  }
}

fn check_mark(survey: Survey, slot: Size, entry: Cell, edit faults: Faults) {
  structure = survey.structure
  if structure.is_marked_free[slot] { return }
  mark = structure.free_mark(slot) else return
  listing = "{structure.name(slot)} is listed as free by {structure.place(entry)}"
  message = "{listing}, but {structure.place(mark)} says that it isn't"
  faults.add(Fault { kind: :not_marked_free, slot, message, suspects: [entry, mark] })
}
