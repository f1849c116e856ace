// Checks the free lists, against what's in use and against the marks.
import ../clusters { clusters }
import ../faults { Fault, Faults }
import ../structure { Cell }
import ../survey { Survey }

// Finds the slots that are both reachable and free. One bad link can make a whole chain so.
internal fn check_contested(survey: Survey, edit faults: Faults) {
  proved require faults.are_about(survey.structure)
  claim never panics

  for cluster in contested_clusters(survey) {
    // The damage is in one of the links that enter the cluster.
    var suspects = List<Cell>()
    for slot in cluster {
      for claimant in claimants(survey, slot) {
        is_mark = claimant.slot == slot and not survey.census.free_list.has(slot)
        if is_mark or not survey.is_contested(claimant.slot) { suspects.push(claimant) }
      }
    }

    first = faults.add(Fault { ..contest(survey, cluster[0]), suspects })
    for slot in cluster[1..] { faults.add(Fault { ..contest(survey, slot), cause: first }) }
  }
}

fn contested_clusters(survey: Survey) -> List<List<Size>> {
  claim never panics
  claim every cluster in result {
    cluster.size > 0
      and every slot in cluster { survey.census.classes.get(slot) == :reachable_and_free }
  }

  contested = survey.census.in_use.order.filter(slot => survey.is_contested(slot))
  clusters(contested, slot => first_reached_from(survey, slot))
}

fn first_reached_from(survey: Survey, slot: Size) -> List<Size> {
  require slot < survey.structure.links.size
  claim never panics

  survey.structure.links[slot]
    .filter(link => survey.holders(link.role).via(link.to) == Cell { slot, field: link.field })
    .map(link => link.to)
}

// Returns the cell that keeps a contested slot in use, and the one that makes it free.
fn claimants(survey: Survey, slot: Size) -> [Cell; 2] {
  require slot < survey.structure.links.size and survey.is_contested(slot)
  claim never panics
  claim survey.structure.has_cell(result[0]) and survey.structure.has_cell(result[1])

  keeper = survey.census.in_use.via(slot) else panic("a free slot isn't a root")
  freer = survey.census.free_list.via(slot) else survey.structure.free_mark(slot)
  [keeper, freer else panic("a free slot is listed or marked")]
}

fn contest(survey: Survey, slot: Size) -> Fault {
  structure = survey.structure
  [keeper, freer] = claimants(survey, slot)
  reasons = "reachable by {structure.place(keeper)} and free by {structure.place(freer)}"
  Fault { kind: :reachable_and_free, slot, message: "{structure.name(slot)} is {reasons}" }
}

// Finds the slots that are on a free list, but aren't marked free.
internal fn check_marks(survey: Survey, edit faults: Faults) {
  proved require faults.are_about(survey.structure)
  claim never panics

  structure = survey.structure
  for slot in survey.census.free_list.order {
    if structure.is_marked_free[slot] { continue }
    mark = structure.free_mark(slot) else continue
    entry = survey.census.free_list.via(slot) else panic("only the header starts a free list")
    listing = "{structure.name(slot)} is listed as free by {structure.place(entry)}"
    message = "{listing}, but {structure.place(mark)} says that it isn't"
    faults.add(Fault { kind: :not_marked_free, slot, message, suspects: [entry, mark] })
  }
}
