// Checks that two ways of following links end at the same slot.
import ../faults { Fault, Faults }
import ../structure { Cell, Structure }
import ../survey { Survey }

// Each path is a list of fields that hold one link. The first isn't empty.
pub data Meeting { first: List<Size>, second: List<Size> }

pub fn Meeting.fits(self, structure: Structure) -> Bool {
  @first.size > 0
    and @first.all(field => structure.has_links(field))
    and @second.all(field => structure.has_links(field))
}

internal fn check_meeting(survey: Survey, rule: Meeting, edit faults: Faults) {
  proved require faults.are_about(survey.structure) and rule.fits(survey.structure)
  claim never panics

  structure = survey.structure
  var cells = List<Cell>()
  for slot in survey.slots_with(rule.first[0]) {
    cells.clear()
    first_end = follow(survey, slot, rule.first, edit cells) else continue
    second_end = follow(survey, slot, rule.second, edit cells) else continue
    if first_end == second_end { continue }

    first = "{spelled(structure, slot, rule.first)} is {structure.name(first_end)}"
    second = if rule.second.is_empty() {
      "it should lead back"
    } else {
      "{spelled(structure, slot, rule.second)} is {structure.name(second_end)}"
    }

    faults.add(Fault {
      kind: :paths_differ,
      slot,
      message: "{first}, but {second}",
      suspects: cells,
    })
  }
}

// Adds the cells that the path goes through. Returns none if it stops short, which is either
// allowed, as at the edge of a mesh, or a fault that another check reports.
fn follow(survey: Survey, start: Size, path: [Size], edit cells: List<Cell>) -> Size? {
  proved require start < survey.structure.links.size
  proved require path.all(field => survey.structure.has_links(field))
  proved require cells.all(cell => survey.structure.has_cell(cell))
  claim never panics
  claim cells.all(cell => survey.structure.has_cell(cell))
  claim if result is some(end) { end < survey.structure.links.size }

  var slot = start
  for field in path {
    cell = Cell { slot, field }
    cells.push(cell)
    slot = try survey.structure.target(cell)
    if not survey.census.in_use.has(slot) { return none }
  }

  slot
}

fn spelled(structure: Structure, slot: Size, path: [Size]) -> Text {
  "{structure.name(slot)}.{path.map(field => structure.fields[field].name).join(".")}"
}
