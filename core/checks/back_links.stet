// Checks that links are answered by the links that should lead back.
import ../faults { Fault, Faults }
import ../structure { Cell, Structure }
import ../survey { Survey }

// If one of `forwards` leads from a to b, then one of `backs` leads from b to a.
pub data Answer {
  forwards: List<Size>,
  backs: List<Size>,
  is_mutual: Bool = false,  // There's also a rule for the other direction.
}

pub fn Answer.fits(self, structure: Structure) -> Bool {
  @forwards.all(field => structure.has_links(field))
    and @backs.all(field => structure.has_links(field))
}

// Among the slots that `entry` leads to, and those that `along` leads to from there, the link in
// `back` is the same at both ends of each link in `along`.
pub data Agreement { back: Size, entry: Size, along: List<Size> }

pub fn Agreement.fits(self, structure: Structure) -> Bool {
  structure.has_links(@back)
    and structure.has_links(@entry)
    and @along.all(field => structure.has_links(field))
}

internal fn check_answer(survey: Survey, rule: Answer, edit faults: Faults) {
  proved require faults.are_about(survey.structure) and rule.fits(survey.structure)
  claim never panics

  structure = survey.structure

  // Searching each target's links would take quadratic time around a slot that has very many.
  incoming = survey.graph_of(rule.backs).reversed()
  var last_answered = List<Size?>.filled(structure.links.size, none)
  for slot in survey.census.in_use.order {
    for source in incoming.successors(slot) { last_answered[source] = slot }
    for link in structure.links[slot] {
      is_due = rule.forwards.has(link.field) and survey.is_current(slot, link)
      if not is_due or last_answered[link.to] == slot { continue }

      cell = Cell { slot, field: link.field }
      backs = rule.backs.map(field => Cell { slot: link.to, field })
      suspects = [cell] + if backs.size == 1 { backs } else { doubtful(backs, structure, faults) }
      answers = backs.map(back => structure.contents(back)).join(" and ")
      message = "{structure.place(cell)} leads to {structure.name(link.to)}, but {answers}"
      faults.add(Fault { kind: :wrong_back_link, slot, message, subject: cell, suspects })
    }
  }
}

// Returns those of the cells that could have lost a link. One that holds a single link, which
// nothing has been found wrong with, hasn't.
pub fn doubtful(cells: [Cell], structure: Structure, faults: Faults) -> List<Cell> {
  claim every cell in result { cells.has(cell) }

  cells.filter(cell => {
    structure.fields[cell.field].is_list or structure.is_empty(cell) or faults.votes_for(cell) > 0
  })
}

internal fn check_agreements(survey: Survey, rules: [Agreement], edit faults: Faults) {
  proved require faults.are_about(survey.structure)
  proved require rules.all(rule => rule.fits(survey.structure))
  claim never panics

  // Two entries may lead to the same slots, and a link between those is still one fault.
  var reported = Set<List<Cell>>()
  for rule in rules {
    is_member = members(survey, rule)
    for field in rule.along {
      for slot in survey.slots_with(field) {
        if not is_member[slot] { continue }
        step = Cell { slot, field }
        for link in survey.structure.links_in(step) {
          if not survey.is_current(slot, link) { continue }
          fault = disagreement(survey.structure, rule.back, step, link.to) else continue
          if reported.add(fault.suspects) { faults.add(fault) }
        }
      }
    }
  }
}

// Says for each slot whether the rule is about it.
fn members(survey: Survey, rule: Agreement) -> List<Bool> {
  var firsts = List<Size>()
  for slot in survey.slots_with(rule.entry) {
    for link in survey.structure.links_in(Cell { slot, field: rule.entry }) { firsts.push(link.to) }
  }

  var is_member = List.filled(survey.structure.links.size, false)
  for slot in survey.graph_of(rule.along).territories(firsts).order { is_member[slot] = true }
  is_member
}

fn disagreement(structure: Structure, back: Size, step: Cell, target: Size) -> Fault? {
  here = Cell { slot: step.slot, field: back }
  there = Cell { slot: target, field: back }
  if structure.target(here) == structure.target(there) { return none }

  difference = "{structure.contents(here)} and {structure.contents(there)}"
  message = "{structure.place(step)} leads to {structure.name(target)}, but {difference}"
  suspects: List<Cell> = [there, here, step]
  Fault { kind: :wrong_back_link, slot: step.slot, message, subject: there, suspects }
}
