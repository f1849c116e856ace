// Checks that the holder of a chain or a ring knows its last slot.
import ../blame { Blame }
import ../edges { Edges }
import ../faults { Fault, Faults }
import ../structure { Cell, Structure }
import ../sums { Sum }
import ../survey { Survey }
import ./summaries { Route }

// `field` leads to the last slot of the chain or the ring that starts at `entry`.
pub data Tail { field: Size, entry: Size, next: Size }

pub fn Tail.fits(self, structure: Structure) -> Bool {
  structure.has_links(@field) and structure.has_links(@entry) and structure.has_links(@next)
}

internal fn check_tail(
  survey: Survey,
  rule: Tail,
  rings: [Size],
  blame: Blame,
  edit faults: Faults,
) {
  proved require faults.are_about(survey.structure) and blame.fits(faults)
  proved require rule.fits(survey.structure)
  claim never panics
  claim faults.keep(old faults.all)

  structure = survey.structure
  summaries = Route(survey, rule.entry, [rule.next], none).summarize_all(blame)
  previous = if rings.has(rule.next) { survey.graph_of([rule.next]).reversed() } else { none }
  for slot in survey.slots_with(rule.field) {
    cell = Cell { slot, field: rule.field }
    entry = Cell { slot, field: rule.entry }
    found = summaries.from_entry(survey, entry, blame)
    tail = structure.target(cell)

    // A ring that never leads back to its head is judged as a chain.
    ring_end = if previous is some(edges) { rule.ring_end(survey, edges, slot) } else { none }
    end = ring_end else found.last
    is_endless = end is none and found.sum != Sum {}
    if tail == end and not is_endless {
      if tail == found.last and found.trail is :one(link, _) { faults.vouch_for(link) }
      continue
    }

    shape = if ring_end is none { "chain" } else { "ring" }
    ending = if end is some(last) {
      "ends at {structure.name(last)}"
    } else if is_endless {
      "never ends"
    } else if structure.target(entry) is some(first) {
      "starts at {survey.name_and_class(first)}"
    } else {
      "is empty"
    }

    message = "{structure.contents(cell)}, but the {shape} from {structure.place(entry)} {ending}"
    var fault = Fault { kind: :wrong_tail, slot, message, subject: cell, suspects: [cell] }
    if tail is some(lost) and survey.census.classes[lost] == :leaked and not is_endless {
      fault.loose_ends = [
        if end is some(last) { Cell { slot: last, field: rule.next } } else { entry },
      ]
    } else if tail is not none and ring_end is not none {
      // A head that moves round its ring loses no slot, so only the tail shows it.
      fault.suspects.push(entry)
    }

    blame.report(fault, found.trail, edit faults)
  }
}

// Returns the slot that leads to a holder's first one. If a broken ring has several, any will do,
// so the holder's own tail is preferred. `previous` has the ring's links, reversed.
fn Tail.ring_end(self, survey: Survey, previous: Edges, holder: Size) -> Size? {
  proved require holder < survey.structure.links.size
    and previous.size == survey.structure.links.size
  claim never panics
  claim (result else -1) < survey.structure.links.size

  structure = survey.structure
  first = try structure.target(Cell { slot: holder, field: @entry })
  other = try previous.successors(first).first()
  tail = structure.target(Cell { slot: holder, field: @field }) else return other
  leads_to_first = structure.target(Cell { slot: tail, field: @next }) == first
  if leads_to_first and survey.census.in_use.has(tail) { tail } else { other }
}
