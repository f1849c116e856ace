// Checks that a slot knows how many links lead to it.
import ../core/faults { Fault, Faults }
import ../core/structure { Cell, Structure }
import ../core/survey { Survey }
import ../core/trail { Accused, Trail }

// Only the links of slots that are in use count.
pub data RefCount { field: Size, links: List<Size> }

pub spec fn RefCount.fits(self, structure: Structure) -> Bool {
  structure.has_numbers(@field) and @links.all(field => structure.has_links(field))
}

data Incoming {
  count: Size = 0,
  trail: Trail = :clear,
  leak: Size? = none,  // The fault of a leaked slot that still links here.
}

pub fn check_ref_count(survey: Survey, rule: RefCount, accused: Accused, edit faults: Faults) {
  structure = survey.structure
  leaks = faults.by_slot(:leaked)
  var incoming = List.filled(structure.links.size, Incoming {})
  for slot, links in structure.links {
    for link in links {
      if not rule.links.has(link.field) { continue }
      edit found = incoming[link.to]
      if survey.census.in_use.has(slot) {
        found.count += 1
        found.trail = found.trail.join(accused.trail(slot, [link.field]))
      } else if found.leak is none {
        found.leak = leaks.get(slot)
      }
    }
  }

  // A link that was overwritten no longer shows where it led.
  var stray: Size? = none
  for cell, fault in accused.faults {
    if stray is none and rule.links.has(cell.field) { stray = fault }
  }

  for slot in survey.slots_with(rule.field) {
    cell = Cell { slot, field: rule.field }
    stored = structure.number(cell)
    found = incoming[slot]
    if stored == found.count { continue }

    links = found.count.with_noun("link leads", "links lead")
    message = "{structure.place(cell)} is {stored}, but {links} there"
    fault = Fault { kind: :wrong_ref_count, slot, message, suspects: [cell] }
    if stored < found.count {
      faults.add(found.trail.explain(fault))
    } else {
      faults.add(Fault { ..fault, cause: found.leak else stray })
    }
  }
}
