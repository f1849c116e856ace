// Checks that a slot knows how many links lead to it.
import ../blame { Blame }
import ../corrections { Correction, Corrections, are_among, are_blamed, corrected }
import ../faults { Fault, Faults }
import ../structure { Cell, Structure }
import ../survey { Survey }
import ../trail { Trail }

// Only the links of slots that are in use count.
pub data RefCount { field: Size, links: List<Size> }

pub fn RefCount.fits(self, structure: Structure) -> Bool {
  structure.has_amounts(@field) and @links.all(field => structure.has_links(field))
}

// Returns the number of the links that lead to a slot.
pub spec fn RefCount.true_count(self, survey: Survey, slot: Size) -> Int {
  survey.all_children(@links).count(child => child == slot)
}

// Whether the cached counts are the true ones, with these corrections.
pub spec fn RefCount.is_mended(self, survey: Survey, counts: Corrections) -> Bool {
  every slot in 0..survey.structure.links.size {
    if survey.keeps_number(slot, @field) {
      corrected(counts, slot, survey.structure.number_at(slot, @field)) == @true_count(survey, slot)
    }
  }
}

data Incoming {
  count: Size = 0,
  trail: Trail = :clear,
  leak: Size? = none,  // The fault of a lost slot that still links here.
}

internal fn check_ref_count(
  survey: Survey,
  rule: RefCount,
  blame: Blame,
  edit faults: Faults,
) -> Corrections {
  proved require faults.are_about(survey.structure) and blame.fits(faults)
  proved require rule.fits(survey.structure)
  claim never panics
  claim faults.keep(old faults.all) and are_among(result, faults)
  claim are_blamed(result, rule.field, faults) and rule.is_mended(survey, result)

  structure = survey.structure
  incoming = incoming_links(survey, rule, blame, faults.leaked_or_mismarked())

  // A link that was overwritten no longer shows where it led.
  var stray: Size? = none
  for cell, fault in blame.suspected {
    invariant (stray else -1) < blame.known

    if stray is none and rule.links.has(cell.field) { stray = fault }
  }

  var corrections = Corrections()
  slots = survey.slots_with(rule.field)
  for at, slot in slots {
    invariant are_blamed(corrections, rule.field, faults)
    invariant every done, correction in corrections {
      correction.value == rule.true_count(survey, done)
    }

    invariant every i in 0..at {
      corrections.has(slots[i])
        or structure.number_at(slots[i], rule.field) == rule.true_count(survey, slots[i])
    }

    cell = Cell { slot, field: rule.field }
    stored = structure.number(cell)
    found = incoming[slot]
    if stored == found.count { continue }

    links = found.count.with_noun("link leads", "links lead")
    message = "{structure.place(cell)} is {stored}, but {links} there"
    fault = Fault {
      kind: :wrong_ref_count,
      slot,
      message,
      subject: cell,
      field: proof_only(rule.field),
      suspects: [cell],
    }

    number = if stored < found.count {
      blame.report(fault, found.trail, edit faults)
    } else {
      faults.add(Fault { ..fault, cause: found.leak else stray })
    }

    corrections[slot] = Correction { value: found.count, fault: number }
  }

  corrections
}

fn incoming_links(
  survey: Survey,
  rule: RefCount,
  blame: Blame,
  leaks: Map<Size, Size>,
) -> List<Incoming> {
  claim never panics
  claim result.size == survey.structure.links.size
  claim every slot in 0..result.size { result[slot].count == rule.true_count(survey, slot) }
  claim every found in result {
    blame.covers(found.trail)
      and if found.leak is some(leak) {
        any _, number in leaks { number == leak }
      }
  }

  var incoming = List.filled(survey.structure.links.size, Incoming {})
  targets = survey.graph_of(rule.links).targets
  for at, target in targets {
    invariant every slot in 0..incoming.size {
      incoming[slot].count == targets[..at].count(each => each == slot)
    }

    incoming[target].count += 1
  }

  for slot, links in survey.structure.links {
    for link in links {
      if not rule.links.has(link.field) { continue }
      edit found = incoming[link.to]
      if survey.census.in_use.has(slot) {
        found.trail = found.trail.join(blame.trail(slot, [link.field]))
      } else if found.leak is none {
        found.leak = leaks.get(slot)
      }
    }
  }

  incoming
}
