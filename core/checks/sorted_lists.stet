// Chooses the pairs of keys to compare where each link leads to a later key, as in a sorted list, a
// sorted ring or a heap.
import ../blame { Blame }
import ../structure { Cell }
import ../survey { Survey }
import ./orders { Ordering, Pair }
import ./ring_starts { closing_links }

// Returns the two ends of each link, apart from one that closes a whole ring.
internal fn linked_pairs(
  survey: Survey,
  rule: Ordering,
  fields: [Size],
  rings: [Size],
  blame: Blame,
) -> List<Pair> {
  proved require survey.structure.has_numbers(rule.key)
  proved require every field in fields { survey.structure.leads_to(field, rule.key) }
  claim never panics
  claim every pair in result { pair.fits(survey.structure, rule.key, blame) }

  closings = closing_links(survey, rule, fields.filter(field => rings.has(field)))
  var pairs = List<Pair>()
  for slot in survey.children_first(survey.graph_of(fields), fields, rule.key) {
    for link in survey.structure.links[slot] {
      if not fields.has(link.field) or not survey.is_current(slot, link) { continue }
      var pair = Pair { earlier: slot, later: link.to, trail: blame.trail(slot, [link.field]) }
      if closings.get(Cell { slot, field: link.field }) is some(closing) {
        :broken_at(ring_break) = closing else continue
        pair.ring_break = ring_break
      }

      pairs.push(pair)
    }
  }

  pairs
}
