// Chooses the pairs of keys to compare in a search tree.
import ../blame { Blame }
import ../edges { Edges }
import ../structure { Structure }
import ../survey { Survey }
import ../trail { Trail }
import ./orders { Ordering, Pair }

// The first or the last slot of a subtree, and the suspect links on the way down to it.
data Extreme { slot: Size, trail: Trail = :clear }

spec fn are_extremes(extremes: [Extreme], structure: Structure, key: Size, blame: Blame) -> Bool {
  extremes.size == structure.links.size and every slot in 0..extremes.size {
    blame.covers(extremes[slot].trail)
      and (extremes[slot].slot == slot or structure.has_field(extremes[slot].slot, key))
  }
}

// Returns the slots that are next to each other from left to right. Comparing only those makes one
// bad key one fault, where bounds that were passed down would fault all that's below it.
internal fn neighbors_in_tree(
  survey: Survey,
  rule: Ordering,
  left: Size,
  right: Size,
  blame: Blame,
) -> List<Pair> {
  proved require survey.structure.has_numbers(rule.key)
    and survey.structure.leads_to(left, rule.key)
    and survey.structure.leads_to(right, rule.key)
  claim never panics
  claim every pair in result { pair.fits(survey.structure, rule.key, blame) }

  var firsts = List.filled_by(survey.structure.links.size, slot => Extreme { slot })
  var lasts = copy firsts, pairs = List<Pair>()
  var is_done = List.filled(firsts.size, false), cycles: Trail? = none
  edges = survey.graph_of([left, right])
  for slot in survey.children_first(edges, [left, right], rule.key) {
    invariant are_extremes(firsts, survey.structure, rule.key, blame)
      and are_extremes(lasts, survey.structure, rule.key, blame)
    invariant every pair in pairs { pair.fits(survey.structure, rule.key, blame) }
    invariant blame.covers(cycles else :clear)

    for link in survey.structure.links[slot] {
      if (link.field != left and link.field != right) or not survey.is_current(slot, link) {
        continue
      }

      step = blame.trail(slot, [link.field])
      if not is_done[link.to] { cycles = step.join(cycles else :clear) }
      first = Extreme { slot: firsts[link.to].slot, trail: step.join(firsts[link.to].trail) }
      last = Extreme { slot: lasts[link.to].slot, trail: step.join(lasts[link.to].trail) }
      if link.field == left {
        pairs.push(Pair { earlier: last.slot, later: slot, trail: last.trail })
        firsts[slot] = first
      } else {
        pairs.push(Pair { earlier: slot, later: first.slot, trail: first.trail })
        lasts[slot] = last
      }
    }

    is_done[slot] = true
  }

  trail = cycles else return pairs
  if not pairs.all(pair => rule.allows(survey, pair.earlier, pair.later)) { return pairs }
  extremes_in_tree(survey, rule, left, right, edges, trail)
}

// Pairs each slot with the latest key under its left and the earliest under its right. This is for
// a tree with a cycle, where neighbors that have equal keys can hide a key that's on the wrong
// side.
fn extremes_in_tree(
  survey: Survey,
  rule: Ordering,
  left: Size,
  right: Size,
  edges: Edges,
  trail: Trail,
) -> List<Pair> {
  proved require survey.structure.has_numbers(rule.key)
    and survey.structure.leads_to(left, rule.key)
    and survey.structure.leads_to(right, rule.key)
  proved require edges.size == survey.structure.links.size
  claim never panics
  claim every pair in result {
    pair.has_keys(survey.structure, rule.key) and pair.trail == trail
  }

  slots = in_order(survey, rule)
  parents = edges.reversed()
  earliest = parents.territories(slots).start_of
  latest = parents.territories(slots.reversed()).start_of
  var pairs = List<Pair>()
  for slot in slots {
    invariant every pair in pairs {
      pair.has_keys(survey.structure, rule.key) and pair.trail == trail
    }

    for link in survey.structure.links[slot] {
      if not survey.is_current(slot, link) { continue }
      if link.field == left {
        pairs.push(Pair { earlier: latest[link.to], later: slot, trail })
      }

      if link.field == right {
        pairs.push(Pair { earlier: slot, later: earliest[link.to], trail })
      }
    }
  }

  pairs
}

// Returns the slots that have a key, from the earliest key to the latest.
fn in_order(survey: Survey, rule: Ordering) -> List<Size> {
  proved require survey.structure.has_numbers(rule.key)
  claim never panics
  claim every slot in result { survey.structure.has_field(slot, rule.key) }

  var keyed = survey.slots_with(rule.key).map(slot => (rule.key_of(survey, slot), slot))
  keyed.sort_with((a, b) => a.0 < b.0)
  if rule.order is :decreasing | :non_increasing { keyed.reverse() }
  keyed.map(each => each.1)
}
