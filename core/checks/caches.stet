// Checks the numbers that slots cache. One may be worked out from another, as when a header adds up
// the lengths of its lists, so each is checked after the one that it comes from.
import ../corrections { Corrections, are_among }
import ../edges { Edge, Edges }
import ../faults { Faults }
import ../structure { Structure }
import ../survey { Survey }
import ../trail { Accused }
import ./chains { Count, check_count }
import ./ref_counts { RefCount, check_ref_count }
import ./totals { Total, check_total }

pub type Cache = total(Total) | count(Count) | ref_count(RefCount)

pub fn Cache.fits(self, structure: Structure) -> Bool {
  match self {
    :total(rule) => rule.fits(structure)
    :count(rule) => rule.fits(structure)
    :ref_count(rule) => rule.fits(structure)
  }
}

// Returns the field that the rule checks.
pub fn Cache.field(self) -> Size {
  match self {
    :total(rule) => rule.field
    :count(rule) => rule.field
    :ref_count(rule) => rule.field
  }
}

// Returns the field that it's worked out from, if there is one.
fn Cache.amount(self) -> Size? {
  match self {
    :total(rule) => rule.own
    :count(rule) => rule.amount
    :ref_count(_) => none
  }
}

// Returns the position of the first rule that checks this one's amounts.
fn Cache.source(self, caches: [Cache]) -> Size? {
  claim never panics
  claim if result is some(at) { at < caches.size and caches[at].field() == @amount() }

  caches.find_where(other => other.field() == @amount())
}

// Whether the rule is reported in full, if it's a total whose own amounts no rule checks.
pub spec fn Cache.is_reported(self, caches: [Cache], survey: Survey, faults: Faults) -> Bool {
  if self is :total(rule) and caches.all(other => other.field() != rule.own) {
    rule.is_reported(survey, faults)
  }
}

internal fn check_caches(survey: Survey, caches: [Cache], accused: Accused, edit faults: Faults) {
  proved require faults.are_about(survey.structure) and accused.fits(faults)
  proved require every cache in caches { cache.fits(survey.structure) }
  claim never panics
  claim faults.keep(old faults.all)
  claim every cache in caches { cache.is_reported(caches, survey, faults) }

  var found = List.filled(caches.size, Corrections())
  nothing = Corrections()
  order = sources_first(caches)
  for done, at in order {
    invariant found.size == caches.size and every each in found { are_among(each, faults) }
    invariant every i in 0..done { caches[order[i]].is_reported(caches, survey, faults) }

    amounts = if caches[at].source(caches) is some(source) { found[source] } else { nothing }
    found[at] = match caches[at] {
      :total(rule) => check_total(survey, rule, amounts, accused, edit faults)
      :count(rule) => check_count(survey, rule, amounts, accused, edit faults)
      :ref_count(rule) => check_ref_count(survey, rule, accused, edit faults)
    }
  }
}

// Returns the rules' positions. If rules feed each other in a circle, one has to trust its amounts.
fn sources_first(caches: [Cache]) -> List<Size> {
  claim never panics
  claim every at in result { at < caches.size }
  claim every at in 0..caches.size { result.has(at) }

  var steps = List<Edge>()
  for from, cache in caches {
    if cache.source(caches) is some(to) { steps.push(Edge { from, to }) }
  }

  Edges.of(caches.size, steps).postorder(List.filled_by(caches.size, at => at))
}
