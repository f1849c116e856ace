// Checks the numbers that slots cache. One may be worked out from another, as when a header adds up
// the lengths of its lists, so each is checked after the one that it comes from.
import ../blame { Blame }
import ../corrections { Corrections, are_among, are_blamed }
import ../edges { Edges, divides_up }
import ../faults { Faults }
import ../structure { Structure }
import ../survey { Survey }
import ./counts { Count, check_count }
import ./ref_counts { RefCount, check_ref_count }
import ./totals { Total, Truth, check_total }
import ./truths { Truths, are_above_sources, source_of, totals_are_reported }

pub type Cache = total(Total) | count(Count) | ref_count(RefCount)

pub fn Cache.fits(self, structure: Structure) -> Bool {
  match self {
    :total(rule) => rule.fits(structure)
    :count(rule) => rule.fits(structure)
    :ref_count(rule) => rule.fits(structure)
  }
}

// Returns the field that the rule checks.
pub fn Cache.field(self) -> Size {
  match self {
    :total(rule) => rule.field
    :count(rule) => rule.field
    :ref_count(rule) => rule.field
  }
}

// Returns the field that it's worked out from, if there is one.
fn Cache.amount(self) -> Size? {
  match self {
    :total(rule) => rule.own
    :count(rule) => rule.amount
    :ref_count(_) => none
  }
}

// Returns the position of the first rule that checks this one's amounts.
fn Cache.source(self, caches: [Cache]) -> Size? {
  claim never panics
  claim result == source_of(self, caches)

  caches.find_where(other => other.field() == @amount())
}

internal fn check_caches(survey: Survey, caches: [Cache], blame: Blame, edit faults: Faults) {
  proved require faults.are_about(survey.structure) and blame.fits(faults)
  proved require every cache in caches { cache.fits(survey.structure) }
  claim never panics
  claim faults.keep(old faults.all)
  claim totals_are_reported(caches, survey, faults)

  var found = List.filled(caches.size, Corrections())
  nothing = Corrections()
  order = sources_first(caches)
  for done, at in order {
    invariant found.size == caches.size and every each in found { are_among(each, faults) }
    invariant every i in 0..caches.size { are_blamed(found[i], caches[i].field(), faults) }
    invariant every truths: Truths {
      if truths.hold(caches, survey) and truths.allow(faults.all) {
        every i in 0..done {
          caches[order[i]].is_done(survey, truths.of(order[i]), found[order[i]], faults)
        }
      }
    }

    amounts = if caches[at].source(caches) is some(source) { found[source] } else { nothing }

    // A total is checked against its amounts' true values, so no right one is reported.
    prove every truths: Truths {
      if truths.hold(caches, survey) and truths.allow(faults.all) and caches[at] is :total(rule) {
        rule.goes_by(survey, truths.of(at), amounts)
      }
    }

    found[at] = match caches[at] {
      :total(rule) => check_total(survey, rule, amounts, blame, edit faults)
      :count(rule) => check_count(survey, rule, amounts, blame, edit faults)
      :ref_count(rule) => check_ref_count(survey, rule, blame, edit faults)
    }
  }
}

spec fn Cache.is_done(
  self,
  survey: Survey,
  truth: Truth,
  found: Corrections,
  faults: Faults,
) -> Bool {
  match self {
    :total(rule) => rule.is_reported(survey, truth, faults) and rule.is_mended(survey, truth, found)
    :count(_) => true
    :ref_count(rule) => rule.is_mended(survey, found)
  }
}

// Returns the rules' positions. If rules feed each other in a circle, one has to trust its amounts.
fn sources_first(caches: [Cache]) -> List<Size> {
  claim never panics
  claim every at in result { at < caches.size }
  claim every at in 0..caches.size { result.has(at) }
  claim every heights: List<Size?> {
    if are_above_sources(caches, heights) {
      every done, at in result {
        if heights.get(at) is some(some(_)) and source_of(caches[at], caches) is some(source) {
          result[..done].has(source)
        }
      }
    }
  }

  var offsets: List<Size> = [0], sources = List<Size>()
  for at, cache in caches {
    invariant offsets.size == at + 1
      and divides_up(offsets, sources.size)
      and offsets[at] == sources.size
    invariant every source in sources { source < caches.size }
    invariant every i in 0..at {
      if source_of(caches[i], caches) is some(source) {
        offsets[i + 1] == offsets[i] + 1 and sources[offsets[i]] == source
      } else {
        offsets[i + 1] == offsets[i]
      }
    }

    if cache.source(caches) is some(source) { sources.push(source) }
    offsets.push(sources.size)
  }

  Edges(offsets, sources).postorder(List.filled_by(caches.size, at => at))
}
