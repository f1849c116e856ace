// The rules that a user has declared.
import ../structure { Structure }
import ./back_links { Agreement, Answer }
import ./caches { Cache }
import ./counts { Count }
import ./orders { Ordering }
import ./paths { Meeting }
import ./ref_counts { RefCount }
import ./tails { Tail }
import ./totals { Total }
import ./trees { Balance }

// Fields are given by their numbers.
pub data Rules {
  required: List<Size> = [],
  rings: List<Size> = [],
  answers: List<Answer> = [],
  agreements: List<Agreement> = [],
  meetings: List<Meeting> = [],
  totals: List<Total> = [],
  counts: List<Count> = [],
  tails: List<Tail> = [],
  ref_counts: List<RefCount> = [],
  orderings: List<Ordering> = [],
  balances: List<Balance> = [],
}

// Whether each rule is about fields that the structure has, of the kinds that its check reads.
pub fn Rules.fit(self, structure: Structure) -> Bool {
  (@required.all(field => structure.has_links(field)))
    and (@rings.all(field => structure.has_links(field)))
    and (@answers.all(rule => rule.fits(structure)))
    and (@agreements.all(rule => rule.fits(structure)))
    and (@meetings.all(rule => rule.fits(structure)))
    and (@totals.all(rule => rule.fits(structure)))
    and (@counts.all(rule => rule.fits(structure)))
    and (@tails.all(rule => rule.fits(structure)))
    and (@ref_counts.all(rule => rule.fits(structure)))
    and (@orderings.all(rule => rule.fits(structure)))
    and (@balances.all(rule => rule.fits(structure)))
}

pub fn Rules.caches(self) -> List<Cache> {
  claim result.size == @totals.size + @counts.size + @ref_counts.size
  claim every at, rule in @totals { result[at] == :total(rule) }
  claim every at, rule in @counts { result[@totals.size + at] == :count(rule) }
  claim every at, rule in @ref_counts {
    result[@totals.size + @counts.size + at] == :ref_count(rule)
  }

  @totals.map(rule => Cache.total(rule))
    + @counts.map(rule => Cache.count(rule))
    + @ref_counts.map(rule => Cache.ref_count(rule))
}

// Returns the fields that a tail, a count or a total is measured through.
pub fn Rules.measured_through(self) -> Set<Size> {
  Set.of(
    @tails.flat_map(rule => [rule.entry, rule.next])
      + @counts.flat_map(rule => [rule.entry] + rule.along)
      + @totals.flat_map(rule => rule.children)
  )
}
