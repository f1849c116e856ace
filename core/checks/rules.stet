// The rules that a user has declared, and the order in which they're checked.
import ../blame { Blame }
import ../faults { Faults }
import ../structure { Cell, Structure }
import ../survey { Survey }
import ./b_trees
import ./back_links { Agreement, Answer }
import ./caches { Cache, check_caches }
import ./counts { Count }
import ./cuts { report_severed, severed_links }
import ./free_lists
import ./free_slots
import ./heads { Records, suspect_empty_heads }
import ./leaks
import ./leftovers
import ./links
import ./ordering
import ./orders { Ordering }
import ./ownership
import ./pairing { pair_losses }
import ./paths { Meeting }
import ./ref_counts { RefCount }
import ./stale_links { suspect_stale_links }
import ./tails { Tail }
import ./totals { Total }
import ./trees { Balance, check_balances, check_cycles, imbalances_are_reported }
import ./truths { totals_are_reported }

// Fields are given by their numbers.
pub data Rules {
  required: List<Size> = [],
  rings: List<Size> = [],
  answers: List<Answer> = [],
  agreements: List<Agreement> = [],
  meetings: List<Meeting> = [],
  totals: List<Total> = [],
  counts: List<Count> = [],
  tails: List<Tail> = [],
  ref_counts: List<RefCount> = [],
  orderings: List<Ordering> = [],
  balances: List<Balance> = [],
}

// Whether each rule is about fields that the structure has, of the kinds that its check reads.
pub fn Rules.fit(self, structure: Structure) -> Bool {
  (@required.all(field => structure.has_links(field)))
    and (@rings.all(field => structure.has_links(field)))
    and (@answers.all(rule => rule.fits(structure)))
    and (@agreements.all(rule => rule.fits(structure)))
    and (@meetings.all(rule => rule.fits(structure)))
    and (@totals.all(rule => rule.fits(structure)))
    and (@counts.all(rule => rule.fits(structure)))
    and (@tails.all(rule => rule.fits(structure)))
    and (@ref_counts.all(rule => rule.fits(structure)))
    and (@orderings.all(rule => rule.fits(structure)))
    and (@balances.all(rule => rule.fits(structure)))
}

// A fault can only be a consequence of an earlier one, so the checks go from the deepest kind of
// damage to the shallowest.
pub fn Rules.check(self, survey: Survey) -> Faults {
  require @fit(survey.structure)
  claim never panics
  claim result.are_about(survey.structure)
  claim totals_are_reported(@caches(), survey, result)
  claim imbalances_are_reported(@balances, survey, result)

  var faults = @check_links(survey, Map())

  // A link that refers to garbage may turn out to follow from a later fault, and then has no vote.
  severed = severed_links(survey, self, faults)
  if not severed.is_empty() {
    faults = @check_links(survey, severed)
    report_severed(survey, severed, edit faults)
  }

  records = @records(survey)
  @check_losses_and_values(survey, @lost_from_use(survey, records, faults), edit faults)
  suspect_empty_heads(survey, records, edit faults)
  suspect_stale_links(survey, @counts, @rings, records, edit faults)
  check_balances(survey, @balances, edit faults)
  faults
}

// Leaves out the references to garbage that are in the `severed` cells.
fn Rules.check_links(self, survey: Survey, severed: Map<Cell, Cell>) -> Faults {
  proved require @fit(survey.structure)
  claim never panics
  claim result.are_about(survey.structure)

  mismarked = free_slots.mismarked_slots(survey, @counts)
  var faults = Faults(survey.structure)
  free_slots.check_contested(survey, edit faults)
  links.check_targets(survey, edit faults)
  links.check_references(survey, Set.of(mismarked), severed, edit faults)
  for field in @required { links.check_required(survey, field, edit faults) }
  for balance in @balances {
    if balance is :b_tree(rule) { b_trees.check_holes(survey, rule, edit faults) }
  }

  ownership.check_exclusive(survey, :owns, @rings, edit faults)
  ownership.check_exclusive(survey, :frees, @rings, edit faults)
  for field in @rings { ownership.check_ring(survey, field, edit faults) }
  free_slots.check_marks(survey, edit faults)
  free_slots.check_mismarked(survey, mismarked, edit faults)
  for rule in @answers { back_links.check_answer(survey, rule, edit faults) }
  back_links.check_agreements(survey, @agreements, edit faults)
  for rule in @meetings { paths.check_meeting(survey, rule, edit faults) }
  check_cycles(survey, @balances, @rings, edit faults)
  faults
}

pub fn Rules.caches(self) -> List<Cache> {
  claim result.size == @totals.size + @counts.size + @ref_counts.size
  claim every at, rule in @totals { result[at] == :total(rule) }
  claim every at, rule in @counts { result[@totals.size + at] == :count(rule) }
  claim every at, rule in @ref_counts {
    result[@totals.size + @counts.size + at] == :ref_count(rule)
  }

  @totals.map(rule => Cache.total(rule))
    + @counts.map(rule => Cache.count(rule))
    + @ref_counts.map(rule => Cache.ref_count(rule))
}

// Returns the fields that a tail, a count or a total is measured through.
fn Rules.gauged(self) -> Set<Size> {
  Set.of(
    @tails.flat_map(rule => [rule.entry, rule.next])
      + @counts.flat_map(rule => [rule.entry] + rule.along)
      + @totals.flat_map(rule => rule.children)
  )
}

fn Rules.records(self, survey: Survey) -> Records {
  proved require @fit(survey.structure)
  claim never panics
  claim result.free_shortfalls.size == survey.structure.pools.size

  lengths = @counts.filter(rule => rule.amount is none)
  Records {
    measured: Set.of(@tails.map(rule => rule.entry) + lengths.map(rule => rule.entry)),
    named: Set.of(@answers.flat_map(rule => rule.forwards)),
    gauged: @gauged(),
    free_shortfalls: List.filled_by(survey.structure.pools.size, pool => {
      free_lists.free_shortfall(survey, @counts, pool)
    }),
  }
}

// Says for each slot whether it's known to have been lost from use, given the faults in links.
fn Rules.lost_from_use(self, survey: Survey, records: Records, faults: Faults) -> List<Bool> {
  require records.free_shortfalls.size == survey.structure.pools.size
  proved require @fit(survey.structure) and faults.are_about(survey.structure)
  claim never panics
  claim result.size == survey.structure.links.size

  size = survey.structure.links.size
  if not leftovers.needs_trial(survey) { return List.filled(size, false) }

  counts = @counts.filter(rule => survey.structure.link_type(rule.entry).0 != :frees)
  var trial = copy faults
  Rules { ..self, counts }.check_losses_and_values(survey, List.filled(size, true), edit trial)
  leftovers.lost_from_use(survey, @answers, records.free_shortfalls, trial)
}

fn Rules.check_losses_and_values(self, survey: Survey, is_from_use: [Bool], edit faults: Faults) {
  require is_from_use.size == survey.structure.links.size
  proved require @fit(survey.structure) and faults.are_about(survey.structure)
  claim never panics
  claim totals_are_reported(@caches(), survey, faults)

  leaks.check_leaks(survey, @answers, @rings, @tails, @counts, is_from_use, edit faults)
  free_slots.check_unlisted(survey, edit faults)

  blame = Blame(survey, faults, @wrong_anyway(survey, faults))
  @check_records(survey, blame, edit faults)
  for rule in @orderings {
    ordering.check_order(survey, rule, @rings, blame, edit faults)
  }

  pair_losses(survey, edit faults)
}

// Checks the tails, the counts and the totals.
fn Rules.check_records(self, survey: Survey, blame: Blame, edit faults: Faults) {
  proved require @fit(survey.structure) and faults.are_about(survey.structure)
  proved require blame.fits(faults)
  claim never panics
  claim faults.keep(old faults.all)
  claim totals_are_reported(@caches(), survey, faults)

  for rule in @tails { tails.check_tail(survey, rule, @rings, blame, edit faults) }

  check_caches(survey, @caches(), blame, edit faults)
}

// Returns the records that would be wrong even if the lost slots were in use. That only matters if
// one is measured through a link that refers to such a slot.
fn Rules.wrong_anyway(self, survey: Survey, faults: Faults) -> Set<Cell> {
  proved require @fit(survey.structure) and faults.are_about(survey.structure)
  claim never panics

  gauged = @gauged()
  is_needed = faults.explained_references()
    .any((cell, cause) => gauged.has(cell.field) and faults.all[cause].is_loss())
  if not is_needed { return Set() }

  @wrong_records(survey.with_in_use(faults.leaked_or_mismarked().keys()))
}

// Returns the records that are wrong, other than those that only follow from another.
internal fn Rules.wrong_records(self, survey: Survey) -> Set<Cell> {
  proved require @fit(survey.structure)
  claim never panics

  var trial = Faults(survey.structure)
  @check_records(survey, Blame(survey, trial), edit trial)
  Set.of(trial.all.filter_map(fault => if fault.cause is none { fault.subject } else { none }))
}
