// Checks the length or the sum that the holder of a list, a ring or a tree keeps.
import ../blame { Blame }
import ../corrections { Correction, Corrections, are_among, are_blamed, worked_out_from }
import ../descent { children_first }
import ../faults { Extent, Fault, Faults }
import ../structure { Cell, Structure, header_pool, header_slot }
import ../sums { Sum }
import ../survey { Survey }
import ./summaries { Part, Route, Summaries, Summary, members_pool }
import ./totals { correction }

// `field` counts the slots that `entry` leads to, and those that `along` leads to from there. With
// `amount`, it adds up that field of theirs instead. A slot counts once for each way to it, unless
// the rule says `each_once`.
pub data Count { field: Size, entry: Size, along: List<Size>, amount: Size?, each_once: Bool }

pub fn Count.fits(self, structure: Structure) -> Bool {
  structure.has_amounts(@field)
    and structure.has_links(@entry)
    and structure.are_in_one_pool(@field, @entry)
    and @along.all(field => structure.has_links(field))
    and (not @each_once or structure.fields[@field].pool == header_pool)
    and (not @is_nested() or structure.leads_to(@entry, @field))
    and if @amount is some(amount) {
      structure.has_amounts(amount) and structure.leads_to(@entry, amount)
    } else {
      true
    }
}

// What the holders of a count lead to.
type Tally = each_way(Summaries) | each_once(Summary)

spec fn Tally.fits(self, size: Int, blame: Blame) -> Bool {
  match self {
    :each_way(summaries) => summaries.fit(size, blame)
    :each_once(summary) => summary.fits(size, blame)
  }
}

spec fn Tally.has_no_last(self) -> Bool {
  match self {
    :each_way(summaries) => summaries.of_cycles.all(summary => summary.last is none)
    :each_once(summary) => summary.last is none
  }
}

fn Count.tally(self, survey: Survey, along: [Size], parts: [Part]?, blame: Blame) -> Tally {
  proved require survey.structure.has_links(@entry)
    and along.all(field => survey.structure.has_links(field))
  proved require if parts is some(all) { all.size == members_pool(survey.structure, @entry).size }
  claim never panics
  claim result.fits(survey.structure.links.size, blame)
  claim along.size == 1 or result.has_no_last()

  route = Route(survey, @entry, along, parts)
  if @each_once {
    :each_once(route.summarize_once(survey, Cell { slot: header_slot, field: @entry }, blame))
  } else {
    :each_way(route.summarize_all(blame))
  }
}

fn Tally.from_entry(self, survey: Survey, entry: Cell, blame: Blame) -> Summary {
  proved require entry.slot < survey.structure.links.size
    and @fits(survey.structure.links.size, blame)
  claim never panics
  claim result.fits(survey.structure.links.size, blame)
  claim result.last is none or not @has_no_last()

  match self {
    :each_way(summaries) => summaries.from_entry(survey, entry, blame)
    :each_once(summary) => summary
  }
}

// `amounts` corrects the amounts that are added up, where another rule has found those wrong.
internal fn check_count(
  survey: Survey,
  rule: Count,
  amounts: Corrections,
  blame: Blame,
  edit faults: Faults,
) -> Corrections {
  proved require faults.are_about(survey.structure) and blame.fits(faults)
  proved require rule.fits(survey.structure) and are_among(amounts, faults)
  claim never panics
  claim faults.keep(old faults.all) and are_among(result, faults)
  claim are_blamed(result, rule.field, faults)

  structure = survey.structure
  wrong = wrong_counts(survey, rule, amounts, blame, edit faults)
  sources = sources_of(wrong, survey, rule, amounts, blame)
  pool = members_pool(structure, rule.entry)
  first_loss = faults.all.find_where(fault => fault.is_loss() and pool.has(fault.slot))
  var corrections = Corrections()
  for slot in rule.lowest_first(survey, wrong.keys()) {
    invariant are_among(corrections, faults) and faults.keep(old faults.all)
    invariant are_blamed(corrections, rule.field, faults)

    found = wrong.get(slot) else continue

    // Only on a cycle can a source be a count that has yet to be reported.
    number = if sources.get(slot) is some(source)
        and (amounts.get(source.slot) else corrections.get(source.slot)) is some(cause) {
      message = miscount(structure, rule, slot, found) + worked_out_from(source, structure)
      faults.add(Fault {
        kind: :wrong_count,
        slot,
        message,
        field: proof_only(rule.field),
        cause: cause.fault,
      })
    } else {
      blame.report(own_fault(structure, rule, slot, found, first_loss), found.trail, edit faults)
    }

    value = found.sum?.to_i128() else structure.number(Cell { slot, field: rule.field })
    corrections[slot] = Correction { value, fault: number }
  }

  corrections
}

fn miscount(structure: Structure, rule: Count, slot: Size, found: Summary) -> Text {
  proved require rule.fits(structure) and structure.has_field(slot, rule.field)
  claim never panics

  cell = Cell { slot, field: rule.field }
  "{structure.place(cell)} is {structure.number(cell)}, but {correction(found.sum?.to_i128())}"
}

// Returns the fault of a wrong count that no other number explains.
fn own_fault(
  structure: Structure,
  rule: Count,
  slot: Size,
  found: Summary,
  first_loss: Size?,
) -> Fault {
  proved require rule.fits(structure) and structure.has_field(slot, rule.field)
  proved require if found.last is some(last) {
    last < structure.links.size and rule.along.size == 1
  }

  claim never panics
  claim Extent { slots: structure.links.size, fields: structure.fields.size }.has_fault(result)
  claim result.slot == slot and result.field == rule.field
  claim result.cause is none or result.cause == first_loss

  cell = Cell { slot, field: rule.field }
  entry = Cell { slot, field: rule.entry }
  message = miscount(structure, rule, slot, found)
  var fault = Fault {
    kind: :wrong_count,
    slot,
    message,
    subject: cell,
    field: proof_only(rule.field),
    suspects: [cell],
  }

  // Amounts may be negative, so any sum but 0 says that an empty list had members.
  had_members = rule.amount is not none and structure.is_empty(entry)
  if had_members or (found.sum?.to_i128() is some(sum) and sum < structure.number(cell)) {
    // Slots are missing. A chain was cut where it ends, but a tree could have been cut anywhere.
    if structure.fields[rule.entry].is_list or structure.is_empty(entry) {
      fault.loose_ends = [entry]
    } else if found.last is some(last) {
      fault.loose_ends = [Cell { slot: last, field: rule.along[0] }]
    } else if found.trail == :clear and rule.can_lose_slots(structure) {
      fault.cause = first_loss
    }
  }

  fault
}

// Whether cutting one of the links that it goes along could lose a slot.
fn Count.can_lose_slots(self, structure: Structure) -> Bool {
  proved require @fits(structure)
  claim never panics

  @along.any(field => structure.link_type(field).0 != :refers)
}

// Returns what each slot whose count is wrong really holds. A right one vouches for its links.
fn wrong_counts(
  survey: Survey,
  rule: Count,
  amounts: Corrections,
  blame: Blame,
  edit faults: Faults,
) -> Map<Size, Summary> {
  proved require rule.fits(survey.structure)
  claim never panics
  claim identical(faults.all, old faults.all)
  claim every slot, found in result {
    survey.structure.has_field(slot, rule.field)
      and found.fits(survey.structure.links.size, blame)
      and (rule.along.size == 1 or found.last is none)
  }

  structure = survey.structure
  tally = if rule.amount is some(field) {
    rule.tally(survey, rule.along, true_parts(structure, field, amounts), blame)
  } else {
    rule.tally(survey, rule.along, none, blame)
  }

  var wrong = Map<Size, Summary>()
  for slot in survey.slots_with(rule.field) {
    found = tally.from_entry(survey, Cell { slot, field: rule.entry }, blame)
    if found.sum?.to_i128() != structure.number(Cell { slot, field: rule.field }) {
      wrong[slot] = found
    } else if rule.amount is none and found.trail is :one(link, _) {
      faults.vouch_for(link)
    }
  }

  wrong
}

// Finds the wrong counts that are just what their members' cached numbers give. Returns, for each,
// one of those numbers that's wrong.
fn sources_of(
  wrong: Map<Size, Summary>,
  survey: Survey,
  rule: Count,
  amounts: Corrections,
  blame: Blame,
) -> Map<Size, Cell> {
  proved require rule.fits(survey.structure)
  proved require every slot, _ in wrong { survey.structure.has_field(slot, rule.field) }
  claim never panics
  claim every _, cell in result { survey.structure.has_cell(cell) }

  var sources = Map<Size, Cell>()
  if wrong.is_empty() or (amounts.is_empty() and not rule.is_nested()) { return sources }

  structure = survey.structure
  steps = rule.along.filter(field => field != rule.entry)
  parts = cached_parts(structure, rule, amounts, wrong)
  cached = rule.tally(survey, steps, parts, blame)
  for slot, _ in wrong {
    found = cached.from_entry(survey, Cell { slot, field: rule.entry }, blame)
    if found.sum?.to_i128() != structure.number(Cell { slot, field: rule.field }) { continue }
    source = found.source else continue
    field = if rule.amount is some(amount) and amounts.has(source) { amount } else { rule.field }
    sources[slot] = Cell { slot: source, field }
  }

  sources
}

// Whether each member has a count of its own that's part of its holder's, as in a tree of first
// children and siblings.
fn Count.is_nested(self) -> Bool { @along.has(@entry) }

fn true_parts(structure: Structure, field: Size, amounts: Corrections) -> List<Part> {
  proved require structure.has_numbers(field)
  claim never panics
  claim result.size == structure.pools[structure.fields[field].pool].size

  first = structure.pools[structure.fields[field].pool].first
  cached = structure.numbers(field)
  List.filled_by(cached.size, at => Part {
    sum: Sum.of(amounts.get(first + at)?.value else cached[at]),
  })
}

// If the count is nested, then a member's own count stands for all that its own entry leads to.
fn cached_parts(
  structure: Structure,
  rule: Count,
  amounts: Corrections,
  wrong: Map<Size, Summary>,
) -> List<Part> {
  proved require rule.fits(structure)
  claim never panics
  claim result.size == members_pool(structure, rule.entry).size

  pool = members_pool(structure, rule.entry)
  is_nested = rule.is_nested()
  List.filled_by(pool.size, at => {
    slot = pool.first + at
    amount = if rule.amount is some(field) { structure.numbers(field)[at] } else { 1 }
    below = if is_nested { structure.numbers(rule.field)[at] } else { 0 }
    Part {
      sum: Sum.of(amount).plus(Sum.of(below)),
      is_wrong: amounts.has(slot) or (is_nested and wrong.has(slot)),
    }
  })
}

// Returns these holders, each after any whose counts are part of its own. Others may be among them.
fn Count.lowest_first(self, survey: Survey, take slots: List<Size>) -> List<Size> {
  proved require survey.structure.has_slots(slots)
  claim never panics

  if slots.is_empty() or not @is_nested() { return slots }
  children_first(survey.graph_of(@along), slots)
}
