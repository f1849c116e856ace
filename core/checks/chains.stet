// Checks what the holder of a list, a ring or a tree records about it: its length and its last
// slot.
import ../faults { Fault, Faults }
import ../structure { Cell, Structure }
import ../sums { Sum }
import ../survey { Survey }
import ../trail { Accused, Trail }
import ./totals { correction }

// `field` counts the slots that `entry` leads to, and those that `along` leads to from there. With
// `amount`, it adds up that field of theirs instead.
pub data Count { field: Size, entry: Size, along: List<Size>, amount: Size? }

pub fn Count.fits(self, structure: Structure) -> Bool {
  structure.has_amounts(@field)
    and structure.has_links(@entry)
    and structure.are_in_one_pool(@field, @entry)
    and @along.all(field => structure.has_links(field))
    and if @amount is some(amount) {
      structure.has_amounts(amount) and structure.leads_to(@entry, amount)
    } else {
      true
    }
}

// `field` leads to the last slot of the chain that starts at `entry`.
pub data Tail { field: Size, entry: Size, next: Size }

pub fn Tail.fits(self, structure: Structure) -> Bool {
  structure.has_links(@field) and structure.has_links(@entry) and structure.has_links(@next)
}

// What's found by following links from a slot.
data Summary {
  sum: Sum? = Sum {},  // It's none after an overflow.
  trail: Trail = :clear,
  last: Size? = none,  // Only a single chain with no cycle has a last slot.
}

fn Summary.add(edit self, sum: Sum?, trail: Trail) {
  @sum = if @sum is some(mine) and sum is some(more) { mine.plus(more) } else { none }
  @trail = @trail.join(trail)
}

// The slots of a cycle share one summary, which is kept under one of them.
data Summaries { cycle_of: List<Size>, of_cycles: List<Summary> }

fn Summaries.at(self, slot: Size) -> Summary { @of_cycles[@cycle_of[slot]] }

spec fn Summary.fits(self, size: Int, accused: Accused) -> Bool {
  accused.cover(@trail) and if @last is some(last) { last < size }
}

spec fn Summaries.fit(self, size: Int, accused: Accused) -> Bool {
  @cycle_of.size == size
    and @of_cycles.size == size
    and (every cycle in @cycle_of { cycle < size })
    and every summary in @of_cycles { summary.fits(size, accused) }
}

// It's all worked out from the far end, since walking each list would take quadratic time if many
// of them had run into one.
fn summarize(
  survey: Survey,
  entry: Size,
  along: [Size],
  amount: Size?,
  accused: Accused,
) -> Summaries {
  proved require survey.structure.has_links(entry)
    and along.all(field => survey.structure.has_links(field))
  proved require if amount is some(field) {
    survey.structure.has_numbers(field) and survey.structure.leads_to(entry, field)
  }

  claim never panics
  claim result.fit(survey.structure.links.size, accused)
  claim along.size == 1 or result.of_cycles.all(summary => summary.last is none)

  structure = survey.structure
  pool = structure.pools[structure.link_type(entry).1]
  is_chain = along is [next] and not structure.fields[next].is_list
  edges = survey.graph_of(along)
  cycles = edges.cycles()
  var summaries = List.filled(edges.size, Summary {})
  for slot in cycles.order {
    invariant every summary in summaries {
      summary.fits(edges.size, accused) and (is_chain or summary.last is none)
    }

    if not pool.has(slot) { continue }
    cycle = cycles.start_of[slot]
    var summary = summaries[cycle]
    own = if amount is some(field) { structure.number(Cell { slot, field }) } else { 1 }
    summary.add(Sum.of(own), accused.trail(slot, along))
    if is_chain and edges.successors(slot).is_empty() { summary.last = slot }
    for target in edges.successors(slot) {
      invariant summary.fits(edges.size, accused) and (is_chain or summary.last is none)

      if cycles.start_of[target] == cycle { continue }
      rest = summaries[cycles.start_of[target]]
      summary.add(rest.sum, rest.trail)
      summary.last = rest.last
    }

    summaries[cycle] = summary
  }

  Summaries { cycle_of: cycles.start_of, of_cycles: summaries }
}

fn Summaries.from_entry(self, survey: Survey, entry: Cell, accused: Accused) -> Summary {
  proved require entry.slot < survey.structure.links.size
    and @fit(survey.structure.links.size, accused)
  claim never panics
  claim result.fits(survey.structure.links.size, accused)
  claim result.last is none or @of_cycles.any(summary => summary.last is not none)

  var whole = Summary { trail: accused.trail(entry.slot, [entry.field]) }
  for link in survey.structure.links_in(entry) {
    if not survey.is_current(entry.slot, link) { continue }
    part = @at(link.to)
    whole.add(part.sum, part.trail)
    whole.last = part.last
  }

  whole
}

internal fn check_count(survey: Survey, rule: Count, accused: Accused, edit faults: Faults) {
  proved require faults.are_about(survey.structure) and accused.fits(faults)
  proved require rule.fits(survey.structure)
  claim never panics
  claim faults.keep(old faults.all)

  structure = survey.structure
  summaries = summarize(survey, rule.entry, rule.along, rule.amount, accused)
  pool = structure.pools[structure.link_type(rule.entry).1]
  first_loss = faults.all.find_where(fault => fault.is_loss() and pool.has(fault.slot))
  for slot in survey.slots_with(rule.field) {
    cell = Cell { slot, field: rule.field }
    entry = Cell { slot, field: rule.entry }
    found = summaries.from_entry(survey, entry, accused)
    stored = structure.number(cell)
    expected = found.sum?.to_i128()
    if expected == stored {
      if rule.amount is none and found.trail is :one(link, _) { faults.vouch_for(link) }
      continue
    }

    message = "{structure.place(cell)} is {stored}, but {correction(expected)}"
    var fault = Fault { kind: :wrong_count, slot, message, suspects: [cell] }

    // Amounts may be negative, so any sum but 0 says that an empty list had members.
    had_members = rule.amount is not none and structure.is_empty(entry)
    if had_members or (expected is some(sum) and sum < stored) {
      // Slots are missing. A chain was cut where it ends, but a tree could have been cut anywhere.
      if structure.fields[rule.entry].is_list or structure.is_empty(entry) {
        fault.loose_ends = [entry]
      } else if found.last is some(last) {
        fault.loose_ends = [Cell { slot: last, field: rule.along[0] }]
      } else if found.trail == :clear {
        fault.cause = first_loss
      }
    }

    accused.report(fault, found.trail, edit faults)
  }
}

internal fn check_tail(survey: Survey, rule: Tail, accused: Accused, edit faults: Faults) {
  proved require faults.are_about(survey.structure) and accused.fits(faults)
  proved require rule.fits(survey.structure)
  claim never panics
  claim faults.keep(old faults.all)

  structure = survey.structure
  summaries = summarize(survey, rule.entry, [rule.next], none, accused)
  for slot in survey.slots_with(rule.field) {
    cell = Cell { slot, field: rule.field }
    entry = Cell { slot, field: rule.entry }
    found = summaries.from_entry(survey, entry, accused)
    is_endless = found.last is none and found.sum != Sum {}
    tail = structure.target(cell)
    if tail == found.last and not is_endless {
      if found.trail is :one(link, _) { faults.vouch_for(link) }
      continue
    }

    ending = if found.last is some(last) {
      "ends at {structure.name(last)}"
    } else if is_endless {
      "never ends"
    } else {
      "is empty"
    }

    message = "{structure.contents(cell)}, but the chain from {structure.place(entry)} {ending}"
    var fault = Fault { kind: :wrong_tail, slot, message, suspects: [cell] }
    if tail is some(lost) and survey.census.classes[lost] == :leaked and not is_endless {
      fault.loose_ends = [
        if found.last is some(last) { Cell { slot: last, field: rule.next } } else { entry },
      ]
    }

    accused.report(fault, found.trail, edit faults)
  }
}
