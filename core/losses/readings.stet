// Tries the tails, the counts and the totals without reporting them, to learn what they say about
// the links that they're measured through.
import ../checks/passes { wrong_records }
import ../checks/rules { Rules }
import ../faults { Faults }
import ../structure { Cell }
import ../survey { Survey }

pub data Readings {
  wrong: Set<Cell> = Set(),    // The links that a wrong record is measured through.
  counted: Set<Cell> = Set(),  // Those that a right length or size is.
  right: Set<Cell> = Set(),    // Those too, and those that lead on to a right tail.
  // Each wrong tail, with each of the links on the way from its head.
  ways_to_tails: List<(Cell, Cell)> = [],
}

internal fn Readings.new(survey: Survey, rules: Rules, links: [Cell]) -> Readings {
  proved require rules.fit(survey.structure) and survey.structure.has_cells(links)
  claim never panics

  wrong = wrong_records(survey, rules)
  var readings = Readings {}
  for rule in rules.tails {
    for (tail, link) in ways(survey, rule.field, rule.entry, [rule.next], wrong, links) {
      if wrong.has(tail) { readings.ways_to_tails.push((tail, link)) }
      readings.add(link, wrong.has(tail), counts_slots: false)
    }
  }

  for rule in rules.counts {
    for (count, link) in ways(survey, rule.field, rule.entry, rule.along, wrong, links) {
      if wrong.has(count) or rule.amount is none {
        readings.add(link, wrong.has(count), counts_slots: true)
      }
    }
  }

  for rule in rules.totals {
    is_size = rule.combine == :sum and rule.own is none
    for link in links {
      is_wrong = wrong.has(Cell { slot: link.slot, field: rule.field })
      if rule.children.has(link.field) and (is_wrong or is_size) {
        readings.add(link, is_wrong, counts_slots: true)
      }
    }
  }

  readings
}

fn Readings.add(edit self, link: Cell, is_wrong: Bool, counts_slots: Bool) {
  if is_wrong {
    @wrong.add(link)
  } else {
    @right.add(link)
    if counts_slots { @counted.add(link) }
  }
}

// Pairs each of the links with the record in `field` that's measured through it, if there's one. Of
// several, a wrong one is preferred.
fn ways(
  survey: Survey,
  field: Size,
  entry: Size,
  along: [Size],
  wrong: Set<Cell>,
  links: [Cell],
) -> List<(Cell, Cell)> {
  proved require survey.structure.has_links(entry) and survey.structure.has_cells(links)
  claim never panics
  claim every (_, link) in result { survey.structure.has_cell(link) }

  if not links.any(link => link.field == entry or along.has(link.field)) { return [] }

  holders = survey.slots_with(entry).sorted_by(slot => not wrong.has(Cell { slot, field }))
  var firsts = List<Size>(), holder_of = Map<Size, Size>()
  for slot in holders {
    for link in survey.structure.links_in(Cell { slot, field: entry }) {
      firsts.push(link.to)
      _ = holder_of.get_or_insert(link.to, slot)
    }
  }

  first_of = survey.graph_of(along).territories(firsts).start_of
  var found = List<(Cell, Cell)>()
  for link in links {
    if link.field == entry {
      found.push((Cell { slot: link.slot, field }, link))
    } else if along.has(link.field) and holder_of.get(first_of[link.slot]) is some(slot) {
      found.push((Cell { slot, field }, link))
    }
  }

  found
}

// Returns the records that would be wrong even if the lost slots were in use. That only matters if
// one is measured through a link that refers to such a slot.
internal fn wrong_anyway(survey: Survey, rules: Rules, faults: Faults) -> Set<Cell> {
  proved require rules.fit(survey.structure) and faults.are_about(survey.structure)
  claim never panics

  fields = rules.measured_through()
  is_needed = faults.explained_references()
    .any((cell, cause) => fields.has(cell.field) and faults.all[cause].is_loss())
  if not is_needed { return Set() }

  wrong_records(survey.with_in_use(faults.leaked_or_mismarked().keys()), rules)
}
