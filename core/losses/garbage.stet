// Finds what a bad link explains, if the slots that it lost have become garbage.
//
// A leaked slot's own links would show what lost it, but garbage is no clue. So this goes by what's
// still in use: the records that are measured through the link, and the links that refer to
// garbage. Such a link is *stranded* if a bad link explains it.
import ../checks/passes { check_links }
import ../checks/rules { Rules }
import ../dangling { dangling_links }
import ../faults { Fault, Faults }
import ../structure { Cell, Structure }
import ../survey { Survey }
import ./readings { Readings }

// A stranded link has to come after its cause, and has no vote. So if there are any, this checks
// the links afresh without them, and adds them at the end.
internal fn explain_garbage(survey: Survey, rules: Rules, edit faults: Faults) {
  proved require rules.fit(survey.structure) and faults.are_about(survey.structure)
  claim never panics
  claim faults.are_about(survey.structure)

  stranded = stranded_links(survey, rules, faults)
  if stranded.is_empty() { return }
  faults = check_links(survey, rules, stranded)
  report_stranded(survey, stranded, edit faults)
}

// Returns the stranded links, each with its bad link. `faults` has those of the checks of links.
fn stranded_links(survey: Survey, rules: Rules, faults: Faults) -> Map<Cell, Cell> {
  proved require rules.fit(survey.structure) and faults.are_about(survey.structure)
  claim never panics

  structure = survey.structure
  var stranded = Map<Cell, Cell>()
  references = references_to_garbage(survey, faults)
  if references.is_empty() { return stranded }

  bad = bad_links(survey, faults)
  readings = Readings(survey, rules, bad.keys() + references)
  entries = entries_of(structure, bad.keys())
  var tails = Set<Cell>(), others = List<Cell>()
  for cell in references {
    invariant structure.has_cells(others)

    forwards = mirrored_keepers(structure, rules, cell.field)
    if rules.tails.any(rule => rule.field == cell.field) {
      tails.add(cell)
    } else if not forwards.is_empty() and entries.get(cell.slot) is some(link) {
      // The link that now leads to a back link's slot has skipped the garbage, unless none is
      // missing.
      if readings.wrong.has(link) or not readings.counted.has(link) { stranded[cell] = link }
    } else if not has_sole_owner(survey, cell.slot, forwards, rules.rings) {
      others.push(cell)
    }
  }

  by_pool = first_in_each_pool(structure, stranded.values() + losers(faults, bad, readings))
  for cell in others {
    :links(_, pool) = structure.fields[cell.field].content else continue
    stranded[cell] = by_pool.get(pool) else continue
  }

  // A tail is only explained by what's on the way from its own head.
  for (tail, link) in readings.ways_to_tails {
    culprit = if bad.has(link) { link } else { stranded.get(link) else continue }
    if tails.has(tail) { _ = stranded.get_or_insert(tail, culprit) }
  }

  stranded
}

// Reports each stranded link under the bad one, which is suspected even if it has been outvoted.
// `faults` has those of the checks of links, less the stranded links' own.
fn report_stranded(survey: Survey, stranded: Map<Cell, Cell>, edit faults: Faults) {
  proved require faults.are_about(survey.structure)
  claim never panics

  bad = bad_links(survey, faults)
  likeliest = faults.likeliest_suspects()
  culprits = Set.of(stranded.values())
  for link, number in bad {
    if likeliest.has(link) or survey.is_contested(link.slot) { continue }
    if culprits.has(link) { faults.blame_for_garbage(number, link) }
  }

  for link in dangling_links(survey) {
    culprit = stranded.get(link.cell) else continue
    if survey.is_garbage(link.to) {
      faults.add(Fault { ..link.fault(survey), cause: bad.get(culprit) })
    }
  }
}

// Returns the links that are at fault and may have lost garbage, each with its fault. One whose
// target doesn't lead back is at fault even if that back link has outvoted it.
fn bad_links(survey: Survey, faults: Faults) -> Map<Cell, Size> {
  proved require faults.are_about(survey.structure)
  claim never panics
  claim every cell, number in result {
    survey.structure.has_cell(cell)
      and survey.structure.has_links(cell.field)
      and number < faults.all.size
  }

  var links = faults.likeliest_suspects()
  for number, fault in faults.all {
    if fault.kind == :wrong_back_link and fault.subject is some(link) {
      _ = links.get_or_insert(link, number)
    }
  }

  fields = fields_above_garbage(survey)
  links.retain((cell, _) => fields.has(cell.field))
  links
}

// Returns the fields that could keep garbage in use, directly or through leaked slots.
fn fields_above_garbage(survey: Survey) -> Set<Size> {
  claim never panics
  claim every field in result { survey.structure.has_links(field) }

  structure = survey.structure
  leaky = structure.pools_of(survey.slots_where(slot => survey.census.classes[slot] == :leaked))
  var pools = leaky.filter(pool => structure.pools[pool].may_hold_garbage), fields = Set<Size>()
  for _ in 0..structure.pools.size {
    for field, declared in structure.fields {
      :links(:owns | :shares, to) = declared.content else continue
      if not pools.has(to) { continue }
      fields.add(field)
      if leaky.has(declared.pool) { pools.add(declared.pool) }
    }
  }

  fields
}

// Returns the bad links that may have lost slots, with those that a wrong record bears out first.
fn losers(faults: Faults, bad: Map<Cell, Size>, readings: Readings) -> List<Cell> {
  claim never panics

  var shown = List<Cell>(), possible = List<Cell>()
  for link, number in faults.likeliest_suspects() {
    if not bad.has(link) { continue }

    // A free slot, or one that's another's, may stand in for what was lost and keep a record right.
    may_stand_in = faults.all[number].kind is :reachable_and_free | :second_owner
    if readings.wrong.has(link) {
      shown.push(link)
    } else if may_stand_in or not readings.right.has(link) {
      possible.push(link)
    }
  }

  shown + possible
}

fn references_to_garbage(survey: Survey, faults: Faults) -> List<Cell> {
  proved require faults.are_about(survey.structure)
  claim never panics
  claim survey.structure.has_cells(result)

  var seen = Set<Cell>(), cells = List<Cell>()
  for fault in faults.all {
    if fault.kind == :dangling_link and fault.subject is some(cell) and seen.add(cell) {
      if survey.structure.links_in(cell).any(link => survey.is_garbage(link.to)) {
        cells.push(cell)
      }
    }
  }

  cells
}

// Returns the first of these links that leads to each slot.
fn entries_of(structure: Structure, cells: [Cell]) -> Map<Size, Cell> {
  proved require structure.has_cells(cells)
  claim never panics

  var entries = Map<Size, Cell>()
  for cell in cells {
    for link in structure.links_in(cell) { _ = entries.get_or_insert(link.to, cell) }
  }

  entries
}

// Returns the fields that keep slots in use, and have this one as their back link.
fn mirrored_keepers(structure: Structure, rules: Rules, back: Size) -> List<Size> {
  proved require rules.fit(structure)
  claim never panics

  rules.answers
    .filter(answer => answer.backs.has(back))
    .flat_map(answer => answer.forwards.filter(field => structure.link_type(field).0 != :refers))
}

// Whether a slot is owned, so that garbage can't have owned it too by one of these fields.
fn has_sole_owner(survey: Survey, slot: Size, fields: [Size], rings: [Size]) -> Bool {
  require slot < survey.structure.links.size
  claim never panics

  owner = survey.census.in_use.via(slot) else return false
  not fields.is_empty() and ([owner.field] + fields).all(field => {
    survey.structure.fields.get(field)?.content is some(:links(:owns, _)) and not rings.has(field)
  })
}

// Returns, for each pool, the first of the links that leads into it, or else that could keep its
// slots in use through another pool.
fn first_in_each_pool(structure: Structure, links: [Cell]) -> Map<Size, Cell> {
  claim never panics

  var firsts = Map<Size, Cell>()
  for link in links {
    if structure.fields.get(link.field)?.content is some(:links(_, to)) {
      _ = firsts.get_or_insert(to, link)
    }
  }

  for _ in 0..structure.pools.size {
    for field in structure.fields {
      if field.content is :links(:owns | :shares, to) and firsts.get(field.pool) is some(link) {
        _ = firsts.get_or_insert(to, link)
      }
    }
  }

  firsts
}
