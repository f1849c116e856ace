// Recognizes the slots that a head has lost, by the tail or the length that its holder still keeps.
import ../checks/back_links { Answer }
import ../checks/counts { Count }
import ../checks/tails { Tail }
import ../structure { Cell, Structure }
import ../survey { Survey }

// The heads that lead to no slot.
pub type LostLists {
  by_tail: Map<Size, Cell> = Map(),
  // By their pool and their length. Those that a tail or a back link would identify are left out.
  by_length: Map<(Size, i128), List<Cell>> = Map(),
}

pub spec fn LostLists.fit(self, structure: Structure) -> Bool {
  (every _, head in @by_tail { structure.has_cell(head) })
    and every _, heads in @by_length { structure.has_cells(heads) }
}

internal fn LostLists.new(
  survey: Survey,
  tails: [Tail],
  counts: [Count],
  answers: [Answer],
) -> LostLists {
  proved require every rule in tails { rule.fits(survey.structure) }
  proved require every rule in counts { rule.fits(survey.structure) }
  claim never panics
  claim result.fit(survey.structure)

  structure = survey.structure
  var lists = LostLists {}
  for rule in tails {
    for head in idle_heads(survey, rule.entry) {
      tail = structure.target(Cell { slot: head.slot, field: rule.field }) else continue
      lists.by_tail[tail] = head
    }
  }

  with_tails = Set.of(lists.by_tail.values())
  for rule in counts {
    invariant lists.fit(structure)

    pool = structure.link_type(rule.entry).1
    is_named = answers.any(answer => answer.forwards.has(rule.entry))
    if rule.amount is not none or is_named { continue }
    for head in reverse idle_heads(survey, rule.entry) {
      length = structure.number(Cell { slot: head.slot, field: rule.field })
      if length <= 0 or with_tails.has(head) { continue }
      lists.by_length.get_or_insert((pool, length), []).push(head)
    }
  }

  lists
}

// Returns the cells of a field that could keep slots in use, but lead to none.
fn idle_heads(survey: Survey, field: Size) -> List<Cell> {
  proved require survey.structure.has_links(field)
  claim never panics
  claim every cell in result {
    cell.field == field and survey.structure.has_field(cell.slot, field)
  }

  if survey.structure.link_type(field).0 is :refers | :frees { return [] }
  survey.slots_with(field)
    .map(slot => Cell { slot, field })
    .filter(cell => survey.structure.links_in(cell).is_empty())
}

// Returns the heads whose tails are among these slots.
pub fn LostLists.ending_in(self, slots: [Size]) -> List<Cell> {
  slots.filter_map(slot => @by_tail.get(slot))
}

// Returns a head whose length is that of the cluster. Each is only given out once.
internal fn LostLists.take_as_long_as(edit self, cluster: [Size], structure: Structure) -> Cell? {
  proved require cluster.size > 0 and structure.has_slots(cluster) and @fit(structure)
  claim never panics
  claim @fit(structure) and if result is some(head) { structure.has_cell(head) }

  pool = structure.pool_of(cluster[0])
  length: i128 = cluster.count(slot => structure.pools[pool].has(slot))
  edit heads = @by_length.get((pool, length)) else return none
  heads.pop()
}
