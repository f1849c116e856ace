// Pairs lost slots with the links that may have lost them, where nothing more direct connects them.
//
// A link that was overwritten has usually dropped its old target. So if a pool has a loss that no
// other fault explains, and a bad link that explains no loss, they're taken to be the same damage.
import ../faults { Fault, Faults }
import ../structure { Cell, Structure }
import ../survey { Survey }

// The bad links into one pool that explain no loss yet. Each item is the cells that one fault
// suspects.
data Spares {
  in_use: Deque<List<Cell>> = Deque(),
  in_free_list: Deque<List<Cell>> = Deque(),
  // An empty list of links that a count disagrees with. It can have lost any number of clusters.
  emptied_list: List<Cell> = [],
}

spec fn Spares.fit(self, structure: Structure) -> Bool {
  (every cells in @in_use { structure.has_cells(cells) })
    and (every cells in @in_free_list { structure.has_cells(cells) })
    and structure.has_cells(@emptied_list)
}

internal fn pair_losses(survey: Survey, edit faults: Faults) {
  proved require faults.are_about(survey.structure)
  claim never panics
  claim faults.keep(old faults.all)

  structure = survey.structure
  has_names = faults.all.any(fault => has_only_names(fault, structure))
  faulty = if has_names { faults.suspects_apart_from_losses() } else { Set<Cell>() }
  var taken = Set<Cell>(), unexplained = List<Size>(), named_only = List<Size>()
  for number, fault in faults.all {
    if not fault.is_loss() or fault.is_mismark or fault.cause is not none { continue }
    if has_only_names(fault, structure) and not fault.suspects.any(cell => faulty.has(cell)) {
      named_only.push(number)
      continue
    }

    known =
      fault.suspects.filter(cell => faults.votes_for(cell) > 1 or survey.is_contested(cell.slot))
    if known.is_empty() { unexplained.push(number) } else { taken.extend(known) }
  }

  if unexplained.is_empty() and named_only.is_empty() { return }
  var spares = spare_links(structure, faults, taken), paired = Set<Cell>()
  for number in unexplained {
    invariant faults.keep(old faults.all) and every each in spares { each.fit(structure) }

    loss = faults.all[number]
    cells = spares[structure.pool_of(loss.slot)].take_for(loss, structure)
    faults.add_suspects(number, cells)
    paired.extend(cells)
  }

  for number in named_only {
    invariant faults.keep(old faults.all) and every each in spares { each.fit(structure) }

    cells = spares[structure.pool_of(faults.all[number].slot)].in_use.pop_front() else continue
    faults.replace_suspects(number, cells)
    paired.extend(cells)
  }

  for number in 0..faults.all.size {
    faults.add_suspects(number, faults.all[number].loose_ends.filter(end => paired.has(end)))
  }
}

// Whether a leak's only clues are the empty heads that its slots name. Those may be leftovers, if a
// slot can move to another kind of list.
fn has_only_names(fault: Fault, structure: Structure) -> Bool {
  proved require structure.has_cells(fault.suspects)
  claim never panics

  fault.kind == :leaked and not fault.suspects.is_empty() and fault.suspects.all(cell => {
    structure.is_empty_head(cell)
      and structure.head_fields(structure.link_type(cell.field).1).size > 1
  })
}

// Returns each pool's bad links, apart from those with a cell that already explains a loss.
fn spare_links(structure: Structure, faults: Faults, take taken: Set<Cell>) -> List<Spares> {
  proved require faults.are_about(structure)
  claim never panics
  claim result.size == structure.pools.size and every spares in result { spares.fit(structure) }

  var spares = List.filled(structure.pools.size, Spares {})
  for fault in faults.all {
    invariant spares.size == structure.pools.size and every each in spares { each.fit(structure) }

    if fault.is_loss() or fault.cause is not none { continue }
    suspects = faults.likeliest(fault) + fault.loose_ends
    pool = suspects.filter_map(cell => held_pool(cell, structure)).first() else continue
    cells = suspects.filter(cell => held_pool(cell, structure) == pool)
    prove structure.has_cells(cells)
    if fault.kind == :wrong_count and cells is [cell] and is_emptied_list(cell, structure) {
      spares[pool].emptied_list = cells
    }

    if cells.any(cell => taken.has(cell)) { continue }

    taken.extend(cells)
    if cells.any(cell => structure.frees(cell)) {
      spares[pool].in_free_list.push_back(cells)
    } else {
      spares[pool].in_use.push_back(cells)
    }
  }

  spares
}

fn is_emptied_list(cell: Cell, structure: Structure) -> Bool {
  structure.fields[cell.field].is_list and structure.is_empty_head(cell)
}

fn Spares.take_for(edit self, loss: Fault, structure: Structure) -> List<Cell> {
  proved require @fit(structure)
  claim never panics
  claim @fit(structure) and structure.has_cells(result)

  if loss.kind == :leaked and loss.suspects.is_empty() {
    return @in_use.pop_front() else @in_free_list.pop_front() else @emptied_list
  }

  // A loss's own clues are better than a guess, unless the slot was free, when they're leftovers.
  cells = @in_free_list.pop_front() else return []
  cells.filter(cell => structure.frees(cell))
}

// Returns the pool that a cell leads into, if it holds links that a slot could be lost from.
fn held_pool(cell: Cell, structure: Structure) -> Size? {
  require cell.field < structure.fields.size
  claim never panics
  claim (result else -1) < structure.pools.size

  :links(role, pool) = structure.fields[cell.field].content else return none
  if role == :refers { none } else { pool }
}
