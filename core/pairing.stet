// Pairs lost slots with the links that may have lost them, where nothing more direct connects them.
//
// A link that was overwritten has usually dropped its old target. So if a pool has a loss that no
// other fault explains, and a bad link that explains no loss, they're taken to be the same damage.
import ./faults { Fault, Faults }
import ./structure { Cell, Role, Structure }

// The links that one fault may have cut. They lead into the same pool, and all or none of them
// free.
data Cut { cells: List<Cell>, pool: Size, is_in_free_list: Bool }

pub fn pair_losses(structure: Structure, edit faults: Faults) {
  var taken = Set<Cell>(), unexplained = List<Size>()
  for number, fault in faults.all {
    if not fault.is_loss() or fault.cause is not none { continue }
    shared_suspects = fault.suspects.filter(cell => faults.votes_for(cell) > 1)
    if shared_suspects.is_empty() {
      unexplained.push(number)
    } else {
      taken.extend(shared_suspects)
    }
  }

  if unexplained.is_empty() { return }
  var waiting = Map<(Size, Bool), Deque<List<Cell>>>()
  for fault in faults.all {
    if fault.is_loss() or fault.cause is not none { continue }
    cut = cut_by(faults.likeliest(fault) + fault.loose_ends, structure) else continue
    if cut.cells.any(cell => taken.has(cell)) { continue }
    taken.extend(cut.cells)
    waiting.get_or_insert((cut.pool, cut.is_in_free_list), Deque()).push_back(cut.cells)
  }

  var paired = Set<Cell>()
  for number in unexplained {
    loss = faults.all[number]
    pool = structure.pool_of(loss.slot)

    // A leak's own clues are better than a guess, unless the slot was free, when they're leftovers.
    var cells: List<Cell>? = none
    if loss.kind == :leaked and loss.suspects.is_empty() {
      cells = waiting.get_or_insert((pool, false), Deque()).pop_front()
    }

    if cells is none {
      cells = waiting.get_or_insert((pool, true), Deque()).pop_front()
    }

    for cell in cells else [] {
      faults.add_suspect(number, cell)
      paired.add(cell)
    }
  }

  for number in 0..faults.all.size {
    for cell in faults.all[number].loose_ends.filter(end => paired.has(end)) {
      faults.add_suspect(number, cell)
    }
  }
}

fn cut_by(suspects: [Cell], structure: Structure) -> Cut? {
  first = try suspects.filter_map(cell => holding_type(cell, structure)).first()
  cells = suspects.filter(cell => holding_type(cell, structure) == first)
  Cut { cells, pool: first.1, is_in_free_list: first.0 == :frees }
}

// Returns a cell's role and its targets' pool, if it holds links that a slot could be lost from.
fn holding_type(cell: Cell, structure: Structure) -> (Role, Size)? {
  :links(role, pool) = structure.fields[cell.field].content else return none
  if role == :refers { none } else { (role, pool) }
}
