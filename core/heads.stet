// Suspects the roots that are empty, for the leaks that nothing else explains.
import ./faults { Faults }
import ./structure { Cell, Structure, header_pool, header_slot }
import ./survey { Survey }

pub fn suspect_empty_heads(survey: Survey, edit faults: Faults) {
  structure = survey.structure
  for number in 0..faults.all.size {
    leak = faults.all[number]
    if leak.kind != :leaked or leak.cause is not none or not leak.suspects.is_empty() { continue }
    faults.add_suspects(number, emptied_roots(structure, structure.pool_of(leak.slot)))
  }
}

// Returns the header's fields that keep slots of a pool in use, if they're all empty.
fn emptied_roots(structure: Structure, pool: Size) -> List<Cell> {
  var cells = List<Cell>()
  for field, declared in structure.fields {
    cell = Cell { slot: header_slot, field }
    :links(:owns | :shares, target) = declared.content else continue
    if declared.pool == header_pool and target == pool { cells.push(cell) }
  }

  if cells.all(cell => structure.is_empty(cell)) { cells } else { [] }
}
