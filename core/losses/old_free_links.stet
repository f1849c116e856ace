// Tells which leaked slots were lost from use.
//
// A slot that's taken from a free list usually keeps its old link. If it's then lost, that link
// makes it look as if the free list had skipped it. So the leaks are first put to a trial in which
// their free links are ignored, and those that other faults bear out go on being treated so.
import ../checks/back_links { Answer }
import ../faults { Fault, Faults }
import ../structure { Cell, Structure }
import ../survey { Survey }

pub fn needs_trial(survey: Survey) -> Bool {
  claim never panics

  survey.leaks().any(slot => survey.structure.links[slot].any(link => link.role == :frees))
}

// Says for each slot whether the trial's faults show that it was lost from use, or its pool's free
// lists are known to be short of none.
internal fn judge_trial(
  survey: Survey,
  answers: [Answer],
  free_shortfalls: [Int?],
  trial: Faults,
) -> List<Bool> {
  require free_shortfalls.size == survey.structure.pools.size
  proved require trial.are_about(survey.structure)
  claim never panics
  claim result.size == survey.structure.links.size

  structure = survey.structure
  holders = bad_holders(structure, trial)
  origins = trial.origins()
  var is_borne_out = List.filled(origins.size, false)
  for number, fault in trial.all {
    // A fault of another kind only follows from a leak if something in use misses the slots.
    if fault.kind != :leaked or was_held_by(structure, answers, holders, fault) {
      is_borne_out[origins[number]] = true
    }
  }

  var is_from_use = List.filled(structure.links.size, false)
  for number, fault in trial.all {
    if fault.kind != :leaked { continue }
    first = origins[number]
    none_is_missing = free_shortfalls[structure.pool_of(trial.all[first].slot)] == 0
    is_from_use[fault.slot] = none_is_missing or is_borne_out[first]
  }

  is_from_use
}

// Returns the links that are suspected for something other than a leak, and may have lost slots.
fn bad_holders(structure: Structure, trial: Faults) -> Set<Cell> {
  proved require trial.are_about(structure)
  claim never panics

  var holders = Set<Cell>()
  for fault in trial.all {
    if fault.is_loss() or fault.suspects.any(cell => structure.frees(cell)) { continue }
    shows_loss = fault.kind is :wrong_tail | :wrong_count
    for cell in fault.suspects {
      :links(:owns | :shares, _) = structure.fields[cell.field].content else continue
      if shows_loss or not trial.vouched.has(cell) { holders.add(cell) }
    }
  }

  holders
}

// Whether a leaked slot was held by one of these bad links. If that link has a back link, then the
// slot still names its holder, and otherwise it's enough that the link is suspected for the leak.
fn was_held_by(structure: Structure, answers: [Answer], holders: Set<Cell>, leak: Fault) -> Bool {
  require leak.slot < structure.links.size
  claim never panics

  is_named = structure.links[leak.slot].any(link => {
    answers.any(answer => {
      answer.backs.has(link.field)
        and answer.forwards.any(field => holders.has(Cell { slot: link.to, field }))
    })
  })

  is_named or leak.suspects.any(cell => {
    holders.has(cell) and not answers.any(answer => answer.forwards.has(cell.field))
  })
}
