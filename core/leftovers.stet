// Tells which leaked slots were lost from use.
//
// A slot that's taken from a free list usually keeps its old link. If it's then lost, that link
// makes it look as if the free list had skipped it. So the leaks are first put to a trial in which
// their free links are ignored, and those that other faults bear out go on being treated so.
import ../checks/back_links { Answer }
import ./faults { Faults }
import ./structure { Cell, Structure }
import ./survey { Survey }

pub fn needs_trial(survey: Survey) -> Bool {
  survey.leaked().any(slot => survey.structure.links[slot].any(link => link.role == :frees))
}

// Says for each slot whether the trial's faults show that it was lost from use.
pub fn lost_from_use(survey: Survey, answers: [Answer], trial: Faults) -> List<Bool> {
  structure = survey.structure
  cuts = cuts_in_use(structure, trial)

  // This has the number of the first leak in each cluster that's borne out.
  var borne_out = Set<Size>()
  for number, fault in trial.all {
    first = fault.cause else number
    if trial.all[first].kind != :leaked { continue }

    // A fault of another kind only follows from a leak if something in use misses the slots.
    is_missed = fault.kind != :leaked
    suspects = trial.all[first].suspects
    if is_missed or suspects.any(cell => {
      cuts.has(cell) and could_have_held(structure, answers, cell, fault.slot)
    }) {
      borne_out.add(first)
    }
  }

  var is_from_use = List.filled(structure.links.size, false)
  for number, fault in trial.all {
    if fault.kind == :leaked {
      is_from_use[fault.slot] = borne_out.has(fault.cause else number)
    }
  }

  is_from_use
}

// Returns the cells that are suspected for something other than a leak, and may have lost slots.
fn cuts_in_use(structure: Structure, trial: Faults) -> Set<Cell> {
  var cuts = Set<Cell>()
  for fault in trial.all {
    if fault.is_loss() or fault.suspects.any(cell => structure.frees(cell)) { continue }
    shows_loss = fault.kind is :wrong_tail | :wrong_count
    cuts.extend(fault.suspects.filter(cell => shows_loss or not trial.vouched.has(cell)))
  }

  cuts
}

// If a link has a back link, then the slot that it lost still names its holder.
fn could_have_held(structure: Structure, answers: [Answer], cell: Cell, slot: Size) -> Bool {
  answers.all(answer => {
    not answer.forwards.has(cell.field) or structure.links[slot].any(link => {
      answer.backs.has(link.field) and link.to == cell.slot
    })
  })
}
