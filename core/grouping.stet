// Puts each fault under its likely cause.
import ./faults { Fault, Faults }
import ./structure { Cell }

// Faults are given by their numbers.
pub data Group { cause: Size, consequences: List<Size> = [] }

// Returns the groups in the order in which their causes were found.
pub fn group(faults: Faults) -> List<Group> {
  claim never panics
  claim every group in result {
    every number in group.consequences { number < faults.all.size }
  }

  claim result.sum(group => 1 + group.consequences.size) == faults.all.size
  claim every number in 0..faults.all.size {
    any group in result { group.cause == number or group.consequences.has(number) }
  }

  // A fault that's known to follow from another is never shown as a cause.
  claim every group in result {
    group.cause < faults.all.size and faults.all[group.cause].cause is none
  }

  likeliest = faults.likeliest_suspects()
  contests = faults.by_slot(:reachable_and_free)
  stale = faults.stale_handles()
  var groups = List<Group>(), group_of = List<Size>()
  for number, fault in faults.all {
    cause = fault.cause else likely_cause(fault, faults, likeliest, contests, stale)
    if cause is some(earlier) and earlier < number {
      group_of.push(group_of[earlier])
      groups[group_of[number]].consequences.push(number)
    } else {
      group_of.push(groups.size)
      groups.push(Group { cause: number })
    }
  }

  groups
}

// Returns the first fault that has the same likely cause as this one, which may be itself.
fn likely_cause(
  fault: Fault,
  faults: Faults,
  likeliest: Map<Cell, Size>,
  contests: Map<Size, Size>,
  stale: Map<(Cell, Size), Size>,
) -> Size? {
  claim never panics

  // A slot that's both in use and free may hold anything, so no fault in its fields is news.
  contest = fault.suspects.filter_map(cell => contests.get(cell.slot)).min()
  if contest is not none and fault.kind != :reachable_and_free { return contest }

  // These show for certain that a link is damaged, even if another in the same list is too.
  if fault.kind is :out_of_range | :stale_handle { return none }

  // A list may hold several stale handles, of which one names this fault's slot.
  faults.likeliest(fault)
    .filter_map(cell => stale.get((cell, fault.slot)) else likeliest.get(cell))
    .min()
}
