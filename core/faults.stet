// What the checks find, and the evidence of which field is to blame.
//
// One damaged field usually breaks several rules. Each fault names the cells that could explain it,
// and gives each a vote, so the damaged one tends to get the most.
import ./structure { BrokenAt, Cell, Structure }

pub type Kind =
  | reachable_and_free  // A slot is free, but a link keeps it in use.
  | out_of_range        // A link holds an index that isn't in its pool.
  | stale_handle        // A handle's generation isn't that of its slot.
  | dangling_link       // A link refers to a slot that isn't in use.
  | missing_link        // A link that's required holds none.
  | cycle               // A slot owns itself, directly or through others.
  | second_owner        // Two links own the same slot, or the same ring.
  | broken_ring         // Two slots have the same successor in a ring.
  | wrong_back_link     // A link isn't answered by the one that should lead back.
  | paths_differ        // Two paths that should end at the same slot don't.
  | freed_twice         // A slot is on a free list twice, as when the list loops.
  | not_marked_free     // A slot is on a free list, but its mark says that it's in use.
  | not_listed_free     // A slot is marked free, but its pool's free lists don't have it.
  | leaked              // A slot is neither reachable nor free.
  | wrong_total         // A cached total of a subtree is wrong.
  | wrong_count         // A length or a sum that a list's holder keeps is wrong.
  | wrong_ref_count     // A slot's count of the links that lead to it is wrong.
  | wrong_tail          // A link to the last slot of a chain leads somewhere else.
  | out_of_order        // Two keys are in the wrong order.
  | tree_cycle          // A balanced tree's links lead back to a slot, which they needn't own.
  | out_of_balance      // The heights of a slot's two sides differ by more than 1.
  | wrong_factor        // A balance factor isn't its slot's right height less its left.
  | red_child           // A red slot has a red child.
  | red_root            // A root is red, and has to be black.
  | uneven_blacks       // The ways down from a slot pass different numbers of black slots.
  | too_few_keys        // A B-tree's slot isn't a root, and has fewer keys than the least.
  | too_many_keys       // A B-tree's slot has more keys than the most.
  | wrong_child_count   // A B-tree's slot has children, but not one more than it has keys.
  | uneven_leaves       // The leaves under a B-tree's slot aren't equally deep.
  | missing_child       // A B-tree's list has the index for "no slot" before a child.

pub data Fault {
  kind: Kind,
  slot: Size,
  message: Text,
  // The link or the value that was found wrong, whatever is then blamed for it. Later steps ask for
  // it of a broken or dangling link, a wrong back link, and any fault that's given to Blame.report.
  subject: Cell? = none,
  broken_position: Size? = none,  // Which of the subject's broken links it's about, if any.
  other_slot: Size? = none,       // One that the message names, and that a drawing should show.
  is_mismark: Bool = false,       // The slot isn't on its free list, and its own mark is to blame.
  // For claims. If it's about a wrong total, count or ref count, that's in this field of the slot.
  field: ProofOnly<Size?> = proof_only(none),
  // Each of these cells would explain the fault, if it were the damaged one.
  suspects: List<Cell> = [],
  // These links become suspects if a slot was lost from their pool, and nothing else explains it.
  loose_ends: List<Cell> = [],
  // These cells are suspected in the fault's finding, however the votes fall.
  guesses: List<Cell> = [],
  // The number of an earlier fault that this one is known to follow from. If there's one, then
  // this fault is no new evidence, and doesn't vote.
  cause: Size? = none,
}

pub fn Fault.is_loss(self) -> Bool { @kind is :leaked | :not_listed_free }

pub fn Fault.broken_link(self) -> BrokenAt? {
  BrokenAt { cell: try @subject, position: try @broken_position }
}

spec fn Fault.votes_for(self, cell: Cell) -> Bool { @cause is none and @suspects.has(cell) }

// How many slots and fields a structure has.
pub data Extent { slots: Size, fields: Size }

pub spec fn Extent.has(self, cell: Cell) -> Bool { cell.slot < @slots and cell.field < @fields }

pub spec fn Extent.has_all(self, cells: [Cell]) -> Bool {
  every cell in cells { @has(cell) }
}

pub spec fn Extent.has_fault(self, fault: Fault) -> Bool {
  fault.slot < @slots
    and (fault.other_slot else fault.slot) < @slots
    and (if fault.subject is some(cell) { @has(cell) })
    and @has_all(fault.suspects)
    and @has_all(fault.loose_ends)
    and @has_all(fault.guesses)
}

// Whether a fault only names what a structure has, and has no cause yet.
pub spec fn Fault.is_new_in(self, structure: Structure) -> Bool {
  @cause is none
    and Extent { slots: structure.links.size, fields: structure.fields.size }.has_fault(self)
}

pub type Faults {
  pub readonly all: List<Fault> = [],
  votes: Map<Cell, Int> = Map(),
  // Suspect links that seem to have lost no slots, since a tail or a length beyond them is right.
  pub readonly vouched: Set<Cell> = Set(),
  // Links that were outvoted, but are known to have lost garbage, each with its fault.
  pub readonly lost_garbage: Map<Cell, Size> = Map(),
  pub readonly extent: Extent,
}
  claim every number, fault in @all {
    if fault.cause is some(cause) { cause < number }
  }

  claim every _, number in @lost_garbage { number < @all.size }

  // A fault only names slots and fields that exist.
  claim every fault in @all { @extent.has_fault(fault) }

  // Each vote that can be withdrawn has been counted.
  claim every cell: Cell {
    (@votes.get(cell) else 0) >= @all.count(fault => fault.votes_for(cell))
  }
  claim every method { @keep(old @all) }

pub fn Faults.new(structure: Structure) -> Faults {
  claim result.all.size == 0 and result.are_about(structure)

  Faults { extent: Extent { slots: structure.links.size, fields: structure.fields.size } }
}

// Whether the earlier faults are all still here, and those that had a cause still have one.
pub spec fn Faults.keep(self, earlier: [Fault]) -> Bool {
  earlier.size <= @all.size and every number, fault in earlier {
    @all[number].kind == fault.kind
      and @all[number].slot == fault.slot
      and @all[number].field == fault.field
      and (fault.cause is none or @all[number].cause is not none)
  }
}

// Whether there's a fault of this kind at the slot, which has a known cause if `is_consequence`.
pub spec fn Faults.have(self, kind: Kind, slot: Size, is_consequence: Bool) -> Bool {
  any fault in @all {
    fault.kind == kind and fault.slot == slot and (fault.cause is not none or not is_consequence)
  }
}

pub fn Faults.are_about(self, structure: Structure) -> Bool {
  @extent.slots == structure.links.size and @extent.fields == structure.fields.size
}

// Returns the fault's number.
internal fn Faults.add(edit self, take fault: Fault) -> ignorable Size {
  require if fault.cause is some(cause) { cause < @all.size } else { true }
  proved require @extent.has_fault(fault)
  claim never panics
  claim result == old @all.size and @all.size == result + 1
  claim @all[result].kind == fault.kind
    and @all[result].slot == fault.slot
    and @all[result].field == fault.field
    and @all[result].cause == fault.cause

  fault.suspects = Set.of(fault.suspects).keys()
  if fault.cause is none { cast(edit @votes, fault.suspects) }
  @all.push(fault)
  @all.size - 1
}

// Adds a fault under its cause, if it has one, in which case it needs no suspects.
internal fn Faults.add_under(edit self, take fault: Fault, cause: Size?) -> ignorable Size {
  proved require @extent.has_fault(fault) and fault.cause is none and (cause else -1) < @all.size
  claim never panics
  claim @keep(old @all) and result == old @all.size and @all.size == result + 1
  claim @all[result].kind == fault.kind and @all[result].slot == fault.slot

  @add(if cause is none { fault } else { Fault { ..fault, suspects: [], cause } })
}

// Gives more suspects to a fault that has no known cause.
internal fn Faults.add_suspects(edit self, number: Size, cells: [Cell]) {
  require number < @all.size
  claim never panics
  claim @all.size == old @all.size
  proved require @extent.has_all(cells)

  if cells.is_empty() { return }
  var suspects = Set.of(@all[number].suspects)
  for cell in cells {
    if suspects.has(cell) { continue }
    suspects.add(cell)
    @votes.increment(cell)
  }

  @all[number].suspects = suspects.keys()
}

internal fn Faults.add_guesses(edit self, number: Size, cells: [Cell]) {
  require number < @all.size
  claim never panics
  claim @all.size == old @all.size
  proved require @extent.has_all(cells)

  @all[number].guesses.extend(cells)
}

// Records that a fault's link has lost garbage, and suspects it however the votes fall.
internal fn Faults.blame_for_garbage(edit self, number: Size, link: Cell) {
  require number < @all.size
  claim never panics
  claim @all.size == old @all.size
  proved require @extent.has(link)

  @add_guesses(number, [link])
  @lost_garbage[link] = number
}

// Gives a cause to a fault that had none. Its suspects lose its vote, and become guesses.
pub fn Faults.put_under(edit self, number: Size, cause: Size) {
  require cause < number < @all.size
  claim never panics
  claim @all.size == old @all.size

  suspects = @withdraw_suspects(number)
  @all[number].guesses.append(suspects)
  @all[number].cause = cause
}

// Gives a fault better suspects than it had. The old ones become loose ends.
internal fn Faults.replace_suspects(edit self, number: Size, cells: [Cell]) {
  require number < @all.size
  claim never panics
  claim @all.size == old @all.size
  proved require @extent.has_all(cells)

  suspects = @withdraw_suspects(number)
  @all[number].loose_ends.append(suspects)
  @add_suspects(number, cells)
}

fn Faults.withdraw_suspects(edit self, number: Size) -> List<Cell> {
  require number < @all.size
  claim never panics
  claim @all.size == old @all.size and @all[number].suspects.is_empty() and @extent.has_all(result)

  suspects = replace(edit @all[number].suspects, [])
  if @all[number].cause is none { withdraw(edit @votes, Set.of(suspects)) }
  suspects
}

fn cast(edit votes: Map<Cell, Int>, cells: [Cell]) {
  claim never panics
  claim every cell: Cell {
    (votes.get(cell) else 0)
      >= min(((old votes).get(cell) else 0) + Int(cells.has(cell)), Int.max_value())
  }

  for cell in cells { votes.increment(cell) }
}

fn withdraw(edit votes: Map<Cell, Int>, cells: Set<Cell>) {
  proved require every cell in cells { (votes.get(cell) else 0) > 0 }
  claim never panics
  claim every cell: Cell {
    (votes.get(cell) else 0) == ((old votes).get(cell) else 0) - Int(cells.has(cell))
  }

  for cell in cells {
    invariant every other: Cell {
      (votes.get(other) else 0)
        == ((old votes).get(other) else 0) - Int(cells.has(other) and not _rest.has(other))
    }

    votes.get_or_insert(cell, 0) -= 1
  }
}

pub fn Faults.vouch_for(edit self, cell: Cell) { @vouched.add(cell) }

// Returns the number of each slot's fault of this kind.
pub fn Faults.by_slot(self, kind: Kind) -> Map<Size, Size> {
  claim every _, number in result { number < @all.size }

  var numbers = Map<Size, Size>()
  for number, fault in @all {
    if fault.kind == kind { numbers[fault.slot] = number }
  }

  numbers
}

// Returns the fault of each slot that's only out of use because of its free mark.
pub fn Faults.mismarked(self) -> Map<Size, Size> {
  claim never panics
  claim every slot, number in result { slot < @extent.slots and number < @all.size }

  var numbers = Map<Size, Size>()
  for number, fault in @all {
    if fault.is_mismark { numbers[fault.slot] = number }
  }

  numbers
}

// The same, together with the leaked slots.
pub fn Faults.leaked_or_mismarked(self) -> Map<Size, Size> {
  claim never panics
  claim every slot, number in result { slot < @extent.slots and number < @all.size }

  var numbers = @mismarked()
  for number, fault in @all {
    if fault.kind == :leaked { numbers[fault.slot] = number }
  }

  numbers
}

// Returns the number of each stale handle's fault, by its cell and the slot that it names.
pub fn Faults.stale_handles(self) -> Map<(Cell, Size), Size> {
  claim never panics
  claim every key, _ in result { @extent.has(key.0) }

  var numbers = Map<(Cell, Size), Size>()
  for number, fault in @all {
    if fault.kind == :stale_handle
        and fault.subject is some(cell)
        and fault.other_slot is some(slot) {
      _ = numbers.get_or_insert((cell, slot), number)
    }
  }

  numbers
}

// Returns the links that only dangle because their targets were lost, each with the fault that it
// follows from. That's the loss, or in an arena the bad link that made the target garbage.
pub fn Faults.explained_references(self) -> Map<Cell, Size> {
  claim never panics
  claim every _, number in result { number < @all.size }

  var causes = Map<Cell, Size>()
  for fault in @all {
    if fault.kind == :dangling_link and fault.subject is some(cell) and fault.cause is some(cause) {
      _ = causes.get_or_insert(cell, cause)
    }
  }

  causes
}

// Returns, for each fault, the number of the one that starts its chain of known causes.
pub fn Faults.origins(self) -> List<Size> {
  claim never panics
  claim result.size == @all.size and every number, origin in result { origin <= number }

  var origins = List<Size>()
  for number, fault in @all {
    origins.push(if fault.cause is some(cause) { origins[cause] } else { number })
  }

  origins
}

// Returns the cells that are suspected for something other than a loss.
pub fn Faults.suspects_apart_from_losses(self) -> Set<Cell> {
  var cells = Set<Cell>()
  for fault in @all {
    if not fault.is_loss() { cells.extend(fault.suspects) }
  }

  cells
}

// Returns each cell that's among some fault's suspects, however few votes it has, with the first.
pub fn Faults.all_suspects(self) -> Map<Cell, Size> {
  claim never panics
  claim every _, number in result { number < @all.size }

  var suspected = Map<Cell, Size>()
  for number, fault in @all {
    for cell in fault.suspects { _ = suspected.get_or_insert(cell, number) }
  }

  suspected
}

pub fn Faults.votes_for(self, cell: Cell) -> Int { @votes.get(cell) else 0 }

// Returns those of a fault's suspects that have the most votes.
pub fn Faults.likeliest(self, fault: Fault) -> List<Cell> {
  claim never panics
  claim every cell in result { fault.suspects.has(cell) }

  most = fault.suspects.map(cell => @votes_for(cell)).max()
  fault.suspects.filter(cell => most == @votes_for(cell))
}

// Returns each cell that's among some fault's likeliest suspects, with the first such fault. Both
// sides of a contested slot are kept, since leftovers in free slots can sway the vote on those.
pub fn Faults.likeliest_suspects(self) -> Map<Cell, Size> {
  claim never panics
  claim every cell, number in result { @extent.has(cell) and number < @all.size }

  var likeliest = Map<Cell, Size>()
  for number, fault in @all {
    if fault.cause is not none { continue }
    cells = if fault.kind == :reachable_and_free { fault.suspects } else { @likeliest(fault) }
    for cell in cells { _ = likeliest.get_or_insert(cell, number) }
  }

  likeliest
}
