// What the checks find.
import ./structure { Cell }

pub type Kind =
  | out_of_range  // A link holds an index that isn't in its pool.
  | stale_handle  // A handle's generation isn't that of its slot.
  | missing_link  // A link that's required holds none.

pub data Fault {
  kind: Kind,
  slot: Size,
  message: Text,
  // Each of these cells would explain the fault, if it were the damaged one.
  suspects: List<Cell> = [],
}

pub type Faults { pub readonly all: List<Fault> = [] }

pub fn Faults.new() -> Faults { Faults {} }

// Returns the fault's number.
pub fn Faults.add(edit self, take fault: Fault) -> ignorable Size {
  @all.push(fault)
  @all.size - 1
}
