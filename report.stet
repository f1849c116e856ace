// What an inspection found.

pub module

import ./core/census
import ./core/faults { Faults }
import ./core/structure
import ./core/survey { Survey }

pub type SlotClass = census.SlotClass
pub type Kind = faults.Kind
pub type Slot = structure.Slot
pub type Place = structure.Place

// One broken rule.
pub data Fault { kind: Kind, slot: Slot, message: Text }

pub data Finding {
  cause: Fault,
  // The fields that are likeliest to be damaged. There are several if the evidence is even.
  suspects: List<Place>,
}

pub type Report { pub readonly findings: List<Finding>, survey: Survey }

internal fn Report.new(take survey: Survey, faults: Faults) -> Report {
  findings = faults.all.map(fault => Finding {
    cause: Fault {
      kind: fault.kind,
      slot: survey.structure.name(fault.slot),
      message: fault.message,
    },
    suspects: fault.suspects.map(cell => survey.structure.place(cell)),
  })

  Report { findings, survey }
}

// Whether the structure keeps all of its rules.
pub fn Report.is_sound(self) -> Bool { @findings.is_empty() }

// Returns the class of each slot in the pool of this name, by index.
pub fn Report.classes(self, pool_name: Str) -> [SlotClass] {
  pool = @survey.structure.pool_named(pool_name)
  @survey.census.classes[pool.first..pool.first + pool.size]
}
