// What an inspection found.

pub module

import ./core/census
import ./core/faults { Faults }
import ./core/grouping { group }
import ./core/structure { Structure }
import ./core/survey { Survey }

pub type SlotClass = census.SlotClass
pub type Kind = faults.Kind
pub type Slot = structure.Slot
pub type Place = structure.Place

// One broken rule.
pub data Fault { kind: Kind, slot: Slot, message: Text }

// A fault, with the others that it probably led to.
pub data Finding {
  cause: Fault,
  consequences: List<Fault>,
  // The fields that are likeliest to be damaged. There are several if the evidence is even.
  suspects: List<Place>,
}

// The findings begin with the earliest damage: faults in links come before faults in values.
pub type Report { pub readonly findings: List<Finding>, survey: Survey }

internal fn Report.new(take survey: Survey, found: Faults) -> Report {
  findings = group(found).map(group => Finding {
    cause: named(found.all[group.cause], survey.structure),
    consequences: group.consequences.map(number => named(found.all[number], survey.structure)),
    suspects: found.likeliest(found.all[group.cause]).map(cell => survey.structure.place(cell)),
  })

  Report { findings, survey }
}

fn named(fault: faults.Fault, structure: Structure) -> Fault {
  Fault { kind: fault.kind, slot: structure.name(fault.slot), message: fault.message }
}

// Whether the structure keeps all of its rules.
pub fn Report.is_sound(self) -> Bool { @findings.is_empty() }

// Returns the class of each slot in the pool of this name, by index.
pub fn Report.classes(self, pool_name: Str) -> [SlotClass] {
  pool = @survey.structure.pool_named(pool_name)
  @survey.census.classes[pool.first..pool.first + pool.size]
}
