// What a field's wrong totals should be, so that those that come from them are judged by the truth.
import ./faults { Faults }
import ./structure { Cell, Structure }

// `fault` is the number of the one that reports it. If the true total overflows, then `value` is
// the cached one.
pub data Correction { value: i128, fault: Size }

// They're kept by slot.
pub type Corrections = Map<Size, Correction>

pub spec fn are_among(corrections: Corrections, faults: Faults) -> Bool {
  every _, correction in corrections { correction.fault < faults.all.size }
}

// Whether a fault says of each corrected slot that this field of it is wrong.
pub spec fn are_blamed(corrections: Corrections, field: Size, faults: Faults) -> Bool {
  every slot, correction in corrections {
    faults.all.get(correction.fault) is some(fault) and fault.slot == slot and fault.field == field
  }
}

pub spec fn corrected(corrections: Corrections, slot: Size, cached: Int) -> Int {
  corrections.get(slot)?.value else cached
}

// Returns the end of the message for a total that's wrong only because `source` is.
pub fn worked_out_from(source: Cell, structure: Structure) -> Text {
  require structure.has_cell(source)
  claim never panics

  ", as it was worked out from {structure.place(source)}"
}
