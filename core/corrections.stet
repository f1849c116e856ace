// What a field's wrong totals should be, so that those that come from them are judged by the truth.
import ./faults { Faults }
import ./structure { Cell, Structure }

// `fault` is the number of the one that reports it. If the true total overflows, then `value` is
// the cached one.
pub data Correction { value: i128, fault: Size }

// They're kept by slot.
pub type Corrections = Map<Size, Correction>

pub spec fn are_among(corrections: Corrections, faults: Faults) -> Bool {
  every _, correction in corrections { correction.fault < faults.all.size }
}

// Returns the end of the message for a total that's wrong only because `source` is.
pub fn worked_out_from(source: Cell, structure: Structure) -> Text {
  require structure.has_cell(source)
  claim never panics

  ", as it was worked out from {structure.place(source)}"
}
