// Splits the slots along a ring's field into whole rings, and the strands of those that are broken.
import ./survey { Survey }

// A whole ring is known by one of its slots. A strand is known by its last, whose link leads to no
// slot in use, or into a whole ring.
pub data Rings { part_of: List<Size>, is_on_strand: List<Bool> }

pub spec fn Rings.fit(self, size: Int) -> Bool {
  @part_of.size == size and @is_on_strand.size == size and every part in @part_of { part < size }
}

pub fn Rings.new(survey: Survey, field: Size) -> Rings {
  claim never panics
  claim result.fit(survey.structure.links.size)

  edges = survey.graph_of([field])
  cycles = edges.cycles()
  var part_of = copy cycles.start_of, is_on_strand = List.filled(edges.size, true)
  for slot in cycles.order {
    next = edges.successors(slot).first() else continue
    if cycles.start_of[next] == cycles.start_of[slot] {
      is_on_strand[slot] = false
    } else if is_on_strand[next] {
      part_of[slot] = part_of[next]
    }
  }

  Rings { part_of, is_on_strand }
}

// Returns the last slot of the strand that a slot is on, if its ring is broken.
pub fn Rings.strand_end(self, slot: Size) -> Size? {
  if @is_on_strand[slot] { @part_of[slot] } else { none }
}
