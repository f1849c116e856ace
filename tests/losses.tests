// Loses slots from drawn lists and free lists, whose unused fields hold any leftovers.
import inspector { Report }
import ./allocators { Allocator, Design, list_count }
import ./helpers { outline }

// Returns each finding's suspects.
fn suspects(report: Report) -> List<List<Text>> {
  report.findings.map(finding => finding.suspects.map(place => "{place}"))
}

test "an allocator's leftovers are no fault" (design: Design) {
  expect outline(Allocator(design).inspect()) == []
}

test "a link that's shown to have lost its slots is the only suspect" (design: Design) {
  for list in 0..list_count {
    for position in 0..design.members(list).size {
      for value in [-1, 99] {
        if value == -1 and not design.keeps_record(list) { continue }
        var allocator = Allocator(design)
        link = allocator.cut(list, position, value)
        expect suspects(allocator.inspect()) == [[link]]
      }
    }
  }
}

test "a free list that skips a slot is suspected" (design: Design) {
  for position in 0..design.free_slots().size - 1 {
    var allocator = Allocator(design)
    link = allocator.skip_free(position)
    found = suspects(allocator.inspect())
    expect found.size == 1 and found[0].has(link)
  }
}
