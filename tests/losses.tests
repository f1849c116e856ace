// Loses slots from drawn lists and free lists, whose unused fields hold any leftovers.
import inspector { Report }
import ./allocators { Allocator, Design, Item, Records, list_count }
import ./helpers { outline }

// Returns each finding's suspects.
fn suspects(report: Report) -> List<List<Text>> {
  report.findings.map(finding => finding.suspects.map(place => "{place}"))
}

test "an allocator's leftovers are no fault" (design: Design) {
  expect outline(Allocator(design).inspect()) == []
}

test "a link that's shown to have lost its slots is the only suspect" (design: Design) {
  for list in 0..list_count {
    for position in 0..design.members(list).size {
      for value in [-1, 99] {
        if value == -1 and not design.keeps_record(list) { continue }
        var allocator = Allocator(design)
        link = allocator.cut(list, position, value)
        expect suspects(allocator.inspect()) == [[link]]
      }
    }
  }
}

test "a free list that skips a slot is suspected" (design: Design) {
  for position in 0..design.free_slots().size - 1 {
    var allocator = Allocator(design)
    link = allocator.skip_free(position)
    found = suspects(allocator.inspect())
    expect found.size == 1 and found[0].has(link)
  }
}

test "an emptied head is suspected, and so is the free list just if it may be to blame" (
  design: Design,
) {
  for list in 0..list_count {
    if design.members(list).is_empty() { continue }
    var allocator = Allocator(design)
    head = allocator.cut(list, 0, -1)
    found = suspects(allocator.inspect())
    expect found.size == 1 and found[0].has(head)

    suspects_free_list = found[0].any(link => link.ends_with("free"))
    if design.keeps_record(list) or design.has_free_count {
      expect not suspects_free_list
    } else if design.members(list).any(at => design.free_slots().has(design.items[at].next_free)) {
      expect suspects_free_list
    }
  }
}

test "no old free link hides a head that lost its slots, whatever else is damaged" (
  design: Design,
  is_emptied: [Bool; list_count],
) {
  var allocator = Allocator(design), heads = List<Text>()
  for list in 0..list_count {
    if is_emptied[list] and not design.members(list).is_empty() {
      heads.push(allocator.cut(list, 0, -1))
    }
  }

  expect suspected(allocator).has_all(Set.of(heads))

  for damaged in with_free_list_damaged(allocator) {
    var cleared = copy damaged
    for list in 0..list_count {
      for item in design.members(list) { cleared.next_free[item] = -1 }
    }

    expect suspected(damaged).has_all(suspected(cleared).intersection(Set.of(heads)))
  }
}

// Each item is its home, its rank, and the leftovers in its `next_free` and its `next`.
fn plain_design(rows: [(Int, u8, Int, Int)], with_length: Int? = none) -> Design {
  items = rows.map(((home, rank, next_free, next)) => Item { home, rank, next_free, next, prev: 3 })
  var records = [Records { has_tail: false, has_length: false }; 3]
  if with_length is some(list) { records[list].has_length = true }
  Design { items, records, has_prev: false, has_free_count: false }
}

// These took long searches to find.
test "a head is suspected where leftovers tangle its slots with others that were lost" {
  // The free count is short of some of the leaked slots, but not of all.
  skipped = plain_design([(4, 0, 0, 0), (4, 0, 0, 0), (2, 0, 0, 0), (4, 0, 0, 0)])
  expect_suspected(Design { ..skipped, has_free_count: true }, [2])
  shared_out = plain_design([(0, 0, 2, 0), (1, 0, 0, 0), (4, 0, 0, 0)], with_length: 0)
  expect_suspected(Design { ..shared_out, has_free_count: true }, [0, 1])

  // Free links join what two heads lost.
  rows: List<(Int, u8, Int, Int)> = [
    (0, 1, 5, 0),
    (0, 1, 0, 0),
    (4, 0, 0, 0),
    (0, 0, 0, 0),
    (0, 0, 0, 0),
    (2, 0, 3, 0),
  ]
  expect_suspected(plain_design(rows, with_length: 2), [0, 2])

  // A lost free slot still leads into the lost list, or names a slot in use.
  leading = plain_design([(3, 0, 0, 0), (0, 0, 0, 0), (4, 1, 0, 0), (4, 0, 0, 4), (3, 0, 3, 0)], 2)
  expect_suspected(leading, [3])
  naming = plain_design([(4, 1, 0, 0), (0, 1, 0, 0), (4, 0, 0, 0), (1, 0, 0, 0), (0, 0, 0, 0)])
  expect_suspected(Design { ..naming, has_prev: true }, [0])
}

test "a head is suspected even if its slots name other queues that are empty" {
  lengths = [Records { has_tail: false, has_length: true }; 3]
  one = Design { ..plain_design([(3, 0, 0, 0), (1, 2, 0, 0)], with_length: 2), names_queue: true }
  expect_suspected(one, [1, 3])
  expect_suspected(Design { ..one, records: lengths }, [1, 3])
  alike = plain_design([(0, 1, 0, 0), (1, 1, 0, 0)])
  expect_suspected(Design { ..alike, records: lengths, names_queue: true }, [0, 1])
  both = plain_design([(2, 0, 0, 0), (0, 1, 0, 0), (0, 2, 0, 0), (3, 0, 0, 0)], with_length: 2)
  expect_suspected(Design { ..both, names_queue: true }, [0, 2, 3])
}

test "a leak that's left over doesn't join the findings of two emptied heads" {
  bare = Records { has_tail: false, has_length: false }
  records = [Records { ..bare, has_length: true }, Records { ..bare, has_tail: true }, bare]
  design = plain_design([(2, 0, 0, 0), (0, 0, 0, 0), (1, 0, 0, 0)])
  expect_suspected(Design { ..design, records }, [0, 1, 2])
}

fn expect_suspected(design: Design, emptied: [Int]) {
  var allocator = Allocator(design), heads = Set<Text>()
  for list in emptied { heads.add(allocator.cut(list, 0, -1)) }
  for damaged in with_free_list_damaged(allocator) { expect suspected(damaged).has_all(heads) }
}

fn suspected(allocator: Allocator) -> Set<Text> {
  Set.of(suspects(allocator.inspect()).flat_map(links => links))
}

fn with_free_list_damaged(allocator: Allocator) -> List<Allocator> {
  var damaged: List<Allocator> = [Allocator { ..allocator, free: 99 }]
  for position in 0..allocator.design.free_slots().size {
    var skipping = copy allocator
    _ = skipping.skip_free(position)
    damaged.push(skipping)
  }

  damaged
}

test "each of several emptied heads gets its own leaks, if its tail or its length tells" (
  design: Design,
) {
  var allocator = Allocator(Design { ..design, names_queue: false }), heads = List<Text>()
  var lost = List<List<Int>>()
  for list in 0..list_count {
    members = design.members(list)
    is_told_apart =
      design.records[min(list, 2)].has_tail or lost.all(other => other.size != members.size)
    if members.is_empty() or not design.keeps_record(list) or not is_told_apart { continue }
    heads.push(allocator.cut(list, 0, -1))
    lost.push(members.sorted())
  }

  findings = allocator.inspect().findings
  expect findings.size == heads.size
  for finding in findings {
    list = heads.find("{finding.suspects[0]}") else panic("a finding suspects an emptied head")
    leaks = ([finding.cause] + finding.consequences).filter(fault => fault.kind == :leaked)
    expect leaks.map(leak => Int(leak.slot.index else -1)).sorted() == lost[list]
  }
}
