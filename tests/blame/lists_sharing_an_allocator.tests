// Loses slots from drawn lists and free lists, whose unused fields hold any leftovers.
import ../support/allocators { Allocator, Item, Layout, Records, list_count }
import ../support/reports { all_suspects, blames, outline, suspects }

test "an allocator's leftovers are no fault" (layout: Layout) {
  expect outline(Allocator(layout).inspect()) == []
}

test "a link that's shown to have lost its slots is the only suspect" (layout: Layout) {
  for list in 0..list_count {
    for position in 0..layout.members(list).size {
      for value in [-1, 99] {
        if value == -1 and not layout.keeps_record(list) { continue }
        var allocator = Allocator(layout)
        link = allocator.cut(list, position, value)
        expect suspects(allocator.inspect()) == [[link]]
      }
    }
  }
}

test "a free list that skips a slot is suspected" (layout: Layout) {
  for position in 0..layout.free_slots().size - 1 {
    var allocator = Allocator(layout)
    link = allocator.skip_free(position)
    expect blames(allocator.inspect(), link)
  }
}

test "an emptied head is suspected, and so is the free list just if it may be to blame" (
  layout: Layout,
) {
  for list in 0..list_count {
    if layout.members(list).is_empty() { continue }
    var allocator = Allocator(layout)
    head = allocator.cut(list, 0, -1)
    found = suspects(allocator.inspect())
    expect found.size == 1 and found[0].has(head)

    suspects_free_list = found[0].any(link => link.ends_with("free"))
    if layout.keeps_record(list) or layout.has_free_count {
      expect not suspects_free_list
    } else if layout.members(list).any(at => layout.free_slots().has(layout.items[at].next_free)) {
      expect suspects_free_list
    }
  }
}

test "no old free link hides a head that lost its slots, whatever else is damaged" (
  layout: Layout,
  is_emptied: [Bool; list_count],
) {
  var allocator = Allocator(layout), heads = List<Text>()
  for list in 0..list_count {
    if is_emptied[list] and not layout.members(list).is_empty() {
      heads.push(allocator.cut(list, 0, -1))
    }
  }

  expect suspected(allocator).has_all(Set.of(heads))

  for damaged in with_free_list_damaged(allocator) {
    var cleared = copy damaged
    for list in 0..list_count {
      for item in layout.members(list) { cleared.next_free[item] = -1 }
    }

    expect suspected(damaged).has_all(suspected(cleared).intersection(Set.of(heads)))
  }
}

// Each item is its home, its rank, and the leftovers in its `next_free` and its `next`.
fn plain_layout(rows: [(Int, u8, Int, Int)], with_length: Int? = none) -> Layout {
  items = rows.map(((home, rank, next_free, next)) => Item { home, rank, next_free, next, prev: 3 })
  var records = [Records { has_tail: false, has_length: false }; 3]
  if with_length is some(list) { records[list].has_length = true }
  Layout { items, records, has_prev: false, has_free_count: false }
}

// These took long searches to find.
test "a head is suspected where leftovers tangle its slots with others that were lost" {
  // The free count is short of some of the leaked slots, but not of all.
  skipped = plain_layout([(4, 0, 0, 0), (4, 0, 0, 0), (2, 0, 0, 0), (4, 0, 0, 0)])
  expect_suspected(Layout { ..skipped, has_free_count: true }, [2])
  shared_out = plain_layout([(0, 0, 2, 0), (1, 0, 0, 0), (4, 0, 0, 0)], with_length: 0)
  expect_suspected(Layout { ..shared_out, has_free_count: true }, [0, 1])

  // Free links join what two heads lost.
  rows: List<(Int, u8, Int, Int)> = [
    (0, 1, 5, 0),
    (0, 1, 0, 0),
    (4, 0, 0, 0),
    (0, 0, 0, 0),
    (0, 0, 0, 0),
    (2, 0, 3, 0),
  ]
  expect_suspected(plain_layout(rows, with_length: 2), [0, 2])

  // A lost free slot still leads into the lost list, or names a slot in use.
  leading = plain_layout([(3, 0, 0, 0), (0, 0, 0, 0), (4, 1, 0, 0), (4, 0, 0, 4), (3, 0, 3, 0)], 2)
  expect_suspected(leading, [3])
  naming = plain_layout([(4, 1, 0, 0), (0, 1, 0, 0), (4, 0, 0, 0), (1, 0, 0, 0), (0, 0, 0, 0)])
  expect_suspected(Layout { ..naming, has_prev: true }, [0])
}

test "a head is suspected even if its slots name other queues that are empty" {
  lengths = [Records { has_tail: false, has_length: true }; 3]
  one = Layout { ..plain_layout([(3, 0, 0, 0), (1, 2, 0, 0)], with_length: 2), names_queue: true }
  expect_suspected(one, [1, 3])
  expect_suspected(Layout { ..one, records: lengths }, [1, 3])
  alike = plain_layout([(0, 1, 0, 0), (1, 1, 0, 0)])
  expect_suspected(Layout { ..alike, records: lengths, names_queue: true }, [0, 1])
  both = plain_layout([(2, 0, 0, 0), (0, 1, 0, 0), (0, 2, 0, 0), (3, 0, 0, 0)], with_length: 2)
  expect_suspected(Layout { ..both, names_queue: true }, [0, 2, 3])
}

test "a leak that's left over doesn't join the findings of two emptied heads" {
  bare = Records { has_tail: false, has_length: false }
  records = [Records { ..bare, has_length: true }, Records { ..bare, has_tail: true }, bare]
  layout = plain_layout([(2, 0, 0, 0), (0, 0, 0, 0), (1, 0, 0, 0)])
  expect_suspected(Layout { ..layout, records }, [0, 1, 2])
}

fn expect_suspected(layout: Layout, emptied: [Int]) {
  var allocator = Allocator(layout), heads = Set<Text>()
  for list in emptied { heads.add(allocator.cut(list, 0, -1)) }
  for damaged in with_free_list_damaged(allocator) { expect suspected(damaged).has_all(heads) }
}

fn suspected(allocator: Allocator) -> Set<Text> { all_suspects(allocator.inspect()) }

fn with_free_list_damaged(allocator: Allocator) -> List<Allocator> {
  var damaged: List<Allocator> = [Allocator { ..allocator, free: 99 }]
  for position in 0..allocator.layout.free_slots().size {
    var skipping = copy allocator
    _ = skipping.skip_free(position)
    damaged.push(skipping)
  }

  damaged
}

test "each of several emptied heads gets its own leaks, if its tail or its length tells" (
  layout: Layout,
) {
  var allocator = Allocator(Layout { ..layout, names_queue: false }), heads = List<Text>()
  var lost = List<List<Int>>()
  for list in 0..list_count {
    members = layout.members(list)
    is_told_apart =
      layout.records[min(list, 2)].has_tail or lost.all(other => other.size != members.size)
    if members.is_empty() or not layout.keeps_record(list) or not is_told_apart { continue }
    heads.push(allocator.cut(list, 0, -1))
    lost.push(members.sorted())
  }

  report = allocator.inspect()
  expect report.findings.size == heads.size
  for at, finding in report.findings {
    list = heads.find(suspects(report)[at][0]) else panic("a finding suspects an emptied head")
    leaks = ([finding.cause] + finding.consequences).filter(fault => fault.kind == :leaked)
    expect leaks.map(leak => Int(leak.slot.index else -1)).sorted() == lost[list]
  }
}
