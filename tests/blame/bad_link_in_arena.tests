// A bad link in an arena, where the slots that it lost have become garbage.
import ../support/samples { draw }
import ../support/stores { Store, place }

fn list(next: List<Int>) -> Store {
  store = Store([
    ("h.head", [0]),
    ("item.next", next),
    ("item.back", [-1, 0, 1]),
    ("h.tail", [2]),
    ("h.length", [3]),
  ])

  Store { ..store, kind: :arena }
}

test "a link that leads nowhere has the tail and the length in its finding" {
  expect list([1, 9, -1]).suspects() == [["item[1].next"]]
}

test "a link that skips a slot is suspected" {
  expect list([2, 2, -1]).suspects() == [["item[0].next"]]
}

test "a link that's cut and breaks no rule looks like a removal" {
  expect list([1, -1, -1]).suspects() == [["h.tail"], ["h.length"]]
}

test "a back link that was left on garbage is the only suspect, if no slot is missing" {
  expect list([2, 2, -1]).changed("h.length", 0, 2).suspects() == [["item[2].back"]]
  bare = list([2, 2, -1]).without("h.length")
  expect bare.suspects() == [["item[0].next", "item[2].back"]]
}

test "a link that refers to garbage is only put under a bad link that may have lost some" {
  expect list([1, 9, -1]).and_column("h.cursor", [2]).suspects() == [["item[1].next"]]

  shorter = list([1, 9, -1]).changed("h.tail", 0, 1).changed("h.length", 0, 2)
  for store in [shorter, shorter.without("h.tail"), shorter.without("h.length")] {
    expect store.and_column("h.cursor", [2]).suspects() == [["item[1].next"], ["h.cursor"]]
  }
}

test "a bad link doesn't explain the back link of a slot that comes before it" {
  expect list([1, 9, -1]).changed("item.back", 0, 2).suspects()
    == [["item[1].next"], ["item[0].back"]]
}

test "a wrong back link doesn't explain a length" {
  store = list([1, -1, -1]).changed("h.tail", 0, 1).changed("item.back", 1, 1)
  expect store.suspects() == [["item[1].back"], ["h.length"]]
}

test "a link to an old slot is suspected of the tail, though that slot's back link outvotes it" {
  store = list([1, 3, -1, -1]).and_column("item.back", [-1, 0, 1, 0])
  expect store.suspects() == [["item[3].back", "item[1].next"]]
}

// The two queues should have items 0 and 1, and items 2 and 3.
fn queues(next: List<Int>) -> Store {
  store = Store([("bucket.head", [0, 2]), ("item.next", next), ("bucket.tail", [1, 3])])
  Store { ..store, kind: :arena }
}

test "a tail only goes with a bad link of its own list" {
  expect queues([9, -1, -1, -1]).suspects() == [["item[0].next"], ["bucket[1].tail"]]

  report = queues([9, -1, 9, -1]).inspect()
  expect report.findings.map(finding => "{finding.consequences.map(fault => fault.slot)}")
    == ["[bucket[0], bucket[0]]", "[bucket[1], bucket[1]]"]
}

test "any link that leads nowhere is the only suspect, whatever it lost" {
  for seed in u64(0)..300 {
    sample = draw(seed, :arena)
    expect sample.store.inspect().is_sound()
    for link in sample.links() {
      expect sample.store.changed(link.column, link.index, 99).suspects()
        == [[place(link.column, link.index)]]
    }
  }
}

test "any link that its back link shows to have been turned is suspected, in one finding" {
  for seed in u64(0)..300 {
    sample = draw(seed, :arena, [:list, :ring, :tree])
    if not sample.store.columns.has("item.back") { continue }
    for link in sample.links().filter(link => link.column != "h.head") {
      for slot in sample.used.filter(slot => slot != link.target) {
        damaged = sample.store.changed(link.column, link.index, slot)
        expect damaged.blames(place(link.column, link.index))
      }
    }
  }
}
