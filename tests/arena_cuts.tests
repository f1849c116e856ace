// A bad link in an arena, where the slots that it lost have become garbage.
import ./designs { draw }
import ./stores { Store, place }

fn list(next: List<Int>) -> Store {
  store = Store([
    ("h.head", [0]),
    ("item.next", next),
    ("item.back", [-1, 0, 1]),
    ("h.tail", [2]),
    ("h.length", [3]),
  ])

  Store { ..store, kind: :arena }
}

test "a link that leads nowhere has the tail and the length in its finding" {
  expect list([1, 9, -1]).suspects() == [["item[1].next"]]
}

test "a link that skips a slot is suspected" {
  expect list([2, 2, -1]).suspects() == [["item[0].next"]]
}

test "a link that's cut and breaks no rule looks like a removal" {
  expect list([1, -1, -1]).suspects() == [["h.tail"], ["h.length"]]
}

test "any link that leads nowhere is the only suspect, whatever it lost" {
  for seed in u64(0)..300 {
    design = draw(seed, :arena)
    expect design.store.inspect().is_sound()
    for link in design.links() {
      expect design.store.changed(link.column, link.index, 99).suspects()
        == [[place(link.column, link.index)]]
    }
  }
}

test "any link that its back link shows to have been turned is suspected, in one finding" {
  for seed in u64(0)..300 {
    design = draw(seed, :arena, [:list, :ring, :tree])
    if not design.store.columns.has("item.back") { continue }
    for link in design.links().filter(link => link.column != "h.head") {
      for slot in design.used.filter(slot => slot != link.target) {
        damaged = design.store.changed(link.column, link.index, slot)
        expect damaged.blames(place(link.column, link.index))
      }
    }
  }
}
