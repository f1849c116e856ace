// A slot that's marked free, but isn't on its pool's free list.
import ./designs { draw }
import ./stores { Store, place }

// Item 1 was taken, and its mark wasn't cleared.
fn slab(free_count: Int = 1) -> Store {
  store = Store([
    ("item.is_vacant", [0, 1, 1]),
    ("h.free", [2]),
    ("item.next_free", [-1, -1, -1]),
    ("h.free_count", [free_count]),
  ])

  Store { ..store, kind: :all_in_use }
}

test "the mark is suspected if the free list's count is right" {
  expect slab().suspects() == [["item[1].is_vacant"]]
}

test "the free list is suspected if its count is short of the slot" {
  expect slab(free_count: 2).suspects() == [["item[2].next_free"]]
}

test "the links that refer to the slot are in the mark's finding" {
  store = Store([
    ("item.is_vacant", [0, 1, 0, 1]),
    ("h.free", [3]),
    ("item.next_free", [-1, -1, -1, -1]),
    ("h.free_count", [1]),
    ("h.first", [0]),
    ("item.after", [1, 2, -1, -1]),
    ("item.before", [-1, 0, 1, -1]),
  ])

  expect Store { ..store, kind: :all_in_use }.suspects() == [["item[1].is_vacant"]]
}

test "any slot in use that's marked free is one finding, whose only suspect is the mark" {
  for seed in u64(0)..300 {
    design = draw(seed, :all_in_use)
    expect design.store.inspect().is_sound()
    for slot in design.used {
      expect design.store.changed("item.is_vacant", slot, 1).suspects()
        == [[place("item.is_vacant", slot)]]
    }
  }
}

test "no damage to the free list gets the mark of a slot that it lost suspected" {
  for seed in u64(0)..300 {
    design = draw(seed, :all_in_use)
    marks = design.free.map(slot => place("item.is_vacant", slot))
    for value in [-1, 99] + design.used + design.free {
      stores = [design.store.changed("h.free", 0, value)]
        + design.free.map(slot => design.store.changed("item.next_free", slot, value))
      for store in stores {
        expect not store.suspects().any(found => found.any(cell => marks.has(cell)))
      }
    }
  }
}
