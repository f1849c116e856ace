// A slot that's marked free, but isn't on its pool's free list.
import ./stores { Store }

// Item 1 was taken, and its mark wasn't cleared.
fn slab(free_count: Int = 1) -> Store {
  store = Store([
    ("item.is_vacant", [0, 1, 1]),
    ("h.free", [2]),
    ("item.next_free", [-1, -1, -1]),
    ("h.free_count", [free_count]),
  ])

  Store { ..store, kind: :all_in_use }
}

test "the mark is suspected if the free list's count is right" {
  expect slab().suspects() == [["item[1].is_vacant"]]
}

test "the free list is suspected if its count is short of the slot" {
  expect slab(free_count: 2).suspects() == [["item[2].next_free"]]
}

test "the links that refer to the slot are in the mark's finding" {
  store = Store([
    ("item.is_vacant", [0, 1, 0, 1]),
    ("h.free", [3]),
    ("item.next_free", [-1, -1, -1, -1]),
    ("h.free_count", [1]),
    ("h.first", [0]),
    ("item.after", [1, 2, -1, -1]),
    ("item.before", [-1, 0, 1, -1]),
  ])

  expect Store { ..store, kind: :all_in_use }.suspects() == [["item[1].is_vacant"]]
}
