// A link in use that leads to a slot that was freed.
import ../support/reports { all_suspects }
import ../support/samples { draw }
import ../support/stores { Store, place }

// Item 0's right child should be item 2. Each item still has the free link that it was taken with.
fn tree() -> Store {
  Store([
    ("h.head", [0]),
    ("item.left", [1, -1, -1, -1]),
    ("item.right", [3, -1, -1, -1]),
    ("h.free", [3]),
    ("item.next_free", [1, 2, 3, -1]),
    ("h.free_count", [1]),
  ])
}

test "a tree's stale link is suspected if the free list's count is right" {
  expect tree().blames("item[0].right")
}

test "so is a ring's" {
  ring = Store([
    ("h.head", [0]),
    ("item.next", [3, 2, 0, -1]),
    ("h.tail", [2]),
    ("h.length", [3]),
    ("h.free", [3]),
    ("item.next_free", [-1, -1, -1, -1]),
    ("h.free_count", [1]),
  ])

  expect Store { ..ring, rings: ["next"] }.blames("item[0].next")
}

test "an old free link doesn't make a second finding of the slot that was lost" {
  ring = Store([
    ("h.head", [1]),
    ("item.next", [1, 3, -1, 3]),
    ("h.length", [2]),
    ("h.free", [2]),
    ("item.next_free", [2, -1, 3, -1]),
    ("h.free_count", [2]),
  ])

  expect Store { ..ring, rings: ["next"] }.suspects() == [["item[1].next"]]
}

test "a free list that's damaged is still suspected" {
  sound = tree().changed("item.right", 0, 2)
  expect sound.inspect().is_sound()
  expect sound.changed("h.free", 0, 1).blames("h.free")
}

fn is_suspected(store: Store, cell: Text) -> Bool { all_suspects(store.inspect()).has(cell) }

test "any link that was turned to a free slot is suspected, whatever the leftovers are" {
  for seed in u64(0)..300 {
    sample = draw(seed, :plain)
    expect sample.store.inspect().is_sound()
    for link in sample.links() {
      for slot in sample.free {
        damaged = sample.store.changed(link.column, link.index, slot)
        expect is_suspected(damaged, place(link.column, link.index))
      }
    }
  }
}

test "and so is any free link that was turned to a slot in use, though its count may be right" {
  for seed in u64(0)..300 {
    sample = draw(seed, :plain)
    for slot in sample.used {
      expect is_suspected(sample.store.changed("h.free", 0, slot), "h.free")
      for free in sample.free {
        damaged = sample.store.changed("item.next_free", free, slot)
        expect is_suspected(damaged, place("item.next_free", free))
      }
    }
  }
}

// The free list should start at item 3, whose old link leads to the head of the list.
fn list_on_free_list() -> Store {
  Store([
    ("h.head", [0]),
    ("item.next", [1, 2, -1, 0]),
    ("h.free", [2]),
    ("item.next_free", [-1, -1, -1, -1]),
    ("h.free_count", [1]),
  ])
}

test "a link in use isn't suspected if something shows that it's right" {
  expect list_on_free_list().suspects() == [["h.free", "item[1].next"]]

  records: [(Text, List<Int>)] = [
    ("item.back", [-1, 0, 1, -1]),
    ("h.tail", [2]),
    ("h.length", [3]),
    ("item.size", [3, 2, 1, 0]),
    ("item.is_vacant", [0, 0, 0, 1]),
  ]

  for (name, values) in records {
    expect list_on_free_list().and_column(name, values).suspects() == [["h.free"]]
  }
}

test "a right length doesn't show that, if the leaked slot would make it right too" {
  expect tree().and_column("h.length", [3]).blames("item[0].right")
}
