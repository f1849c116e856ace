// A link in use that leads to a slot that was freed.
import ./stores { Store }

// Item 0's right child should be item 2. Each item still has the free link that it was taken with.
fn tree() -> Store {
  Store([
    ("h.head", [0]),
    ("item.left", [1, -1, -1, -1]),
    ("item.right", [3, -1, -1, -1]),
    ("h.free", [3]),
    ("item.next_free", [1, 2, 3, -1]),
    ("h.free_count", [1]),
  ])
}

test "a tree's stale link is suspected if the free list's count is right" {
  expect tree().blames("item[0].right")
}

test "so is a ring's" {
  ring = Store([
    ("h.head", [0]),
    ("item.next", [3, 2, 0, -1]),
    ("h.tail", [2]),
    ("h.length", [3]),
    ("h.free", [3]),
    ("item.next_free", [-1, -1, -1, -1]),
    ("h.free_count", [1]),
  ])

  expect Store { ..ring, rings: ["next"] }.blames("item[0].next")
}

test "a free list that's damaged is still suspected" {
  sound = tree().changed("item.right", 0, 2)
  expect sound.inspect().is_sound()
  expect sound.changed("h.free", 0, 1).blames("h.free")
}
