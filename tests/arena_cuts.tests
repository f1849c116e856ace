// A bad link in an arena, where the slots that it lost have become garbage.
import ./stores { Store }

fn list(next: List<Int>) -> Store {
  store = Store([
    ("h.head", [0]),
    ("item.next", next),
    ("item.back", [-1, 0, 1]),
    ("h.tail", [2]),
    ("h.length", [3]),
  ])

  Store { ..store, kind: :arena }
}

test "a link that leads nowhere has the tail and the length in its finding" {
  expect list([1, 9, -1]).suspects() == [["item[1].next"]]
}

test "a link that skips a slot is suspected" {
  expect list([2, 2, -1]).suspects() == [["item[0].next"]]
}

test "a link that's cut and breaks no rule looks like a removal" {
  expect list([1, -1, -1]).suspects() == [["h.tail"], ["h.length"]]
}
