// The tail of a circular list.
import inspector { Report, Snapshot, header }
import ./helpers { consequences, outline }

fn inspect_ring(head: Int, tail: Int, next: [Int], is_ring_first: Bool = true) -> Report {
  var snapshot = Snapshot("list")
  items = snapshot.pool("item", next.size, null: -1)
  first = snapshot.link(header, "head", :owns, items, _ => head)
  last = snapshot.link(header, "tail", :refers, items, _ => tail)
  forward = snapshot.link(items, "next", :owns, items, at => next[at])
  if is_ring_first { snapshot.ring(forward) }
  snapshot.tail(last, first, forward)
  if not is_ring_first { snapshot.ring(forward) }
  snapshot.inspect()
}

test "a ring's tail is the slot before its head, whichever rule is declared first" {
  is_ring_first = each(true, false)
  expect outline(inspect_ring(0, 2, [1, 2, 0], is_ring_first)) == []
  expect outline(inspect_ring(0, 0, [0], is_ring_first)) == []
  expect outline(inspect_ring(-1, -1, [], is_ring_first)) == []
}

// Either end may be the one that moved.
test "a ring's wrong tail is told which slot it should be" {
  report = inspect_ring(0, 1, [1, 2, 0])
  expect outline(report) == ["wrong_tail at list: list.tail or list.head"]
  expect report.findings[0].cause.message
    == "list.tail is item[1], but the ring from list.head ends at item[2]"
}

test "a ring's tail is empty only if its head is" {
  report = inspect_ring(0, -1, [1, 2, 0])
  expect outline(report) == ["wrong_tail at list: list.tail"]
  expect report.findings[0].cause.message
    == "list.tail is empty, but the ring from list.head ends at item[2]"
}

test "a ring that stops at its tail is blamed on its last link alone" {
  report = inspect_ring(0, 2, [1, 2, -1])
  expect outline(report) == ["missing_link at item[2]: item[2].next"]
  expect consequences(report).is_empty()
}
