// A ring with one bad link.
import inspector { Role }
import ./helpers { consequences }
import ./stores { Store }

fn sorted_ring(head_role: Role, next: List<Int>, keys: List<Int>) -> Store {
  ring = Store([("h.head", [0]), ("item.next", next), ("item.key", keys)])
  Store { ..ring, kind: :all_in_use, head_role, role: :refers, rings: ["next"] }
}

test "no key is blamed for the link that closed a sorted ring that's cut" {
  ring = sorted_ring(each(Role.owns, :refers), [1, -1, 3, 0], [10, 20, 30, 40])
  expect ring.suspects() == [["item[1].next"]]
}

test "a key that's wrong in any case is still a finding of its own" {
  ring = sorted_ring(each(Role.owns, :refers), [1, 2, 3, -1, 5, 0], [10, 99, 30, 40, 50, 60])
  expect ring.suspects() == [["item[3].next"], ["item[1].key"]]
}

test "a ring's head isn't blamed for the slots that a bad link lost" {
  ring = Store { ..Store([("h.head", [0]), ("item.next", [9, 0])]), rings: ["next"] }
  expect ring.suspects() == [["item[0].next"]]
  expect consequences(ring.inspect()) == ["leaked at item[1]"]
}
