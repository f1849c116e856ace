// A ring with one bad link.
import inspector { Role }
import ../support/reports { consequences }
import ../support/samples { draw }
import ../support/stores { PoolKind, Store, place }

fn sorted_ring(head_role: Role, next: List<Int>, keys: List<Int>) -> Store {
  ring = Store([("h.head", [0]), ("item.next", next), ("item.key", keys)])
  Store { ..ring, kind: :all_in_use, head_role, role: :refers, rings: ["next"] }
}

test "no key is blamed for the link that closed a sorted ring that's cut" {
  ring = sorted_ring(each(Role.owns, :refers), [1, -1, 3, 0], [10, 20, 30, 40])
  expect ring.suspects() == [["item[1].next"]]
}

test "a key that's wrong in any case is still a finding of its own" {
  ring = sorted_ring(each(Role.owns, :refers), [1, 2, 3, -1, 5, 0], [10, 99, 30, 40, 50, 60])
  expect ring.suspects() == [["item[3].next"], ["item[1].key"]]
}

test "even if it's the closing link that was cut" {
  ring = sorted_ring(each(Role.owns, :refers), [1, 2, 3, 4, -1], [10, 99, 30, 40, 50])
  expect ring.suspects() == [["item[4].next"], ["item[1].key"]]
}

test "a ring's head isn't blamed for the slots that a bad link lost" {
  ring = Store { ..Store([("h.head", [0]), ("item.next", [9, 0])]), rings: ["next"] }
  expect ring.suspects() == [["item[0].next"]]
  expect consequences(ring.inspect()) == ["leaked at item[1]"]
}

test "wherever a ring is cut, its link is the only suspect" {
  kind = each(PoolKind.plain, :all_in_use)
  for seed in u64(0)..200 {
    sample = draw(seed, kind, [:ring])
    for slot in sample.used {
      for value in [-1, 99] {
        expect sample.store.changed("item.next", slot, value).suspects()
          == [[place("item.next", slot)]]
      }
    }
  }
}

test "wherever a ring's link is turned to, no key or head is suspected" {
  for seed in u64(0)..200 {
    sample = draw(seed, :plain, [:ring])
    for slot in sample.used {
      for value in sample.used + sample.free {
        damaged = sample.store.changed("item.next", slot, value)
        if damaged.columns == sample.store.columns { continue }
        expect damaged.blames(place("item.next", slot))
        expect damaged.suspects()[0].all(cell => cell != "h.head" and not cell.ends_with("key"))
      }
    }
  }
}
