// The tail of a circular list.
import inspector { Report, Role, Snapshot, header }
import random
import ../support/reports { all_suspects, consequences, outline }
import ../support/worlds { Array, Links, World }

fn inspect_ring(head: Int, tail: Int, next: [Int], is_ring_first: Bool = true) -> Report {
  var snapshot = Snapshot("list")
  items = snapshot.pool("item", next.size, null: -1)
  first = snapshot.link(header, "head", :owns, items, _ => head)
  last = snapshot.link(header, "tail", :refers, items, _ => tail)
  forward = snapshot.link(items, "next", :owns, items, at => next[at])
  if is_ring_first { snapshot.ring(forward) }
  snapshot.tail(last, first, forward)
  if not is_ring_first { snapshot.ring(forward) }
  snapshot.inspect()
}

test "a ring's tail is the slot before its head, whichever rule is declared first" {
  is_ring_first = each(true, false)
  expect outline(inspect_ring(0, 2, [1, 2, 0], is_ring_first)) == []
  expect outline(inspect_ring(0, 0, [0], is_ring_first)) == []
  expect outline(inspect_ring(-1, -1, [], is_ring_first)) == []
}

// Either end may be the one that moved.
test "a ring's wrong tail is told which slot it should be" {
  report = inspect_ring(0, 1, [1, 2, 0])
  expect outline(report) == ["wrong_tail at list: list.tail or list.head"]
  expect report.findings[0].cause.message
    == "list.tail is item[1], but the ring from list.head ends at item[2]"
}

test "a ring's tail is empty only if its head is" {
  report = inspect_ring(0, -1, [1, 2, 0])
  expect outline(report) == ["wrong_tail at list: list.tail"]
  expect report.findings[0].cause.message
    == "list.tail is empty, but the ring from list.head ends at item[2]"
}

test "a ring that stops at its tail is blamed on its last link alone" {
  report = inspect_ring(0, 2, [1, 2, -1])
  expect outline(report) == ["missing_link at item[2]: item[2].next"]
  expect consequences(report).is_empty()
}

type RingSize = Int where 0 <= it <= 4

const head_link = 0
const tail_link = 1
const next_link = 2

// Each of two queues has a ring, whose slots lie anywhere in one pool. Unless the links keep them
// in use, the pool does.
fn queues(sizes: [RingSize; 2], role: Role, seed: u64) -> World {
  var rng = random.new(seed), slots = List.filled_by(sizes.sum(), at => at)
  rng.shuffle(edit slots)
  rings = [slots[..sizes[0]], slots[sizes[0]..]]
  var next = List<List<Int>>.filled(slots.size, [])
  for ring in rings {
    for at, slot in ring { next[slot] = [ring[(at + 1) % ring.size]] }
  }

  generations = List.filled(slots.size, 0)
  var world = World {
    arrays: [
      Array { size: 1 },
      Array { size: 2, generations: [0, 0], is_all_in_use: true },
      Array { size: slots.size, null: -1, generations, is_all_in_use: role == :refers },
    ],
    links: [
      Links { from: 1, to: 2, role, cells: rings.map(ring => [ring.first() else -1]) },
      Links { from: 1, to: 2, role: :refers, cells: rings.map(ring => [ring.last() else -1]) },
      Links { from: 2, to: 2, role, cells: next },
    ],
    rules: [:ring(next_link), :tail(tail_link, head_link, next_link)],
  }

  rng.shuffle(edit world.rules)
  world
}

test "rings with tails are sound wherever they lie, and any one bad link is suspected" (
  sizes: [RingSize; 2],
  seed: u64,
) {
  role = each(Role.owns, :refers)
  sound = queues(sizes, role, seed)
  expect outline(sound.inspect()) == []
  for link, field in sound.links {
    for index, cell in field.cells {
      for value in -2..sizes.sum() {
        if cell == [value] { continue }
        var damaged = copy sound
        damaged.links[link].cells[index] = [value]

        // As in a chain, a head that only refers isn't suspected for being empty, or for not being.
        is_tail_blamed = link == head_link and role == :refers and (cell + [value]).has(-1)
        blamed = if is_tail_blamed and value != -2 { tail_link } else { link }
        expect all_suspects(damaged.inspect()).has("pool{field.from}[{index}].link{blamed}")
      }
    }
  }
}
