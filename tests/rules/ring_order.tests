// The order of a ring in a pool that's all in use, where no root says which slot is its first.
import inspector { Order, Report, Role, Snapshot, header }
import random
import ../support/reports { consequences, outline }

fn inspect_timers(due: [Int], role: Role = :refers, head: Int = 1) -> Report {
  var snapshot = Snapshot("wheel")
  timers = snapshot.pool("timer", due.size, null: -1)
  snapshot.all_in_use(timers)
  snapshot.link(header, "head", role, timers, _ => head)
  next = snapshot.link(timers, "next", :refers, timers, at => (at + 1) % due.size)
  snapshot.ring(next)
  snapshot.ordered(snapshot.number(timers, "due", at => due[at]), [next])
  snapshot.inspect()
}

test "a sorted ring that nothing owns may start at any slot" {
  role = each(Role.refers, :shares)
  expect outline(inspect_timers([30, 10, 20, 25], role)) == []
  expect outline(inspect_timers([25, 30, 10, 20], role)) == []
}

test "only one of a ring's links is let off" {
  report = inspect_timers([30, 10, 40, 20])
  expect report.findings.map(finding => finding.cause.kind) == [:out_of_order]
  expect consequences(report).is_empty()
}

test "a ring starts at a head that owns it" {
  report = inspect_timers([30, 10, 20, 25], :owns, head: 0)
  expect report.findings.map(finding => finding.cause.message)
    == ["timer[0].due is 30, but has to be at most timer[1].due, which is 10"]
  expect consequences(report).is_empty()
}

test "the link that's let off is the one that no change of a key could mend" {
  expect outline(inspect_timers([50, 10, 20, 99, 40])) == ["out_of_order at timer[3]: timer[3].due"]
  expect outline(inspect_timers([99, 40, 50, 10, 20])) == ["out_of_order at timer[0]: timer[0].due"]
}

type Key = Int where 0 <= it <= 9

// Each ring is given by its keys, in the order of its links. Its slots lie anywhere in the pool,
// and are returned in that order too.
fn inspect_rings(rings: [List<Key>], order: Order, seed: u64) -> (Report, List<Int>) {
  var rng = random.new(seed), slots = List.filled_by(rings.sum(ring => ring.size), at => at)
  rng.shuffle(edit slots)
  var keys = List.filled(slots.size, 0), next = copy keys, done = 0
  for ring in rings {
    for at, key in ring {
      keys[slots[done + at]] = key
      next[slots[done + at]] = slots[done + (at + 1) % ring.size]
    }

    done += ring.size
  }

  var snapshot = Snapshot("wheel")
  timers = snapshot.pool("timer", slots.size)
  snapshot.all_in_use(timers)
  forward = snapshot.link(
    timers,
    "next",
    rng.choice([Role.owns, :shares, :refers]) else panic("there's a choice"),
    timers,
    at => next[at],
  )
  snapshot.ordered(snapshot.number(timers, "due", at => keys[at]), [forward], order)
  snapshot.ring(forward)
  (snapshot.inspect(), slots)
}

// Counts the links of a ring that are out of order.
fn reversals(ring: [Key], order: Order) -> Int {
  List.filled_by(ring.size, at => (ring[at], ring[(at + 1) % ring.size])).count(((a, b)) => {
    match order {
      :increasing => a >= b
      :non_decreasing => a > b
      :decreasing => a <= b
      :non_increasing => a < b
    }
  })
}

test "all but one of each ring's links that are out of order are faults, wherever it lies" (
  rings: List<List<Key>>,
  order: Order,
  seed: u64,
) {
  (report, _) = inspect_rings(rings, order, seed)
  expect report.findings.sum(finding => 1 + finding.consequences.size)
    == rings.sum(ring => max(reversals(ring, order) - 1, 0))
}

test "if one key of a sorted ring is changed, then a key that could mend it is suspected" (
  keys: List<Key>,
  value: Key,
  seed: u64,
) {
  for changed in 0..keys.size {
    var ring = keys.sorted()
    expect inspect_rings([ring], :non_decreasing, seed).0.is_sound()
    ring[changed] = value
    if reversals(ring, :non_decreasing) <= 1 { continue }

    (report, slots) = inspect_rings([ring], :non_decreasing, seed)
    expect report.findings.size == 1
    expect report.findings[0].suspects.any(place => {
      var rest = copy ring
      _ = rest.remove(slots.find_where(slot => slot == place.slot.index) else panic("it's a timer"))
      reversals(rest, :non_decreasing) <= 1
    })
  }
}
