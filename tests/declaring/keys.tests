// Keys that aren't integers, which a snapshot knows by their ranks.
import inspector { Snapshot, header }
import random
import ../support/reports { outline }

const nan = 0.0 / 0.0

// `order` has the slots from the earliest key to the latest. The list follows it, and skips the
// vacant slot.
test "a NaN inside a free slot's key doesn't upset the keys that are in use" {
  order = List.filled_by(40, at => at * 7 % 40)
  vacant = each(0..40)
  used = order.filter(at => at != vacant)
  var snapshot = Snapshot("queue")
  jobs = snapshot.pool("job", order.size)
  snapshot.free_mark(jobs, "is_vacant", at => at == vacant)
  snapshot.link(header, "head", :owns, jobs, _ => used[0])
  next = snapshot.link(jobs, "next", :owns, jobs, at => try used.get((try used.find(at)) + 1))
  key = snapshot.key(jobs, "priority", at => {
    (order.find(at) else panic("each slot is in the order"), if at == vacant { nan } else { 1.5 })
  })

  snapshot.ordered(key, [next], :increasing)
  expect outline(snapshot.inspect()) == []
}

type PoolSize = Int where 1 <= it <= 100

const floats: [F64] = [nan, -F64.infinity(), -1.5, -0.0, 0.0, 2.5, F64.infinity()]

test "two keys are in order just as `<` says, whatever the other slots hold" (
  size: PoolSize,
  seed: u64,
) {
  var rng = random.new(seed)
  parts = List.filled_by(size, _ => (rng.below(9), floats[rng.below(floats.size)]))
  expect_own_order(parts, parts)
  expect_own_order(parts.map(part => part.1), parts)
  expect_own_order(parts.map(part => (part.1, part.0)), parts)
  expect_own_order(parts.map(part => [part.1, F64(part.0)]), parts)
}

// Each slot refers to all of those that have no NaN, so each of those pairs is judged.
fn expect_own_order<K: Ordered + Shown + Owned + Copy>(keys: [K], parts: [(Int, F64)]) {
  plain = List.filled_by(keys.size, at => at).filter(at => not parts[at].1.is_nan())
  var snapshot = Snapshot("graph")
  nodes = snapshot.pool("node", keys.size)
  snapshot.all_in_use(nodes)
  later = snapshot.link_list(nodes, "later", :refers, nodes, _ => plain)
  snapshot.ordered(snapshot.key(nodes, "key", at => keys[at]), [later], :increasing)

  var found = List.filled(keys.size, 0)
  for finding in snapshot.inspect().findings {
    for fault in [finding.cause] + finding.consequences {
      found[fault.slot.index else panic("the header has no key")] += 1
    }
  }

  expect found == List.filled_by(keys.size, at => {
    plain.count(other => parts[at].1.is_nan() or not (keys[at] < keys[other]))
  })
}
