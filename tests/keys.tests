// Keys that aren't integers, which a snapshot knows by their ranks.
import inspector { Snapshot, header }
import ./helpers { outline }

const nan = 0.0 / 0.0

// `order` has the slots from the earliest key to the latest. The list follows it, and skips the
// vacant slot.
test "a NaN inside a free slot's key doesn't upset the keys that are in use" {
  order = List.filled_by(40, at => at * 7 % 40)
  vacant = each(0..40)
  used = order.filter(at => at != vacant)
  var snapshot = Snapshot("queue")
  jobs = snapshot.pool("job", order.size)
  snapshot.free_mark(jobs, "is_vacant", at => at == vacant)
  snapshot.link(header, "head", :owns, jobs, _ => used[0])
  next = snapshot.link(jobs, "next", :owns, jobs, at => try used.get((try used.find(at)) + 1))
  key = snapshot.key(jobs, "priority", at => {
    (order.find(at) else panic("each slot is in the order"), if at == vacant { nan } else { 1.5 })
  })

  snapshot.ordered(key, [next], :increasing)
  expect outline(snapshot.inspect()) == []
}
