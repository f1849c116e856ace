// The order of a ring in a pool that's all in use, where no root says which slot is its first.
import inspector { Report, Role, Snapshot, header }
import ./helpers { consequences, outline }

fn inspect_timers(due: [Int], role: Role = :refers, head: Int = 1) -> Report {
  var snapshot = Snapshot("wheel")
  timers = snapshot.pool("timer", due.size, null: -1)
  snapshot.all_in_use(timers)
  snapshot.link(header, "head", role, timers, _ => head)
  next = snapshot.link(timers, "next", :refers, timers, at => (at + 1) % due.size)
  snapshot.ring(next)
  snapshot.ordered(snapshot.number(timers, "due", at => due[at]), [next])
  snapshot.inspect()
}

test "a sorted ring that nothing owns may start at any slot" {
  role = each(Role.refers, :shares)
  expect outline(inspect_timers([30, 10, 20, 25], role)) == []
  expect outline(inspect_timers([25, 30, 10, 20], role)) == []
}

test "only one of a ring's links is let off" {
  report = inspect_timers([30, 10, 40, 20])
  expect report.findings.map(finding => finding.cause.kind) == [:out_of_order]
  expect consequences(report).is_empty()
}

test "a ring starts at a head that owns it" {
  report = inspect_timers([30, 10, 20, 25], :owns, head: 0)
  expect report.findings.map(finding => finding.cause.message)
    == ["timer[0].due is 30, but has to be at most timer[1].due, which is 10"]
  expect consequences(report).is_empty()
}

test "the link that's let off is the one that no change of a key could mend" {
  expect outline(inspect_timers([50, 10, 20, 99, 40])) == ["out_of_order at timer[3]: timer[3].due"]
  expect outline(inspect_timers([99, 40, 50, 10, 20])) == ["out_of_order at timer[0]: timer[0].due"]
}
