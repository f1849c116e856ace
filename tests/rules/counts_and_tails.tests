// The length, the sum and the last slot that a list's holder keeps.
import inspector { Report, Snapshot, header }
import ../support/reports { consequences, outline }

data Queue { head: Int, tail: Int, length: Int, weight: Int }

// Job n weighs 10 to the n, so a queue's weight shows which jobs it has.
fn inspect_queues(queues: [Queue], next: [Int]) -> Report {
  var snapshot = Snapshot("scheduler")
  holders = snapshot.pool("queue", queues.size)
  jobs = snapshot.pool("job", next.size, null: -1)
  snapshot.all_in_use(holders)
  head = snapshot.link(holders, "head", :owns, jobs, at => queues[at].head)
  tail = snapshot.link(holders, "tail", :refers, jobs, at => queues[at].tail)
  forward = snapshot.link(jobs, "next", :owns, jobs, at => next[at])
  length = snapshot.number(holders, "length", at => queues[at].length)
  weight = snapshot.number(holders, "weight", at => queues[at].weight)
  amount = snapshot.number(jobs, "weight", at => Int(10).pow(at))
  snapshot.tail(tail, head, forward)
  snapshot.count(length, head, along: [forward])
  snapshot.count(weight, head, along: [forward], amount: amount)
  snapshot.inspect()
}

const first = Queue { head: 0, tail: 2, length: 3, weight: 111 }
const second = Queue { head: 3, tail: 4, length: 2, weight: 11000 }
const empty = Queue { head: -1, tail: -1, length: 0, weight: 0 }

test "queues with the right lengths, sums and tails are sound" {
  expect inspect_queues([first, empty, second], [1, 2, -1, 4, -1]).is_sound()
}

test "a wrong length or tail is its own cause" {
  report = inspect_queues([Queue { ..first, length: 2 }, Queue { ..empty, tail: 1 }], [1, 2, -1])
  expect report.findings.map(finding => finding.cause.message) == [
    "queue[1].tail is job[1], but the chain from queue[1].head is empty",
    "queue[0].length is 2, but should be 3",
  ]
}

test "a chain that was cut is one finding, which blames its new end" {
  report = inspect_queues([first], [1, -1, -1])
  expect outline(report) == ["leaked at job[2]: job[1].next"]
  expect consequences(report) == [
    "dangling_link at queue[0]",
    "wrong_tail at queue[0]",
    "wrong_count at queue[0]",
    "wrong_count at queue[0]",
  ]
}

test "when one chain runs into another, the counts show which strayed" {
  expect outline(inspect_queues([first, second], [1, 2, 4, 4, -1]))
    == ["second_owner at job[4]: job[2].next"]
}

test "a chain that loops has no tail" {
  report = inspect_queues([first], [1, 2, 0])
  expect outline(report) == ["cycle at job[2]: job[2].next"]
  expect report.findings[0].consequences.map(fault => fault.message)
    == ["queue[0].tail is job[2], but the chain from queue[0].head never ends"]
}

test "the count of a free list shows where it was cut" {
  var snapshot = Snapshot("arena")
  blocks = snapshot.pool("block", 3, null: -1)
  free = snapshot.link(header, "free", :frees, blocks, _ => 0)
  next = snapshot.link(blocks, "next", :frees, blocks, at => [-1, 2, -1][at])
  snapshot.count(snapshot.number(header, "free_count", _ => 3), free, along: [next])
  expect outline(snapshot.inspect()) == ["leaked at block[1]: block[0].next"]
}

test "the size of a whole tree is a consequence of a leak from it" {
  var snapshot = Snapshot("tree")
  nodes = snapshot.pool("node", 3, null: -1)
  root = snapshot.link(header, "root", :owns, nodes, _ => 0)
  left = snapshot.link(nodes, "left", :owns, nodes, at => [1, -1, -1][at])
  right = snapshot.link(nodes, "right", :owns, nodes, _ => -1)
  snapshot.count(snapshot.number(header, "size", _ => 3), root, along: [left, right])
  report = snapshot.inspect()
  expect outline(report) == ["leaked at node[2]: "]
  expect consequences(report) == ["wrong_count at tree"]
}

test "a sum of negative amounts shows that an empty head lost them" {
  var snapshot = Snapshot("ledger")
  debts = snapshot.pool("debt", 1)
  head = snapshot.link(header, "head", :owns, debts, _ => none)
  amount = snapshot.number(debts, "amount", _ => -5)
  snapshot.count(snapshot.number(header, "balance", _ => -5), head, amount: amount)
  expect outline(snapshot.inspect()) == ["leaked at debt[0]: ledger.head"]
}

test "a sum that fits is right, even if that of the rest of the list doesn't" {
  most = i128.max_value()
  var snapshot = Snapshot("ledger")
  entries = snapshot.pool("entry", 3, null: 3)
  head = snapshot.link(header, "head", :owns, entries, _ => 0)
  next = snapshot.link(entries, "next", :owns, entries, at => at + 1)
  amount = snapshot.number(entries, "amount", at => [-most, most, most][at])
  snapshot.count(snapshot.number(header, "balance", _ => most), head, along: [next], amount: amount)
  expect snapshot.inspect().is_sound()
}
