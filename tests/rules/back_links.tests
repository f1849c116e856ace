import inspector { Report, Snapshot, header }
import ../support/reports { consequences, outline }

// Each node is its left child, its right child and its parent. Node 4 is free.
fn inspect_tree(tree: [(Int, Int, Int)]) -> Report {
  var snapshot = Snapshot("tree")
  nodes = snapshot.pool("node", 5, null: -1)
  snapshot.free_mark(nodes, "is_vacant", at => at >= tree.size)
  snapshot.link(header, "root", :owns, nodes, _ => 0)
  left = snapshot.link(nodes, "left", :owns, nodes, at => tree.get(at)?.0)
  right = snapshot.link(nodes, "right", :owns, nodes, at => tree.get(at)?.1)
  parent = snapshot.link(nodes, "parent", :refers, nodes, at => tree.get(at)?.2)
  snapshot.mirror(parent, [left, right])
  snapshot.inspect()
}

fn with_parent_of_last(parent: Int) -> Report {
  inspect_tree([(1, 2, -1), (3, -1, 0), (-1, -1, 0), (-1, -1, parent)])
}

test "parents that mirror their children are sound" { expect with_parent_of_last(1).is_sound() }

test "a wrong parent breaks the rule both ways, which singles it out" {
  report = with_parent_of_last(2)
  expect outline(report) == ["wrong_back_link at node[1]: node[3].parent"]
  expect report.findings[0].cause.message
    == "node[1].left leads to node[3], but node[3].parent is node[2]"
  expect consequences(report) == ["wrong_back_link at node[3]"]
}

test "a parent that's out of range or free is the cause of the mismatch" {
  expect outline(with_parent_of_last(9)) == ["out_of_range at node[3]: node[3].parent"]
  expect outline(with_parent_of_last(4)) == ["dangling_link at node[3]: node[3].parent"]
}

test "the root can't have a parent" {
  expect outline(inspect_tree([(1, -1, 1), (-1, -1, 0)]))
    == ["wrong_back_link at node[0]: node[0].parent or node[1].left or node[1].right"]
}

test "a back link says which of two owners is the false one" {
  expect outline(inspect_tree([(1, 2, -1), (3, -1, 0), (-1, 3, 0), (-1, -1, 2)]))
    == ["second_owner at node[3]: node[1].left"]
}

fn inspect_graph(neighbors: [List<Int>]) -> Report {
  var snapshot = Snapshot("graph")
  nodes = snapshot.pool("node", neighbors.size)
  snapshot.all_in_use(nodes)
  field = snapshot.link_list(nodes, "neighbors", :refers, nodes, at => neighbors[at])
  snapshot.mirror(field, [field])
  snapshot.inspect()
}

test "a list of links can mirror itself" {
  expect inspect_graph([[1, 2], [0], [0]]).is_sound()
  report = inspect_graph([[1, 2], [0, 2], [0]])
  expect outline(report) == ["wrong_back_link at node[1]: node[1].neighbors or node[2].neighbors"]
  expect consequences(report).is_empty()
}

test "a mirror doesn't count repeats in a list" { expect inspect_graph([[1, 1], [0]]).is_sound() }

test "a slot may be its own twin" {
  var snapshot = Snapshot("h")
  items = snapshot.pool("item", 1, null: -1)
  snapshot.all_in_use(items)
  twin = snapshot.link(items, "twin", :refers, items, _ => 0)
  snapshot.mirror(twin, [twin])
  expect snapshot.inspect().is_sound()
}

fn inspect_faces(face_of: [Int]) -> Report {
  var snapshot = Snapshot("mesh")
  faces = snapshot.pool("face", 2)
  edges = snapshot.pool("edge", 4)
  snapshot.all_in_use(faces)
  entry = snapshot.link(faces, "edge", :owns, edges, at => [0, 3][at])
  next = snapshot.link(edges, "next", :owns, edges, at => [1, 2, 0, 3][at])
  face = snapshot.link(edges, "face", :refers, faces, at => face_of[at])
  snapshot.ring(next)
  snapshot.points_back(face, entry, along: [next])
  snapshot.inspect()
}

test "each edge around a face has to name it" {
  expect inspect_faces([0, 0, 0, 1]).is_sound()
  expect outline(inspect_faces([0, 1, 0, 1])) == ["wrong_back_link at edge[0]: edge[1].face"]
  expect outline(inspect_faces([1, 1, 1, 1]))
    == ["wrong_back_link at face[0]: face[0].edge or edge[0].face"]
}

// Tasks 0 and 1 are on the ready list, which has no rule, and tasks 2 and 3 wait on queue 0.
fn inspect_scheduler(queue_of: [Int], ready: Int = 0) -> Report {
  var snapshot = Snapshot("scheduler")
  tasks = snapshot.pool("task", 4, null: -1)
  queues = snapshot.pool("queue", 2, null: -1)
  snapshot.all_in_use(queues)
  snapshot.link(header, "ready", :owns, tasks, _ => ready)
  head = snapshot.link(queues, "head", :owns, tasks, at => [2, -1][at])
  next = snapshot.link(tasks, "next", :owns, tasks, at => [1, -1, 3, -1][at])
  queue = snapshot.link(tasks, "queue", :refers, queues, at => queue_of[at])
  snapshot.points_back(queue, head, along: [next])
  snapshot.inspect()
}

test "a task on the ready list may name any queue" {
  report = inspect_scheduler([1, -1, 0, 0])
  expect outline(report) == []
  expect report.classes("task").all(class => class == :reachable)
  expect report.classes("queue").all(class => class == :reachable)
}

test "a waiting task that names the wrong queue, or none, is the only one reported" {
  report = inspect_scheduler([1, -1, 0, each(1, -1)])
  expect outline(report)
    == ["wrong_back_link at task[2]: task[3].queue or task[2].queue or task[2].next"]
  expect consequences(report).is_empty()
}

type Queue = Int where -1 <= it <= 1

// A task joins the end of a queue, or of the ready list if that's -1, by one of two links.
data Task { queue: Queue, named: Queue, is_child: Bool }

fn inspect_tasks(tasks: [Task]) -> Report {
  var snapshot = Snapshot("scheduler")
  pool = snapshot.pool("task", tasks.size, null: -1)
  queues = snapshot.pool("queue", 2, null: -1)
  snapshot.all_in_use(queues)
  snapshot.link(header, "ready", :owns, pool, _ => tasks.find_where(task => task.queue == -1))
  head =
    snapshot.link(queues, "head", :owns, pool, at => { tasks.find_where(task => task.queue == at) })

  next = snapshot.link(pool, "next", :owns, pool, at => follower(tasks, at, is_child: false))
  child = snapshot.link(pool, "child", :owns, pool, at => follower(tasks, at, is_child: true))
  named = snapshot.link(pool, "queue", :refers, queues, at => tasks[at].named)
  snapshot.points_back(named, head, along: [next, child])
  snapshot.inspect()
}

fn follower(tasks: [Task], at: Size, is_child: Bool) -> Int? {
  after = at + 1 + (try tasks[at + 1..].find_where(task => task.queue == tasks[at].queue))
  if tasks[after].is_child == is_child { after } else { none }
}

test "a holder has to be named by all of its members, and by nothing else" (drawn: List<Task>) {
  // Most draws break the rule, so each is also tried with only its last task left as it was.
  mended = List.filled_by(drawn.size, at => {
    task = drawn[at]
    if task.queue == -1 or at == drawn.size - 1 { task } else { Task { ..task, named: task.queue } }
  })

  for tasks in [drawn, mended] {
    report = inspect_tasks(tasks)
    expect report.is_sound() == tasks.all(task => task.queue == -1 or task.named == task.queue)
    for fault in report.findings.flat_map(finding => [finding.cause] + finding.consequences) {
      expect fault.slot.pool == "queue" or (fault.slot.index is some(at) and tasks[at].queue != -1)
    }
  }
}

test "a wrong member that two entries lead to is one fault" {
  var snapshot = Snapshot("scheduler")
  tasks = snapshot.pool("task", 2, null: -1)
  queues = snapshot.pool("queue", 1, null: -1)
  snapshot.all_in_use(queues)
  head = snapshot.link(queues, "head", :owns, tasks, _ => 0)
  cursor = snapshot.link(queues, "cursor", :refers, tasks, _ => 0)
  next = snapshot.link(tasks, "next", :owns, tasks, at => [1, -1][at])
  queue = snapshot.link(tasks, "queue", :refers, queues, at => [0, -1][at])
  for entry in [head, cursor] { snapshot.points_back(queue, entry, along: [next]) }
  report = snapshot.inspect()
  expect report.findings.size == 1
  expect consequences(report).is_empty()
}

test "the queue that a ready task last waited on doesn't hide a lost ready list" {
  expect outline(inspect_scheduler([1, -1, 0, 0], ready: -1))
    == ["leaked at task[0]: queue[1].head or scheduler.ready"]
  expect outline(inspect_scheduler([1, -1, 0, 0], ready: 99))
    == ["out_of_range at scheduler: scheduler.ready"]
}
