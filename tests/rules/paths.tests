import inspector { Report, Snapshot }

fn inspect_triangles(next: [Int]) -> Report {
  var snapshot = Snapshot("mesh")
  edges = snapshot.pool("edge", next.size, null: -1)
  snapshot.all_in_use(edges)
  step = snapshot.link(edges, "next", :refers, edges, at => next[at])
  snapshot.paths_meet([step, step, step], [])
  snapshot.inspect()
}

test "three steps around a triangle lead back, and a path that stops short is let off" {
  expect inspect_triangles([1, 2, 0, 4, -1]).is_sound()
}

test "a square isn't a triangle, which is one finding" {
  expect inspect_triangles([1, 2, 3, 0]).findings.map(finding => finding.cause.message)
    == ["edge[0].next.next.next is edge[3], but it should lead back"]
}
