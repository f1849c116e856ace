// Totals and counts that are worked out from other totals and counts.
import inspector { Report, Snapshot, header }
import ./helpers { consequences, outline }

// The first level has orders for 30 shares, and the second for 5.
fn inspect_book(volume: Int, levels: [Int]) -> Report {
  var snapshot = Snapshot("book")
  prices = snapshot.pool("level", 2)
  orders = snapshot.pool("order", 3, null: -1)
  all = snapshot.link_list(header, "levels", :owns, prices, _ => [0, 1])
  head = snapshot.link(prices, "head", :owns, orders, at => [0, 2][at])
  next = snapshot.link(orders, "next", :owns, orders, at => [1, -1, -1][at])
  shares = snapshot.number(orders, "shares", at => [10, 20, 5][at])
  level_volume = snapshot.number(prices, "volume", at => levels[at])
  snapshot.count(snapshot.number(header, "volume", _ => volume), all, amount: level_volume)
  snapshot.count(level_volume, head, along: [next], amount: shares)
  snapshot.inspect()
}

test "a right count above a wrong one isn't reported" {
  report = inspect_book(35, [99, 5])
  expect outline(report) == ["wrong_count at level[0]: level[0].volume"]
  expect consequences(report).is_empty()
}

test "a count that was worked out from a wrong one is its consequence" {
  report = inspect_book(104, [99, 5])
  expect outline(report) == ["wrong_count at level[0]: level[0].volume"]
  expect report.findings[0].consequences.map(fault => fault.message)
    == ["book.volume is 104, but should be 35, as it was worked out from level[0].volume"]
}

// The first folder holds the second, and each has one file of 10 bytes.
fn inspect_folders(totals: [Int], file_bytes: [Int]) -> Report {
  var snapshot = Snapshot("disk")
  folders = snapshot.pool("folder", 2, null: -1)
  files = snapshot.pool("file", 2)
  snapshot.link(header, "root", :owns, folders, _ => 0)
  child = snapshot.link(folders, "child", :owns, folders, at => [1, -1][at])
  file = snapshot.link(folders, "file", :owns, files, at => at)
  own = snapshot.number(folders, "file_bytes", at => file_bytes[at])
  snapshot.total(snapshot.number(folders, "bytes", at => totals[at]), [child], own: own)
  snapshot.count(own, file, amount: snapshot.number(files, "bytes", _ => 10))
  snapshot.inspect()
}

test "a total is judged by what its own amount should be" {
  right = inspect_folders([20, 10], [10, 15])
  expect outline(right) == ["wrong_count at folder[1]: folder[1].file_bytes"]
  expect consequences(right).is_empty()

  inherited = inspect_folders([25, 15], [10, 15])
  expect outline(inherited) == outline(right)
  expect inherited.findings[0].consequences.map(fault => fault.message) == [
    "folder[1].bytes is 15, but should be 10, as it was worked out from folder[1].file_bytes",
    "folder[0].bytes is 25, but should be 20, as it was worked out from folder[1].bytes",
  ]
}

test "in a tree of first children and siblings, the counts above a wrong one are consequences" {
  var snapshot = Snapshot("page")
  nodes = snapshot.pool("node", 5, null: -1)
  snapshot.link(header, "root", :owns, nodes, _ => 0)
  child = snapshot.link(nodes, "child", :owns, nodes, at => [1, 2, 3, -1, -1][at])
  sibling = snapshot.link(nodes, "sibling", :owns, nodes, at => [-1, 4, -1, -1, -1][at])
  below = snapshot.number(nodes, "descendants", at => [5, 3, 2, 0, 0][at])
  snapshot.count(below, child, along: [child, sibling])
  report = snapshot.inspect()
  expect outline(report) == ["wrong_count at node[2]: node[2].descendants"]
  expect consequences(report) == ["wrong_count at node[1]", "wrong_count at node[0]"]
}
