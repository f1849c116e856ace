// The text of a report, and its drawings.
import inspector { Handle, Snapshot, header }
import ./support/reports { outline }
import ./support/specimens { specimen }

test "a sound structure's report just counts its slots" {
  expect "{specimen(:lists).inspect()}" == """
    top: sound
      list: 3 reachable
      item: 6 reachable, 2 free
    """
}

test "a finding is shown with its consequences and its neighborhood" {
  tree = specimen(:tree).changed("node.right", 0, 77)
  expect tree.inspect().describe(max_consequences: 3) == """
    top: 1 finding
      node: 5 reachable, 3 free, 2 leaked

    1. node[0].right is 77, but node has 10 slots
       Likely damage: node[0].right
       Consequences:
       - node[1] is leaked: nothing keeps it in use, and it isn't free
       - node[5] is leaked along with node[1]
       - node[0].size is 4, but should be 2
       - … and 1 more

       node[2]  (parent: none, size: 7, key: 8)
       ├─ left ─▶ node[0]  (parent: node[2], size: 4, key: 2)
       │  ├─ left ─▶ node[4] …
       │  └─ right ─✗ 77, out of range  ◀━━ suspect
       └─ right ─▶ node[3] …

       node[1] LEAKED  (left: none, parent: node[0], size: 2, key: 4)
       └─ right ─▶ node[5] LEAKED  (left: none, right: none, parent: node[1], size: 1, key: 6)
    """
}

test "a slot that two links lead to is drawn once" {
  lists = specimen(:lists).changed("item.next", 2, 4)
  report = lists.inspect()
  expect report.draw(report.findings[0]) == """
    list[2]  (tail: item[4], length: 2)
    └─ head ─▶ item[1]  (prev: none, list: list[2])
       └─ next ─▶ item[4]  (next: none, prev: item[1], list: list[2])

    item[5]  (prev: item[0], list: list[0])
    └─ next ─▶ item[2]  (prev: item[5], list: list[0])
       └─ next ─▶ item[4], drawn above  ◀━━ suspect
    """
}

test "a suspect number gets a line of its own" {
  tree = specimen(:tree).changed("node.size", 5, 9)
  report = tree.inspect()
  expect report.draw(report.findings[0]) == """
    node[1]  (left: none, parent: node[0], size: 2, key: 4)
    └─ right ─▶ node[5]  (left: none, right: none, parent: node[1], key: 6)
       └─ size: 9  ◀━━ suspect
    """
}

test "a long list of links is cut down to those that matter" {
  var snapshot = Snapshot("world")
  ships = snapshot.pool_with_generations("ship", 2000, _ => 1)
  snapshot.handle_list(header, "fleet", :owns, ships, _ => {
    List.filled_by(2000, index => Handle { index, generation: if index == 700 { 0 } else { 1 } })
  })

  report = snapshot.inspect()
  expect report.draw(report.findings[0]) == """
    world
    ├─ fleet ─✗ ship[700], stale  ◀━━ suspect
    └─ fleet … 1,999 more

    ship[700] LEAKED
    """
}

test "the findings that are left out are counted" {
  var snapshot = Snapshot("arena")
  _ = snapshot.pool("block", 3)
  expect snapshot.inspect().describe(max_findings: 1) == """
    arena: 3 findings
      block: 3 leaked

    1. block[0] is leaked: nothing keeps it in use, and it isn't free

       block[0] LEAKED

    … and 2 more
    """
}

test "the suspects that are left out are counted, and so is a pool with no slots" {
  var snapshot = Snapshot("world")
  ships = snapshot.pool("ship", 6)
  boats = snapshot.pool("boat", 1)
  _ = snapshot.pool("raft", 0)
  snapshot.all_in_use(ships)
  snapshot.link(ships, "boat", :owns, boats, _ => 0)
  text = "{snapshot.inspect()}"
  expect text.contains("\n  raft: no slots\n")
  expect text.contains("ship[0].boat or ship[1].boat or ship[2].boat or ship[3].boat or 2 others\n")
}

test "a drawing has at most 12 slots, however many are suspected" {
  var snapshot = Snapshot("h")
  (ships, boats) = (snapshot.pool("ship", 20, null: -1), snapshot.pool("boat", 1, null: -1))
  snapshot.all_in_use(ships)
  snapshot.link(ships, "boat", :owns, boats, _ => 0)
  report = snapshot.inspect()
  links = List.filled_by(20, at => "ship[{at}].boat")
  expect outline(report) == ["second_owner at boat[0]: {links.join(" or ")}"]

  drawing = report.draw(report.findings[0])
  expect drawing.contains("boat[0]")
  for at in 0..20 { expect drawing.contains("ship[{at}]") == (at <= 10) }
}

test "the drawing of a bad link shows it, however many come before it in its list" {
  var snapshot = Snapshot("world")
  ships = snapshot.pool("ship", 0)
  snapshot.link_list(header, "fleet", :owns, ships, _ => [10, 11, 12, 13, 14, 15])
  report = snapshot.inspect()
  expect report.findings[4].cause.message == "world.fleet is 14, but ship has 0 slots"
  expect report.draw(report.findings[4]) == """
    world
    ├─ fleet ─✗ 11, out of range  ◀━━ suspect
    ├─ fleet ─✗ 12, out of range  ◀━━ suspect
    ├─ fleet ─✗ 13, out of range  ◀━━ suspect
    ├─ fleet ─✗ 14, out of range  ◀━━ suspect
    └─ fleet … 2 more
    """
}

type Index = Int where -9 <= it <= 9

test "each bad link is in its own finding's drawing, with at most three others of its field" (
  fleet: List<(Index, Bool)>,
  reserve: List<(Index, Bool)>,
) {
  var snapshot = Snapshot("world"), lines = List<Text>()
  ships = snapshot.pool_with_generations("ship", 8, _ => 1)
  snapshot.all_in_use(ships)
  for (name, links) in [("fleet", fleet), ("reserve", reserve)] {
    snapshot.handle_list(header, name, :refers, ships, _ => {
      links.map(((index, is_stale)) => Handle { index, generation: if is_stale { 0 } else { 1 } })
    })

    for (index, is_stale) in links {
      if not (0 <= index < 8) {
        lines.push("{name} ─✗ {index}, out of range  ◀━━ suspect")
      } else if is_stale {
        lines.push("{name} ─✗ ship[{index}], stale  ◀━━ suspect")
      }
    }
  }

  report = snapshot.inspect()
  expect report.findings.size == lines.size
  for at, finding in report.findings {
    drawing = report.draw(finding)
    expect drawing.contains(lines[at])
    expect drawing.count("fleet ─✗") <= 4 and drawing.count("reserve ─✗") <= 4
  }
}

test "a list of keys is drawn, and cut short if it's long" {
  var snapshot = Snapshot("index")
  pages = snapshot.pool("page", 1)
  snapshot.number_list(pages, "few", _ => List.filled_by(8, at => 7 - at))
  snapshot.number_list(pages, "many", _ => List.filled_by(2000, at => at))
  snapshot.number_list(pages, "empty", _ => [])
  report = snapshot.inspect()
  expect report.draw(report.findings[0])
    == "page[0] LEAKED  (few: [7, 6, 5, 4, 3, 2, 1, 0], "
      + "many: [0, 1, 2, 3, 4, 5, 6, 7, … 1,992 more], empty: [])"
}

test "keys that aren't integers are drawn as themselves, in their own order" {
  var snapshot = Snapshot("index")
  pages = snapshot.pool("page", 3, null: 1)
  snapshot.key_list(pages, "keys", at => List<Text>.filled_by(2, n => "{["z", "a"][n]}{at}"))
  report = snapshot.inspect()
  expect report.findings.map(finding => report.draw(finding))
    == ["page[0] LEAKED  (keys: [z0, a0])", "page[2] LEAKED  (keys: [z2, a2])"]
}
