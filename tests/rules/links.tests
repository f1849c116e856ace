// Links that are out of range, stale or missing.
import inspector { Handle, Report, Role, Snapshot, header }
import random
import ../support/reports { consequences, outline }

fn inspect_chain(next: [i128?]) -> Report {
  var snapshot = Snapshot("list")
  nodes = snapshot.pool("node", next.size)
  snapshot.link(header, "head", :owns, nodes, _ => 0)
  snapshot.link(nodes, "next", :owns, nodes, at => next[at])
  snapshot.inspect()
}

test "a chain whose links are in range is sound" { expect inspect_chain([1, none]).is_sound() }

test "an index that's out of range is reported, however far" {
  index: i128 = each(-1, 2, i128(Int.min_value()), i128(u64.max_value()))
  report = inspect_chain([1, index])
  expect outline(report) == ["out_of_range at node[1]: node[1].next"]
  expect report.findings[0].cause.message == "node[1].next is {index}, but node has 2 slots"
}

test "every index is out of range for an empty pool" {
  expect outline(inspect_chain([])) == ["out_of_range at list: list.head"]
}

test "leftovers are ignored: a free slot's children, and a used slot's place in the free list" {
  var snapshot = Snapshot("tree")
  nodes = snapshot.pool("node", 2, null: -1)
  snapshot.link(header, "root", :owns, nodes, _ => 0)
  snapshot.link(header, "free", :frees, nodes, _ => 1)
  snapshot.link(nodes, "child", :owns, nodes, at => [-1, 99][at])
  snapshot.link(nodes, "next_free", :frees, nodes, at => [99, -1][at])
  expect snapshot.inspect().is_sound()
}

test "a stale handle is reported, and isn't followed" {
  var snapshot = Snapshot("world")
  ships = snapshot.pool_with_generations("ship", 2, at => [4, 7][at])
  snapshot.free_mark(ships, "is_vacant", at => at == 1)
  snapshot.handle_list(header, "fleet", :owns, ships, _ => [Handle { index: 0, generation: 4 }])
  snapshot.handle(ships, "boat", :owns, ships, _ => Handle { index: 1, generation: 6 })
  report = snapshot.inspect()
  expect outline(report) == ["stale_handle at ship[0]: ship[0].boat"]
  expect report.findings[0].cause.message
    == "ship[0].boat is a handle to generation 6 of ship[1], which is at generation 7"
  expect report.classes("ship") == [:reachable, :free]
}

test "a required link is missing only if it's empty in a slot that's in use" {
  var snapshot = Snapshot("mesh")
  faces = snapshot.pool("face", 4, null: -1)
  snapshot.all_in_use(faces)
  snapshot.free_mark(faces, "is_deleted", at => at == 3)
  snapshot.required(snapshot.link(faces, "neighbor", :refers, faces, at => [1, -1, 9, -1][at]))
  expect outline(snapshot.inspect())
    == ["out_of_range at face[2]: face[2].neighbor", "missing_link at face[1]: face[1].neighbor"]
}

test "a leaked slot goes under the stale handle that names it" {
  var snapshot = Snapshot("world")
  players = snapshot.pool("player", 2)
  ships = snapshot.pool_with_generations("ship", 2, _ => 2)
  snapshot.all_in_use(players)
  snapshot.handle(players, "ship", :owns, ships, at => Handle { index: 1 - at, generation: 1 })
  report = snapshot.inspect()
  expect outline(report)
    == ["stale_handle at player[0]: player[0].ship", "stale_handle at player[1]: player[1].ship"]
  expect consequences(report) == ["leaked at ship[1]"]
}

// A chain of two slots, whose first may have moved on to a new generation without its holder.
data Chain { is_stale: Bool, holder: u8 }

test "whatever stale handles have lost, each has just its own slots as consequences" (
  chains: List<Chain>,
  is_list: Bool,
  is_free: Bool,
  has_lengths: Bool,
  seed: u64,
) {
  var rng = random.new(seed), slots = List.filled_by(chains.size * 2, at => at)
  rng.shuffle(edit slots)
  var next = List.filled(slots.size, -1), generations = List.filled(slots.size, 0)
  var held = List<List<Handle>>.filled(if is_list { 3 } else { chains.size }, [])
  var expected = Map<Text, Set<Text>>()
  for at, chain in chains {
    (first, second) = (slots[2 * at], slots[2 * at + 1])
    next[first] = second
    held[if is_list { Int(chain.holder) % 3 } else { at }].push(Handle {
      index: first,
      generation: 0,
    })

    if chain.is_stale {
      generations[first] = 1
      expected["item[{first}]"] = Set.of(["item[{first}]", "item[{second}]"])
    }
  }

  var snapshot = Snapshot("world")
  role: Role = if is_free { :frees } else { :owns }
  items = snapshot.pool_with_generations("item", slots.size, at => generations[at], null: -1)
  snapshot.free_mark(items, "is_vacant", _ => is_free)
  step = snapshot.link(items, "next", role, items, at => next[at])
  for at, handles in held {
    head = if is_list {
      snapshot.handle_list(header, "heads{at}", role, items, _ => handles)
    } else {
      snapshot.handle(header, "head{at}", role, items, _ => handles[0])
    }

    if has_lengths {
      length = snapshot.number(header, "length{at}", _ => 2 * handles.size)
      snapshot.count(length, head, along: [step])
    }
  }

  found = Map.of(snapshot.inspect().findings, finding => {
    named = finding.cause.message.words().first_where(word => word.starts_with("item[")) else ""
    lost = finding.consequences.filter(fault => fault.kind != :wrong_count)
    ("{named.trim_suffix(",")}", Set.of(lost.map(fault => "{fault.slot}")))
  })

  expect found == expected
}
