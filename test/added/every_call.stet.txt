// A user's program, which names each of the package's types and makes each of its calls. It's built
// by ../added.sh, and has this extension so that the package's own build leaves it alone.
import local/inspector {
  ColorField,
  Combine,
  Fault,
  Finding,
  Handle,
  KeyListField,
  Kind,
  LinkField,
  NumberField,
  Order,
  Place,
  Pool,
  Report,
  Role,
  Slot,
  SlotClass,
  Snapshot,
  header,
}

// A ring of three players, of whom the first leads the other two. The fourth slot is free.
fn inspect(team_size: Int) -> Report {
  var snapshot = Snapshot("game")
  games: Pool = snapshot.pool("round", 1)
  players = snapshot.pool_with_generations("player", 4, _ => 7, null: -1)
  snapshot.all_in_use(games)
  snapshot.free_mark(players, "is_vacant", at => at == 3)
  free = snapshot.link_list(header, "free", :frees, players, _ => [3])

  role: Role = :shares
  first: LinkField = snapshot.handle(games, "first", role, players, _ => handle(0))
  last = snapshot.link(games, "last", :refers, players, _ => 2)
  team = snapshot.handle_list(players, "team", :owns, players, at => {
    if at == 0 { [handle(1), handle(2)] } else { [] }
  })

  next = snapshot.link(players, "next", :refers, players, at => (at + 1) % 3)
  after = snapshot.link(players, "after", :refers, players, at => if at < 2 { at + 1 } else { -1 })
  before = snapshot.link(players, "before", :refers, players, at => at - 1)
  rival = snapshot.link(players, "rival", :refers, players, _ => -1)
  round = snapshot.link(players, "round", :refers, games, _ => 0)
  size: NumberField = snapshot.number(players, "size", at => if at == 0 { team_size } else { 1 })
  name = snapshot.key(players, "name", at => "player {at}")

  combine: Combine = :sum
  order: Order = :increasing
  snapshot.required(first)
  snapshot.ring(next)
  snapshot.mirror(before, [after])
  snapshot.points_back(round, first, along: [next])
  snapshot.paths_meet([next, next, next], [])
  snapshot.total(size, [team], combine)
  snapshot.count(snapshot.number(games, "players", _ => 3), first, along: [next])
  snapshot.count(snapshot.number(header, "vacancies", _ => 1), free, each_once: true)
  snapshot.tail(last, first, after)
  snapshot.ref_count(snapshot.number(games, "users", _ => 3), [round])
  snapshot.ordered(name, [after], order)
  snapshot.search_tree(name, rival, after)
  snapshot.inspect()
}

// A root with two leaves, which is a tree of each balanced kind. The fourth slot was left behind.
fn inspect_tree() -> Report {
  var snapshot = Snapshot("tree")
  nodes = snapshot.pool("node", 4, null: -1)
  snapshot.may_hold_garbage(nodes)
  snapshot.link(header, "root", :owns, nodes, _ => 1)
  left = snapshot.link(nodes, "left", :owns, nodes, at => if at == 1 { 0 } else { -1 })
  right = snapshot.link(nodes, "right", :owns, nodes, at => if at == 1 { 2 } else { -1 })
  children = snapshot.link_list(nodes, "children", :refers, nodes, at => {
    if at == 1 { [0, 2] } else { [] }
  })

  color: ColorField = snapshot.color(nodes, "color", _ => false)
  keys: KeyListField = snapshot.number_list(nodes, "keys", at => [at])
  names = snapshot.key_list<Text>(nodes, "names", at => ["node {at}"])
  snapshot.height_balanced(left, right, snapshot.number(nodes, "factor", _ => 0))
  snapshot.red_black(color, left, right, root_may_be_red: true)
  snapshot.b_tree(keys, children, least: 1, most: 2)
  snapshot.b_tree(names, children, least: 1, most: 2, is_plus: true)
  snapshot.inspect()
}

fn handle(index: Int) -> Handle { Handle { index, generation: 7 } }

fn summary(finding: Finding) -> Text {
  cause: Fault = finding.cause
  kind: Kind = cause.kind
  slot: Slot = cause.slot
  suspects: [Place] = finding.suspects
  "{kind.name} at {slot}, with {finding.consequences.size} consequences: {suspects}"
}

fn main() {
  sound = inspect(team_size: 3)
  classes: [SlotClass] = sound.classes("player")
  Console.print("{sound.is_sound()} {classes.map(class => class.name).join(" ")}")

  damaged = inspect(team_size: 2)
  for finding in damaged.findings { Console.print("{summary(finding)}\n{damaged.draw(finding)}") }
  Console.print(damaged.describe(max_findings: 0))
  Console.print("{inspect_tree()}")
}
