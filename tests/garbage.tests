// Declares any mix of rules about fields that hold nonsense. The inspection has to finish.
import inspector { Combine, Handle, LinkField, Order, Report, Role, SlotClass, Snapshot, header }

type Index = Int where -2 <= it <= 6
type Pick = Int where 0 <= it <= 3

data Node { links: [Index; 3], more: List<Index>, small: Index, large: i128, is_marked: Bool }

type Rule =
  | all_in_use
  | free_mark
  | required(Pick)
  | ring(Pick)
  | mirror(Pick, Pick, Pick)
  | points_back(Pick, Pick, Pick)
  | paths_meet(Pick, Pick, Pick)
  | total(Pick, Pick, Combine)
  | count(Pick, Pick)
  | tail(Pick, Pick, Pick)
  | ref_count(Pick)
  | ordered(Pick, Order)
  | search_tree(Pick, Pick)

data Garbage {
  nodes: List<Node>,
  null: Index,
  roots: [Index; 2],
  roles: [Role; 4],
  rules: List<Rule>,
}

fn inspect(garbage: Garbage) -> Report {
  Garbage { nodes, null, roots, roles, rules } = garbage
  var snapshot = Snapshot("heap")
  pool = snapshot.pool_with_generations("node", nodes.size, at => nodes[at].small.sign(), null)
  snapshot.handle(header, "root", :owns, pool, _ => Handle { index: roots[0], generation: 0 })
  snapshot.link(header, "other_root", :shares, pool, _ => roots[1] + 1)
  snapshot.link(header, "free", :frees, pool, _ => roots[1])
  var links = List<LinkField>()
  for n in 0..3 {
    links.push(snapshot.link(pool, "link{n}", roles[n], pool, at => nodes[at].links[n]))
  }

  links.push(snapshot.link_list(pool, "more", roles[3], pool, at => nodes[at].more.map(to => to)))
  small = snapshot.number(pool, "small", at => nodes[at].small)
  large = snapshot.number(pool, "large", at => nodes[at].large)
  if rules.has(:free_mark) {
    snapshot.free_mark(pool, "is_marked", at => nodes[at].is_marked)
  }

  // Each rule is declared only about fields that it accepts.
  used = roles.map(role => role != :frees)
  single = [used[0], used[1], used[2], false]
  for rule in rules {
    match rule {
      :all_in_use => snapshot.all_in_use(pool)
      :free_mark => {}
      :required(a) => snapshot.required(links[a])
      :ring(a) => if a < 3 { snapshot.ring(links[a]) }
      :mirror(a, b, c) => if used[a] and used[b] and used[c] {
        snapshot.mirror(links[a], [links[b], links[c]])
      }
      :points_back(a, b, c) => if single[a] and used[b] and used[c] {
        snapshot.points_back(links[a], links[b], [links[c]])
      }
      :paths_meet(a, b, c) => if single[a] and single[b] and single[c] {
        snapshot.paths_meet([links[a], links[b]], [links[c]])
      }
      :total(a, b, combine) => if used[a] and used[b] {
        snapshot.total(large, [links[a], links[b]], combine, small)
      }
      :count(a, b) => if used[a] == used[b] { snapshot.count(small, links[a], [links[b]], large) }
      :tail(a, b, c) => if single[a] and single[b] and single[c] {
        snapshot.tail(links[a], links[b], links[c])
      }
      :ref_count(a) => if used[a] { snapshot.ref_count(small, [links[a]]) }
      :ordered(a, order) => if used[a] { snapshot.ordered(large, [links[a]], order) }
      :search_tree(a, b) => if a != b and single[a] and single[b] {
        snapshot.search_tree(small, links[a], links[b])
      }
    }
  }

  snapshot.inspect()
}

test "garbage is inspected, and each slot of a bad class is reported once" (garbage: Garbage) {
  report = inspect(garbage)
  expect report.findings.all(finding => report.draw(finding).contains("{finding.cause.slot}"))
  faults = report.findings.flat_map(finding => [finding.cause] + finding.consequences)
  classes = report.classes("node")
  expect classes.size == garbage.nodes.size
  for index, class in classes {
    here = faults.filter(fault => fault.slot.index == index)
    expect here.count(fault => fault.kind == :leaked) == Int(class == :leaked)
    expect here.count(fault => fault.kind == :reachable_and_free)
      == Int(class == :reachable_and_free)
  }
}
