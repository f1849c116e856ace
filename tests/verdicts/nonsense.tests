// Declares any mix of rules about fields that hold nonsense. The inspection has to finish, and to
// report just what the model says is broken.
import inspector { Combine, Order, Role }
import ../support/verdicts { disagreements }
import ../support/worlds { Array, Colors, KeyLists, Links, Numbers, World }

type Index = Int where -2 <= it <= 6
type Pick = Int where 0 <= it <= 3

data Node {
  links: [Index; 3],
  more: List<Index>,
  keys: List<Int>,
  small: Index,
  large: i128,
  is_marked: Bool,
}

type Rule =
  | all_in_use
  | may_hold_garbage
  | free_mark
  | required(Pick)
  | ring(Pick)
  | mirror(Pick, Pick, Pick)
  | points_back(Pick, Pick, Pick)
  | paths_meet(Pick, Pick, Pick)
  | total(Pick, Pick, Combine)
  | count(Pick, Pick)
  | count_once(Pick, Pick)
  | tail(Pick, Pick, Pick)
  | ref_count(Pick)
  | ordered(Pick, Order)
  | search_tree(Pick, Pick)
  | height_balanced(Pick, Pick)
  | red_black(Pick, Pick, Bool)
  | b_tree(Pick, Pick, Bool)

data Nonsense {
  nodes: List<Node>,
  null: Index,
  roots: [Index; 2],
  roles: [Role; 4],
  rules: List<Rule>,
}

// The links of the nodes come first, so that a Pick is the position of one.
fn Nonsense.world(self) -> World {
  var links = List.filled_by(3, n => {
    Links { from: 1, to: 1, role: @roles[n], cells: @nodes.map(node => [node.links[n]]) }
  })

  more: List<List<Int>> = @nodes.map(node => node.more.map(to => to))
  links.append([
    Links { from: 1, to: 1, role: @roles[3], cells: more, is_list: true },
    Links { from: 0, to: 1, role: :owns, cells: [[@roots[0]]], is_handle: true },
    Links { from: 0, to: 1, role: :shares, cells: [[@roots[1] + 1]] },
    Links { from: 0, to: 1, role: :frees, cells: [[@roots[1]]] },
  ])

  nodes = Array {
    size: @nodes.size,
    null: @null,
    generations: @nodes.map(node => node.small.sign()),
    marks: if @rules.has(:free_mark) { @nodes.map(node => node.is_marked) } else { none },
    is_all_in_use: @rules.has(:all_in_use),
    may_hold_garbage: @rules.has(:may_hold_garbage),
  }

  World {
    arrays: [Array { size: 1 }, nodes],
    links,
    numbers: [
      Numbers { array: 1, values: @nodes.map(node => node.small) },
      Numbers { array: 1, values: @nodes.map(node => node.large) },
      Numbers { array: 0, values: [@roots[0]] },
    ],
    colors: [Colors { array: 1, is_red: @nodes.map(node => node.large % 2 != 0) }],
    key_lists: [KeyLists { array: 1, cells: @nodes.map(node => node.keys) }],
    rules: @rules.filter_map(rule => @accepted(rule)),
  }
}

const small = 0
const large = 1
const in_header = 2
const shared_root = 5

// Each rule is declared only about fields that it accepts.
fn Nonsense.accepted(self, rule: Rule) -> worlds.Rule? {
  used = @roles.map(role => role != :frees)
  single = [used[0], used[1], used[2], false]
  match rule {
    :required(a) => :required(a)
    :ring(a) if a < 3 => :ring(a)
    :mirror(a, b, c) if used[a] and used[b] and used[c] => :mirror(a, [b, c])
    :points_back(a, b, c) if single[a] and used[b] and used[c] => :points_back(a, b, [c])
    :paths_meet(a, b, c) if single[a] and single[b] and single[c] => :paths_meet([a, b], [c])
    :total(a, b, combine) if used[a] and used[b] => :total(large, [a, b], combine, small)
    :count(a, b) if used[a] == used[b] => :count(small, a, [b], large, false)
    :count_once(a, b) if used[a] and used[b] => :count(in_header, shared_root, [a, b], small, true)
    :tail(a, b, c) if single[a] and single[b] and single[c] => :tail(a, b, c)
    :ref_count(a) if used[a] => :ref_count(small, [a])
    :ordered(a, order) if used[a] => :ordered(large, [a], order)
    :search_tree(a, b) if a != b and single[a] and single[b] => {
      :search_tree(small, a, b, :increasing)
    }
    :height_balanced(a, b) if a != b and single[a] and single[b] => {
      :height_balanced(a, b, if a < b { small } else { large })
    }
    :red_black(a, b, root_may_be_red) if a != b and single[a] and single[b] => {
      :red_black(0, a, b, root_may_be_red)
    }
    :b_tree(least, spare, is_plus) if used[3] => :b_tree(0, 3, least, least + spare, is_plus)
    else => none
  }
}

test "nonsense gets the model's verdict, and each finding can be drawn" (nonsense: Nonsense) {
  world = nonsense.world()
  report = world.inspect()
  expect disagreements(world, report) == []
  expect report.findings.all(finding => report.draw(finding).contains("{finding.cause.slot}"))
}
