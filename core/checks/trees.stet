// The rules that a balanced tree keeps.
import ../blame { Blame, earliest, is_among }
import ../descent { children_first }
import ../edges { Edges }
import ../faults { Fault, Faults }
import ../structure { Cell, Structure }
import ../survey { Survey }
import ./b_trees { BTree, check_b_tree }
import ./heights { HeightBalance, check_heights }
import ./red_black { RedBlack, check_red_black }

pub type Balance = by_height(HeightBalance) | red_black(RedBlack) | b_tree(BTree)

pub fn Balance.fits(self, structure: Structure) -> Bool {
  match self {
    :by_height(rule) => rule.fits(structure)
    :red_black(rule) => rule.fits(structure)
    :b_tree(rule) => rule.fits(structure)
  }
}

fn Balance.links(self) -> List<Size> {
  match self {
    :by_height(rule) => [rule.left, rule.right]
    :red_black(rule) => [rule.left, rule.right]
    :b_tree(rule) => [rule.children]
  }
}

// This is one of the checks of links, so that what's measured through a cycle is put down to it.
internal fn check_cycles(survey: Survey, balances: [Balance], rings: [Size], edit faults: Faults) {
  proved require faults.are_about(survey.structure)
    and every balance in balances { balance.fits(survey.structure) }
  claim never panics

  var checked = Set<List<Size>>()
  for balance in balances {
    fields = balance.links()
    if checked.has(fields) { continue }
    checked.add(fields)

    // The check of ownership has found any cycle of links that all own.
    if fields.any(field => survey.structure.link_type(field).0 != :owns or rings.has(field)) {
      report_cycles(survey, fields, edit faults)
    }
  }
}

fn report_cycles(survey: Survey, fields: [Size], edit faults: Faults) {
  proved require faults.are_about(survey.structure)
    and fields.size > 0
    and fields[0] < survey.structure.fields.size
  claim never panics

  structure = survey.structure
  edges = survey.graph_of(fields)
  closing = closing_links(survey, fields, edges)
  if closing.is_empty() { return }

  blame = Blame(survey, faults)
  cycle_of = edges.cycles().start_of
  suspected = suspected_cycles(survey, fields, cycle_of, blame)
  for (cell, to) in closing {
    // If the closing link is suspected already, the cycle is more evidence against it.
    cause = if blame.of(cell) is none { suspected[cycle_of[to]] } else { none }
    message = "{structure.place(cell)} leads back to {structure.name(to)}, but a tree has no cycles"
    faults.add_under(Fault { kind: :tree_cycle, slot: cell.slot, message, suspects: [cell] }, cause)
  }
}

// Returns each link that closes a cycle, with its target.
fn closing_links(survey: Survey, fields: [Size], edges: Edges) -> List<(Cell, Size)> {
  proved require edges.size == survey.structure.links.size
    and fields.size > 0
    and fields[0] < survey.structure.fields.size
  claim never panics
  claim every (cell, to) in result { survey.structure.has_cell(cell) and to < edges.size }

  var is_done = List.filled(edges.size, false), closing = List<(Cell, Size)>()
  for slot in children_first(edges, entries(survey, fields)) {
    if edges.successors(slot).any(child => not is_done[child]) {
      for link in survey.structure.links[slot] {
        if fields.has(link.field) and survey.is_current(slot, link) and not is_done[link.to] {
          closing.push((Cell { slot, field: link.field }, link.to))
        }
      }
    }

    is_done[slot] = true
  }

  closing
}

// Returns the slots in use. A cycle is entered at the first that's on it, so those that another
// pool names come first, as the likeliest roots.
fn entries(survey: Survey, fields: [Size]) -> List<Size> {
  proved require fields.size > 0 and fields[0] < survey.structure.fields.size
  claim never panics
  claim survey.structure.has_slots(result)

  structure = survey.structure
  var kept = List<Size>(), named = List<Size>()
  for field, declared in structure.fields {
    :links(role, to) = declared.content else continue
    if role == :frees or declared.pool == to or to != structure.fields[fields[0]].pool { continue }
    for slot in survey.slots_with(field) {
      for link in structure.links_in(Cell { slot, field }) {
        if role == :refers { named.push(link.to) } else { kept.push(link.to) }
      }
    }
  }

  kept + named + survey.slots_with(fields[0])
}

// Returns, for each cycle, the first fault that one of its links is suspected for.
fn suspected_cycles(survey: Survey, fields: [Size], cycle_of: [Size], blame: Blame) -> List<Size?> {
  proved require cycle_of.size == survey.structure.links.size
    and survey.structure.has_slots(cycle_of)
  claim never panics
  claim result.size == cycle_of.size and every fault in result { is_among(fault, blame.known) }

  var suspected = List<Size?>.filled(cycle_of.size, none)
  for slot, cycle in cycle_of {
    for link in survey.structure.links[slot] {
      if fields.has(link.field) and cycle_of[link.to] == cycle {
        suspected[cycle] = earliest(suspected[cycle], blame.of(Cell { slot, field: link.field }))
      }
    }
  }

  suspected
}

// This comes after every other check, so that it knows all of the links that those suspect.
pub fn check_balances(survey: Survey, balances: [Balance], edit faults: Faults) {
  require faults.are_about(survey.structure), balances.all(rule => rule.fits(survey.structure))
  claim never panics
  claim faults.keep(old faults.all)
  claim imbalances_are_reported(balances, survey, faults)

  if balances.is_empty() { return }
  var blame = Blame(survey, faults)
  for balance in balances {
    match balance {
      :by_height(rule) => check_heights(survey, rule, edit blame, edit faults)
      :red_black(rule) => check_red_black(survey, rule, edit blame, edit faults)
      :b_tree(rule) => check_b_tree(survey, rule, edit blame, edit faults)
    }
  }
}

pub spec fn imbalances_are_reported(balances: [Balance], survey: Survey, faults: Faults) -> Bool {
  every balance in balances {
    if balance is :by_height(rule) { rule.is_reported(survey, faults) }
  }
}
