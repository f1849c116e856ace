// Checks a B-tree: how much each slot holds, and how deep its leaves are. separators.stet checks
// the order of its keys.
import ../blame { Blame, earliest, is_among }
import ../edges { Edges }
import ../faults { Fault, Faults, Kind }
import ../structure { Cell, Structure }
import ../survey { Survey }
import ./separators { check_keys }

pub data BTree { keys: Size, children: Size, least: Int, most: Int, is_plus: Bool }

pub fn BTree.fits(self, structure: Structure) -> Bool {
  structure.has_key_lists(@keys) and structure.leads_to(@children, @keys)
}

pub fn BTree.keys_of(self, slot: Size) -> Cell { Cell { slot, field: @keys } }

pub fn BTree.children_of(self, slot: Size) -> Cell { Cell { slot, field: @children } }

// This is one of the checks of links, since a hole is a bad link like any other.
internal fn check_holes(survey: Survey, rule: BTree, edit faults: Faults) {
  proved require faults.are_about(survey.structure)
  claim never panics

  for hole in survey.structure.holes {
    cell = hole.cell
    if cell.field != rule.children or not survey.census.in_use.has(cell.slot) { continue }
    place = survey.structure.place(cell)
    message = "{place}[{hole.position}] is empty, but there's a child after it"
    faults.add(Fault { kind: :missing_child, slot: cell.slot, message, suspects: [cell] })
  }
}

internal fn check_b_tree(survey: Survey, rule: BTree, edit blame: Blame, edit faults: Faults) {
  proved require faults.are_about(survey.structure) and blame.fits(faults)
  proved require rule.fits(survey.structure)
  claim never panics
  claim faults.keep(old faults.all) and blame.known == old blame.known

  edges = survey.graph_of([rule.children])
  order = survey.children_first(edges, [rule.children], rule.keys)
  standings = standings_of(edges, rule, blame)
  for slot in order {
    check_key_count(survey, rule, slot, standings[slot], edit faults)
    check_child_count(survey, rule, slot, edit blame, edit faults)
  }

  check_depths(survey, rule, edges, order, edit blame, edit faults)
  check_keys(survey, rule, order, blame, edit faults)
}

// A slot is doubtful if it would be a root but for some suspected links. It has their first fault.
type Standing = root | doubtful(Size) | child

fn standings_of(edges: Edges, rule: BTree, blame: Blame) -> List<Standing> {
  claim never panics
  claim result.size == edges.size and every standing in result {
    if standing is :doubtful(fault) { fault < blame.known }
  }

  var standings = List.filled(edges.size, Standing.root)
  for slot in 0..edges.size {
    for child in edges.successors(slot) {
      if child == slot { continue }
      standings[child] = match (standings[child], blame.of(rule.children_of(slot))) {
        (:root, some(fault)) => :doubtful(fault)
        (:doubtful(other), some(fault)) => :doubtful(min(fault, other))
        else => :child
      }
    }
  }

  standings
}

fn check_key_count(
  survey: Survey,
  rule: BTree,
  slot: Size,
  standing: Standing,
  edit faults: Faults,
) {
  proved require faults.are_about(survey.structure)
    and if standing is :doubtful(fault) { fault < faults.all.size }
  proved require rule.fits(survey.structure) and survey.structure.has_field(slot, rule.keys)
  claim never panics
  claim faults.keep(old faults.all)

  structure = survey.structure
  cell = rule.keys_of(slot)
  count = structure.keys_in(cell).size
  is_short = count < rule.least and standing != :root
  if not is_short and count <= rule.most { return }

  kind: Kind = if is_short { :too_few_keys } else { :too_many_keys }
  limit = if is_short { "at least {rule.least}" } else { "at most {rule.most}" }
  message = "{structure.place(cell)} has {count.with_noun("key", "keys")}, but has to have {limit}"

  // A slot that only its parent keeps in use was never a root.
  may_be_root = is_short and survey.census.in_use.via(slot)?.field != rule.children
  cause = if may_be_root and standing is :doubtful(fault) { fault } else { none }
  faults.add_under(Fault { kind, slot, message, suspects: [cell] }, cause)
}

fn check_child_count(
  survey: Survey,
  rule: BTree,
  slot: Size,
  edit blame: Blame,
  edit faults: Faults,
) {
  proved require faults.are_about(survey.structure) and blame.fits(faults)
  proved require rule.fits(survey.structure) and survey.structure.has_field(slot, rule.keys)
  claim never panics
  claim faults.keep(old faults.all) and blame.known == old blame.known

  structure = survey.structure
  (keys, children) = (rule.keys_of(slot), rule.children_of(slot))
  count = structure.link_count(children)
  key_count = structure.keys_in(keys).size
  if count == 0 or count == key_count + 1 { return }

  lost = if count <= key_count {
    blame.take_leaks(survey, children, key_count + 1 - count, edit faults)
  } else {
    none
  }

  found = "{structure.name(slot)} has {count.with_noun("child", "children")}"
  message =
    "{found}, but with {key_count.with_noun("key", "keys")} it needs {key_count + 1} or none"
  fault = Fault { kind: :wrong_child_count, slot, message, suspects: [keys, children] }
  faults.add_under(fault, blame.of(children) else lost)
}

// The leaves under a slot, which are all equally deep.
data Leaves {
  depth: Size?,    // There are no leaves if every way down ends in a link that leads nowhere.
  suspect: Size?,  // The first fault that any link under the slot is suspected for.
}

// A child, and how far its leaves are below its parent.
data Way { depth: Size, child: Size }

fn check_depths(
  survey: Survey,
  rule: BTree,
  edges: Edges,
  order: [Size],
  edit blame: Blame,
  edit faults: Faults,
) {
  proved require faults.are_about(survey.structure) and blame.fits(faults)
  proved require rule.fits(survey.structure) and edges.size == survey.structure.links.size
  proved require every slot in order { survey.structure.has_field(slot, rule.keys) }
  proved require every child in edges.targets { survey.structure.has_field(child, rule.keys) }
  claim never panics
  claim faults.keep(old faults.all) and blame.known == old blame.known

  structure = survey.structure

  // A slot has none if its leaves are uneven, or it leads to a cycle.
  var leaves = List<Leaves?>.filled(edges.size, none)
  for at, slot in order {
    invariant faults.keep(old faults.all) and blame.known == old blame.known
    invariant leaves.size == edges.size and every each in leaves {
      if each is some(found) {
        (found.depth else 0) <= at and is_among(found.suspect, blame.known)
      }
    }

    cell = rule.children_of(slot)
    children = edges.successors(slot)
    if children.any(child => leaves[child] is none) { continue }

    var suspect = blame.of(cell), shallow: Way? = none, deep: Way? = none
    for child in children {
      invariant is_among(suspect, blame.known)
      invariant if shallow is some(way) { structure.has_field(way.child, rule.keys) }
      invariant if deep is some(way) { way.child < edges.size and way.depth <= at + 1 }

      below = leaves[child] else panic("each child has even leaves")
      suspect = earliest(suspect, below.suspect)
      way = Way { depth: (below.depth else continue) + 1, child }
      if shallow is not some(near) or way.depth < near.depth { shallow = way }
      if deep is not some(far) or way.depth > far.depth { deep = way }
    }

    if shallow is some(near) and deep is some(far) and near.depth != far.depth {
      // A leaf that's too near may have had its list emptied.
      lost = if near.depth == 1 { structure.keys_in(rule.keys_of(near.child)).size + 1 } else { 0 }
      cause = suspect else blame.take_leaks(survey, rule.children_of(near.child), lost, edit faults)
      faults.add_under(uneven(structure, cell, near, far), cause)
    } else {
      leaves[slot] = Leaves {
        depth: if structure.is_empty(cell) { 0 } else { deep?.depth },
        suspect,
      }
    }
  }
}

fn uneven(structure: Structure, children: Cell, near: Way, far: Way) -> Fault {
  proved require structure.has_cell(children) and max(near.child, far.child) < structure.links.size
  claim never panics
  claim result.is_new_in(structure)

  problem = "the leaves under {structure.name(children.slot)} aren't equally deep"
  first = "{near.depth} down by way of {structure.name(near.child)}"
  second = "{far.depth} by way of {structure.name(far.child)}"
  Fault {
    kind: :uneven_leaves,
    slot: children.slot,
    other_slot: near.child,
    message: "{problem}: they're {first}, and {second}",
    suspects: [children],
  }
}
