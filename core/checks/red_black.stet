// Checks the colors of a red-black tree.
//
// A changed color can only upset its own slot, its parent and its children. Each of those faults
// suspects it, so they make one finding.
import ../blame { Blame, earliest, is_among }
import ../faults { Fault, Faults }
import ../structure { Cell, Structure }
import ../survey { Survey }

pub data RedBlack { color: Size, left: Size, right: Size, root_may_be_red: Bool }

pub fn RedBlack.fits(self, structure: Structure) -> Bool {
  structure.has_colors(@color)
    and structure.leads_to(@left, @color)
    and structure.leads_to(@right, @color)
}

// The ways down from a slot or a link. They all pass equally many black slots.
data Ways {
  blacks: Size = 0,
  suspect: Size? = none,  // The first fault that any link on them is suspected for.
}

internal fn check_red_black(
  survey: Survey,
  rule: RedBlack,
  edit blame: Blame,
  edit faults: Faults,
) {
  proved require faults.are_about(survey.structure) and blame.fits(faults)
  proved require rule.fits(survey.structure)
  claim never panics
  claim faults.keep(old faults.all) and blame.known == old blame.known

  fields: [Size] = [rule.left, rule.right]
  edges = survey.graph_of(fields)
  is_root = edges.roots()

  // A slot has none if its ways are uneven, or lead to a cycle.
  var ways = List<Ways?>.filled(edges.size, none)
  for at, slot in survey.children_first(edges, fields, rule.color) {
    invariant ways.size == edges.size and every each in ways {
      if each is some(found) { found.blacks <= at and is_among(found.suspect, blame.known) }
    }

    is_red = survey.structure.is_red(rule.color_of(slot))
    if is_red {
      if is_root[slot] and not rule.root_may_be_red {
        report_root(survey, rule, slot, blame, edit faults)
      }

      for field in fields {
        check_child(survey, rule, Cell { slot, field }, blame, edit faults)
      }
    }

    left = ways_under(survey, Cell { slot, field: rule.left }, ways, blame) else continue
    right = ways_under(survey, Cell { slot, field: rule.right }, ways, blame) else continue
    suspect = earliest(left.suspect, right.suspect)
    if left.blacks == right.blacks {
      ways[slot] = Ways { blacks: left.blacks + Int(not is_red), suspect }
    } else {
      short = Cell { slot, field: if left.blacks < right.blacks { rule.left } else { rule.right } }
      cause = suspect else blame.take_leaks(survey, short, 1, edit faults)
      faults.add_under(uneven(survey, rule, slot, left.blacks, right.blacks), cause)
    }
  }
}

fn RedBlack.color_of(self, slot: Size) -> Cell { Cell { slot, field: @color } }

fn ways_under(survey: Survey, link: Cell, ways: [Ways?], blame: Blame) -> Ways? {
  below = if survey.child(link) is some(child) { try ways[child] } else { Ways {} }
  Ways { ..below, suspect: earliest(blame.of(link), below.suspect) }
}

fn report_root(survey: Survey, rule: RedBlack, slot: Size, blame: Blame, edit faults: Faults) {
  proved require faults.are_about(survey.structure) and blame.fits(faults)
  proved require rule.fits(survey.structure) and slot < survey.structure.links.size
  claim never panics
  claim faults.keep(old faults.all)

  message = "{survey.structure.name(slot)} is red, but a root has to be black"
  fault = Fault { kind: :red_root, slot, message, suspects: [rule.color_of(slot)] }
  cause = if survey.census.in_use.via(slot) is some(holder) { blame.of(holder) } else { none }
  faults.add_under(fault, cause)
}

// The link is a red slot's.
fn check_child(survey: Survey, rule: RedBlack, link: Cell, blame: Blame, edit faults: Faults) {
  proved require faults.are_about(survey.structure) and blame.fits(faults)
  proved require rule.fits(survey.structure)
    and link.slot < survey.structure.links.size
    and survey.structure.leads_to(link.field, rule.color)
  claim never panics
  claim faults.keep(old faults.all)

  structure = survey.structure
  child = survey.child(link) else return
  if not structure.is_red(rule.color_of(child)) { return }
  fault = Fault {
    kind: :red_child,
    slot: link.slot,
    other_slot: child,
    message: "{structure.name(link.slot)} is red, and so is its child {structure.name(child)}",
    suspects: [rule.color_of(link.slot), rule.color_of(child)],
  }

  faults.add_under(fault, blame.of(link))
}

// A color that's further down than a child's can't even the sides without upsetting its own parent.
fn uneven(survey: Survey, rule: RedBlack, slot: Size, on_left: Size, on_right: Size) -> Fault {
  proved require rule.fits(survey.structure) and slot < survey.structure.links.size
  claim never panics
  claim result.is_new_in(survey.structure)

  structure = survey.structure
  (left, right) = (Cell { slot, field: rule.left }, Cell { slot, field: rule.right })
  var colors = List<Cell>()
  for (link, excess) in [(left, on_left - on_right), (right, on_right - on_left)] {
    color = rule.color_of(survey.child(link) else continue)
    if excess == if structure.is_red(color) { -1 } else { 1 } { colors.push(color) }
  }

  first = "{on_left.with_noun("black slot", "black slots")} on each way down its"
  sides = "{structure.fields[rule.left].name}, but {on_right} down its {structure.fields[rule.right].name}"
  Fault {
    kind: :uneven_blacks,
    slot,
    message: "{structure.name(slot)} has {first} {sides}",
    suspects: if colors.is_empty() { [left, right] } else { colors },
  }
}
