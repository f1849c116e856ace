// Checks the order of a B-tree's keys. Each of a slot's keys separates two of its children, and is
// only compared with the greatest key under the first and the least under the second.
import ../blame { Blame, earliest, is_among }
import ../faults { Fault, Faults }
import ../structure { Structure }
import ../survey { Survey }
import ./b_trees { BTree }
import ./orders { Order }

// One of a slot's keys.
data Key {
  value: i128,
  slot: Size,
  position: Size,
  suspect: Size? = none,  // The first fault that a link on the way down to it is suspected for.
}

spec fn Key.is_in(self, structure: Structure, rule: BTree) -> Bool {
  structure.has_field(@slot, rule.keys) and @position < structure.key_count(@slot, rule.keys)
}

// `faults` is how many there are for it to follow from.
spec fn Key.fits(self, structure: Structure, rule: BTree, faults: Int) -> Bool {
  @is_in(structure, rule) and is_among(@suspect, faults)
}

// The least and the greatest key of a subtree.
data Extremes { least: Key, greatest: Key }

spec fn all_fit(extremes: [Extremes?], structure: Structure, rule: BTree, faults: Int) -> Bool {
  every each in extremes {
    if each is some(found) { found.fit(structure, rule, faults) }
  }
}

spec fn Extremes.fit(self, structure: Structure, rule: BTree, faults: Int) -> Bool {
  @least.fits(structure, rule, faults) and @greatest.fits(structure, rule, faults)
}

fn Extremes.join(self, other: Extremes?) -> Extremes {
  known = other else return self
  Extremes {
    least: if @least.value < known.least.value { @least } else { known.least },
    greatest: if @greatest.value > known.greatest.value { @greatest } else { known.greatest },
  }
}

fn Extremes.through(self, suspect: Size?) -> Extremes {
  Extremes {
    least: Key { ..@least, suspect: earliest(suspect, @least.suspect) },
    greatest: Key { ..@greatest, suspect: earliest(suspect, @greatest.suspect) },
  }
}

// `order` has each slot after its children.
internal fn check_keys(
  survey: Survey,
  rule: BTree,
  order: [Size],
  blame: Blame,
  edit faults: Faults,
) {
  proved require faults.are_about(survey.structure) and blame.fits(faults)
  proved require rule.fits(survey.structure)
  proved require every slot in order { survey.structure.has_field(slot, rule.keys) }
  claim never panics
  claim faults.keep(old faults.all)

  structure = survey.structure

  // A link that closes a cycle finds nothing here yet, so it isn't followed.
  var extremes = List<Extremes?>.filled(structure.links.size, none)
  for slot in order {
    invariant faults.keep(old faults.all) and extremes.size == structure.links.size
    invariant all_fit(extremes, structure, rule, blame.known)

    suspect = blame.of(rule.children_of(slot))
    below = survey.children_by_position(rule.children_of(slot))
      .map(child => extremes[try child]?.through(suspect))
    prove all_fit(below, structure, rule, blame.known)
    var whole = check_slot(structure, rule, slot, below, edit faults)
    for part in below {
      invariant if whole is some(found) { found.fit(structure, rule, blame.known) }

      if part is some(found) { whole = found.join(whole) }
    }

    extremes[slot] = whole
  }
}

// Returns the extremes of the slot's own keys. `below` has those of its children.
fn check_slot(
  structure: Structure,
  rule: BTree,
  slot: Size,
  below: [Extremes?],
  edit faults: Faults,
) -> Extremes? {
  proved require faults.are_about(structure)
    and rule.fits(structure)
    and structure.has_field(slot, rule.keys)
  proved require all_fit(below, structure, rule, faults.all.size)
  claim never panics
  claim faults.keep(old faults.all)
  claim if result is some(own) { own.fit(structure, rule, 0) }

  keys = structure.keys_in(rule.keys_of(slot))
  var own: Extremes? = none
  for position, value in keys {
    key = Key { value, slot, position }
    own = Extremes { least: key, greatest: key }.join(own)
    if position > 0 and keys[position - 1] >= value {
      previous = Key { value: keys[position - 1], slot, position: position - 1 }
      faults.add(disorder(structure, rule, previous, :increasing, key))
    }

    // With the wrong number of children, there's no telling which are beside a key.
    if below.size == keys.size + 1 {
      (before, after) = (below[position]?.greatest, below[position + 1]?.least)
      check_separator(structure, rule, before, key, after, edit faults)
    }
  }

  own
}

fn check_separator(
  structure: Structure,
  rule: BTree,
  before: Key?,
  separator: Key,
  after: Key?,
  edit faults: Faults,
) {
  proved require faults.are_about(structure)
    and rule.fits(structure)
    and separator.fits(structure, rule, 0)
  proved require if before is some(key) { key.fits(structure, rule, faults.all.size) }
  proved require if after is some(key) { key.fits(structure, rule, faults.all.size) }
  claim never panics
  claim faults.keep(old faults.all)

  order_after: Order = if rule.is_plus { :non_increasing } else { :decreasing }
  is_high = before is some(key) and key.value >= separator.value
  is_low = after is some(key) and not order_after.allows(key.value, separator.value)
  if not is_high and not is_low { return }

  // If the keys on its two sides overlap, then no other separator would do any better. And if both
  // sides are wrong, then no one key is to blame, and the children may have been swapped.
  has_room = not (before is some(low) and after is some(high) and low.value >= high.value)
  for (side, order, is_wrong) in [
    (before, Order.increasing, is_high),
    (after, order_after, is_low),
  ] {
    if not is_wrong { continue }
    key = side else continue
    var fault = disorder(structure, rule, key, order, separator)
    if not has_room { fault.suspects = [rule.keys_of(key.slot)] }
    if is_high and is_low { fault.suspects.push(rule.children_of(separator.slot)) }
    faults.add_under(fault, key.suspect)
  }
}

fn disorder(structure: Structure, rule: BTree, key: Key, order: Order, bound: Key) -> Fault {
  proved require rule.fits(structure)
    and key.is_in(structure, rule)
    and bound.is_in(structure, rule)
  claim never panics
  claim result.is_new_in(structure)

  (cell, other) = (rule.keys_of(key.slot), rule.keys_of(bound.slot))
  found = "{structure.place(cell)}[{key.position}] is {structure.key_at(cell, key.position)}"
  limit =
    "{structure.place(other)}[{bound.position}], which is {structure.key_at(other, bound.position)}"
  Fault {
    kind: :out_of_order,
    slot: key.slot,
    other_slot: bound.slot,
    message: "{found}, but has to be {order.wording} {limit}",
    suspects: [cell, other],
  }
}
