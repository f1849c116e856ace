# Notes

## Open questions about the spec
None.

## Rules that must always hold
1. Inspection always finishes, whatever my links hold: cycles, or handles that are out of range.
   Inspecting, describing and drawing never panic.
2. Every slot is classed exactly once, and rightly, as reachable, free, leaked, or both reachable
   and free.
3. A total that is wrong only because a child's total is wrong is reported as a consequence.
4. A structure that keeps its rules gets no findings, and one that breaks a rule always gets one.
5. Grouping loses no fault: each is in exactly one finding.
6. My accessors are only called with indexes that are in their array.
7. What a lost slot's old free-list link holds never keeps the emptied head or root that lost it
   from being suspected.
8. Balance is judged by the tree as it really is: no cached height or factor can hide an imbalance,
   or make one up.
9. One changed color in a sound red-black tree with no sharing gives at most one finding, which
   suspects that color.
10. Garbage is only allowed in the pools that I say may hold it. Leaving a slot behind there never
    makes a sound structure unsound, and what it holds never changes a fault or its suspects. But
    what's still in use has to keep its rules without it: a slot of another pool that only garbage
    owns is a leak, and a link in use that refers to garbage is a fault.

## Other rules

### Slots and links
- The earliest damage is the fault that starts a chain of faults. Faults in links come before faults
  in the values that depend on them.
- Rules apply to the slots that are reachable, and links that free to the slots on a free list.
  What other slots hold is a leftover, and is only used as a clue. So a free list's back links can't
  be checked, and a `count` whose entry is a free link of a slot in use has to be 0.
- A slot is reachable even if the only way to it goes through a free slot, so one link into a free
  list can make many slots both reachable and free. A fault in such a slot's fields is a consequence
  of that.
- A link that's out of range or stale leads nowhere. A stale handle is always a fault, so leave out
  a field whose handles are allowed to expire.
- A field that holds a list of links is suspected as a whole, so separate faults in one list may be
  grouped. An index that's out of range, or a stale handle, still gets a finding of its own.
- `mirror` doesn't count repeats in a list, and lets a slot mirror itself.

### Free marks
- In a pool that has a free list, a slot has to be on it just if it's marked free. One that's only
  marked is classed as free, and is a fault even in an arena.
- That slot's mark is suspected if each of its pool's free lists has a right count and only marked
  slots. The links that refer to the slot, what's measured through those, and what it would keep in
  use go in that finding. If the slot would be a forbidden leak without its mark, then the free list
  is suspected too.

### Leaks
A *record* is a tail, a count or a total. A *head*, or a root, is a link that owns or shares a slot
of another pool. Garbage is no leak here.

- **Clues.** A stale handle is a clue to the loss of the slot that it names, unless it only refers
  to it. A leaked slot's old free link is no clue if something shows that the slot was lost from
  use: a record, a link that refers to it, a bad link that could have held it, its free mark, or a
  right count of the free list. If a pool has more than one kind of head, a leaked slot's link back
  to an empty one may be a leftover too, so a bad link that explains no other leak is preferred.
- **Leaks with no clues.** One is put under a bad link into its pool that explains no other leak.
  One that nothing else explains is put down to an empty link on the side that a rule of balance
  finds too short, or to a B-tree's list that has too few children.
- **Empty heads.** A head that leads to no slot gets the leak that has its tail, or else one that's
  as long as its length, and an emptied list of roots that has a count gets every leak that has no
  other explanation. For the leaks that no link in use is known to have caused, each empty head into
  their pool is suspected, in one finding for the pool, unless its tail, its length or its slots'
  back links would have shown the loss. If the header keeps nothing in the pool, its roots are
  suspected even then. Damage to a free list only clears an empty head if the free list's count is
  short of every slot that was lost.
- **Records.** One that's measured through a link that refers to a leaked slot goes in that leak's
  finding, unless it would be wrong even if the leaked slots were in use. It says nothing of which
  head lost them, and nor does a count whose links only refer.
- **A link in use that leads into a free list** is suspected, perhaps beside the free list, if that
  list's count is right and the pool has leaks. It's shown to be right by the slot's free mark, by a
  second link in use to that slot, or by having a back link that no leaked slot holds. A right
  record only shows it if a leaked slot owns one that's in use elsewhere, and so couldn't take the
  slot's place. Leaks alone never clear the free link, whatever its count says. If all of the pool's
  free counts are right, a leak whose only clue is an old free link goes in the same finding.

### Arenas
- Garbage is no clue, so a leak that only garbage leads to isn't put down to whatever lost that
  garbage.
- A link in use that refers to garbage is a `dangling_link` that suspects that link, unless a bad
  link explains it. That's one that owns or shares, and leads nowhere or breaks a rule about links,
  which an order, a total or a balance isn't. It explains these, and what's measured through them:
  - A tail, if it's on the way from that tail's head.
  - A back link in the slot that it leads to, unless a right length or size shows that it skipped
    nothing.
  - Any other link into a pool that it could have kept in use, unless a right tail, length or size
    shows that it lost nothing.

### Totals and counts
- A total or a count is wrong if it differs from the true one, so a right total above a wrong one
  isn't reported. A wrong one that its children's cached values don't give is a cause of its own. If
  a `count` goes `along` its own entry, as in a tree of first children and siblings, then the counts
  of a slot's children are part of its own, and a wrong one can make it a consequence.
- If an `amount` or an `own` is itself a total, a count or a `ref_count`, then what comes from it is
  judged by its true value. If two rules check that field, the value comes from a `total` before a
  `count`, and then from the first declared.
- A total counts a shared slot once for each way to it. A slot on a cycle has no true total, so the
  link that closes the cycle counts its target's cached one. A `count` goes round a cycle only once,
  and `each_once` works on a free list too.
- A sum is exact, so one that fits is right even if a part of it doesn't. But a `count` is reported
  if shared slots take a part of it past about 2^190. A total that overflows 128 bits is reported,
  and its parent is judged by the cached one.

### Rings and order
- Rings that own and have a slot in common count as one ring, which may have one owner.
- A ring's tail that's the wrong slot in use suspects the head too, which may have moved round the
  ring. If a ring is so broken that no slot leads to its head's, then its tail is judged as a
  chain's is. If several do, the tail may be any of them.
- If several slots of an ordered ring are owned from outside, its first is the one whose owner is
  nearest to a root. Ties go by the order in which pools, slots and fields were declared.
- If an ordered ring may start at any slot, and several of its links are out of order, the one
  that's let off is one that no change to a single key could mend, if there's such a link. Ties go
  to the link into the lowest index. Each `ordered` rule lets off its own link.
- A ring that's broken has no link let off. The one that would have been, if it were joined up, may
  be reported as out of order, and is then a consequence of the break, which suspects no key.
- In a search tree that has a cycle, the keys under a link are all those that it leads to.
- A `key` that is or holds a NaN comes after all others. Two such keys have no sure order.

### Balanced trees
- A height, a factor, a count of black slots or a depth of leaves is measured through every link
  under its slot. A red child or a pair of keys is measured through the links between the two slots,
  a red root through the link that keeps it in use, and a B-tree's root with too few keys through a
  link that makes it a child. If several of those links are suspected, the fault goes in the first
  one's finding. A link that refers to a leaked slot counts as suspected for that leak.
- A cycle along a balanced tree's links is a `tree_cycle` even if they all own, if one is a `ring`.
  The colors and the keys of a slot that leads to a cycle are still judged.
- A slot that's out of balance suspects both of its links. So does one whose sides have unequally
  many black slots, unless changing a child's color would even them. A fault's counts of black slots
  leave out its own slot.
- In a B-tree's list, the index for "no slot" is a hole if any other comes after it, even one that
  leads nowhere. A list's first hole is reported, as a bad link, and the other checks go by the list
  with its holes closed. A child that's out of range, stale or not in use has no keys or leaves
  under it.
- Of the keys under a B-tree's child, only the least and the greatest are reported against the keys
  on either side, and a link that closes a cycle isn't followed for them. If a slot has the wrong
  number of children, its own keys aren't compared with those under it, since there's no telling
  which go where. Its ancestors' keys still are.
- A B-tree's key that's on the wrong side of a separator suspects both slots' keys, but not the
  separator's if no other value would do. If both sides are wrong, the list of children is
  suspected.

### Reports and declarations
- A drawing is plain text. It has at most 12 slots, and lists at most 4 good and 4 bad links of a
  field, and the first 8 keys of a list.
- Reports go by names, so the header and each pool need different ones, and so do a pool's fields.
  A repeated name panics, and so does asking for the classes of a pool that wasn't declared.
- A field from another snapshot is of another kind if its role differs, or the name or position of
  one of its pools, or if just one of the two is a list, a `color`, a `key` or a `key_list`. Handles
  and indexes aren't told apart, and nor are pools with and without generations.
