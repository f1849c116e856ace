# Reviews

## 2027-01-09, of 8466e33

I read all of the package, and tried it from a separate program:
- 60,000 drawn lists, rings, trees and B-trees, one to three to a pool, with free lists and any
  leftovers. All were called sound. Each then had a head emptied, which was always suspected, and
  separately had one field changed, which found bugs 1 and 2.
- 80,000 lists that share their slots, each with a head emptied, which found bug 3.
- 40,000 sound structures with garbage added, which all stayed sound, and 40,000 damaged ones with
  no arena, whose reports are just as they were before arenas.
- A dozen odd shapes of a million slots, such as all leaked, all both reachable and free, and all
  NaN keys. Each took under 3 seconds, except where there were many rules (question 1).

I saw no panic, and no wrong verdict but those under the questions. The three bugs are all in the
blame: the one damaged field isn't suspected, and a right one is. For each, I tried every value from
-1 to 5 in every link and number, and only the field that's named below makes the structure sound.

In every pool, -1 means no slot. Values are listed by index. The header is `h`.

### Bugs

**1. A ring's link to a freed slot is blamed on a sound free list.** The pool `item` has 4 slots,
with `next` (owns) = [3, 2, 0, -1], which is a `ring`, and `next_free` (frees) = [-1, -1, -1, -1].
The header has `head` (owns) = 0, `tail` (refers) = 2, `length` = 3, `free` (frees) = 3 and
`free_count` = 1. The tail, the length and the free count are declared as such.
- Right: `item[0].next` is suspected. It should be 1, and is the one stale index that SPEC.md is
  about. The tail and the length both show that the ring lost slots, and the free count is right.
- Got: one finding, whose only suspect is `h.free`. A `free_mark` of [no, no, no, yes] changes
  nothing. With a `prev` that mirrors `next`, the answer is right.

**2. An old free link gets the free list blamed, though its count is right.** The pool `node` has 4
slots, with `left` (owns) = [1, -1, -1, -1], `right` (owns) = [3, -1, -1, -1] and `next_free`
(frees) = [1, 2, 3, -1], as an allocator leaves it after handing out 0, 1 and 2. The header has
`root` (owns) = 0, `free` (frees) = 3 and `free_count` = 1, which is declared as the free list's
count.
- Right: `node[0].right` is suspected. It should be 2. NOTES.md says that a leaked slot's old free
  link is no clue where there's "a right count of the free list".
- Got: one finding, whose only suspect is `h.free`. With every `next_free` -1, it suspects
  `node[0].right` too.

**3. A `tail` keeps an emptied head from being suspected, if the links share.** The pool `item` has
4 slots, with `next` (shares) = [1, 2, -1, -1] and `next_free` (frees) = [-1, -1, -1, -1]. The
header has `head` (shares) = -1, `tail` (shares) = 2 and `free` (frees) = 3. It's declared that
`tail` is the tail of `head` along `next`.
- Right: `h.head` is suspected. It should be 0. It is suspected if the `tail` rule is left out, and
  README.md says that more rules make the blame sharper.
- Got: one finding, that item[0] and item[1] are leaked, whose only suspect is `h.tail`. Two lists
  that share an end, with a tail that only refers, go the same way: with `next` = [1, -1], one head
  at 1, the other emptied and its tail at 1, the leak has no suspect and the tail is blamed.

### Questions for the owner
All but the first are limits that README.md or NOTES.md gives. I saw each of them.

1. Should a rule's time go by the slots that it's about? Each takes time for all of the snapshot's.
   A million free slots in one counted list take 0.2 s, in 64 lists 6 s, in 256 lists 25 s, and in
   1,024 lists 87 s. An allocator can't avoid that, since its free lists have to start in the
   header. 100 pools of 10,000 slots, each a list with a mirror, a tail and a count, take 22 s.
2. Should a hole among a B-tree's children be a fault? A page with one key and children [1, -1, 2]
   is sound, and one with children [-1, -1] is a sound leaf. A search would step into the hole.
3. Should a sorted ring start at a head that only refers, if a table owns its slots? With `table`
   (owns) = [0, 1, 2], `head` (refers) = 1, `next` = [1, 2, 0] and `due` = [30, 10, 20], the sound
   ring is told that slot 0's 30 has to be at most 10.
4. Should a red-black tree's red sentinel be a fault? Its color isn't read, so the tree is sound.
5. Should each version's root in a persistent red-black tree be black? A red one passes if it's
   also a subtree of another version.
6. Should `mirror` catch a half-edge that's its own twin, or neighbor lists of [1, 1] and [0]? Both
   are sound.
7. Should an arena's free list be trusted? With no marks and no count, emptying its head is sound,
   since the free slots become garbage.
8. Is the blame in an arena good enough? Cutting the first `next` of a list of three that has
   `prev`, a tail and a length gives two findings, which suspect the tail and the length.
9. Is a slot left behind "whatever it holds" to be sound in these three cases? It isn't if it owns a
   slot of a pool that's no arena, if a `ref_count` still counts its link, or if it's marked free
   and isn't on its pool's free list. The ticket says that it never makes a structure unsound.
