# Reviews

## 2027-01-09, of 8466e33

I read all of the package, and tried it from a separate program:
- 60,000 drawn lists, rings, trees and B-trees, one to three to a pool, with free lists and any
  leftovers. All were called sound. Each then had a head emptied, which was always suspected, and
  separately had one field changed, which found bugs 1 and 2.
- 80,000 lists that share their slots, each with a head emptied, which found bug 3.
- 40,000 sound structures with garbage added, which all stayed sound, and 40,000 damaged ones with
  no arena, whose reports are just as they were before arenas.
- A dozen odd shapes of a million slots, such as all leaked, all both reachable and free, and all
  NaN keys. Each took under 3 seconds, except where there were many rules (question 1).

I saw no panic, and no wrong verdict but those under the questions. The three bugs are all in the
blame: the one damaged field isn't suspected, and a right one is. For each, I tried every value from
-1 to 5 in every link and number, and only the field that's named below makes the structure sound.

In every pool, -1 means no slot. Values are listed by index. The header is `h`.

### Bugs

**1. A ring's link to a freed slot is blamed on a sound free list.** The pool `item` has 4 slots,
with `next` (owns) = [3, 2, 0, -1], which is a `ring`, and `next_free` (frees) = [-1, -1, -1, -1].
The header has `head` (owns) = 0, `tail` (refers) = 2, `length` = 3, `free` (frees) = 3 and
`free_count` = 1. The tail, the length and the free count are declared as such.
- Right: `item[0].next` is suspected. It should be 1, and is the one stale index that SPEC.md is
  about. The tail and the length both show that the ring lost slots, and the free count is right.
- Got: one finding, whose only suspect is `h.free`. A `free_mark` of [no, no, no, yes] changes
  nothing. With a `prev` that mirrors `next`, the answer is right.

**2. An old free link gets the free list blamed, though its count is right.** The pool `node` has 4
slots, with `left` (owns) = [1, -1, -1, -1], `right` (owns) = [3, -1, -1, -1] and `next_free`
(frees) = [1, 2, 3, -1], as an allocator leaves it after handing out 0, 1 and 2. The header has
`root` (owns) = 0, `free` (frees) = 3 and `free_count` = 1, which is declared as the free list's
count.
- Right: `node[0].right` is suspected. It should be 2. NOTES.md says that a leaked slot's old free
  link is no clue where there's "a right count of the free list".
- Got: one finding, whose only suspect is `h.free`. With every `next_free` -1, it suspects
  `node[0].right` too.

**3. A `tail` keeps an emptied head from being suspected, if the links share.** The pool `item` has
4 slots, with `next` (shares) = [1, 2, -1, -1] and `next_free` (frees) = [-1, -1, -1, -1]. The
header has `head` (shares) = -1, `tail` (shares) = 2 and `free` (frees) = 3. It's declared that
`tail` is the tail of `head` along `next`.
- Right: `h.head` is suspected. It should be 0. It is suspected if the `tail` rule is left out, and
  README.md says that more rules make the blame sharper.
- Got: one finding, that item[0] and item[1] are leaked, whose only suspect is `h.tail`. Two lists
  that share an end, with a tail that only refers, go the same way: with `next` = [1, -1], one head
  at 1, the other emptied and its tail at 1, the leak has no suspect and the tail is blamed.

### Questions for the owner
All but the first are limits that README.md or NOTES.md gives. I saw each of them.

1. Should a rule's time go by the slots that it's about? Each takes time for all of the snapshot's.
   A million free slots in one counted list take 0.2 s, in 64 lists 6 s, in 256 lists 25 s, and in
   1,024 lists 87 s. An allocator can't avoid that, since its free lists have to start in the
   header. 100 pools of 10,000 slots, each a list with a mirror, a tail and a count, take 22 s.
2. Should a hole among a B-tree's children be a fault? A page with one key and children [1, -1, 2]
   is sound, and one with children [-1, -1] is a sound leaf. A search would step into the hole.
3. Should a sorted ring start at a head that only refers, if a table owns its slots? With `table`
   (owns) = [0, 1, 2], `head` (refers) = 1, `next` = [1, 2, 0] and `due` = [30, 10, 20], the sound
   ring is told that slot 0's 30 has to be at most 10.
4. Should a red-black tree's red sentinel be a fault? Its color isn't read, so the tree is sound.
5. Should each version's root in a persistent red-black tree be black? A red one passes if it's
   also a subtree of another version.
6. Should `mirror` catch a half-edge that's its own twin, or neighbor lists of [1, 1] and [0]? Both
   are sound.
7. Should an arena's free list be trusted? With no marks and no count, emptying its head is sound,
   since the free slots become garbage.
8. Is the blame in an arena good enough? Cutting the first `next` of a list of three that has
   `prev`, a tail and a length gives two findings, which suspect the tail and the length.
9. Is a slot left behind "whatever it holds" to be sound in these three cases? It isn't if it owns a
   slot of a pool that's no arena, if a `ref_count` still counts its link, or if it's marked free
   and isn't on its pool's free list. The ticket says that it never makes a structure unsound.

## 2027-01-09, of 9aa7842

The code is as the review above found it, so its bugs and questions stand. That review mostly tried
slots that are in one structure each. I tried 20 designs from a separate program, many of which have
a slot in two: an LRU cache, a B+ tree with chained leaves, a graph's edge lists, a slab, a
Fibonacci heap, an order book and a shared tree with ref counts, among others.
- 500 sound structures, which were all called sound, and 90,000 changes to one of their fields.
  Those found bugs 1 to 3, and questions 1 and 2.
- 50,000 structures with up to four changes. Each got the same findings and suspects with handles
  for indexes, and with a sentinel for -1. Each got the same verdict when it was declared in another
  order. The numbers and links beside the slots in their drawings were right.
- 192 snapshots that each had 20,000 copies of a damaged structure. Each took under a second.
- Indexes from `u8` to `i128` at their limits, an empty pool, and keys of eleven types, which found
  bug 4.

I saw no panic, and no wrong verdict but those under the questions. Values are written as above. In
bugs 1 to 3, I tried every index and the nearby numbers in every field, and only the field that's
named makes the structure sound.

### Bugs

**1. A `count` of a second list keeps an emptied root or bucket from being suspected.** The pool
`node` has 3 slots, with `left` (owns) = [-1, 0, -1], `right` (owns) = [-1, 2, -1] and `next`
(refers) = [1, 2, -1]. The header has `root` (owns) = -1, `first` (refers) = 0 and `length` = 3,
which is declared as the count of `first` along `next`.
- Right: `h.root` is suspected. It should be 1. NOTES.md says that for a leak that no link in use is
  known to have caused, "each empty head into its pool is suspected, unless its tail, its length or
  its slots' back links would have shown the loss". The root has none of those. It is suspected if
  the `count` rule is left out.
- Got: one finding, that all three slots are leaked, with no suspect. A hash table with a list of
  its entries goes the same way. `bucket` is all in use, with `first` (owns) = [-1, 1], and `entry`
  has `next` (refers) = [1, -1]. The header's `head` (refers) is 0, and its `length` of 2 counts
  that list. `bucket[0].first` is only suspected without the `count`.

**2. A wrong free mark in a pool that's `all_in_use` is blamed on right links.** The pool `item` has
3 slots and is all in use, with the `free_mark` `is_vacant` = [no, yes, yes] and `next_free` (frees)
= [-1, -1, -1]. The header has `free` (frees) = 2 and `free_count` = 1, which is declared as the
free list's count.
- Right: `item[1].is_vacant` is suspected. It should be no. The free count is right, so the free
  list has lost nothing.
- Got: one finding, whose only suspect is `item[2].next_free`. It's worse if the slot is in a list.
  With 4 slots, `is_vacant` = [no, yes, no, yes], `free` = 3, every `next_free` -1, `head` (refers)
  = 0, `next` (refers) = [1, 2, -1, -1] and a `prev` (refers) = [-1, 0, 1, -1] that mirrors it,
  there are three findings. They suspect `item[0].next`, `item[2].prev` and `item[3].next_free`,
  which are all right, and none suspects the mark.

**3. A leak gets the right tail or length of a second list blamed, in a finding of its own.** The
pool `node` has 3 slots, with `left` (owns) = [-1, -1, -1], `right` (owns) = [-1, 2, -1], a `parent`
(refers) = [1, -1, 1] that mirrors them, and `next` (refers) = [1, 2, -1]. The header has `root`
(owns) = 1, `first` (refers) = 0 and `last` (refers) = 2, which is the tail of `first` along `next`.
- Right: one finding, which suspects `node[1].left`. It should be 0. The list is whole and does end
  at `node[2]`, so any fault in `last` comes from the leak, and SPEC.md says that consequent faults
  are grouped under their cause.
- Got: that finding, and a second that suspects `h.last`. It says "h.last is node[2], but the chain
  from h.first is empty", above a drawing that shows `first: node[0]`. README.md says that "the
  faults are facts". A length goes the same way: bug 1's hash table with `first` = [0, -1] gets a
  second finding, "h.length is 2, but should be 1", which suspects `h.length`.

**4. Keys that are bytes can't be declared.** With `names: List<List<u8>>`, call
`snapshot.key(pool, "name", at => names[at])`.
- Right: it's accepted. README.md says that a key is an integer "or anything else that has an
  order", and bytes are a usual key for a B-tree.
- Got: the program doesn't compile, since "`List<u8>` isn't" `Shown`. The same goes for `key_list`,
  and for an array of bytes such as a hash. Mapping each key to a `List<Int>` gets round it.

### Questions for the owner
I saw each of these. README.md or NOTES.md gives each as a limit, or one that's close to it.

1. Should two wrong records point to the link that explains both, where no slot is lost? A list in a
   pool that's `all_in_use` has links that refer, a `prev`, a tail and a length. Emptying its head
   gives two findings, which suspect the tail and the length. Without `prev`, so does cutting a
   `next`. This is question 8 above, but with no arena.
2. Should there be a way to say just that links which share or refer have no cycle? A list with
   `next` (shares) = [1, 2, 0] and a `length` of 3 is sound, though a walk along it never ends. A
   tree has `root` = 0, `left` = [1, -1, -1] and `right` = [2, -1, 0], which all share, with a total
   `size` = [3, 1, 1] and ref counts of [1, 1, 1]. Only `node[2].right` is wrong, but its two
   findings suspect a size and a ref count, and neither names the cycle.
3. Should a sorted ring start after its `tail`? With `next` (owns) = [1, 2, 0] and `due` =
   [30, 10, 20], a sound ring that's owned by its tail, slot 0, is told that 30 has to be less than
   10. If a head, a tail and `next` all share, the same ring is sound just if the head was declared
   before the tail, even with a `tail` rule. Question 3 above is another such case.
4. Should a `wrong_tail`'s drawing show the slot where the chain really ends? With `next` =
   [1, 2, -1] and both head and tail at 0, the message names `item[2]`, and the drawing stops at
   `item[1]`.
