# Notes

## Open questions about the spec
- **Is it all right that two kinds of index type no longer build, though their top bit is right?**
  Rule 16 is checked by calling `from_bits` with the bit above the top one, as the program is built.
  So a type is refused if `bits` or `from_bits` uses a port, or if `from_bits` panics on that bit
  where it should drop it, as `u32(bits)` does. Such a `from_bits` still works if the type's fields
  are public and have no room for that bit. Otherwise only that call can tell its top bit from one
  that's too low. Writing `u32.wrap(bits)` mends it.

## Rules that must always hold
1. A list with a repeated or out-of-range index is refused before any array changes, and every other
   list is accepted.
2. Every item lands where the list says, so items that shared a position still share one.
3. My index list comes back exactly as I gave it, even from a refusal, unless I asked to have it
   changed.
4. Undoing a reordering, or applying its inverse, puts every item back.
5. A composed list does what its two lists do in turn, and swap steps do what their list does, each
   time that I use them.
6. My items are never copied, and reordering takes no memory from the heap while the indices have a
   spare bit, however many rows and arrays there are.
7. If my closure does the same thing each time and the call succeeds, each array that it names is
   reordered exactly once. A second call beside the first is refused, in the closure or in any part
   of its call, and an array that's anywhere in the one call twice doesn't compile.
8. A refusal leaves my list and every array as I gave them.
9. After picks are applied, the front holds just the rows that I picked, in my order. No row anywhere
   is split, lost or duplicated, and undoing puts every row back. Where the other rows go depends
   only on the picks.
10. Rules 1, 3, 7 and 8 hold for picks too, and so do 5 for their swap steps and 6 for their memory.
    For picks, the count of rows sets the range, every array's size and whether there's a spare bit.
    Negative picks take no heap memory wherever others wouldn't, unless they're more than 32,768 i32
    picks from over 2^30 rows, and one is below -2^30 or at least 2^30. Those need all 32 bits, and
    may take one bit each on the heap.
11. A call that takes an order refuses a partial list.
12. Picks take at worst linear time in the rows and the picks, and a few are cheap however large the
    table is.
13. A negative pick counts from the end, and arranges my table just as that row's own number would,
    in as many swaps. So two picks that name one row are a repeat, however each is written, and a
    negative pick comes back negative.
14. An unsigned pick never counts from the end, and neither does an index in an order.
15. Written as the README shows, a table that meets its own rule before and after is reordered in
    linear time, with its rows whole and no panic.
16. No call succeeds or hangs with an index type whose top bit is wrong.

## Other rules
- If a call has several faults, a closure's second call is reported first, then the first wrong
  size, then the first index that's out of range, and then the first index that repeats an earlier
  one. `compose` looks at `second` before `first`, and its refusal doesn't say which list it's about.
- A call that names no arrays, such as `move_each` of an empty list, is still the closure's one call.
- An empty list is a valid order, for empty arrays.
- More picks than rows aren't a wrong size. They're refused for the pick that's out of range or repeats.
- A closure that resizes an array partway through a call panics, and so does one that names more or
  fewer arrays than at first. The list may then still hold marks, and the arrays be half moved.
- The same order or picks always give the same swap steps, but which ones isn't promised between
  versions.
