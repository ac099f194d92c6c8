# Notes

## Rules that must always hold
A *list* is an order or picks. An order has one index for each row, and picks come with a count of
rows. That count sets the range, every array's size and whether the indices have a spare bit.

1. A list with a repeated or out-of-range index is refused, and every other list is accepted. Any
   refusal leaves my list and every array as I gave them. A call that succeeds also hands my list
   back exactly as I gave it, unless I asked to have it changed.
2. Every item lands where the list says, so no row is split, lost or duplicated. After picks, the
   front holds just the rows that I picked, in my order, and where the others go depends only on the
   picks.
3. Undoing a reordering, or applying an order's inverse, puts every item back.
4. A composed order does what its two orders do in turn, and swap steps do what their list does,
   each time that I use them.
5. My items are never copied, and reordering takes no memory from the heap while the indices have a
   spare bit, however many rows and arrays there are. The one exception is more than 32,768 i32 picks
   from over 2^30 rows, when some are negative and one is below -2^30 or at least 2^30. Those need
   all 32 bits, and may take one bit each on the heap.
6. If my closure does the same thing each time and the call succeeds, each array that it names is
   reordered exactly once. A second call beside the first is refused, in the closure or in any part
   of its call, and an array that's anywhere in the one call twice doesn't compile.
7. Only a negative pick counts from the end. It arranges my table just as that row's own number
   would, in as many swaps, so two picks that name one row are a repeat, however each is written.
8. Picks take at worst linear time in the rows and the picks, and a few are cheap however large the
   table is.
9. Written as the README shows, a table that meets its own rule before and after is reordered in
   linear time, with its rows whole and no panic.
10. No call succeeds or hangs with an index type whose top bit is wrong.

## Other rules
- If a call has several faults, a closure's second call is reported first, then the first wrong
  size, then the first index that's out of range, and then the first index that repeats an earlier
  one. `compose` looks at `second` before `first`, and its refusal doesn't say which list it's about.
- A call that names no arrays, such as `move_each` of an empty list, is still the closure's one call.
- An empty list is a valid order, for empty arrays.
- More picks than rows aren't a wrong size. They're refused for the pick that's out of range or repeats.
- The same order or picks always give the same swap steps, but which ones isn't promised between
  versions.
