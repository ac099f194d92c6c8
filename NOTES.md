# Notes

## Open questions about the spec
- **Should a closure be limited to one call?** One that names an array in two separate calls moves
  it twice, which splits its rows, and the call succeeds. A slice has no address, and its items may
  have no `==`, so this can't be seen at run time. Within one call, such as `move_three`, the
  compiler refuses it. Refusing a second call would rule it out altogether, but would break today's
  callers and allow only four arrays, so several calls are still accepted. Even that wouldn't stop a
  closure that later names a different array of the same size, which leaves both half moved.
- **Should importers be able to prove where their closure's rows land?** They can prove that rows
  stay whole, and where one array's items land. For a closure they'd need `is_swapped`,
  `swaps_chain`, `items_land` and their terms, which are private. Making those public would tie later
  versions to them, so they're still private.
- **Which way does a list read?** The spec doesn't say. Here `order[i]` is the position that the
  item for position `i` comes from, which is what `sorted_indexes` returns. `undo` reads a list the
  other way, as the position that item `i` goes to.
- **What does "undo one" undo?** It could be a permutation or its swap steps. Both can be undone.
- **What if an array isn't as long as the list?** The spec doesn't say. It's refused, like a bad
  list, since reordering only a part of it would split up its rows.

## Rules that must always hold
1. A list with a repeated or out-of-range index is refused before any array changes, and every other
   list is accepted.
2. Every item lands where the list says, so items that shared a position still share one.
3. My index list comes back exactly as I gave it, even from a refusal, unless I asked to have it
   changed.
4. Undoing a reordering, or applying its inverse, puts every item back.
5. A composed list does what its two lists do in turn, and swap steps do what their list does, each
   time that I use them.
6. My items are never copied, and reordering takes no memory from the heap while the indices have a
   spare bit.

## Other rules
- If a call has several faults, a wrong size is reported first, then the first index that's out of
  range, and then the first index that repeats an earlier one. `compose` looks at `second` before
  `first`, and its refusal doesn't say which list it's about.
- An empty list is a valid order, for empty arrays.
- A closure that resizes an array partway through a call panics, and so does one that names more or
  fewer arrays than at first. The list may then still hold marks, and the arrays be half moved.
- The same order always gives the same swap steps, but which ones isn't promised between versions.
