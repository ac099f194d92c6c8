# Notes

## Open questions about the spec
- **Which way does a list read?** The spec doesn't say. Here `order[i]` is the position that the
  item for position `i` comes from, which is what `sorted_indexes` returns. `undo` reads a list the
  other way, as the position that item `i` goes to.
- **What does "undo one" undo?** It could be a permutation or its swap steps. Both can be undone.
- **What if an array isn't as long as the list?** The spec doesn't say. It's refused, like a bad
  list, since reordering only a part of it would split up its rows.

## Rules that must always hold
1. A list with a repeated or out-of-range index is refused before any array changes, and every other
   list is accepted.
2. Every item lands where the list says, so items that shared a position still share one.
3. My index list comes back exactly as I gave it, even from a refusal, unless I asked to have it
   changed.
4. Undoing a reordering, or applying its inverse, puts every item back.
5. A composed list does what its two lists do in turn, and swap steps do what their list does, each
   time that I use them.
6. My items are never copied, and reordering takes no memory from the heap while the indices have a
   spare bit.
