// Checks an order and the caller's arrays, and then moves the arrays as the order says.

import ./batch { Batch }
import ./cycles { Direction, Walk, moves_by }
import ./index_word { IndexWord }
import ./mover { History, Mover }
import ./orders { indices, is_order, mark_order }
import ./padding { is_picked, padded }
import ./refusal { Refusal }
import ./swap_lists { is_swapped, reversal_is_inverse }
import ./top_bit_marks { TopBitMarks }
import ./walkers

// Returns the swaps that it made, for proofs.
pub fn by_order<I: IndexWord>(
  edit order: [I],
  direction: Direction,
  each_array: fn(edit Mover),
) -> ignorable History fails Refusal {
  claim identical(order, old order)
  claim if succeeds { moves_by(result, indices(order), direction) }

  // The arrays are measured first, since nothing may fail while the order is marked.
  var mover = Mover.checked(order.size, each_array)
  given: ProofOnly<List<Int>> = proof_only(indices(order))
  var marks = mark_order(edit order)
  var walk = Walk(marks, order, given, order.size, walkers.reach(order.size), direction)
  while fill(edit walk, edit mover.batch, edit marks, edit order) {
    invariant walk.is_under_way(marks, order, given, direction)
      and mover.earlier == walk.trail.swaps

    mover.flush(each_array)
  }

  mover.earlier
}

// The usual kind of marks gets its own copy of the walk, which then needn't ask at every step. That
// saves about a tenth of the time.
inline fn fill<I: IndexWord>(
  edit walk: Walk,
  edit batch: Batch,
  edit marks: TopBitMarks,
  edit order: [I],
) -> Bool {
  if marks is :on_heap(_) { return walk.fill(edit batch, edit marks, edit order) }
  var in_place = TopBitMarks.in_place
  has_more = walk.fill(edit batch, edit in_place, edit order)
  marks = in_place  // This changes nothing, but lets the proof follow the marks.
  has_more
}

// Each item of `after` is the item of `before` that the order names for its position.
pub spec fn is_gathered<T: Exact, I: IndexWord>(after: [T], before: [T], order: [I]) -> Bool {
  after.size == order.size and before.size == order.size and every at, entry in order {
    entry.bits() < before.size and identical(after[at], before[entry.bits()])
  }
}

// An array that has had all of a walk's swaps is in the order's arrangement.
pub proof fn items_land<T: Exact, I: IndexWord>(
  items: [T],
  given: [T],
  swaps: [(Int, Int)],
  order: [I],
  direction: Direction,
) {
  require is_order(order), given.size == order.size
  require is_swapped(items, given, swaps), moves_by(swaps, indices(order), direction)
  claim match direction {
    :forward => is_gathered(items, given, order)
    :backward => is_gathered(given, items, order)
  }
}

// Like `items_land`, for picks.
pub proof fn picked_items_land<T: Exact>(
  items: [T],
  given: [T],
  swaps: [(Int, Int)],
  picks: [Int],
  rows: Int,
  direction: Direction,
) {
  require given.size == rows
  require is_swapped(items, given, swaps), moves_by(swaps, padded(picks, rows), direction)
  claim match direction {
    :forward => is_picked(items, given, picks)
    :backward => is_picked(given, items, picks)
  }

  if direction == :backward { reversal_is_inverse(swaps, given.size) }
}
