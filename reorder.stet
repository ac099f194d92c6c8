// Checks, inverts, composes and applies index permutations in place, so that several parallel
// arrays can be reordered together without copies.
//
// An order is a list of integers that has each index from 0 to its size - 1 once. `order[i]` is the
// position that the item for position `i` comes from, so [2, 0, 1] turns a, b, c into c, a, b.
//
// Picks are different row numbers, given with the table's count of rows. They're like the start of
// an order, so [2, 0] brings c, a to the front of a, b, c, d. A negative pick counts from the end,
// so -1 is the last row.
//
// Most calls take the list with `edit`, since they keep their visited marks in its top bits. They
// hand it back exactly as it was, unless they say that they change it.

pub module

import ./core/algebra
import ./core/index_word
import ./core/mover
import ./core/one_array { move_one }
import ./core/orders { check_order, is_order, names_every_position }
import ./core/padding { is_picked }
import ./core/permute { is_gathered, items_land, picked_items_land }
import ./core/pick_calls
import ./core/picks { are_picks }
import ./core/ranges { rows_of }
import ./core/refusal
import ./core/swaps
import ./core/walkers

// The types that an order can be made of: u8 to u64, i8 to i32, and Int.
pub trait IndexWord = index_word.IndexWord

pub type Mover = mover.Mover
pub type Refusal = refusal.Refusal
pub type Swaps<I: IndexWord> = swaps.Swaps<I>
pub type WrongSize = refusal.WrongSize

// Fails unless the list is a permutation. The other calls check their lists too, so there's no need
// to call this first.
pub fn check<I: IndexWord>(edit order: [I]) fails Refusal {
  claim succeeds == is_order(old order)
  claim identical(order, old order)

  check_order(edit order)
}

// Reorders one array, so that position i gets the item that was at `order[i]`.
pub fn apply<I: IndexWord, T: Any>(edit order: [I], edit items: [T]) fails Refusal {
  claim succeeds == (is_order(old order) and items.size == order.size)
  claim identical(order, old order)
  claim if fails { identical(items, old items) }
  claim if succeeds { is_gathered(items, old items, order) }

  made = move_one(edit items, arrays => permute.by_order(edit order, :forward, arrays))
  proof items_land(items, old items, made, order, :forward)
}

// Reorders several arrays together. They're all measured before any of them changes.
//
//     reorder.apply_all(edit order, (edit arrays) => arrays.move_two(edit names, edit prices))
//
// The closure is called many times. It has to name the same arrays every time, and should do
// nothing else. It names them all in one call, so the compiler sees that none is there twice, and a
// second call is refused. For more arrays, give that call a last closure, which names the rest.
//
//     arrays.move_four(edit a, edit b, edit c, edit d, (edit rest) => rest.move(edit e))
//
// If a table has a `where`, name only slices of it that were taken outside this call. Otherwise its
// rule is tested on half-moved rows at each call of the closure, which can panic or be very slow.
pub fn apply_all<I: IndexWord>(edit order: [I], arrays: fn(edit Mover)) fails Refusal {
  claim identical(order, old order)

  permute.by_order(edit order, :forward, arrays)
}

// Reverses `apply`, so that the item at position i goes to `order[i]`.
pub fn undo<I: IndexWord, T: Any>(edit order: [I], edit items: [T]) fails Refusal {
  claim succeeds == (is_order(old order) and items.size == order.size)
  claim identical(order, old order)
  claim if fails { identical(items, old items) }
  claim if succeeds { is_gathered(old items, items, order) }

  made = move_one(edit items, arrays => permute.by_order(edit order, :backward, arrays))
  proof items_land(items, old items, made, order, :backward)
}

// Reverses `apply_all`, and takes the same kind of closure.
pub fn undo_all<I: IndexWord>(edit order: [I], arrays: fn(edit Mover)) fails Refusal {
  claim identical(order, old order)

  permute.by_order(edit order, :backward, arrays)
}

// Changes the order into its inverse, so that applying it does what undoing it did.
pub fn invert<I: IndexWord>(edit order: [I]) fails Refusal {
  claim succeeds == is_order(old order)
  claim if fails { identical(order, old order) }
  claim if succeeds { is_order(order) }
  claim if succeeds {
    every at, entry in old order { order[Int(entry.bits())].bits() == at }
  }

  algebra.invert(edit order, walkers.reach(order.size))
  proof names_every_position(old order)
}

// Changes `second` into the one order that does what applying `first` and then `second` did.
//
// Both have to be permutations of the same size. If neither is one, the refusal is about `second`.
pub fn compose<I: IndexWord>(first: [I], edit second: [I]) fails Refusal {
  claim succeeds == (is_order(first) and is_order(old second) and first.size == second.size)
  claim if succeeds {
    is_gathered(second, first, old second) and is_order(second)
  } else {
    identical(second, old second)
  }

  algebra.compose(first, edit second)
}

// Fails unless the picks are different rows of a table that has this many. The other calls check
// their picks too, so there's no need to call this first.
pub fn check_picks<I: IndexWord>(edit picks: [I], rows: Size) fails Refusal {
  claim succeeds == are_picks(old picks, rows)
  claim identical(picks, old picks)

  pick_calls.check(edit picks, rows)
}

// Brings the picked items to the front of one array, so that position i gets the item that was at
// `picks[i]`. An item in the front that isn't picked goes to a place that a picked one left, and
// all others stay where they are.
pub fn apply_picks<I: IndexWord, T: Any>(edit picks: [I], rows: Size, edit items: [T])
    fails Refusal {
  claim succeeds == (are_picks(old picks, rows) and items.size == rows)
  claim identical(picks, old picks)
  claim if fails { identical(items, old items) }
  claim if succeeds { is_picked(items, old items, rows_of(picks, rows)) }

  made = move_one(edit items, arrays => pick_calls.move_arrays(edit picks, rows, :forward, arrays))
  proof picked_items_land(items, old items, made, rows_of(picks, rows), rows, :forward)
}

// Does that to several arrays together, and takes the same kind of closure as `apply_all`.
pub fn apply_picks_all<I: IndexWord>(edit picks: [I], rows: Size, arrays: fn(edit Mover))
    fails Refusal {
  claim identical(picks, old picks)

  pick_calls.move_arrays(edit picks, rows, :forward, arrays)
}

// Reverses `apply_picks`, so the array still has to have all of its rows.
pub fn undo_picks<I: IndexWord, T: Any>(edit picks: [I], rows: Size, edit items: [T])
    fails Refusal {
  claim succeeds == (are_picks(old picks, rows) and items.size == rows)
  claim identical(picks, old picks)
  claim if fails { identical(items, old items) }
  claim if succeeds { is_picked(old items, items, rows_of(picks, rows)) }

  made = move_one(edit items, arrays => pick_calls.move_arrays(edit picks, rows, :backward, arrays))
  proof picked_items_land(items, old items, made, rows_of(picks, rows), rows, :backward)
}

// Reverses `apply_picks_all`, and takes the same kind of closure.
pub fn undo_picks_all<I: IndexWord>(edit picks: [I], rows: Size, arrays: fn(edit Mover))
    fails Refusal {
  claim identical(picks, old picks)

  pick_calls.move_arrays(edit picks, rows, :backward, arrays)
}
