// This module is only here for its proofs, which are in its parts. "What's proved" in README.md
// names the function that has each claim.
//
// Code that takes a type or a closure is only proved for the ones that it's called with. So this
// file decides which claims are proved for which types, by calling them as a user would. A function
// in a part needs no call here if it's `pub` and has no type parameter.

part proved/index_types, proved/orders, proved/picks, proved/closures, proved/heap

import ./core/cycles { Direction, reversal_goes_backward }
import ./core/fewest { direct_swaps_are_fewest }
import ./core/index_word { row_of }
import ./core/orders { indices, is_order, names_every_position }
import ./core/padding { head, is_picked, links_keep_heads, origin, padded, padding_is_order }
import ./core/permute { is_gathered, items_land, picked_items_land }
import ./core/picks { are_picks, front_fits }
import ./core/ranges { are_rows, rows_of }
import ./core/signed_marks { SignedMarks }
import ./core/swap_lists { is_swapped, is_within, same_swaps_same_start, source, swaps_chain }
import ./core/swaps { positions }
import ./reorder { IndexWord, Mover, Swaps }

// Everything but the closures is proved for all eight index types, on arrays of Text.
pub fn use_every_index_type(rows: Size, other: [(Int, Int)]) {
  use_every_call(List<u8>(), rows, other)
  use_every_call(List<u16>(), rows, other)
  use_every_call(List<u32>(), rows, other)
  use_every_call(List<u64>(), rows, other)
  use_every_call(List<i8>(), rows, other)
  use_every_call(List<i16>(), rows, other)
  use_every_call(List<i32>(), rows, other)
  use_every_call(List<Int>(), rows, other)
}

// Has the public calls and the rules about them proved for one index type. A new call, or a new
// rule that's generic, needs a line here.
fn use_every_call<I: IndexWord>(take list: List<I>, rows: Size, other: [(Int, Int)]) {
  var items = List<Text>(), twin = List<Text>(), own = List<u64>()

  // These are for reorder.stet. Its calls on picks that move an array are made by the rules below.
  reorder.check(edit list)
  reorder.apply(edit list, edit items)
  reorder.undo(edit list, edit items)
  reorder.invert(edit list)
  reorder.compose(copy list, edit list)
  reorder.check_picks(edit list, rows)

  // These are in proved/orders.stet.
  inverse_undoes_order(edit list, edit items)
  composed_order_does_both(copy list, edit list, edit items)
  orders_are_undone(edit list, edit items)
  order_swaps_apply(list, edit items)
  order_swaps_undo(list, edit items)
  _ = order_swaps_are_fewest(list, other)
  swaps_are_undone(Swaps.of(list), edit items)

  // These are in proved/picks.stet.
  picks_are_undone(edit list, rows, edit items)
  pick_swaps_apply(list, rows, edit items)
  pick_swaps_undo(list, rows, edit items)
  _ = pick_swaps_are_fewest(list, rows, other)
  picks_land_as_described(edit list, rows, edit items)
  negative_picks_arrange_alike(edit list, edit own, rows, edit items, edit twin)
  _ = negative_picks_swap_as_often(list, own, rows)

  // This is in proved/heap.stet.
  _ = signed_marks_avoid_heap(list, rows)
}

// The closures on picks are proved for u32 and i32, which between them use both kinds of marks.
// Those on orders are written for u32 alone.
pub fn use_closures_on_picks(call: Call, rows: Size) {
  use_closures(call, List<u32>(), rows)
  use_closures(call, List<i32>(), rows)
}

// Has the rules for picks in proved/closures.stet proved for one index type.
fn use_closures<I: IndexWord>(call: Call, take picks: List<I>, rows: Size) {
  var names = List<Text>(), prices = List<Int>()
  pick_call_refuses_first(call, edit picks, rows, edit names, edit prices)
  pick_call_places_rows(call, edit picks, rows, edit names, edit prices)

  // This always fails, so it has to come last.
  pick_call_refuses_second_call(call, edit picks, rows, edit names, edit prices)
}
