// This file is only here for its proofs. Code that takes a type or a closure is proved for the ones
// that it's called with, so these functions call it as a user would. Rules about several calls are
// here too.

import ./core/cycles { Direction, reversal_goes_backward }
import ./core/fewest { direct_swaps_are_fewest }
import ./core/index_word { row_of }
import ./core/orders { indices, is_order, names_every_position }
import ./core/padding { head, is_picked, links_keep_heads, origin, padded, padding_is_order }
import ./core/permute { is_gathered, items_land, picked_items_land }
import ./core/picks { are_picks, front_fits }
import ./core/ranges { are_rows, rows_of }
import ./core/signed_marks { SignedMarks }
import ./core/swap_lists { is_swapped, is_within, same_swaps_same_start, source, swaps_chain }
import ./core/swaps { positions }
import ./reorder { IndexWord, Mover, Swaps }

// What `check` calls an index is the entry's own value, and a negative one is in no order's range.
pub proof fn bits_are_values(a: u8, b: u16, c: u32, d: u64, e: i8, f: i16, g: i32, h: Int) {
  claim a.bits() == a and b.bits() == b and c.bits() == c and d.bits() == d
  claim keeps(e, e.bits()) and keeps(f, f.bits()) and keeps(g, g.bits()) and keeps(h, h.bits())
}

spec fn keeps(value: Int, bits: Int) -> Bool {
  if value >= 0 { bits == value } else { bits >= 1 << 63 }
}

// A negative pick counts from the end, and any other is its row's own number, however large it is.
pub proof fn picks_name_rows(
  rows: Size,
  a: u8,
  b: u16,
  c: u32,
  d: u64,
  e: i8,
  f: i16,
  g: i32,
  h: Int,
) {
  claim row_of(a, rows) == a and row_of(b, rows) == b
  claim row_of(c, rows) == c and row_of(d, rows) == d
  claim row_of(e, rows) == own_number(e, rows) and row_of(f, rows) == own_number(f, rows)
  claim row_of(g, rows) == own_number(g, rows) and row_of(h, rows) == own_number(h, rows)
}

spec fn own_number(pick: Int, rows: Int) -> Int {
  if pick < 0 { rows + pick } else { pick }
}

// A list has a spare bit unless its last index needs the type's highest one.
pub proof fn top_bits_are_highest() {
  claim u8.top_bit == 1 << 7 and u16.top_bit == 1 << 15
  claim u32.top_bit == 1 << 31 and u64.top_bit == 1 << 63
  claim i8.top_bit == 1 << 7 and i16.top_bit == 1 << 15
  claim i32.top_bit == 1 << 31 and Int.top_bit == 1 << 63
}

pub fn use_every_index_type(rows: Size, other: [(Int, Int)]) {
  use_every_call(List<u8>(), rows, other)
  use_every_call(List<u16>(), rows, other)
  use_every_call(List<u32>(), rows, other)
  use_every_call(List<u64>(), rows, other)
  use_every_call(List<i8>(), rows, other)
  use_every_call(List<i16>(), rows, other)
  use_every_call(List<i32>(), rows, other)
  use_every_call(List<Int>(), rows, other)
}

fn use_every_call<I: IndexWord>(take order: List<I>, rows: Size, other: [(Int, Int)]) {
  var items = List<Text>(), twin = List<Text>(), own = List<u64>()
  reorder.check(edit order)
  reorder.apply(edit order, edit items)
  reorder.undo(edit order, edit items)
  reorder.invert(edit order)
  reorder.compose(copy order, edit order)
  apply_and_undo(edit order, edit items)
  apply_and_apply_inverse(edit order, edit items)
  apply_composed(copy order, edit order, edit items)
  apply_as_swaps(order, edit items)
  undo_as_swaps(order, edit items)
  apply_and_undo_swaps(Swaps.of(order), edit items)
  _ = count_steps(order, other)
  reorder.check_picks(edit order, rows)
  place_picks(edit order, rows, edit items)
  pick_and_undo(edit order, rows, edit items)
  pick_as_swaps(order, rows, edit items)
  undo_picks_as_swaps(order, rows, edit items)
  _ = count_pick_steps(order, rows, other)
  pick_both_ways(edit order, edit own, rows, edit items, edit twin)
  _ = count_steps_both_ways(order, own, rows)
  _ = choose_signed_marks(order, rows)
}

// Undoing an order puts every item back, and so does applying its inverse.
fn apply_and_undo<I: IndexWord>(edit order: [I], edit items: [Text]) {
  claim succeeds == (is_order(old order) and items.size == order.size)
  claim items == old items

  reorder.apply(edit order, edit items)
  reorder.undo(edit order, edit items)
  proof names_every_position(order)
}

fn apply_and_apply_inverse<I: IndexWord>(edit order: [I], edit items: [Text]) {
  claim succeeds == (is_order(old order) and items.size == order.size)
  claim items == old items

  reorder.apply(edit order, edit items)
  reorder.invert(edit order)
  reorder.apply(edit order, edit items)
}

// A composed order does what its two orders do in turn.
fn apply_composed<I: IndexWord>(first: [I], edit second: [I], edit items: [Text]) {
  claim succeeds
    == (is_order(first)
      and is_order(old second)
      and first.size == second.size
      and items.size == second.size)
  claim if succeeds {
    every at, entry in old second { items[at] == (old items)[first[entry.bits()].bits()] }
  }

  reorder.compose(first, edit second)
  reorder.apply(edit second, edit items)
}

// Swaps do what their order does, each time, since using them doesn't change them.
fn apply_as_swaps<I: IndexWord>(order: [I], edit items: [Text]) {
  claim succeeds == (is_order(order) and items.size == order.size)
  claim if succeeds { is_gathered(items, old items, order) } else { items == old items }

  split = Swaps.of(order)
  split.apply(edit items)
}

fn undo_as_swaps<I: IndexWord>(order: [I], edit items: [Text]) {
  claim succeeds == (is_order(order) and items.size == order.size)
  claim if succeeds { is_gathered(old items, items, order) } else { items == old items }

  split = Swaps.of(order)
  split.undo(edit items)
}

fn apply_and_undo_swaps<I: IndexWord>(split: Swaps<I>, edit items: [Text]) {
  claim succeeds == (items.size == split.size)
  claim items == old items

  split.apply(edit items)
  spec between = items
  split.undo(edit items)
  proof same_swaps_same_start(between, old items, items, positions(split.steps, split.size))
}

// No other list of swaps does the order in fewer steps.
fn count_steps<I: IndexWord>(order: [I], other: [(Int, Int)]) -> Size {
  spec does_the_order = is_within(other, order.size)
    and every at, entry in order { source(other, at) == entry.bits() }

  claim succeeds == is_order(order)
  claim if succeeds and does_the_order { result <= other.size }

  split = Swaps.of(order)
  proof if does_the_order {
    direct_swaps_are_fewest(positions(split.steps, split.size), other, indices(order))
  }

  split.steps.size
}

// Picks put the rows where the README says.
fn place_picks<I: IndexWord>(edit picks: [I], rows: Size, edit items: [Text]) {
  spec chosen = rows_of(old picks, rows)

  claim if succeeds {
    every at, row in chosen { items[at] == (old items)[row] }
  }

  claim if succeeds {
    every row in picks.size..rows { chosen.has(row) or items[row] == (old items)[row] }
  }

  claim if succeeds {
    every row in 0..picks.size {
      every steps in 0..=picks.size {
        place = after_links(chosen, row, steps)
        chosen.has(row) or place < picks.size or items.get(place) == (old items)[row]
      }
    }
  }

  // No row is lost, and the array has no room for one to be there twice.
  claim items.size == (old items).size
  claim if succeeds {
    every row in 0..rows {
      any at in 0..rows { origin(chosen, at) == row and items[at] == (old items)[row] }
    }
  }

  reorder.apply_picks(edit picks, rows, edit items)
  proof front_fits(picks, rows)
  proof padding_is_order(chosen, rows)
  proof links_lead_from_heads(chosen, rows)
}

// Where a position leads after this many picks have been taken, stopping beyond the front.
spec fn after_links(picks: [Int], at: Int, steps: Int) -> Int {
  if steps <= 0 { return at }
  before = after_links(picks, at, steps - 1)
  picks.get(before) else before
}

proof fn links_lead_from_heads(picks: [Int], rows: Int) {
  require padding.are_distinct_in_range(picks, rows), picks.size <= rows
  claim every row in 0..picks.size {
    every steps in 0..=picks.size {
      place = after_links(picks, row, steps)
      0 <= place < rows and head(picks, place) == head(picks, row)
    }
  }

  links_keep_heads(picks, rows)
}

// Undoing picks puts every item back.
fn pick_and_undo<I: IndexWord>(edit picks: [I], rows: Size, edit items: [Text]) {
  claim succeeds == (are_picks(old picks, rows) and items.size == rows)
  claim items == old items

  reorder.apply_picks(edit picks, rows, edit items)
  reorder.undo_picks(edit picks, rows, edit items)
  proof front_fits(picks, rows)
  proof padding_is_order(rows_of(picks, rows), rows)
}

// Swaps do what their picks do.
fn pick_as_swaps<I: IndexWord>(picks: [I], rows: Size, edit items: [Text]) {
  claim succeeds == (are_picks(picks, rows) and items.size == rows)
  claim if succeeds {
    is_picked(items, old items, rows_of(picks, rows))
  } else {
    items == old items
  }

  split = Swaps.of_picks(picks, rows)
  split.apply(edit items)
}

fn undo_picks_as_swaps<I: IndexWord>(picks: [I], rows: Size, edit items: [Text]) {
  claim succeeds == (are_picks(picks, rows) and items.size == rows)
  claim if succeeds {
    is_picked(old items, items, rows_of(picks, rows))
  } else {
    items == old items
  }

  split = Swaps.of_picks(picks, rows)
  split.undo(edit items)
}

// No other list of swaps gives the picks' arrangement in fewer steps. No array has over 2^48 rows.
fn count_pick_steps<I: IndexWord>(picks: [I], rows: Size, other: [(Int, Int)]) -> Size {
  spec order = padded(rows_of(picks, rows), rows)
  spec does_the_picks = rows <= 1 << 48
    and is_within(other, rows)
    and every at, row in order { source(other, at) == row }

  claim succeeds == are_picks(picks, rows)
  claim if succeeds and does_the_picks { result <= other.size }

  split = Swaps.of_picks(picks, rows)
  proof if does_the_picks {
    direct_swaps_are_fewest(positions(split.steps, split.size), other, order)
  }

  split.steps.size
}

// Each of `own` is the own number of the row that a pick names.
spec fn are_own_numbers<I: IndexWord>(own: [u64], picks: [I], rows: Int) -> Bool {
  own.size == picks.size and every at, pick in picks { own[at] == row_of(pick, rows) }
}

// Negative picks arrange a table just as their rows' own numbers do.
fn pick_both_ways<I: IndexWord>(
  edit picks: [I],
  edit own: [u64],
  rows: Size,
  edit items: [Text],
  edit twin: [Text],
) {
  claim if are_own_numbers(old own, old picks, rows) and old items == old twin { items == twin }

  reorder.apply_picks(edit picks, rows, edit items) catch _ {}
  reorder.apply_picks(edit own, rows, edit twin) catch _ {}
}

// And they take just as many swaps.
fn count_steps_both_ways<I: IndexWord>(picks: [I], own: [u64], rows: Size) -> (Size, Size) {
  spec are_same = rows <= 1 << 48 and are_own_numbers(own, picks, rows)

  claim if succeeds and are_same { result.0 == result.1 }

  (first, second) = (Swaps.of_picks(picks, rows), Swaps.of_picks(own, rows))
  spec order = padded(rows_of(picks, rows), rows)
  proof if are_same {
    prove rows_of(own, rows) == rows_of(picks, rows)
    direct_swaps_are_fewest(positions(first.steps, rows), positions(second.steps, rows), order)
    direct_swaps_are_fewest(positions(second.steps, rows), positions(first.steps, rows), order)
  }

  (first.steps.size, second.steps.size)
}

// Where an order of this many rows has a spare bit, negative picks keep their marks off the heap,
// unless they're over 32,768 i32s from over 2^30 rows.
fn choose_signed_marks<I: IndexWord>(picks: [I], rows: Size) -> SignedMarks {
  claim if I.is_signed
      and are_rows(rows_of(picks, rows), rows)
      and rows <= I.top_bit
      and result is :on_heap(_) {
    I.top_bit == 1 << 31 and rows > 1 << 30 and picks.size > 32_768
  }

  SignedMarks.blank(picks, rows)
}

// The four calls that move several arrays.
pub table Call | direction: Direction {
  apply        | :forward
  undo         | :backward
  apply_swaps  | :forward
  undo_swaps   | :backward
}

fn make_call(call: Call, edit order: [u32], arrays: fn(edit Mover)) {
  match call {
    :apply => reorder.apply_all(edit order, arrays)
    :undo => reorder.undo_all(edit order, arrays)
    :apply_swaps => Swaps.of(order).apply_all(arrays)
    :undo_swaps => {
      split = Swaps.of(order)
      proof reversal_goes_backward(positions(split.steps, split.size), indices(order))
      split.undo_all(arrays)
    }
  }
}

// A bad order or an array of the wrong size is refused with nothing changed, and nothing else is.
pub fn refuse_first(call: Call, edit order: [u32], edit names: [Text], edit prices: [Int]) {
  claim succeeds == (is_order(old order) and names.size == order.size and prices.size == order.size)
  claim order == old order
  claim if fails { names == old names and prices == old prices }

  make_call(call, edit order, (edit arrays) => arrays.move_two(edit names, edit prices))
}

// A second call is refused with nothing changed, whatever the sizes and the indices are. Only
// `Swaps.of` can refuse sooner, since it's given the order before there's a closure.
pub fn refuse_second_call(call: Call, edit order: [u32], edit names: [Text], edit prices: [Int]) {
  claim fails
  claim if call is :apply | :undo or is_order(old order) { fails :second_call }
  claim order == old order and names == old names and prices == old prices

  make_call(call, edit order, (edit arrays) => {
    arrays.move(edit names)
    arrays.move(edit prices)
  })
}

// Every array ends up as the order says, whichever way it's read.
pub fn place_rows(call: Call, edit order: [u32], edit names: [Text], edit prices: [Int]) {
  claim if succeeds and call.direction == :forward {
    is_gathered(names, old names, order) and is_gathered(prices, old prices, order)
  }

  claim if succeeds and call.direction == :backward {
    is_gathered(old names, names, order) and is_gathered(old prices, prices, order)
  }

  spec (given_names, given_prices) = (names, prices)
  spec var made: [(Int, Int)] = []
  make_call(call, edit order, (edit arrays) => {
    invariant is_swapped(names, given_names, made) and is_swapped(prices, given_prices, made)

    prove made == arrays.earlier
    spec (names_before, prices_before) = (names, prices)
    arrays.move_two(edit names, edit prices)
    proof swaps_chain(given_names, made, names_before, arrays.swaps(), names)
    proof swaps_chain(given_prices, made, prices_before, arrays.swaps(), prices)
    spec made = made + arrays.swaps()
  })

  proof items_land(names, given_names, made, order, call.direction)
  proof items_land(prices, given_prices, made, order, call.direction)
}

// No row is split up, lost or duplicated. `rows` numbers them, to say where each one came from.
pub fn keep_rows(
  call: Call,
  edit order: [u32],
  edit rows: [Int],
  edit names: [Text],
  edit prices: [Int],
) {
  proved require names.size == rows.size and prices.size == rows.size
  proved require every at, row in rows { row == at }
  claim is_permutation(rows, old rows)
  claim follows(rows, names, old names) and follows(rows, prices, old prices)

  spec given_rows = rows
  spec given_names = names
  spec given_prices = prices
  make_call(call, edit order, (edit arrays) => {
    invariant is_permutation(rows, given_rows)
    invariant follows(rows, names, given_names) and follows(rows, prices, given_prices)

    arrays.move_three(edit rows, edit names, edit prices)
  })
}

// Each item is the one that its row had to begin with.
spec fn follows<T: Exact>(rows: [Int], items: [T], given: [T]) -> Bool {
  every at, row in rows { 0 <= row < given.size and identical(items[at], given[row]) }
}

pub fn use_closures_on_picks(call: Call, rows: Size) {
  use_closures(call, List<u32>(), rows)
  use_closures(call, List<i32>(), rows)
}

fn use_closures<I: IndexWord>(call: Call, take picks: List<I>, rows: Size) {
  var names = List<Text>(), prices = List<Int>()
  refuse_picks_first(call, edit picks, rows, edit names, edit prices)
  place_picked_rows(call, edit picks, rows, edit names, edit prices)
  refuse_second_pick_call(call, edit picks, rows, edit names, edit prices)
}

// The same four calls, on picks.
fn make_pick_call<I: IndexWord>(call: Call, edit picks: [I], rows: Size, arrays: fn(edit Mover)) {
  match call {
    :apply => reorder.apply_picks_all(edit picks, rows, arrays)
    :undo => reorder.undo_picks_all(edit picks, rows, arrays)
    :apply_swaps => Swaps.of_picks(picks, rows).apply_all(arrays)
    :undo_swaps => {
      split = Swaps.of_picks(picks, rows)
      proof reversal_goes_backward(
        positions(split.steps, split.size),
        padded(rows_of(picks, rows), rows),
      )
      split.undo_all(arrays)
    }
  }
}

fn refuse_picks_first<I: IndexWord>(
  call: Call,
  edit picks: [I],
  rows: Size,
  edit names: [Text],
  edit prices: [Int],
) {
  claim succeeds == (are_picks(old picks, rows) and names.size == rows and prices.size == rows)
  claim picks == old picks
  claim if fails { names == old names and prices == old prices }

  make_pick_call(call, edit picks, rows, (edit arrays) => arrays.move_two(edit names, edit prices))
}

fn refuse_second_pick_call<I: IndexWord>(
  call: Call,
  edit picks: [I],
  rows: Size,
  edit names: [Text],
  edit prices: [Int],
) {
  claim fails
  claim if call is :apply | :undo or are_picks(old picks, rows) { fails :second_call }
  claim picks == old picks and names == old names and prices == old prices

  make_pick_call(call, edit picks, rows, (edit arrays) => {
    arrays.move(edit names)
    arrays.move(edit prices)
  })
}

// Every array ends up in the arrangement that `apply_picks` or `undo_picks` gives one.
fn place_picked_rows<I: IndexWord>(
  call: Call,
  edit picks: [I],
  rows: Size,
  edit names: [Text],
  edit prices: [Int],
) {
  spec chosen = rows_of(old picks, rows)

  claim if succeeds and call.direction == :forward {
    is_picked(names, old names, chosen) and is_picked(prices, old prices, chosen)
  }

  claim if succeeds and call.direction == :backward {
    is_picked(old names, names, chosen) and is_picked(old prices, prices, chosen)
  }

  spec (given_names, given_prices) = (names, prices)
  spec var made: [(Int, Int)] = []
  make_pick_call(call, edit picks, rows, (edit arrays) => {
    // Both arrays have had the same swaps so far.
    invariant is_swapped(names, given_names, made) and is_swapped(prices, given_prices, made)

    prove made == arrays.earlier
    spec (names_before, prices_before) = (names, prices)
    arrays.move_two(edit names, edit prices)
    proof swaps_chain(given_names, made, names_before, arrays.swaps(), names)
    proof swaps_chain(given_prices, made, prices_before, arrays.swaps(), prices)
    spec made = made + arrays.swaps()
  })

  proof picked_items_land(names, given_names, made, chosen, rows, call.direction)
  proof picked_items_land(prices, given_prices, made, chosen, rows, call.direction)
}

// Each array that's named in one call gets the batch's swaps once, just as `move` would give it.
pub fn move_three_once(edit arrays: Mover, edit a: [Text], edit b: [Int], edit c: [Int]) {
  spec swaps = (old arrays).swaps()

  claim is_swapped(a, old a, swaps) and is_swapped(b, old b, swaps)
  claim is_swapped(c, old c, swaps)
  claim arrays.swaps() == swaps

  arrays.move_three(edit a, edit b, edit c)
}

pub fn move_four_once(
  edit arrays: Mover,
  edit a: [Text],
  edit b: [Int],
  edit c: [Int],
  edit d: [Int],
) {
  spec swaps = (old arrays).swaps()

  claim is_swapped(a, old a, swaps) and is_swapped(b, old b, swaps)
  claim is_swapped(c, old c, swaps) and is_swapped(d, old d, swaps)
  claim arrays.swaps() == swaps

  arrays.move_four(edit a, edit b, edit c, edit d)
}

// So does each array of a call that's made of parts.
pub fn move_parts_once(edit arrays: Mover, edit a: [Text], edit b: List<Int>, edit c: [Int]) {
  spec swaps = (old arrays).swaps()

  claim is_swapped(a, old a, swaps) and is_swapped(b, old b, swaps)
  claim is_swapped(c, old c, swaps)
  claim arrays.swaps() == swaps

  arrays.move(edit a, (edit rest) => {
    rest.move_table(edit b, move_column, (edit last) => last.move(edit c))
  })
}

pub fn move_each_once(edit arrays: Mover, edit columns: [List<Int>], edit a: [Text]) {
  spec swaps = (old arrays).swaps()

  claim every at, column in columns { is_swapped(column, (old columns)[at], swaps) }
  claim is_swapped(a, old a, swaps)
  claim arrays.swaps() == swaps

  arrays.move_each(edit columns, move_column, (edit rest) => rest.move(edit a))
}

// Using swaps takes no memory from the heap, even to move Texts.
pub fn replay_swaps(split: Swaps<u32>, edit names: [Text]) {
  claim never allocates

  split.apply(edit names)
  split.undo(edit names)
}

// Naming arrays takes no heap memory, however many there are.
pub fn name_many_arrays(
  edit arrays: Mover,
  edit a: [Text],
  edit b: List<Int>,
  edit columns: [List<Int>],
) {
  claim never allocates

  arrays.move(edit a, (edit rest) => {
    rest.move_table(edit b, move_column, (edit last) => last.move_each(edit columns, move_column))
  })
}

fn move_column(edit column: List<Int>, edit arrays: Mover) { arrays.move(edit column) }
