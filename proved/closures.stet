// Rules about the calls that take a closure, proved with sample closures. A rule that begins with
// `order_call` is followed by its twin for picks.

part of proved

// The four calls that move several arrays, by an order or by picks.
pub table Call | direction: Direction {
  apply        | :forward
  undo         | :backward
  apply_swaps  | :forward
  undo_swaps   | :backward
}

fn make_order_call(call: Call, edit order: [u32], arrays: fn(edit Mover)) {
  match call {
    :apply => reorder.apply_all(edit order, arrays)
    :undo => reorder.undo_all(edit order, arrays)
    :apply_swaps => Swaps.of(order).apply_all(arrays)
    :undo_swaps => {
      split = Swaps.of(order)
      proof reversal_goes_backward(positions(split.steps, split.size), indices(order))
      split.undo_all(arrays)
    }
  }
}

fn make_pick_call<I: IndexWord>(call: Call, edit picks: [I], rows: Size, arrays: fn(edit Mover)) {
  match call {
    :apply => reorder.apply_picks_all(edit picks, rows, arrays)
    :undo => reorder.undo_picks_all(edit picks, rows, arrays)
    :apply_swaps => Swaps.of_picks(picks, rows).apply_all(arrays)
    :undo_swaps => {
      split = Swaps.of_picks(picks, rows)
      proof reversal_goes_backward(
        positions(split.steps, split.size),
        padded(rows_of(picks, rows), rows),
      )
      split.undo_all(arrays)
    }
  }
}

// A bad list or an array of the wrong size is refused with nothing changed, and nothing else is.
pub fn order_call_refuses_first(
  call: Call,
  edit order: [u32],
  edit names: [Text],
  edit prices: [Int],
) {
  claim succeeds == (is_order(old order) and names.size == order.size and prices.size == order.size)
  claim order == old order
  claim if fails { names == old names and prices == old prices }

  make_order_call(call, edit order, (edit arrays) => arrays.move_two(edit names, edit prices))
}

fn pick_call_refuses_first<I: IndexWord>(
  call: Call,
  edit picks: [I],
  rows: Size,
  edit names: [Text],
  edit prices: [Int],
) {
  claim succeeds == (are_picks(old picks, rows) and names.size == rows and prices.size == rows)
  claim picks == old picks
  claim if fails { names == old names and prices == old prices }

  make_pick_call(call, edit picks, rows, (edit arrays) => arrays.move_two(edit names, edit prices))
}

// A second call is refused with nothing changed, whatever the sizes and the indices are. Only
// splitting can refuse sooner, since it's given the list before there's a closure.
pub fn order_call_refuses_second_call(
  call: Call,
  edit order: [u32],
  edit names: [Text],
  edit prices: [Int],
) {
  claim fails
  claim if call is :apply | :undo or is_order(old order) { fails :second_call }
  claim order == old order and names == old names and prices == old prices

  make_order_call(call, edit order, (edit arrays) => {
    arrays.move(edit names)
    arrays.move(edit prices)
  })
}

fn pick_call_refuses_second_call<I: IndexWord>(
  call: Call,
  edit picks: [I],
  rows: Size,
  edit names: [Text],
  edit prices: [Int],
) {
  claim fails
  claim if call is :apply | :undo or are_picks(old picks, rows) { fails :second_call }
  claim picks == old picks and names == old names and prices == old prices

  make_pick_call(call, edit picks, rows, (edit arrays) => {
    arrays.move(edit names)
    arrays.move(edit prices)
  })
}

// Every array ends up in the arrangement that it would get alone.
//
// This and its twin each have the steps of `move_one`, for two arrays. They can't share them as the
// package does, since they make the public calls, which don't return their swaps.
pub fn order_call_places_rows(
  call: Call,
  edit order: [u32],
  edit names: [Text],
  edit prices: [Int],
) {
  claim if succeeds and call.direction == :forward {
    is_gathered(names, old names, order) and is_gathered(prices, old prices, order)
  }

  claim if succeeds and call.direction == :backward {
    is_gathered(old names, names, order) and is_gathered(old prices, prices, order)
  }

  spec (given_names, given_prices) = (names, prices)
  spec var made: [(Int, Int)] = []
  make_order_call(call, edit order, (edit arrays) => {
    invariant is_swapped(names, given_names, made) and is_swapped(prices, given_prices, made)

    prove made == arrays.earlier
    spec (names_before, prices_before) = (names, prices)
    arrays.move_two(edit names, edit prices)
    proof swaps_chain(given_names, made, names_before, arrays.swaps(), names)
    proof swaps_chain(given_prices, made, prices_before, arrays.swaps(), prices)
    spec made = made + arrays.swaps()
  })

  proof items_land(names, given_names, made, order, call.direction)
  proof items_land(prices, given_prices, made, order, call.direction)
}

fn pick_call_places_rows<I: IndexWord>(
  call: Call,
  edit picks: [I],
  rows: Size,
  edit names: [Text],
  edit prices: [Int],
) {
  spec chosen = rows_of(old picks, rows)

  claim if succeeds and call.direction == :forward {
    is_picked(names, old names, chosen) and is_picked(prices, old prices, chosen)
  }

  claim if succeeds and call.direction == :backward {
    is_picked(old names, names, chosen) and is_picked(old prices, prices, chosen)
  }

  spec (given_names, given_prices) = (names, prices)
  spec var made: [(Int, Int)] = []
  make_pick_call(call, edit picks, rows, (edit arrays) => {
    // Both arrays have had the same swaps so far.
    invariant is_swapped(names, given_names, made) and is_swapped(prices, given_prices, made)

    prove made == arrays.earlier
    spec (names_before, prices_before) = (names, prices)
    arrays.move_two(edit names, edit prices)
    proof swaps_chain(given_names, made, names_before, arrays.swaps(), names)
    proof swaps_chain(given_prices, made, prices_before, arrays.swaps(), prices)
    spec made = made + arrays.swaps()
  })

  proof picked_items_land(names, given_names, made, chosen, rows, call.direction)
  proof picked_items_land(prices, given_prices, made, chosen, rows, call.direction)
}

// No row is split up, lost or duplicated. `rows` numbers them, to say where each one came from.
pub fn keep_rows(
  call: Call,
  edit order: [u32],
  edit rows: [Int],
  edit names: [Text],
  edit prices: [Int],
) {
  proved require names.size == rows.size and prices.size == rows.size
  proved require every at, row in rows { row == at }
  claim is_permutation(rows, old rows)
  claim follows(rows, names, old names) and follows(rows, prices, old prices)

  spec given_rows = rows
  spec given_names = names
  spec given_prices = prices
  make_order_call(call, edit order, (edit arrays) => {
    invariant is_permutation(rows, given_rows)
    invariant follows(rows, names, given_names) and follows(rows, prices, given_prices)

    arrays.move_three(edit rows, edit names, edit prices)
  })
}

// Each item is the one that its row had to begin with.
spec fn follows<T: Exact>(rows: [Int], items: [T], given: [T]) -> Bool {
  every at, row in rows { 0 <= row < given.size and identical(items[at], given[row]) }
}

// Each array that's named in one call gets the batch's swaps once, just as `move` would give it.
pub fn move_three_once(edit arrays: Mover, edit a: [Text], edit b: [Int], edit c: [Int]) {
  spec swaps = (old arrays).swaps()

  claim is_swapped(a, old a, swaps) and is_swapped(b, old b, swaps)
  claim is_swapped(c, old c, swaps)
  claim arrays.swaps() == swaps

  arrays.move_three(edit a, edit b, edit c)
}

pub fn move_four_once(
  edit arrays: Mover,
  edit a: [Text],
  edit b: [Int],
  edit c: [Int],
  edit d: [Int],
) {
  spec swaps = (old arrays).swaps()

  claim is_swapped(a, old a, swaps) and is_swapped(b, old b, swaps)
  claim is_swapped(c, old c, swaps) and is_swapped(d, old d, swaps)
  claim arrays.swaps() == swaps

  arrays.move_four(edit a, edit b, edit c, edit d)
}

// So does each array of a call that's made of parts.
pub fn move_parts_once(edit arrays: Mover, edit a: [Text], edit b: List<Int>, edit c: [Int]) {
  spec swaps = (old arrays).swaps()

  claim is_swapped(a, old a, swaps) and is_swapped(b, old b, swaps)
  claim is_swapped(c, old c, swaps)
  claim arrays.swaps() == swaps

  arrays.move(edit a, (edit rest) => {
    rest.move_table(edit b, move_column, (edit last) => last.move(edit c))
  })
}

pub fn move_each_once(edit arrays: Mover, edit columns: [List<Int>], edit a: [Text]) {
  spec swaps = (old arrays).swaps()

  claim every at, column in columns { is_swapped(column, (old columns)[at], swaps) }
  claim is_swapped(a, old a, swaps)
  claim arrays.swaps() == swaps

  arrays.move_each(edit columns, move_column, (edit rest) => rest.move(edit a))
}

fn move_column(edit column: List<Int>, edit arrays: Mover) { arrays.move(edit column) }
