// The calls that take a closure, so that a test or a script can try each of them. It isn't a .tests
// file, since a script couldn't import that.

import reorder { Mover, Swaps }

// Each call is followed by the one that undoes it.
pub table Call     | is_forward: Bool | takes_picks: Bool {
  apply            | true             | false
  undo             | false            | false
  apply_swaps      | true             | false
  undo_swaps       | false            | false
  apply_picks      | true             | true
  undo_picks       | false            | true
  apply_pick_swaps | true             | true
  undo_pick_swaps  | false            | true
}

pub fn pick_calls() -> List<Call> { Call.all.filter(call => call.takes_picks) }

// Picks are from a table that has `unpicked` more rows, so by default they're a whole order.
pub fn Call.make(self, edit order: [Int], arrays: fn(edit Mover), unpicked: Size = 0) {
  rows = order.size + unpicked
  match self {
    :apply => reorder.apply_all(edit order, arrays)
    :undo => reorder.undo_all(edit order, arrays)
    :apply_swaps => Swaps.of(order).apply_all(arrays)
    :undo_swaps => Swaps.of(order).undo_all(arrays)
    :apply_picks => reorder.apply_picks_all(edit order, rows, arrays)
    :undo_picks => reorder.undo_picks_all(edit order, rows, arrays)
    :apply_pick_swaps => Swaps.of_picks(order, rows).apply_all(arrays)
    :undo_pick_swaps => Swaps.of_picks(order, rows).undo_all(arrays)
  }
}
