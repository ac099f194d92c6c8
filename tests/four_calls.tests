// The four calls that take a closure, so that a test can try each of them.

import reorder { Mover, Refusal, Swaps }
import ./plain

pub type Call = apply | undo | apply_swaps | undo_swaps

pub fn Call.make(self, edit order: [Int], arrays: fn(edit Mover)) {
  match self {
    :apply => reorder.apply_all(edit order, arrays)
    :undo => reorder.undo_all(edit order, arrays)
    :apply_swaps => Swaps.of(order).apply_all(arrays)
    :undo_swaps => Swaps.of(order).undo_all(arrays)
  }
}

// Makes the call and returns any refusal. Either way, the order has to come back as it was given.
pub fn Call.refusal(self, given: [Int], arrays: fn(edit Mover)) -> Refusal? {
  var order = copy given, refusal: Refusal? = none
  @make(edit order, arrays) catch found { refusal = found }
  expect order == given
  refusal
}

// What the call should make of these items.
pub fn Call.reordered<T: Copy>(self, order: [Int], items: [T]) -> List<T> {
  if self is :apply | :apply_swaps { return plain.applied(order, items) }
  plain.applied(plain.inverse(order), items)
}

// The part that `move_each` needs for a list of arrays.
pub fn move_column(edit column: List<Int>, edit arrays: Mover) { arrays.move(edit column) }
