// What the tests share, apart from the plain versions in plain.tests.

import reorder { Mover, Refusal }
import sim
import /test/support/calls { Call }
import ./plain

pub fn refusal_of(call: fn() fails Refusal) -> Refusal? {
  call() catch refusal { return refusal }
  none
}

// Makes a call on a copy of the list, and returns any refusal. Either way, the list has to come
// back as it was given.
pub fn verdict<I: Copy + Equal>(given: [I], call: fn(edit [I]) fails Refusal) -> Refusal? {
  var list = copy given
  refusal = refusal_of(() => call(edit list))
  expect list == given
  refusal
}

// The verdict of one of the calls that take a closure.
pub fn call_verdict(
  call: Call,
  given: [Int],
  arrays: fn(edit Mover),
  unpicked: Size = 0,
) -> Refusal? {
  verdict(given, (edit order) => call.make(edit order, arrays, unpicked))
}

// What the call should make of these items.
pub fn reordered<T: Copy>(call: Call, order: [Int], items: [T]) -> List<T> {
  if call.is_forward { return plain.applied(order, items) }
  plain.applied(plain.inverse(order), items)
}

// The part that `move_each` needs for a list of arrays.
pub fn move_column(edit column: List<Int>, edit arrays: Mover) { arrays.move(edit column) }

// The call has to take just this much from the heap, and end with this refusal, or with none.
pub fn expect_bytes(bytes: Int, refusal: Refusal?, call: fn() fails Refusal) {
  var found: Refusal? = none
  taken = sim.bytes_allocated(() => found = refusal_of(call))
  expect found == refusal and taken == bytes
}

// An item that can't be copied.
pub unique type Ticket { pub number: Int }
