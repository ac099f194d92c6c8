// Turns a call that takes a closure into a call on one array.

import ./mover { History, Mover }
import ./refusal { Refusal }
import ./swap_lists { is_swapped, swaps_chain }

// Gives `call` a closure that names just these items, and proves that they've had the swaps that it
// returns. This is `inline` so that each caller's proof can see what its `call` does.
pub inline fn move_one<T: Any>(
  edit items: [T],
  call: fn(fn(edit Mover)) -> History fails Refusal,
) -> ignorable History fails Refusal {
  // The closure's invariant can't name the Mover, so the proof keeps its own list of the swaps that
  // have been made, and shows that it's the same as the Mover's.
  spec given = items
  spec var made: [(Int, Int)] = []
  history = make_call(call, (edit arrays) => {
    invariant is_swapped(items, given, made)

    prove made == arrays.earlier
    spec before = items
    arrays.move(edit items)
    proof swaps_chain(given, made, before, arrays.swaps(), items)
    spec made = made + arrays.swaps()
  })

  prove made == history
  history
}

// A closure can only have proof steps if it's passed to a named function, which `call` isn't.
fn make_call(call: fn(fn(edit Mover)) -> History fails Refusal, arrays: fn(edit Mover)) -> History
    fails Refusal {
  call(arrays)
}
