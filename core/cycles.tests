// The package only uses the queue on large orders. A short reach brings it into play on small ones.

import /tests/plain
import ./orders { mark_order }

fn expect_walked(order: [Int], reach: Size, direction: Direction) {
  var items = plain.identity(order.size), lent = copy order, swap_count = 0
  var marks = mark_order(edit lent), batch = Batch()
  var walk = Walk(marks, lent, proof_only(order), order.size, reach, direction)
  while walk.fill(edit batch, edit marks, edit lent) {
    for (a, b) in batch.swaps() { items.swap(a, b) }
    swap_count += batch.swaps().size
  }

  expect items == if direction == :forward { copy order } else { plain.inverse(order) }

  // Every position was visited, so no mark is left.
  expect lent == order
  expect swap_count == order.size - plain.cycle_count(order)
}

test "walkers share every small order correctly" {
  (size, reach, direction) = (each(0..=6), each(0..=2), each(Direction.all))
  for order in plain.all_orders(size) { expect_walked(order, reach, direction) }
}

test "walkers that fill the queue share an order correctly" (seed: Int, size: u8, reach: u8) {
  expect_walked(plain.shuffled(Int(size) + 32, seed), reach % 64, each(Direction.all))
}

// With a long reach, walkers only join the queue when a batch is full, and 32 batches fill it.
test "walkers that wait for the next batch share an order correctly" {
  (size, reach) = (each(128, 129, 130, 4096, 9000), each(0, 9000))
  expect_walked(plain.shaped(each(plain.Shape.all), size), reach, each(Direction.all))
}
