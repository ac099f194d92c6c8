// The package only uses the queue on large orders. A short reach brings it into play on small ones.

import /tests/plain

fn expect_plain_result(order: [Int], reach: Size, direction: Direction) {
  rows = plain.identity(order.size)
  var items = copy rows, visited = Set<Int>(), swap_count = 0
  walk(
    order.size,
    reach,
    direction,
    proof_only(order),
    at => if visited.add(at) { order[at] } else { none },
    (a, b) => {
      items.swap(a, b)
      swap_count += 1
    },
  )

  expect items == if direction == :forward { copy order } else { plain.inverse(order) }
  expect visited.size == order.size
  expect swap_count == order.size - plain.cycle_count(order)
}

test "walkers share every small order correctly" {
  (size, reach, direction) = (each(0..=6), each(0..=2), each(Direction.all))
  for order in plain.all_orders(size) { expect_plain_result(order, reach, direction) }
}

test "walkers that fill the queue share an order correctly" (seed: Int, size: u8, reach: u8) {
  expect_plain_result(plain.shuffled(Int(size) + 32, seed), reach % 64, each(Direction.all))
}
