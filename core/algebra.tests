// The package only uses the queue on large orders. A short reach brings it into play on small ones.

import /tests/plain

fn expect_plain_inverse(given: [Int], reach: Size) {
  var order = given.map(u8)
  invert(edit order, reach)
  expect order.map(Int) == plain.inverse(given)
}

test "walkers invert every small order" {
  (size, reach) = (each(0..=6), each(0..=2))
  for order in plain.all_orders(size) { expect_plain_inverse(order, reach) }
}

test "walkers that fill the queue invert an order" (seed: Int, size: u8, reach: u8) {
  expect_plain_inverse(plain.shuffled(256 - Int(size % 224), seed), reach % 64)
}
