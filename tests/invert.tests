import reorder { IndexWord }
import ./helpers { refusal_of }
import ./plain

fn expect_inverted<I: IndexWord + Equal>(indices: [Int], convert: fn(Int) -> I) {
  var order = indices.map(convert)
  refusal = refusal_of(() => reorder.invert(edit order))
  expect refusal == plain.refusal(indices)
  expected = if refusal is none { plain.inverse(indices) } else { copy indices }
  expect order == expected.map(convert)
}

test "every short list is inverted, or refused and left alone" {
  for order in plain.all_lists(each(0..=4)) { expect_inverted(order, i32) }
}

test "bytes are inverted with a spare bit or without" (seed: Int, at: u8, index: u8) {
  var order = plain.shuffled(each(128, 129, 256), seed)
  expect_inverted(order, u8)
  order[Int(at) % order.size] = index
  expect_inverted(order, u8)
}

test "a large order of any shape is inverted" {
  expect_inverted(plain.shaped(each(plain.Shape.all), each(5000, 40_000)), u16)
}

test "applying the inverse puts every item back" (seed: Int, given: List<Text>) {
  var order = plain.shuffled(given.size, seed), items = copy given
  reorder.apply(edit order, edit items)
  reorder.invert(edit order)
  reorder.apply(edit order, edit items)
  expect items == given
}

test "an order that's part of a longer list is applied and inverted, and the rest is left alone" {
  var list = [9, 2, 0, 1, -9], letters = ['a', 'b', 'c']
  reorder.apply(edit list[1..4], edit letters)
  expect letters == ['c', 'a', 'b'] and list == [9, 2, 0, 1, -9]
  reorder.invert(edit list[1..4])
  expect list == [9, 1, 2, 0, -9]
}
