import reorder { IndexWord, WrongSize }
import ./helpers { refusal_of }
import ./plain

fn expect_composed<I: IndexWord + Equal>(first: [Int], second: [Int], convert: fn(Int) -> I) {
  var order = second.map(convert)
  refusal = refusal_of(() => reorder.compose(first.map(convert), edit order))
  expect refusal == (plain.refusal(second) else plain.refusal(first))

  // An order is what it makes of the identity.
  expected = if refusal is none {
    plain.applied(second, plain.applied(first, plain.identity(first.size)))
  } else {
    copy second
  }

  expect order == expected.map(convert)
}

test "every pair of short lists is composed, or refused and left alone" {
  lists = plain.all_lists(each(0..=3))
  for first in lists {
    for second in lists { expect_composed(first, second, i16) }
  }
}

test "bytes are composed with a spare bit or without" (seed: i32, at: u8, index: u8) {
  size = each(128, 129, 256)
  good = plain.shuffled(size, seed)
  var other = plain.shuffled(size, Int(seed) + 1)
  expect_composed(good, other, u8)
  other[Int(at) % size] = index
  expect_composed(good, other, u8)
  expect_composed(other, good, u8)
}

test "a composed order does what its two orders do in turn" (seed: i32, given: List<Text>) {
  var first = plain.shuffled(given.size, seed), second = plain.shuffled(given.size, Int(seed) + 1)
  var in_turn = copy given, at_once = copy given
  reorder.apply(edit first, edit in_turn)
  reorder.apply(edit second, edit in_turn)
  reorder.compose(first, edit second)
  reorder.apply(edit second, edit at_once)
  expect at_once == in_turn
}

test "orders of different sizes aren't composed" {
  var second = [1, 0]
  expect reorder.compose([0, 2, 1], edit second) fails :wrong_size(WrongSize {
    array: 0,
    size: 3,
    expected: 2,
  })

  expect reorder.compose([0], edit second) fails :wrong_size(WrongSize {
    array: 0,
    size: 1,
    expected: 2,
  })

  expect second == [1, 0]
}

test "orders of different sizes are refused for that, ahead of a bad index in either" {
  var second = [5, 1, 0]
  expect reorder.compose([0, 0], edit second) fails :wrong_size(WrongSize {
    array: 0,
    size: 2,
    expected: 3,
  })

  expect second == [5, 1, 0]
}
