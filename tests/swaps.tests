import reorder { IndexWord, Swaps, WrongSize }
import ./plain

fn expect_split<I: IndexWord>(order: [Int], convert: fn(Int) -> I) {
  swaps = Swaps.of(order.map(convert)) catch refusal {
    expect plain.refusal(order) == refusal
    return
  }

  expect plain.refusal(order) is none
  expect swaps.size == order.size and swaps.steps.size == order.size - plain.cycle_count(order)

  rows = plain.identity(order.size)
  var by_hand = copy rows
  for (a, b) in swaps.steps { by_hand.swap(Int(a.bits()), Int(b.bits())) }
  expect by_hand == plain.applied(order, rows)

  var ids = copy rows, names = rows.map(row => "row {row}")
  for _ in 0..2 {
    expected = plain.applied(order, ids)
    swaps.apply_all((edit arrays) => arrays.move_two(edit ids, edit names))

    expect ids == expected and names == ids.map(row => "row {row}")
  }

  for _ in 0..2 {
    expected = plain.applied(plain.inverse(order), ids)
    swaps.undo_all((edit arrays) => arrays.move_two(edit ids, edit names))

    expect ids == expected and names == ids.map(row => "row {row}")
  }
}

test "every short list is split into the fewest swaps, or refused" {
  for order in plain.all_lists(each(0..=4)) { expect_split(order, n => n) }
}

test "swaps do what their order does, every time" (seed: Int, size: u8) {
  expect_split(plain.shuffled(Int(size) + 1, seed), u8)
  expect_split(plain.shuffled(Int(size) * 3, seed), u32)
}

test "a large order of any shape is split" {
  expect_split(plain.shaped(each(plain.Shape.all), 5000), u16)
}

const rotation: [u8] = [1, 2, 0]

test "a constant order can be split, and used on one array" {
  swaps = Swaps.of(rotation)
  var letters = ['a', 'b', 'c']
  swaps.apply(edit letters)
  expect letters == ['b', 'c', 'a']
  swaps.undo(edit letters)
  expect letters == ['a', 'b', 'c']
}

test "swaps refuse an array of the wrong size before any array changes" {
  swaps = Swaps.of(rotation)
  var right = [7, 8, 9], wrong = [1, 2, 3, 4]
  expect swaps.apply_all((edit arrays) => {
    arrays.move_two(edit right, edit wrong)
  }) fails :wrong_size(WrongSize { array: 1, size: 4, expected: 3 })

  expect swaps.undo(edit wrong) fails :wrong_size(WrongSize { array: 0, size: 4, expected: 3 })
  expect right == [7, 8, 9] and wrong == [1, 2, 3, 4]
}

test "the swaps of picks can be applied twice, and undone twice" {
  swaps = Swaps.of_picks([2, 0, -1], 6)
  var letters = ['a', 'b', 'c', 'd', 'e', 'f']
  swaps.apply(edit letters)
  expect letters == ['c', 'a', 'f', 'd', 'e', 'b']
  swaps.apply(edit letters)
  expect letters == ['f', 'c', 'b', 'd', 'e', 'a']
  swaps.undo(edit letters)
  swaps.undo(edit letters)
  expect letters == ['a', 'b', 'c', 'd', 'e', 'f']
}
