import reorder { IndexWord, Refusal, WrongSize }
import ./helpers { Ticket, refusal_of }
import ./plain

// Applies the list to three arrays of different types, and expects what the plain version gives.
fn expect_applied_and_undone<I: IndexWord + Equal>(indices: [Int], convert: fn(Int) -> I) {
  given = indices.map(convert)
  rows = plain.identity(indices.size)
  var order = copy given
  var ids = copy rows, names = rows.map(row => "row {row}"), parities = rows.map(row => u8(row % 2))
  refusal = refusal_of(() => reorder.apply_all(edit order, (edit arrays) => {
    arrays.move_three(edit ids, edit names, edit parities)
  }))

  expect refusal == plain.refusal(indices)
  expect order == given
  expect ids == if refusal is none { plain.applied(indices, rows) } else { rows }
  expect names == ids.map(row => "row {row}") and parities == ids.map(row => u8(row % 2))

  // Undoing is refused for the same reason, or puts everything back.
  undo_refusal = refusal_of(() => {
    reorder.undo_all(edit order, (edit arrays) => arrays.move_two(edit ids, edit names))
  })

  expect undo_refusal == refusal
  expect order == given
  expect ids == rows and names == rows.map(row => "row {row}")
}

test "each index says where an item comes from" {
  var order = [2, 0, 1], letters = ['a', 'b', 'c']
  reorder.apply(edit order, edit letters)
  expect letters == ['c', 'a', 'b'] and order == [2, 0, 1]
}

test "to undo, each index says where an item goes" {
  var order = [2, 0, 1], letters = ['a', 'b', 'c']
  reorder.undo(edit order, edit letters)
  expect letters == ['b', 'c', 'a'] and order == [2, 0, 1]
}

test "every short list is applied and undone, or refused with nothing changed" {
  for order in plain.all_lists(each(0..=4)) { expect_applied_and_undone(order, n => n) }
}

test "every type of index works" (seed: Int, size: u8) {
  order = plain.shuffled(size % 129, seed)
  expect_applied_and_undone(order, u8)
  expect_applied_and_undone(order, u16)
  expect_applied_and_undone(order, u32)
  expect_applied_and_undone(order, u64)
  expect_applied_and_undone(order, i8)
  expect_applied_and_undone(order, i16)
  expect_applied_and_undone(order, i32)
  expect_applied_and_undone(order, n => n)
}

test "bytes work with a spare bit or without" (seed: Int, at: u8, index: u8) {
  var order = plain.shuffled(each(128, 129, 130, 256), seed)
  expect_applied_and_undone(order, u8)
  order[Int(at) % order.size] = index
  expect_applied_and_undone(order, u8)
}

test "u16 indices work with a spare bit or without" {
  expect_applied_and_undone(plain.shuffled(each(32_768, 32_769, 65_536), 1), u16)
}

test "a large order of any shape is applied and undone" {
  expect_applied_and_undone(plain.shaped(each(plain.Shape.all), 5000), u32)
}

test "an array of the wrong size is refused before any array changes" {
  size = each(0, 2, 4)
  var order = [2, 0, 1], right = [7, 8, 9], wrong = plain.identity(size), also_wrong = [5]
  expect reorder.apply_all(edit order, (edit arrays) => {
    arrays.move_three(edit right, edit wrong, edit also_wrong)
  }) fails :wrong_size(WrongSize { array: 1, size: _, expected: 3 })

  expect order == [2, 0, 1] and right == [7, 8, 9] and wrong == plain.identity(size)
}

test "several arrays can be named in one call" {
  var order = [1, 2, 0]
  var a = [0, 1, 2]
  var b = ['a', 'b', 'c']
  var c = [0.0, 0.5, 1.0]
  var d = [true, false, false]
  reorder.apply_all(edit order, (edit arrays) => arrays.move_four(edit a, edit b, edit c, edit d))
  expect a == [1, 2, 0]
    and b == ['b', 'c', 'a']
    and c == [0.5, 1.0, 0.0]
    and d == [false, false, true]
  reorder.undo_all(edit order, (edit arrays) => arrays.move_three(edit a, edit b, edit c))
  expect a == [0, 1, 2] and b == ['a', 'b', 'c'] and c == [0.0, 0.5, 1.0]
  reorder.apply_all(edit order, (edit arrays) => arrays.move_two(edit a, edit b))
  expect a == [1, 2, 0] and b == ['b', 'c', 'a']
}

test "arrays that are named in one call are counted from left to right" {
  wrong = each(0..4)
  var order = [1, 0], sizes = [2; 4]
  sizes[wrong] = 3
  var a = plain.identity(sizes[0]), b = plain.identity(sizes[1])
  var c = plain.identity(sizes[2]), d = plain.identity(sizes[3])
  refusal = refusal_of(() => {
    reorder.apply_all(edit order, (edit arrays) => arrays.move_four(edit a, edit b, edit c, edit d))
  })

  expect refusal == :wrong_size(WrongSize { array: wrong, size: 3, expected: 2 })
  expect [a, b, c, d].all(items => items.is_sorted())
}

test "a wrong size is refused even if nothing would move" {
  var order = List<u32>(), items = [1]
  expect reorder.apply(edit order, edit items) fails :wrong_size(WrongSize {
    array: 0,
    size: 1,
    expected: 0,
  })

  expect "{Refusal.wrong_size(WrongSize { array: 0, size: 1, expected: 2 })}"
    == "array 0 has size 1, not 2"
}

test "a part of an array can be reordered, as can a list of arrays" {
  var order = [1, 0], columns: List<List<Int>> = [[1, 2, 3], [4, 5, 6]]
  reorder.apply_all(edit order, (edit arrays) => {
    arrays.move_each(edit columns, (edit column, edit part) => part.move(edit column[1..]))
  })

  expect columns == [[1, 3, 2], [4, 6, 5]]
}

test "items that can't be copied can be reordered" {
  var order = [1, 2, 0], tickets = List.filled_by(3, number => Ticket { number })
  reorder.apply(edit order, edit tickets)
  expect tickets.map(ticket => ticket.number) == [1, 2, 0]
}
