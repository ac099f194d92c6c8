// While the indices have a spare bit, no call takes memory from the heap, even to move Texts.

import reorder { IndexWord, Mover, Swaps }
import ./helpers { expect_bytes, move_column }
import ./plain

// Each call on this list has to take this many bytes, whether it accepts the list or refuses it.
fn expect_order_bytes<I: IndexWord>(bytes: Int, indices: [Int], convert: fn(Int) -> I) {
  (first, refusal) = (indices.map(convert), plain.refusal(indices))
  var order = copy first, ids = plain.identity(indices.size), names = ids.map(id => "row {id}")
  expect_bytes(bytes, refusal, () => reorder.check(edit order))
  expect_bytes(bytes, refusal, () => reorder.apply(edit order, edit names))
  expect_bytes(bytes, refusal, () => reorder.undo(edit order, edit names))
  expect_bytes(bytes, refusal, () => {
    reorder.apply_all(edit order, (edit arrays) => arrays.move_two(edit ids, edit names))
  })

  expect_bytes(bytes, refusal, () => {
    reorder.undo_all(edit order, (edit arrays) => arrays.move_two(edit ids, edit names))
  })

  expect_bytes(bytes, refusal, () => reorder.invert(edit order))
  expect_bytes(bytes, refusal, () => reorder.compose(first, edit order))
}

test "an order of bytes takes no heap memory, up to the last size with a spare bit" {
  order = plain.shuffled(each(0, 1, 128), 1)
  expect_order_bytes(0, order, u8)
  expect_order_bytes(0, order, i8)
}

test "an order of 16-bit indices takes no heap memory, at the last size with a spare bit" {
  order = plain.shuffled(32_768, 1)
  expect_order_bytes(0, order, u16)
  expect_order_bytes(0, order, i16)
}

test "a large order of any shape takes no heap memory" {
  order = plain.shaped(each(plain.Shape.all), 5000)
  expect_order_bytes(0, order, u32)
  expect_order_bytes(0, order, i32)
  expect_order_bytes(0, order, u64)
  expect_order_bytes(0, order, n => n)
}

test "an order that's too long for 16-bit indices takes no heap memory" {
  expect_order_bytes(0, plain.shuffled(100_000, 1), u32)
}

test "an order of two million shuffled rows takes no heap memory" {
  set_time_limit(120s)
  expect_order_bytes(0, plain.shuffled(2_000_000, 1), u32)
}

type Tables { names: List<Text>, ids: List<Int>, columns: List<List<Int>> }

fn Tables.move(edit self, edit arrays: Mover) {
  arrays.move(edit @names, (edit rest) => {
    rest.move_table(
      edit @ids,
      move_column,
      (edit last) => last.move_each(edit @columns, move_column),
    )
  })
}

test "naming many arrays takes no heap memory" {
  (rows, given) = (plain.identity(300), plain.shuffled(300, 1))
  swaps = Swaps.of(given)
  var order = copy given
  var tables = Tables {
    names: rows.map(row => "row {row}"),
    ids: rows,
    columns: List.filled(40, rows),
  }

  expect_bytes(0, none, () => {
    reorder.apply_all(edit order, (edit arrays) => tables.move(edit arrays))
    reorder.undo_all(edit order, (edit arrays) => tables.move(edit arrays))
    swaps.apply_all((edit arrays) => tables.move(edit arrays))
    swaps.undo_all((edit arrays) => tables.move(edit arrays))
  })
}

test "refusing an order takes no heap memory" {
  var order = plain.shuffled(5000, 1)
  order[4999] = each(-1, 5000, order[0])
  expect_order_bytes(0, order, i32)
}

test "without a spare bit, each call takes one bit for each index" {
  expect_order_bytes(256 / 8, plain.shuffled(256, 1), u8)
}
