// While the indices have a spare bit, no call takes memory from the heap, even to move Texts.

import reorder { IndexWord, Mover, Swaps }
import sim
import ./calls { move_column }
import ./plain

// The bytes that the calls on an order take in all, whether they accept the list or refuse it.
fn bytes_taken<I: IndexWord>(indices: [Int], convert: fn(Int) -> I) -> Int {
  first = indices.map(convert)
  var order = copy first, ids = plain.identity(indices.size), names = ids.map(id => "row {id}")
  var refusals = 0
  bytes = sim.bytes_allocated(() => {
    reorder.check(edit order) catch _ { refusals += 1 }
    reorder.apply(edit order, edit names) catch _ { refusals += 1 }
    reorder.undo(edit order, edit names) catch _ { refusals += 1 }
    reorder.apply_all(edit order, (edit arrays) => {
      arrays.move_two(edit ids, edit names)
    }) catch _ {
      refusals += 1
    }

    reorder.undo_all(edit order, (edit arrays) => {
      arrays.move_two(edit ids, edit names)
    }) catch _ {
      refusals += 1
    }

    reorder.invert(edit order) catch _ { refusals += 1 }
    reorder.compose(first, edit order) catch _ { refusals += 1 }
  })

  expect refusals == if plain.refusal(indices) is none { 0 } else { 7 }
  bytes
}

test "no call takes heap memory, up to the last size that has a spare bit" {
  bytes = plain.shuffled(each(0, 1, 128), 1)
  expect bytes_taken(bytes, u8) == 0 and bytes_taken(bytes, i8) == 0
}

test "nor with 16-bit indices" {
  order = plain.shuffled(32_768, 1)
  expect bytes_taken(order, u16) == 0 and bytes_taken(order, i16) == 0
}

test "nor on a large order of any shape" {
  order = plain.shaped(each(plain.Shape.all), 5000)
  expect bytes_taken(order, u32) == 0 and bytes_taken(order, i32) == 0
  expect bytes_taken(order, u64) == 0 and bytes_taken(order, n => n) == 0
}

test "nor on an order that's too long for 16-bit indices" {
  expect bytes_taken(plain.shuffled(100_000, 1), u32) == 0
}

test "nor on two million shuffled rows" {
  set_time_limit(120s)
  expect bytes_taken(plain.shuffled(2_000_000, 1), u32) == 0
}

type Tables { names: List<Text>, ids: List<Int>, columns: List<List<Int>> }

fn Tables.move(edit self, edit arrays: Mover) {
  arrays.move(edit @names, (edit rest) => {
    rest.move_table(
      edit @ids,
      move_column,
      (edit last) => last.move_each(edit @columns, move_column),
    )
  })
}

test "nor to name many arrays" {
  (rows, given) = (plain.identity(300), plain.shuffled(300, 1))
  swaps = Swaps.of(given)
  var order = copy given
  var tables = Tables {
    names: rows.map(row => "row {row}"),
    ids: rows,
    columns: List.filled(40, rows),
  }

  bytes = sim.bytes_allocated(() => {
    reorder.apply_all(edit order, (edit arrays) => tables.move(edit arrays))
    reorder.undo_all(edit order, (edit arrays) => tables.move(edit arrays))
    swaps.apply_all((edit arrays) => tables.move(edit arrays))
    swaps.undo_all((edit arrays) => tables.move(edit arrays))
  })

  expect bytes == 0
}

test "nor to refuse a list" {
  var order = plain.shuffled(5000, 1)
  order[4999] = each(-1, 5000, order[0])
  expect bytes_taken(order, i32) == 0
}

test "without a spare bit, each call takes one bit for each index" {
  expect bytes_taken(plain.shuffled(256, 1), u8) == 7 * 256 / 8
}
