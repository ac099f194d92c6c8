// Slips in the closure that names the arrays. By the time that one shows, some arrays have changed,
// so it's a panic and not a refusal.

import reorder { Mover }
import runtime
import sim
import tasks
import /test/support/calls { Call }
import ./helpers { move_column }
import ./moves { Move, Place }
import ./plain

// Rotating this many rows takes two whole batches of swaps, and a part of a third.
const size = 300

fn make_call(call: Call, arrays: fn(edit Mover)) {
  var order = plain.shaped(:rotated, size)
  call.make(edit order, arrays)
}

// The closure's call number `slip` names `then` arrays, and all of its others name `usually`.
fn name_arrays(call: Call, usually: Size, slip: Int, then: Size) {
  var columns = List.filled(3, plain.identity(size)), calls = 0
  make_call(call, (edit arrays) => {
    arrays.move_each(edit columns[..if calls == slip { then } else { usually }], move_column)
    calls += 1
  })
}

fn expect_panic<E: Copy>(message: Str, work: concurrent fn() fails E) {
  sim.allow_panics(1)
  expect tasks.isolated(work) fails tasks.StopReport { .. }
  expect runtime.last_stop() is some(stop) and stop.message == message
}

test "a closure that resizes an array is stopped" {
  call = each(Call.all)
  expect_panic("an array's size changed while it was being reordered", () => {
    var items = plain.identity(size)
    make_call(call, (edit arrays) => {
      arrays.move(edit items)
      items.push(9)
    })
  })
}

test "a closure that leaves an array out of any batch is stopped" {
  (call, slip, then) = (each(Call.all), each(1..=3), each(0, 1))
  expect_panic(
    "the closure named fewer arrays than at first",
    () => name_arrays(call, 2, slip, then),
  )
}

test "a closure that adds an array to any batch is stopped" {
  (call, slip, usually) = (each(Call.all), each(1..=3), each(0, 2))
  expect_panic(
    "the closure named more arrays than at first",
    () => name_arrays(call, usually, slip, 3),
  )
}

const late_second_call = "the closure made a second call that it didn't make at first"

test "a closure that only makes its second call in a later batch is stopped" {
  (call, rows) = (each(Call.all), each(3, size))
  expect_panic(late_second_call, () => {
    var order = plain.shaped(:rotated, rows), ids = plain.identity(rows), is_first = true
    var names = ids.map(id => "row {id}")
    call.make(edit order, (edit arrays) => {
      if is_first {
        arrays.move_two(edit ids, edit names)
      } else {
        arrays.move(edit ids)
        arrays.move(edit ids)
      }

      is_first = false
    })
  })
}

test "a closure that only makes a second call in a part, in a later batch, is stopped" {
  (call, slip) = (each(Call.all), each(1..=3))
  place = each(Place.closure, Place.rest_of(:one), Place.table_part, Place.entry_part)
  expect_panic(late_second_call, () => {
    var columns = List.filled(moves.column_count, plain.identity(size)), calls = 0
    make_call(call, (edit arrays) => {
      side_by_side: List<Move> = if calls == slip { [:one, :one] } else { [:two] }
      place.make(side_by_side, edit columns, edit arrays)
      calls += 1
    })
  })
}

test "a closure may name any number of arrays, if it's the same each time" {
  count = each(0..=3)
  expect name_arrays(each(Call.all), count, 1, count) succeeds
}

test "a wide table keeps its rows through every batch, however its arrays are named" {
  call = each(Call.all)
  rows = plain.identity(size)
  var two = List.filled(2, rows), three = List.filled(3, rows), four = List.filled(4, rows)
  var others = List.filled(31, rows)
  make_call(call, (edit arrays) => {
    arrays.move_two(edit two[0], edit two[1], (edit second) => {
      second.move_three(edit three[0], edit three[1], edit three[2], (edit third) => {
        third.move_four(edit four[0], edit four[1], edit four[2], edit four[3], (edit fourth) => {
          fourth.move_each(edit others, move_column)
        })
      })
    })
  })

  order = plain.shaped(:rotated, size)
  expected = if call.is_forward { order } else { plain.inverse(order) }
  for column in two + three + four + others { expect column == expected }
}
