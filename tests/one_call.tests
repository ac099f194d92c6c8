// A closure names all of its arrays in one call, since a second call could name one of them again.

import reorder { Refusal }
import /test/support/calls { Call, pick_calls }
import ./helpers { call_verdict, reordered }
import ./moves { Move, Place }
import ./plain

test "an array that's named again in a later call is refused, with nothing changed" {
  var ids = [0, 1, 2], names = ['a', 'b', 'c']
  refusal = call_verdict(each(Call.all), [1, 2, 0], (edit arrays) => {
    arrays.move(edit ids)
    arrays.move(edit names)
    arrays.move(edit ids)
  })

  expect ids == [0, 1, 2] and names == ['a', 'b', 'c']
  expect refusal == :second_call
}

// Names ids and names in two calls, in the closure itself and then in a part of a larger call.
fn expect_second_call(call: Call, order: [Int], given_ids: [Int], given_names: [Char]) {
  var ids = copy given_ids, names = copy given_names, days = copy given_ids
  expect call_verdict(call, order, (edit arrays) => {
    arrays.move(edit ids)
    arrays.move(edit names)
  }) == :second_call

  expect call_verdict(call, order, (edit arrays) => arrays.move(edit days, (edit rest) => {
    rest.move(edit ids)
    rest.move(edit names)
  })) == :second_call

  expect ids == given_ids and names == given_names and days == given_ids
}

test "a second call is refused even if its arrays differ, or the order is empty" {
  call = each(Call.all)
  expect_second_call(call, [1, 2, 0], [0, 1, 2], ['a', 'b', 'c'])
  expect_second_call(call, [], [], [])
}

test "a second call is reported before a wrong size on either side of it" {
  call = each(Call.all)
  expect_second_call(call, [1, 2, 0], [0, 1, 2], ['a', 'b'])
  expect_second_call(call, [1, 2, 0], [0, 1], ['a', 'b', 'c'])
}

test "a second call is reported before a bad index" {
  call = each(Call.apply, Call.undo, Call.apply_picks, Call.undo_picks)
  expect_second_call(call, [1, 2, each(1, 3)], [0, 1, 2], ['a', 'b', 'c'])
}

test "a second call is reported before a wrong size when only some rows are picked" {
  var names = ['a', 'b', 'c', 'd', 'e', 'f'], ids = plain.identity(5)
  refusal = call_verdict(each(pick_calls()), [4, 1], (edit arrays) => {
    arrays.move(edit names)
    arrays.move(edit ids)
  }, unpicked: 4)

  expect refusal == :second_call and names.is_sorted() and ids.is_sorted()
}

test "the refusal says what to write instead" {
  expect "{Refusal.second_call}".contains("arrays.move(edit a, (edit rest) => rest.move(edit b))")
}

// Makes these moves side by side. They all start from the same array, so most pairs share one.
fn expect_once_or_refused(call: Call, order: [Int], place: Place, side_by_side: [Move]) {
  rows = plain.identity(order.size)
  var columns = List.filled(moves.column_count, rows)
  refusal =
    call_verdict(call, order, (edit arrays) => place.make(side_by_side, edit columns, edit arrays))
  for at, column in columns {
    is_moved = refusal is none and side_by_side.any(move => at < move.arrays)
    expect column == if is_moved { reordered(call, order, rows) } else { rows }
  }

  expect if side_by_side.size <= 1 { refusal is none } else { refusal == :second_call }
}

test "whatever calls a closure makes, each array is reordered once or nothing changes" (
  call: Call,
  place: Place,
  drawn: List<Move>,
  size: u8,
  seed: Int,
) {
  order = plain.shuffled(size, seed)
  for count in 0..=drawn.size { expect_once_or_refused(call, order, place, drawn[..count]) }
}

test "every call is accepted alone, and no two are side by side, in any part" {
  (call, first, size) = (each(Call.all), each(Move.all), each(0, 3))
  order = plain.identity(size).map(at => (at + 1) % size)
  for place in moves.places() {
    expect_once_or_refused(call, order, place, [first])
    for second in Move.all { expect_once_or_refused(call, order, place, [first, second]) }
  }
}
