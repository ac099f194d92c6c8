// While the count of rows leaves a spare bit, no call on picks takes memory from the heap.

import reorder { IndexWord, Refusal }
import sim
import ./plain

// The bytes that a call takes, which has to end with this refusal, or with none.
fn bytes_of(expected: Refusal?, call: fn() fails Refusal) -> Int {
  var found: Refusal? = none
  bytes = sim.bytes_allocated(() => call() catch refusal { found = refusal })
  expect found == expected
  bytes
}

// The most bytes that any one of the calls takes.
fn most_bytes<I: IndexWord + Equal>(given: [I], rows: Size, refusal: Refusal? = none) -> Int {
  var picks = copy given, ids = plain.identity(rows), names = ids.map(id => "row {id}")
  bytes = [
    bytes_of(refusal, () => reorder.check_picks(edit picks, rows)),
    bytes_of(refusal, () => reorder.apply_picks(edit picks, rows, edit names)),
    bytes_of(refusal, () => reorder.undo_picks(edit picks, rows, edit names)),
    bytes_of(refusal, () => {
      reorder.apply_picks_all(edit picks, rows, (edit all) => all.move_two(edit ids, edit names))
    }),
    bytes_of(refusal, () => {
      reorder.undo_picks_all(edit picks, rows, (edit all) => all.move_two(edit ids, edit names))
    }),
  ]

  expect picks == given and ids == plain.identity(rows)
  bytes.max() else panic("there are five calls")
}

test "picks take no heap memory, up to the last count of rows that has a spare bit" {
  size = each(0, 1, 50, 128)
  (few, many) = (plain.shuffled_picks(size, 128, 1), plain.shuffled_picks(size, 32_768, 1))
  expect most_bytes(few.map(u8), 128) == 0 and most_bytes(few.map(i8), 128) == 0
  expect most_bytes(many.map(u16), 32_768) == 0 and most_bytes(many.map(i16), 32_768) == 0
}

test "nor to refuse picks" {
  var picks = plain.shuffled_picks(each(2, 500, 5000), 5000, 1)
  picks.push(each(-5001, 5000, picks[0]))
  expect most_bytes(picks.map(i32), 5000, plain.picks_refusal(picks, 5000)) == 0
}

test "nor for few or many picks from two million rows, even if the last one repeats" {
  set_time_limit(120s)
  (size, rows) = (each(100, 1_000_000), 2_000_000)
  var picks = plain.shuffled_picks(size, rows, 1).map(u32)
  expect most_bytes(picks, rows) == 0
  picks[size - 1] = picks[0]
  expect most_bytes(picks, rows, :repeated(size - 1)) == 0
}

test "negative picks take none either, even when they need every bit of their type" {
  size = each(1, 50, 32_768)
  for rows in [64, 65, 128] {
    expect most_bytes(plain.signed_picks(size, rows, 128, 1).map(i8), rows) == 0
  }

  for rows in [16_384, 16_385, 32_768] {
    expect most_bytes(plain.signed_picks(size, rows, 32_768, 1).map(i16), rows) == 0
  }
}

test "nor to refuse them, even if there are more than the stack has marks for" {
  expect most_bytes([i8(-128), 127, -1], 128, :repeated(2)) == 0
  expect most_bytes(List.filled(40_000, i16(-32_768)), 32_768, :repeated(1)) == 0
}

test "nor for many from two million rows" {
  set_time_limit(120s)
  (size, rows) = (1_000_000, 2_000_000)
  var picks = plain.signed_picks(size, rows, rows, 1).map(i32)
  expect most_bytes(picks, rows) == 0
  picks[size - 1] = i32(if picks[0] < 0 { picks[0] + rows } else { picks[0] - rows })
  expect most_bytes(picks, rows, :repeated(size - 1)) == 0
}

// The last case is the one that rule 5 in NOTES.md allows on the heap.
test "on 2^31 rows, i32 picks only need the heap if they're many, and need every bit" {
  var picks = List.filled_by(32_769, at => i32(-1 - at))
  expect bytes_of(none, () => reorder.check_picks(edit picks, 1 << 31)) == 0
  picks[0] = i32.min_value()
  expect bytes_of(none, () => reorder.check_picks(edit picks[..32_768], 1 << 31)) == 0
  expect bytes_of(none, () => reorder.check_picks(edit picks, 1 << 31)) == 32_768 / 8 + 8
}

test "without a spare bit, a call takes one bit for each pick, in whole words" {
  expect most_bytes([u8(255), 0, 128], 1000) == 8
  expect most_bytes(plain.shuffled_picks(6400, 65_536, 1).map(u16), 65_536) == 6400 / 8
}

test "and no more than one for each row, if there are too many picks" {
  expect most_bytes(List.filled(5000, u8(7)), 256, :repeated(1)) == 256 / 8
}
