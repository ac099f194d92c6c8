// While the count of rows leaves a spare bit, no call on picks takes memory from the heap.

import reorder { IndexWord, Refusal, Swaps }
import ./helpers { expect_bytes }
import ./plain

// Each call on these picks has to take this many bytes, and end with this refusal, or with none.
fn expect_pick_bytes<I: IndexWord + Equal>(
  bytes: Int,
  given: [I],
  rows: Size,
  refusal: Refusal? = none,
) {
  var picks = copy given, ids = plain.identity(rows), names = ids.map(id => "row {id}")
  expect_bytes(bytes, refusal, () => reorder.check_picks(edit picks, rows))
  expect_bytes(bytes, refusal, () => reorder.apply_picks(edit picks, rows, edit names))
  expect_bytes(bytes, refusal, () => reorder.undo_picks(edit picks, rows, edit names))
  expect_bytes(bytes, refusal, () => {
    reorder.apply_picks_all(edit picks, rows, (edit all) => all.move_two(edit ids, edit names))
  })

  expect_bytes(bytes, refusal, () => {
    reorder.undo_picks_all(edit picks, rows, (edit all) => all.move_two(edit ids, edit names))
  })

  expect picks == given and ids == plain.identity(rows)
}

test "picks take no heap memory, up to the last count of rows that has a spare bit" {
  size = each(0, 1, 50, 128)
  (few, many) = (plain.shuffled_picks(size, 128, 1), plain.shuffled_picks(size, 32_768, 1))
  expect_pick_bytes(0, few.map(u8), 128)
  expect_pick_bytes(0, few.map(i8), 128)
  expect_pick_bytes(0, many.map(u16), 32_768)
  expect_pick_bytes(0, many.map(i16), 32_768)
}

test "refusing picks takes no heap memory" {
  var picks = plain.shuffled_picks(each(2, 500, 5000), 5000, 1)
  picks.push(each(-5001, 5000, picks[0]))
  expect_pick_bytes(0, picks.map(i32), 5000, plain.picks_refusal(picks, 5000))
}

test "picks from two million rows take no heap memory, even if the last one repeats" {
  set_time_limit(120s)
  (size, rows) = (each(100, 1_000_000), 2_000_000)
  var picks = plain.shuffled_picks(size, rows, 1).map(u32)
  expect_pick_bytes(0, picks, rows)
  picks[size - 1] = picks[0]
  expect_pick_bytes(0, picks, rows, :repeated(size - 1))
}

test "negative picks take no heap memory, even when they need every bit of their type" {
  size = each(1, 50, 32_768)
  for rows in [64, 65, 128] {
    expect_pick_bytes(0, plain.signed_picks(size, rows, 128, 1).map(i8), rows)
  }

  for rows in [16_384, 16_385, 32_768] {
    expect_pick_bytes(0, plain.signed_picks(size, rows, 32_768, 1).map(i16), rows)
  }
}

test "refusing negative picks takes no heap memory, even with too many for the stack" {
  expect_pick_bytes(0, [i8(-128), 127, -1], 128, :repeated(2))
  expect_pick_bytes(0, List.filled(40_000, i16(-32_768)), 32_768, :repeated(1))
}

test "a million negative picks from two million rows take no heap memory" {
  set_time_limit(120s)
  (size, rows) = (1_000_000, 2_000_000)
  var picks = plain.signed_picks(size, rows, rows, 1).map(i32)
  expect_pick_bytes(0, picks, rows)
  picks[size - 1] = i32(if picks[0] < 0 { picks[0] + rows } else { picks[0] - rows })
  expect_pick_bytes(0, picks, rows, :repeated(size - 1))
}

// The last case is the one that rule 5 in NOTES.md allows on the heap.
test "on 2^31 rows, i32 picks only need the heap if they're many, and need every bit" {
  var picks = List.filled_by(32_769, at => i32(-1 - at))
  expect_bytes(0, none, () => reorder.check_picks(edit picks, 1 << 31))
  picks[0] = i32.min_value()
  expect_bytes(0, none, () => reorder.check_picks(edit picks[..32_768], 1 << 31))
  expect_bytes(32_768 / 8 + 8, none, () => reorder.check_picks(edit picks, 1 << 31))
}

test "without a spare bit, a call takes one bit for each pick, in whole words" {
  expect_pick_bytes(8, [u8(255), 0, 128], 1000)
  expect_pick_bytes(6400 / 8, plain.shuffled_picks(6400, 65_536, 1).map(u16), 65_536)
}

test "without a spare bit, too many picks take only one bit for each row" {
  expect_pick_bytes(256 / 8, List.filled(5000, u8(7)), 256, :repeated(1))
}

test "picks that are out of range are refused before they're copied to be split" {
  picks = [0, each(-7, 6)]
  expect_bytes(0, :out_of_range(1), () => _ = Swaps.of_picks(picks, 6))
}
