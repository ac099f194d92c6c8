import random
import reorder { IndexWord, Refusal }
import ./helpers { verdict }
import ./plain

fn pick_verdict<I: IndexWord + Equal>(given: [I], rows: Size) -> Refusal? {
  verdict(given, (edit picks) => reorder.check_picks(edit picks, rows))
}

test "a repeated pick is refused, in the front or beyond it" {
  expect pick_verdict([4, 1], 6) is none
  expect pick_verdict([4, 1, 4], 6) == :repeated(2)
  expect pick_verdict([5, 0, 0, 5], 6) == :repeated(2)
  expect pick_verdict([0, 5, 5, 0], 6) == :repeated(2)
  expect pick_verdict([0, 1, 2, 1], 3) == :repeated(3)
}

test "a pick that's out of range is refused, ahead of a repeat" {
  expect pick_verdict([3, 3, 6], 6) == :out_of_range(2)
  expect pick_verdict([-7], 6) == :out_of_range(0)
  expect pick_verdict([0], 0) == :out_of_range(0)
}

test "a pick with its top bit set isn't taken for a marked one" {
  expect pick_verdict([u8(72), 200], 128) == :out_of_range(1)
  expect pick_verdict([u8(72), 200], 201) is none
  expect pick_verdict([i8(72), -56], 128) == :repeated(1)
  expect pick_verdict([i8(72), -56], 1000) is none
  expect pick_verdict([i8(8), -56], 55) == :out_of_range(1)
}

test "every short list of picks gets the plain verdict" {
  (size, rows) = (each(0..=4), each(0..=7))
  for picks in plain.all_pick_lists(size, rows) {
    expect pick_verdict(picks, rows) == plain.picks_refusal(picks, rows)
  }
}

test "any bytes get the plain verdict as picks" (unsigned: List<u8>, signed: List<i8>) {
  rows = each(64, 65, 127, 128, 129, 256, 1000)
  expect pick_verdict(unsigned, rows) == plain.picks_refusal(unsigned.map(Int), rows)
  expect pick_verdict(signed, rows) == plain.picks_refusal(signed.map(Int), rows)
}

test "the earliest of several repeats is found, wherever their rows lie" (seed: Int, size: u8) {
  rows = each(256, 3000)
  var picks = plain.shuffled_picks(Int(size) + 1, rows, seed), rng = random.new(seed)
  for _ in 0..5 {
    expect pick_verdict(picks.map(u16), rows) == plain.picks_refusal(picks, rows)
    expect pick_verdict(picks.map(u16), 40_000) == plain.picks_refusal(picks, rows)
    mixed = plain.with_mixed_signs(picks, rows)
    expect pick_verdict(mixed.map(i16), rows) == plain.picks_refusal(picks, rows)
    picks[rng.below(picks.size)] = picks[rng.below(picks.size)]
  }
}

// This would never end if it took a step, or a bit, for each row.
test "a few picks are checked at once, however many rows there are" {
  rows = 1 << 56
  spread = plain.shuffled(100, 1).map(n => n * (rows / 100))
  expect pick_verdict(spread + [rows - 1], rows) is none
  expect pick_verdict(spread + [spread[7]], rows) == :repeated(100)
  expect pick_verdict([u32.max_value(), 0, 1 << 31], rows) is none
  expect pick_verdict(spread + [-1, 1 - rows], rows) is none
  expect pick_verdict(spread + [spread[7] - rows], rows) == :repeated(100)
  expect pick_verdict(List<u8>(), rows) is none
}
