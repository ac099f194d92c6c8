import random

// Sets and clears marks at random, and expects a plain list of flags to agree at every step.
fn expect_plain_marks<I: IndexWord + Equal>(given: [I], rows: Size) {
  var picks = copy given, marks = SignedMarks.blank(given, rows)
  var flags = List.filled(given.size, false), rng = random.new(1)
  for _ in 0..2 {
    for _ in 0..4 * given.size {
      at = rng.below(given.size)
      value = Int.wrap(given[at].bits())
      row = if value < 0 { rows + value } else { value }
      expect marks.is_marked(picks, at) == flags[at] and marks.row_at(picks, at, rows) == row

      adds = rng.below(2) == 0
      if adds {
        expect marks.mark(edit picks, at) != flags[at]
      } else {
        expect marks.visit(edit picks, at, rows) == if flags[at] { row } else { none }
      }

      flags[at] = adds
    }

    marks.clear(edit picks)
    flags = List.filled(given.size, false)
    expect picks == given
  }
}

// The numbers from -limit to limit - 1.
fn around_zero(limit: Size) -> List<Int> { List.filled_by(2 * limit, at => at - limit) }

test "picks that leave the bit below their sign spare hold their own marks" {
  expect SignedMarks.blank(around_zero(64).map(i8), 1000) is :in_place
  expect_plain_marks(around_zero(64).map(i8), 1000)
  expect_plain_marks([i16(-16_384), 16_383, -1, 0], 1 << 56)
  expect_plain_marks([i32(-(1 << 30)), (1 << 30) - 1, -1, 0], 1 << 56)
  expect_plain_marks([-(1 << 56), (1 << 56) - 1, -1, 0], 1 << 56)
}

test "picks that need the bit below their sign have their marks on the stack" {
  expect SignedMarks.blank([i8(-1), each(-128, -65, 64, 127)], 1000) is :on_stack(_)
  expect_plain_marks(around_zero(128).map(i8), 1000)
}

test "large picks have their marks on the heap, if the stack has no room for them" {
  picks = around_zero(32_768).map(i16)
  expect SignedMarks.blank(picks[..32_768], 100_000) is :on_stack(_)
  expect SignedMarks.blank(picks[..32_769], 100_000) is :on_heap(_)
  expect_plain_marks(picks[..each(32_768, 32_769)], 100_000)
}
