fn read_back<I: IndexWord>(front: Int, row: Int, rows: Size) -> (Int, Int) {
  Swaps<I> { size: rows, steps: [] }.positions_of(step_for(front, row, rows))
}

test "a step has its positions' own numbers wherever they fit" {
  expect step_for<i8>(127, 127, each(128, 200, 1000)) == (127, 127)
  expect step_for<u8>(255, 255, 1000) == (255, 255)
  expect step_for<Int>(0, 999, 1000) == (0, 999)
}

test "a step holds any position in the front, and any row that a pick can name" {
  rows = each(129, 200, 256, 1000, 1 << 56)
  for front in 0..min(rows, 256) {
    for pick in -128..128 {
      row = if pick < 0 { rows + pick } else { pick }
      expect read_back<i8>(front, row, rows) == (front, row)
    }
  }
}

test "a step of 16 bits or more holds the last position of the front, and a far row" {
  rows = 1 << 56
  expect read_back<i16>(65_535, rows - 32_768, rows) == (65_535, rows - 32_768)
  expect read_back<i32>((1 << 32) - 1, rows - (1 << 31), rows) == ((1 << 32) - 1, rows - (1 << 31))
  expect read_back<Int>(rows - 1, rows - 1, rows) == (rows - 1, rows - 1)
}
