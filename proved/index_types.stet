// The other claims speak of `bits`, `row_of` and `top_bit`. These say what those are in each of the
// eight index types.

part of proved

// What `check` calls an index is the entry's own value, and a negative one is in no order's range.
pub proof fn bits_are_values(a: u8, b: u16, c: u32, d: u64, e: i8, f: i16, g: i32, h: Int) {
  claim a.bits() == a and b.bits() == b and c.bits() == c and d.bits() == d
  claim keeps(e, e.bits()) and keeps(f, f.bits()) and keeps(g, g.bits()) and keeps(h, h.bits())
}

spec fn keeps(value: Int, bits: Int) -> Bool {
  if value >= 0 { bits == value } else { bits >= 1 << 63 }
}

// A negative pick counts from the end, and any other is its row's own number, however large it is.
pub proof fn picks_name_rows(
  rows: Size,
  a: u8,
  b: u16,
  c: u32,
  d: u64,
  e: i8,
  f: i16,
  g: i32,
  h: Int,
) {
  claim row_of(a, rows) == a and row_of(b, rows) == b
  claim row_of(c, rows) == c and row_of(d, rows) == d
  claim row_of(e, rows) == own_number(e, rows) and row_of(f, rows) == own_number(f, rows)
  claim row_of(g, rows) == own_number(g, rows) and row_of(h, rows) == own_number(h, rows)
}

spec fn own_number(pick: Int, rows: Int) -> Int {
  if pick < 0 { rows + pick } else { pick }
}

// A list has a spare bit unless its last index needs the type's highest one.
pub proof fn top_bits_are_highest() {
  claim u8.top_bit == 1 << 7 and u16.top_bit == 1 << 15
  claim u32.top_bit == 1 << 31 and u64.top_bit == 1 << 63
  claim i8.top_bit == 1 << 7 and i16.top_bit == 1 << 15
  claim i32.top_bit == 1 << 31 and Int.top_bit == 1 << 63
}
