// This file is only here for its proofs. Generic code is proved for the types that it's called
// with, so these functions call it with each one.

import ./reorder { IndexWord }

// What `check` calls an index is the entry's own value, and a negative one is never in range.
pub proof fn bits_are_values(a: u8, b: u16, c: u32, d: u64, e: i8, f: i16, g: i32, h: Int) {
  claim a.bits() == a and b.bits() == b and c.bits() == c and d.bits() == d
  claim keeps(e, e.bits()) and keeps(f, f.bits()) and keeps(g, g.bits()) and keeps(h, h.bits())
}

spec fn keeps(value: Int, bits: Int) -> Bool {
  if value >= 0 { bits == value } else { bits >= 1 << 63 }
}

pub fn use_every_index_type() {
  use_every_call(List<u8>())
  use_every_call(List<u16>())
  use_every_call(List<u32>())
  use_every_call(List<u64>())
  use_every_call(List<i8>())
  use_every_call(List<i16>())
  use_every_call(List<i32>())
  use_every_call(List<Int>())
}

fn use_every_call<I: IndexWord>(take order: List<I>) { reorder.check(edit order) }
