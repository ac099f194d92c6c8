// The first check of every list. It has to pass before any bit is borrowed, or a bit of a bad index
// would be taken for a mark.

import ./index_word { IndexWord, row_of }
import ./refusal { Refusal }
import ./top_bit_check { insist_on_right_top_bit }

// Fails unless each index is from 0 to `rows` - 1.
pub fn check_index_range<I: IndexWord>(list: [I], rows: Size) fails Refusal {
  claim succeeds == is_in_range(list, rows)

  // A list's range only shows which bits are spare if its type's top bit is right. Every order and
  // all picks come through here, so this covers every call.
  insist_on_right_top_bit<I>()
  if list.find_where(entry => entry.bits() >= u64(rows)) is some(at) { fail :out_of_range(at) }
}

// This says which kind of marks some picks need.
pub type Signs = none_negative | some_negative

// Fails unless each pick is from -`rows` to `rows` - 1.
pub fn check_pick_range<I: IndexWord>(picks: [I], rows: Size) -> Signs fails Refusal {
  claim succeeds == are_rows(rows_of(picks, rows), rows)
  claim if succeeds { (result is :none_negative) == is_in_range(picks, rows) }

  check_index_range(picks, rows) catch refusal {
    if not I.is_signed { fail refusal }
    for at, pick in picks {
      if not (-rows <= Int.wrap(pick.bits()) < rows) { fail :out_of_range(at) }
    }

    return :some_negative
  }

  :none_negative
}

// The claims above are written in these terms.

pub spec fn is_in_range<I: IndexWord>(list: [I], rows: Int) -> Bool {
  every entry in list { entry.bits() < rows }
}

// The rows that the picks name.
pub spec fn rows_of<I: IndexWord>(picks: [I], rows: Int) -> [Int] {
  picks.map(pick => row_of(pick, rows))
}

pub spec fn are_rows(named: [Int], rows: Int) -> Bool {
  every row in named { 0 <= row < rows }
}
