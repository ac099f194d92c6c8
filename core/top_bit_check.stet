// Stops the build if an index type's `top_bit` isn't its highest bit. Marks in any other bit would
// be lost or taken for part of an index, so calls could accept a bad list, or hang.
//
// It finds the highest bit by giving `from_bits` the top one and the next, as the program is built.
// That's why the two kinds of type under "An index type of your own" in the README don't build.

import type_parts { Refused }
import ./index_word { IndexWord }

// Does nothing when it runs, but a program that calls it only builds if I's top bit is right. The
// build works out `top_bit_check` for a generic index type only where some code names it.
pub inline fn insist_on_right_top_bit<I: IndexWord>() { _ = I.top_bit_check }

// The top bit has to be one bit that the type holds, and the type mustn't hold the next one.
pub fn check_top_bit<I: IndexWord>() fails Refused {
  is_right = I.top_bit.is_power_of_two()
    and holds_bit<I>(I.top_bit.trailing_zeros())
    and not holds_bit<I>(I.top_bit.trailing_zeros() + 1)
  if not is_right {
    fail Refused {
      message: "This index type's top bit is wrong: {I.top_bit} isn't its highest bit.",
    }
  }
}

// A `from_bits` may panic on a bit that doesn't fit, so it's only asked about those that might.
fn holds_bit<I: IndexWord>(place: Int) -> Bool {
  if place >= I.most_bits() { return false }
  bit = u64(1) << place
  (I.from_bits(bit).bits() & bit) != 0
}
