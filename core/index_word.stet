// The integer types that a list of indices can be made of.

import ./stored { Stored }
import ./top_bit_check { check_top_bit }

// Lets one piece of code work on the bits of any integer type.
pub trait IndexWord: Plain + Stored {
  // The type's highest bit. A list whose indices are all below this has that bit to spare.
  const top_bit: u64

  // Working this out stops the build if `top_bit` is wrong. See top_bit_check.stet.
  internal const top_bit_check: () = check_top_bit<Self>()

  // Whether the type has negative values. As picks, those count from the end.
  const is_signed: Bool = false

  // The value in two's complement, so a negative one is out of range for any order.
  bits(self) -> u64 uses nothing

  // The value that has as many of these low bits as the type holds.
  from_bits(bits: u64) -> Self uses nothing
    claim every value: Self {
      if value.bits() == bits { identical(result, value) }
    }
    // A type that holds a row's number holds every lower one. The swaps for picks need that.
    claim every value: Self {
      if bits < value.bits() < 1 << 56 { result.bits() == bits }
    }
    // A signed type holds just the numbers from -top_bit to top_bit - 1, and every one of those.
    claim every value: Self {
      if Self.is_signed {
        value.bits() < Self.top_bit or value.bits() >= (1 << 64) - Self.top_bit
      }
    }
    claim if Self.is_signed and bits < 2 * Self.top_bit { row_of(result, 2 * Self.top_bit) == bits }

  // These three use the top bit as a mark. Their claims are proved for each type below, and are all
  // that other proofs know about bits.
  internal is_marked(self) -> Bool {
    claim result == (@bits() >= Self.top_bit)

    (@bits() & Self.top_bit) != 0
  }

  internal unmarked(self) -> Self {
    claim if @is_marked() { not result.is_marked() } else { identical(result, self) }

    Self.from_bits(@bits() & (Self.top_bit - 1))
  }

  internal marked(self) -> Self {
    claim result.is_marked() and identical(result.unmarked(), @unmarked())

    Self.from_bits(@bits() | Self.top_bit)
  }

  // These three are for lists that need their sign. The mark is the bit below that, when it
  // differs.
  internal is_flipped(self) -> Bool { ((@bits() ^ (@bits() >> 1)) & (Self.top_bit >> 1)) != 0 }

  internal unflipped(self) -> Self {
    claim if @is_flipped() { not result.is_flipped() } else { identical(result, self) }

    below_sign = Self.top_bit >> 1
    Self.from_bits((@bits() & ~below_sign) | ((@bits() >> 1) & below_sign))
  }

  internal flipped(self) -> Self {
    claim result.is_flipped() and identical(result.unflipped(), @unflipped())

    Self.from_bits(@unflipped().bits() ^ (Self.top_bit >> 1))
  }

  // The value that the same bits have in an unsigned type of this width.
  internal unsigned(self) -> u64 {
    claim result == row_of(self, 2 * Self.top_bit)

    if Self.is_signed { @bits() & (Self.top_bit | (Self.top_bit - 1)) } else { @bits() }
  }

  // The row that this names as a pick.
  internal row(self, rows: Size) -> Int {
    claim result == row_of(self, rows)

    value = if Self.is_signed { Int.wrap(@bits()) } else { Int(@bits()) }
    if value < 0 { rows + value } else { value }
  }
}

// The row that a pick names, which may be out of range.
pub spec fn row_of<I: IndexWord>(pick: I, rows: Int) -> Int {
  if I.is_signed and pick.bits() >= 1 << 63 { rows + pick.bits() - (1 << 64) } else { pick.bits() }
}

pub u8 is IndexWord {
  top_bit = 1 << 7
  fn bits(self) -> u64 { u64(self) }
  fn from_bits(bits: u64) -> u8 { u8.wrap(bits) }
}

pub u16 is IndexWord {
  top_bit = 1 << 15
  fn bits(self) -> u64 { u64(self) }
  fn from_bits(bits: u64) -> u16 { u16.wrap(bits) }
}

pub u32 is IndexWord {
  top_bit = 1 << 31
  fn bits(self) -> u64 { u64(self) }
  fn from_bits(bits: u64) -> u32 { u32.wrap(bits) }
}

pub u64 is IndexWord {
  top_bit = 1 << 63
  fn bits(self) -> u64 { self }
  fn from_bits(bits: u64) -> u64 { bits }
}

pub i8 is IndexWord {
  top_bit = 1 << 7
  is_signed = true
  fn bits(self) -> u64 { u64.wrap(self) }
  fn from_bits(bits: u64) -> i8 { i8.wrap(bits) }
}

pub i16 is IndexWord {
  top_bit = 1 << 15
  is_signed = true
  fn bits(self) -> u64 { u64.wrap(self) }
  fn from_bits(bits: u64) -> i16 { i16.wrap(bits) }
}

pub i32 is IndexWord {
  top_bit = 1 << 31
  is_signed = true
  fn bits(self) -> u64 { u64.wrap(self) }
  fn from_bits(bits: u64) -> i32 { i32.wrap(bits) }
}

pub Int is IndexWord {
  top_bit = 1 << 63
  is_signed = true
  fn bits(self) -> u64 { u64.wrap(self) }
  fn from_bits(bits: u64) -> Int { Int.wrap(bits) }
}
