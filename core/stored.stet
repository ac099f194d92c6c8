// How many bits a type is stored in, as far as its declaration shows.
//
// This is only here for top_bit_check.stet, so that it needn't give `from_bits` a bit that the type
// has no room for. Without it, no index type would build whose `from_bits` panics on such a bit, as
// `u32(bits)` does. With it, one builds if it's a distinct type, or a record with public fields,
// that its number fills.

// Every type meets this, with no line of its own.
pub trait Stored reads {
  // The type has no more bits than this. It's 64 for any that doesn't show fewer.
  most_bits() -> Int uses nothing
}

pub u8 is Stored {
  fn most_bits() -> Int { 8 }
}

pub i8 is Stored {
  fn most_bits() -> Int { 8 }
}

pub u16 is Stored {
  fn most_bits() -> Int { 16 }
}

pub i16 is Stored {
  fn most_bits() -> Int { 16 }
}

pub u32 is Stored {
  fn most_bits() -> Int { 32 }
}

pub i32 is Stored {
  fn most_bits() -> Int { 32 }
}

every record of Stored is Stored {
  fn most_bits() -> Int {
    var total = 0
    for _<Field> in Self { total += Field.most_bits() }
    min(total, 64)
  }
}

every wrapper of Stored is Stored {
  fn most_bits() -> Int {
    var inner = 0
    for _<Inner> in Self { inner = Inner.most_bits() }
    inner
  }
}

every other type is Stored {
  fn most_bits() -> Int { 64 }
}
