// A set of positions that takes no memory from the heap.

// This is a bit for each row of the largest table that leaves 16-bit indices a spare bit. It's 4
// KB.
pub const capacity = 1 << 15

pub type StackBits { words: [u64; capacity / 64] }

pub inline fn StackBits.new() -> StackBits {
  claim every at: Int { not result.has(at) }

  StackBits { words: [0; capacity / 64] }
}

pub inline fn StackBits.has(self, at: Int) -> Bool {
  0 <= at < capacity and ((@words[at / 64] >> (at % 64)) & 1) != 0
}

pub inline fn StackBits.set(edit self, at: Int, is_included: Bool) {
  require 0 <= at < capacity
  claim every other: Int {
    @has(other) == if other == at { is_included } else { (old self).has(other) }
  }

  bit = u64(1) << (at % 64)
  edit word = @words[at / 64]
  word = if is_included { word | bit } else { word & ~bit }
}

// Removes the positions below `end`, and may remove a few more.
pub fn StackBits.clear_below(edit self, end: Size) {
  claim every at in 0..end { not @has(at) }

  for number in 0..min(end, capacity).ceil_div(64) { @words[number] = 0 }
}
