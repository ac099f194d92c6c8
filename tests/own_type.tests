// An index type of the user's own counts from the end only if its line says that it's signed.

import reorder { IndexWord, Swaps }
import ./plain

data Offset { number: i8 }

Offset is IndexWord {
  top_bit = 1 << 7
  is_signed = true
  fn bits(self) -> u64 { u64.wrap(@number) }
  fn from_bits(bits: u64) -> Offset { Offset { number: i8.wrap(bits) } }
}

data Id { number: u64 }

Id is IndexWord {
  top_bit = 1 << 63
  fn bits(self) -> u64 { @number }
  fn from_bits(bits: u64) -> Id { Id { number: bits } }
}

test "a signed type of my own counts from the end" {
  numbers = plain.signed_picks(200, 1000, each(64, 128), 1)
  var picks = numbers.map(number => Offset { number: i8(number) }), ids = plain.identity(1000)
  reorder.apply_picks(edit picks, 1000, edit ids)
  expect ids == plain.padded(numbers, 1000) and picks.map(pick => Int(pick.number)) == numbers
  Swaps.of_picks(picks, 1000).undo(edit ids)
  expect ids == plain.identity(1000)
}

test "any other type of my own doesn't" {
  var picks = [Id { number: u64.max_value() }]
  expect reorder.check_picks(edit picks, 6) fails :out_of_range(0)
}

// test/top_bit.sh gives this type other top bits.
data RowId { number: u32 }

RowId is IndexWord {
  top_bit = 1 << 31
  fn bits(self) -> u64 { u64(@number) }
  fn from_bits(bits: u64) -> RowId { RowId { number: u32.wrap(bits) } }
}

test "a type of my own with the right top bit refuses a repeat, and moves items" {
  (zero, one) = (RowId { number: 0 }, RowId { number: 1 })
  var zeros = [zero, zero], order = [one, zero], items = ['a', 'b']
  expect reorder.check(edit zeros) fails :repeated(1)
  expect reorder.apply_picks(edit zeros, 2, edit items) fails :repeated(1)
  reorder.apply(edit order, edit items)
  expect items == ['b', 'a']
}
