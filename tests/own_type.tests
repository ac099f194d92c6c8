// An index type of the user's own counts from the end only if its line says that it's signed.

import reorder { IndexWord, Swaps }
import ./plain

data Offset { number: i8 }

Offset is IndexWord {
  top_bit = 1 << 7
  is_signed = true
  fn bits(self) -> u64 { u64.wrap(@number) }
  fn from_bits(bits: u64) -> Offset { Offset { number: i8.wrap(bits) } }
}

data Id { number: u64 }

Id is IndexWord {
  top_bit = 1 << 63
  fn bits(self) -> u64 { @number }
  fn from_bits(bits: u64) -> Id { Id { number: bits } }
}

test "a signed type of my own counts from the end" {
  numbers = plain.signed_picks(200, 1000, each(64, 128), 1)
  var picks = numbers.map(number => Offset { number: i8(number) }), ids = plain.identity(1000)
  reorder.apply_picks(edit picks, 1000, edit ids)
  expect ids == plain.padded(numbers, 1000) and picks.map(pick => Int(pick.number)) == numbers
  Swaps.of_picks(picks, 1000).undo(edit ids)
  expect ids == plain.identity(1000)
}

test "a type of my own that isn't signed never counts from the end" {
  var picks = [Id { number: u64.max_value() }]
  expect reorder.check_picks(edit picks, 6) fails :out_of_range(0)
}

// test/top_bit.sh gives this type other top bits.
data RowId { number: u32 }

RowId is IndexWord {
  top_bit = 1 << 31
  fn bits(self) -> u64 { u64(@number) }
  fn from_bits(bits: u64) -> RowId { RowId { number: u32.wrap(bits) } }
}

test "a type of my own with the right top bit refuses a repeat, and moves items" {
  (zero, one) = (RowId { number: 0 }, RowId { number: 1 })
  var zeros = [zero, zero], order = [one, zero], items = ['a', 'b']
  expect reorder.check(edit zeros) fails :repeated(1)
  expect reorder.apply_picks(edit zeros, 2, edit items) fails :repeated(1)
  reorder.apply(edit order, edit items)
  expect items == ['b', 'a']
}

data Slot { number: u8 }

Slot is IndexWord {
  top_bit = 1 << 7
  fn bits(self) -> u64 { u64(@number) }
  fn from_bits(bits: u64) -> Slot { Slot { number: u8.wrap(bits) } }
}

fn slots(numbers: [Int]) -> List<Slot> { numbers.map(number => Slot { number: u8(number) }) }

test "an order of my own type is applied and inverted without a spare bit" {
  rotated = plain.identity(200)[1..] + [0]
  var order = slots(rotated), ids = plain.identity(200)
  reorder.apply(edit order, edit ids)
  expect ids == rotated and order == slots(rotated)
  reorder.invert(edit order)
  expect order == slots([199] + plain.identity(199))
}

// test/top_bit.sh shows that a type like this doesn't build with a top bit of 1 << 32.
type Place = distinct u32

Place is IndexWord {
  top_bit = 1 << 31
  fn bits(self) -> u64 { u64(u32(self)) }
  fn from_bits(bits: u64) -> Place { Place(u32(bits)) }
}

test "a distinct u32 moves items, though its from_bits would panic on a 33rd bit" {
  var order = [Place(1), Place(0)], items = ['a', 'b']
  reorder.apply(edit order, edit items)
  expect items == ['b', 'a']
}
