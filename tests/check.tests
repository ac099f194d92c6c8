import reorder { IndexWord, Refusal }
import ./helpers { verdict }
import ./plain

fn order_verdict<I: IndexWord + Equal>(given: [I]) -> Refusal? { verdict(given, reorder.check) }

test "a refusal says what's wrong, and where" {
  expect order_verdict([2, 0, 1]) is none
  expect order_verdict([2, 0, 2]) == :repeated(2)
  expect order_verdict([0, 0, 3]) == :out_of_range(2)
  expect "{Refusal.repeated(2)}" == "the index at position 2 repeats an earlier one"
  expect "{Refusal.out_of_range(0)}" == "the index at position 0 is out of range"
}

test "every short list gets the plain verdict" {
  for order in plain.all_lists(each(0..=4)) { expect order_verdict(order) == plain.refusal(order) }
}

test "any list of bytes gets the plain verdict" (unsigned: List<u8>, signed: List<i8>) {
  expect order_verdict(unsigned) == plain.refusal(unsigned.map(Int))
  expect order_verdict(signed) == plain.refusal(signed.map(Int))
}

test "an index with its top bit set isn't taken for a marked one" {
  expect order_verdict([u8(1), 0x80]) == :out_of_range(1)
  expect order_verdict([u16(1), 0x8000]) == :out_of_range(1)
  expect order_verdict([u32(1), 0x8000_0000]) == :out_of_range(1)
  expect order_verdict([u64(1), 0x8000_0000_0000_0000]) == :out_of_range(1)
  expect order_verdict([i8(1), -0x80]) == :out_of_range(1)
  expect order_verdict([i16(1), -0x8000]) == :out_of_range(1)
  expect order_verdict([i32(1), -0x8000_0000]) == :out_of_range(1)
  expect order_verdict([1, Int.min_value()]) == :out_of_range(1)
}

test "one changed index is found, with a spare bit or without" (seed: Int, at: u8, index: u8) {
  var order = plain.shuffled(each(127, 128, 129, 255, 256), seed)
  expect order_verdict(order.map(u8)) is none
  order[Int(at) % order.size] = index
  expect order_verdict(order.map(u8)) == plain.refusal(order)
}

test "a list that's too long for its type is refused" {
  expect order_verdict(plain.identity(257).map(n => u8.wrap(n))) == :repeated(256)
  expect order_verdict(plain.identity(129).map(n => i8.wrap(n))) == :out_of_range(128)
}
