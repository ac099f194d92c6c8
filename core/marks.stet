// Checks a list of indices by marking the position that each one names.
//
// A mark is the top bit of the list's own entry if no index needs that bit, and otherwise a bit in
// a set that's kept aside. A permutation names every position, so the check leaves them all marked,
// and the walk that follows clears each mark as it visits. That's what restores the list.

import bitset { BitSet }
import ./index_word { IndexWord }
import ./refusal { Refusal }

pub fn has_spare_bit<I: IndexWord>(order: [I]) -> Bool { u64(order.size) <= I.top_bit }

fn is_marked<I: IndexWord>(entry: I) -> Bool { (entry.bits() & I.top_bit) != 0 }
fn marked<I: IndexWord>(entry: I) -> I { I.from_bits(entry.bits() | I.top_bit) }
fn unmarked<I: IndexWord>(entry: I) -> I { I.from_bits(entry.bits() & (I.top_bit - 1)) }

// The index in an entry whose top bit is borrowed.
fn index_in<I: IndexWord>(entry: I) -> Int { Int(entry.bits() & (I.top_bit - 1)) }

// This has to pass before any bit is borrowed, or a bad index's top bit would be taken for a mark.
fn check_range<I: IndexWord>(order: [I]) fails Refusal {
  if order.find_where(entry => entry.bits() >= u64(order.size)) is some(at) {
    fail :out_of_range(at)
  }
}

// Checks the list in its own spare bits. A permutation is left with every entry marked, and any
// other list is left as it was.
pub fn mark_in_place<I: IndexWord>(edit order: [I]) fails Refusal {
  require has_spare_bit(order)

  check_range(order)
  for at in 0..order.size {
    index = index_in(order[at])
    if is_marked(order[index]) {
      unmark_all(edit order)
      fail :repeated(at)
    }

    order[index] = marked(order[index])
  }
}

// Returns the index at a position and clears its mark, or returns none if it was visited before.
pub inline fn visit_in_place<I: IndexWord>(edit order: [I], at: Int) -> Int? {
  entry = order[at]
  if not is_marked(entry) { return none }
  order[at] = unmarked(entry)
  index_in(entry)
}

pub fn unmark_all<I: IndexWord>(edit order: [I]) {
  for edit entry in order { entry = unmarked(entry) }
}

// Checks the list without writing to it, and returns a mark for each of its positions.
pub fn mark_aside<I: IndexWord>(order: [I]) -> BitSet fails Refusal {
  check_range(order)
  var marks = BitSet.of_words(List.filled(order.size.ceil_div(64), u64(0)))
  for at, entry in order {
    if not marks.add(Int(entry.bits())) { fail :repeated(at) }
  }

  marks
}

// Like visit_in_place, for the marks from mark_aside.
pub inline fn visit_aside<I: IndexWord>(order: [I], edit marks: BitSet, at: Int) -> Int? {
  if marks.remove(at) { Int(order[at].bits()) } else { none }
}
