// Checks a list of indices by marking the position that each one names.
//
// A mark is the top bit of the list's own entry if no index needs that bit, and otherwise a bit in
// a set that's kept aside. A permutation names every position, so the check leaves them all marked,
// and the walk that follows clears each mark as it visits. That's what restores the list.

import bitset { BitSet }
import ./index_word { IndexWord }
import ./refusal { Refusal }

const group_size = 8

// Where an order's marks are.
pub type Marks = in_place | aside(BitSet)

// Checks a list. A permutation is left with every position marked, so the caller has to visit them
// all, or else call `clear`. Any other list is left as it was.
pub fn Marks.checked<I: IndexWord>(edit order: [I]) -> Marks fails Refusal {
  if not has_spare_bit(order) { return :aside(mark_aside(order)) }
  mark_in_place(edit order)
  :in_place
}

// Returns the index at a position and clears its mark, or returns none if it was visited before.
// It also starts to load the entry that the index leads to.
pub inline fn Marks.visit<I: IndexWord>(edit self, edit order: [I], at: Int) -> Int? {
  if edit self is :aside(aside) { return visit_aside(order, edit aside, at) }

  entry = order[at]
  if not is_marked(entry) { return none }
  order[at] = unmarked(entry)
  order.prefetch(index_in(entry))
  index_in(entry)
}

// Checks a second list of the same size by clearing the mark that each of its indices names, so it
// needs no marks of its own. Whether it passes or not, this gives back the borrowed bits.
pub fn Marks.check_other<I: IndexWord>(take self, edit order: [I], other: [I]) fails Refusal {
  require other.size == order.size

  check_range(other) catch refusal {
    @clear(edit order)
    fail refusal
  }

  for at, entry in other {
    if @visit(edit order, Int(entry.bits())) is none {
      @clear(edit order)
      fail :repeated(at)
    }
  }
}

// Gives back the bits that are still borrowed.
pub fn Marks.clear<I: IndexWord>(take self, edit order: [I]) {
  if self is :in_place { unmark_all(edit order) }
}

fn has_spare_bit<I: IndexWord>(order: [I]) -> Bool { u64(order.size) <= I.top_bit }

fn is_marked<I: IndexWord>(entry: I) -> Bool { (entry.bits() & I.top_bit) != 0 }
fn marked<I: IndexWord>(entry: I) -> I { I.from_bits(entry.bits() | I.top_bit) }
fn unmarked<I: IndexWord>(entry: I) -> I { I.from_bits(entry.bits() & (I.top_bit - 1)) }

// The index in an entry whose top bit is borrowed.
fn index_in<I: IndexWord>(entry: I) -> Int { Int(entry.bits() & (I.top_bit - 1)) }

// This has to pass before any bit is borrowed, or a bad index's top bit would be taken for a mark.
fn check_range<I: IndexWord>(order: [I]) fails Refusal {
  if order.find_where(entry => entry.bits() >= u64(order.size)) is some(at) {
    fail :out_of_range(at)
  }
}

fn mark_in_place<I: IndexWord>(edit order: [I]) fails Refusal {
  require has_spare_bit(order)

  check_range(order)
  grouped = order.size - order.size % group_size
  for at in 0..grouped by group_size {
    // Reading a whole group first saves each read from waiting to see where the last write went.
    var group = [0; group_size]
    for k in 0..group_size { group[k] = index_in(order[at + k]) }
    for k in 0..group_size { mark(edit order, group[k], at + k) }
  }

  for at in grouped..order.size { mark(edit order, index_in(order[at]), at) }
}

// Marks the position that the index at `at` names. If that's a repeat, it restores the list.
inline fn mark<I: IndexWord>(edit order: [I], index: Int, at: Int) fails Refusal {
  entry = order[index]
  if is_marked(entry) {
    unmark_all(edit order)
    fail :repeated(at)
  }

  order[index] = marked(entry)
}

fn unmark_all<I: IndexWord>(edit order: [I]) {
  for edit entry in order { entry = unmarked(entry) }
}

// Checks the list without writing to it, and returns a mark for each of its positions.
pub fn mark_aside<I: IndexWord>(order: [I]) -> BitSet fails Refusal {
  check_range(order)
  var marks = BitSet.of_words(List.filled(order.size.ceil_div(64), u64(0)))
  for at, entry in order {
    if not marks.add(Int(entry.bits())) { fail :repeated(at) }
  }

  marks
}

// Like Marks.visit, for the marks from mark_aside.
pub inline fn visit_aside<I: IndexWord>(order: [I], edit marks: BitSet, at: Int) -> Int? {
  if not marks.remove(at) { return none }
  index = Int(order[at].bits())
  order.prefetch(index)
  index
}
