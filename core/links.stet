// How a walk reads an order, and keeps track of where it has been.

import bitset { BitSet }
import ./index_word { IndexWord }
import ./marks { Marks }
import ./orders { mark_on_heap }
import ./refusal { Refusal }
import ./top_bit_marks { TopBitMarks, visit_on_heap }

// An order's indices, with a mark on each position that has yet to be visited. `lent` is the list
// that the marks may borrow bits from, as for `Marks`.
pub trait Links<I: IndexWord> {
  spec has(self, lent: [I], at: Int) -> Bool
  spec index(self, lent: [I], at: Int) -> Int?

  // Returns the index at a position and takes its mark off, or returns none if it has none.
  visit(edit self, edit lent: [I], at: Int) -> Int?
    claim result == if (old self).has(old lent, at) { (old self).index(old lent, at) } else { none }
    claim every other: Int {
      @has(lent, other) == (other != at and (old self).has(old lent, other))
        and @index(lent, other) == (old self).index(old lent, other)
    }
}

pub TopBitMarks is Links {
  spec fn has(self, lent: [I], at: Int) -> Bool {
    0 <= at < lent.size and Marks.has(self, lent, at)
  }

  spec fn index(self, lent: [I], at: Int) -> Int? {
    if 0 <= at < lent.size { Int.wrap(@entry(lent, at).bits()) } else { none }
  }

  inline fn visit(edit self, edit lent: [I], at: Int) -> Int? { @visit(edit lent, at) }
}

// An order that can't be edited, and so has nothing to lend.
pub type ReadOnly<I: IndexWord> { order: [I], on_heap: BitSet }

pub fn ReadOnly.checked(order: [I]) -> ReadOnly<I> fails Refusal {
  ReadOnly { order, on_heap: mark_on_heap(order) }
}

pub ReadOnly<I> is Links<I> {
  spec fn has(self, _lent: [I], at: Int) -> Bool { 0 <= at < @order.size and @on_heap.has(at) }

  spec fn index(self, _lent: [I], at: Int) -> Int? {
    if 0 <= at < @order.size { Int.wrap(@order[at].bits()) } else { none }
  }

  inline fn visit(edit self, edit _lent: [I], at: Int) -> Int? {
    visit_on_heap(@order, edit @on_heap, at)
  }
}
