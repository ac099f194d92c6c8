// How a walk reads an order, and keeps track of where it has been.

import bitset { BitSet }
import ./index_word { IndexWord }
import ./orders { mark_aside }
import ./refusal { Refusal }
import ./top_bit_marks { TopBitMarks, visit_aside }

// An order's indices, with a mark on each position that has yet to be visited. A value can't hold a
// list that it edits, so that's passed to each call as `lent`.
pub trait Links<I: IndexWord> {
  spec is_marked(self, lent: [I], at: Int) -> Bool
  spec index(self, lent: [I], at: Int) -> Int?

  // Returns the index at a position and clears its mark, or returns none if it was visited before.
  follow(edit self, edit lent: [I], at: Int) -> Int?
    claim result
      == if (old self).is_marked(old lent, at) { (old self).index(old lent, at) } else { none }
    claim every other: Int {
      @is_marked(lent, other) == (other != at and (old self).is_marked(old lent, other))
        and @index(lent, other) == (old self).index(old lent, other)
    }
}

pub TopBitMarks is Links {
  spec fn is_marked(self, lent: [I], at: Int) -> Bool { 0 <= at < lent.size and @has(lent, at) }

  spec fn index(self, lent: [I], at: Int) -> Int? {
    if 0 <= at < lent.size { Int.wrap(@entry(lent, at).bits()) } else { none }
  }

  inline fn follow(edit self, edit lent: [I], at: Int) -> Int? { @visit(edit lent, at) }
}

// An order that can't be edited, and so has nothing to lend.
pub type ReadOnly<I: IndexWord> { order: [I], aside: BitSet }

pub fn ReadOnly.checked(order: [I]) -> ReadOnly<I> fails Refusal {
  ReadOnly { order, aside: mark_aside(order) }
}

pub ReadOnly<I> is Links<I> {
  spec fn is_marked(self, _lent: [I], at: Int) -> Bool { 0 <= at < @order.size and @aside.has(at) }

  spec fn index(self, _lent: [I], at: Int) -> Int? {
    if 0 <= at < @order.size { Int.wrap(@order[at].bits()) } else { none }
  }

  inline fn follow(edit self, edit _lent: [I], at: Int) -> Int? {
    visit_aside(@order, edit @aside, at)
  }
}
