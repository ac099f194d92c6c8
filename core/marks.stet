// A mark is one bit for a position of a list. The checks find a repeat by marks, and the walks
// remember by them where they have yet to go.
//
// Which marks a list gets:
//
//   An order, or picks with no negative number: TopBitMarks
//     :in_place   In each entry's top bit, if `has_spare_bit`.
//     :on_heap    Otherwise.
//
//   Picks with a negative number, which need their top bit: SignedMarks
//     :in_place   In the bit below each entry's sign, if no pick needs that.
//     :on_stack   Otherwise, for up to 32,768 marks.
//     :on_heap    For any more.
//
//   The order that `Swaps.of` is given, which can't be edited: ReadOnly, in links.stet
//     Always on the heap.
//
// Every kind uses the same words. `mark` puts a mark on, `visit` takes one off and returns where
// that position leads, and `clear` takes them all off. Code asks about a mark with `is_marked`, and
// claims ask with `has`. Those two are written apart so that one slip can't change both.

import bitset { BitSet }
import ./index_word { IndexWord }

// Marks that may borrow bits from a list. A value can't hold a list that it edits, so the list is
// passed to each call.
pub trait Marks<I: IndexWord> {
  spec has(self, list: [I], at: Int) -> Bool
  spec is_on_heap(self) -> Bool

  // What's at a position, apart from its mark.
  spec entry(self, list: [I], at: Int) -> I
    require 0 <= at < list.size

  // Gives back any borrowed bits. The marks can be used again.
  clear(edit self, edit list: [I])
    claim @is_on_heap() == (old self).is_on_heap()
    claim every at in 0..list.size {
      not @has(list, at)
        and identical(@entry(list, at), (old self).entry(old list, at))
        and identical(list[at], @entry(list, at))
    }
}

// Whether every row's number leaves the type's top bit free.
pub fn has_spare_bit<I: IndexWord>(rows: Size) -> Bool { u64(rows) <= I.top_bit }

// An empty set on the heap, which won't have to grow.
pub fn room_for(size: Size) -> BitSet { BitSet.of_words(List.filled(size.ceil_div(64), u64(0))) }

// Claims about marks are written in these terms.

pub spec fn Marks.has_all(self, list: [I]) -> Bool {
  every at in 0..list.size { @has(list, at) }
}

pub spec fn Marks.has_none(self, list: [I]) -> Bool {
  every at in 0..list.size { not @has(list, at) }
}

pub spec fn Marks.flags(self, list: [I]) -> [Bool] {
  range_list(0, list.size).map(at => @has(list, at))
}

// Apart from these marks, the list is the one that was given.
pub spec fn Marks.hides(self, list: [I], given: [I]) -> Bool {
  list.size == given.size and every at in 0..list.size { identical(@entry(list, at), given[at]) }
}

// The list with no marks in it.
pub spec fn Marks.entries(self, list: [I]) -> [I] {
  range_list(0, list.size).map(at => @entry(list, at))
}
