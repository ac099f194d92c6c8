// Marks that borrow the top bit of each entry, or go on the heap if an index may need that bit.

import bitset { BitSet }
import ./index_word { IndexWord }
import ./marks { Marks, has_spare_bit, room_for }
import ./pick_marks { PickMarks }
import ./ranges { is_in_range }

pub type TopBitMarks = in_place | on_heap(BitSet)

pub TopBitMarks is Marks {
  spec fn has(self, list: [I], at: Int) -> Bool {
    if self is :on_heap(bits) {
      bits.has(at)
    } else {
      list.get(at) is some(entry) and entry.is_marked()
    }
  }

  spec fn is_on_heap(self) -> Bool { self is :on_heap(_) }

  spec fn entry(self, list: [I], at: Int) -> I {
    require 0 <= at < list.size

    if self is :in_place { list[at].unmarked() } else { list[at] }
  }

  fn clear(edit self, edit list: [I]) {
    if edit self is :on_heap(bits) { bits.clear() } else { clear_in_place(edit list) }
  }
}

// Returns the index at a position and takes its mark off, or returns none if it has none. It also
// starts to load the entry that the index leads to.
pub inline fn TopBitMarks.visit<I: IndexWord>(edit self, edit list: [I], at: Int) -> Int? {
  claim (result is not none) == (old self).has(old list, at)
  claim if result is some(index) {
    0 <= at < list.size and index == (old self).entry(old list, at).bits()
  }

  claim (self is :in_place) == (old self is :in_place)
  claim every other in 0..list.size {
    @has(list, other) == (other != at and (old self).has(old list, other))
      and identical(@entry(list, other), (old self).entry(old list, other))
  }

  if edit self is :on_heap(bits) { return visit_on_heap(list, edit bits, at) }

  entry = list[at]
  if not entry.is_marked() { return none }
  list[at] = entry.unmarked()
  list.prefetch(index_in(entry))
  index_in(entry)
}

// The half of `visit` that doesn't write to the list.
pub inline fn visit_on_heap<I: IndexWord>(list: [I], edit bits: BitSet, at: Int) -> Int? {
  if not bits.remove(at) { return none }
  index = Int(list[at].bits())
  list.prefetch(index)
  index
}

pub fn clear_in_place<I: IndexWord>(edit list: [I]) {
  claim has_same_indices(old list, list)

  for edit entry in list { entry = entry.unmarked() }
}

// The index in an entry whose top bit is borrowed.
pub fn index_in<I: IndexWord>(entry: I) -> Int { Int(entry.unmarked().bits()) }

// Clearing the top bits would give back the list that was given.
pub spec fn has_same_indices<I: IndexWord>(list: [I], given: [I]) -> Bool {
  list.size == given.size and every at in 0..list.size { identical(list[at].unmarked(), given[at]) }
}

// Only picks use the rest. An order gets its marks from `mark_order`, in orders.stet.

// Marks for picks that are in range and not negative, with none set yet.
pub fn TopBitMarks.blank<I: IndexWord>(picks: [I], rows: Size) -> TopBitMarks {
  proved require is_in_range(picks, rows)
  claim result.hides(picks, picks) and result.has_none(picks)

  // The marks only go on the heap if the count of rows needs the top bit.
  claim (result is :in_place) == (rows <= I.top_bit)

  if has_spare_bit<I>(rows) { :in_place } else { :on_heap(room_for(min(picks.size, rows))) }
}

pub TopBitMarks is PickMarks {
  inline fn row_at(self, picks: [I], at: Int, _rows: Size) -> Int {
    if self is :in_place { index_in(picks[at]) } else { Int(picks[at].bits()) }
  }

  inline fn is_marked(self, picks: [I], at: Int) -> Bool {
    if self is :on_heap(bits) { bits.has(at) } else { picks[at].is_marked() }
  }

  inline fn mark(edit self, edit picks: [I], at: Int) -> Bool {
    if edit self is :on_heap(bits) { return bits.add(at) }

    entry = picks[at]
    picks[at] = entry.marked()
    not entry.is_marked()
  }

  inline fn visit(edit self, edit picks: [I], at: Int, _rows: Size) -> Int? {
    @visit(edit picks, at)
  }
}
