// Marks that borrow the top bit of each entry, or go on the heap if an index may need that bit.

import bitset { BitSet }
import ./index_word { IndexWord }
import ./ranges { is_in_range }

// Where an order's marks are.
pub type TopBitMarks = in_place | aside(BitSet)

// Returns the index at a position and clears its mark, or returns none if it was visited before.
// It also starts to load the entry that the index leads to.
pub inline fn TopBitMarks.visit<I: IndexWord>(edit self, edit order: [I], at: Int) -> Int? {
  claim (result is not none) == (old self).has(old order, at)
  claim if result is some(index) {
    0 <= at < order.size and index == (old self).entry(old order, at).bits()
  }

  claim (self is :in_place) == (old self is :in_place)
  claim every other in 0..order.size {
    @has(order, other) == (other != at and (old self).has(old order, other))
      and identical(@entry(order, other), (old self).entry(old order, other))
  }

  if edit self is :aside(aside) { return visit_aside(order, edit aside, at) }

  entry = order[at]
  if not entry.is_marked() { return none }
  order[at] = entry.unmarked()
  order.prefetch(index_in(entry))
  index_in(entry)
}

// Gives back the bits that are still borrowed.
pub fn TopBitMarks.clear<I: IndexWord>(take self, edit order: [I]) {
  claim every at in 0..order.size { identical(order[at], @entry(old order, at)) }

  if self is :in_place { unmark_all(edit order) }
}

// Marks for a list that has passed `check_index_range`, with none set yet.
pub fn TopBitMarks.blank<I: IndexWord>(order: [I], rows: Size) -> TopBitMarks {
  proved require is_in_range(order, rows)
  claim result.hides(order, order) and result.has_none(order)

  // The marks only go on the heap if the count of rows needs the top bit.
  claim (result is :in_place) == (rows <= I.top_bit)

  if u64(rows) <= I.top_bit { :in_place } else { :aside(room_for(min(order.size, rows))) }
}

// The index at a position, whether it's marked or not.
pub inline fn TopBitMarks.index_at<I: IndexWord>(self, order: [I], at: Int) -> Int {
  claim 0 <= at < order.size and result == @entry(order, at).bits()

  if self is :in_place { index_in(order[at]) } else { Int(order[at].bits()) }
}

pub inline fn TopBitMarks.is_set<I: IndexWord>(self, order: [I], at: Int) -> Bool {
  if self is :aside(aside) { aside.has(at) } else { order[at].is_marked() }
}

// Marks a position, and returns false if it was marked already.
pub inline fn TopBitMarks.add<I: IndexWord>(edit self, edit order: [I], at: Int) -> Bool {
  claim result == not (old self).has(old order, at)
  claim (self is :in_place) == (old self is :in_place)
  claim every other in 0..order.size {
    @has(order, other) == (other == at or (old self).has(old order, other))
      and identical(@entry(order, other), (old self).entry(old order, other))
  }

  if edit self is :aside(aside) { return aside.add(at) }

  entry = order[at]
  order[at] = entry.marked()
  not entry.is_marked()
}

// Like `clear`, but the marks can be used again.
pub fn TopBitMarks.remove_all<I: IndexWord>(edit self, edit order: [I]) {
  claim (self is :in_place) == (old self is :in_place) and @has_none(order)
  claim every at in 0..order.size {
    identical(@entry(order, at), (old self).entry(old order, at))
  }

  if edit self is :aside(aside) { aside.clear() } else { unmark_all(edit order) }
}

pub fn has_spare_bit<I: IndexWord>(order: [I]) -> Bool { u64(order.size) <= I.top_bit }

// The index in an entry whose top bit is borrowed.
pub fn index_in<I: IndexWord>(entry: I) -> Int { Int(entry.unmarked().bits()) }

pub fn unmark_all<I: IndexWord>(edit order: [I]) {
  claim has_same_indices(old order, order)

  for edit entry in order { entry = entry.unmarked() }
}

// An empty set that won't have to grow.
pub fn room_for(size: Size) -> BitSet { BitSet.of_words(List.filled(size.ceil_div(64), u64(0))) }

// Like TopBitMarks.visit, for the marks from mark_aside.
pub inline fn visit_aside<I: IndexWord>(order: [I], edit marks: BitSet, at: Int) -> Int? {
  if not marks.remove(at) { return none }
  index = Int(order[at].bits())
  order.prefetch(index)
  index
}

// The claims above are written in these terms.

// Whether a position is marked, and so has yet to be visited.
pub spec fn TopBitMarks.has<I: IndexWord>(self, order: [I], at: Int) -> Bool {
  if self is :aside(aside) {
    aside.has(at)
  } else {
    order.get(at) is some(entry) and entry.is_marked()
  }
}

pub spec fn TopBitMarks.has_all<I: IndexWord>(self, order: [I]) -> Bool {
  every at in 0..order.size { @has(order, at) }
}

pub spec fn TopBitMarks.has_none<I: IndexWord>(self, order: [I]) -> Bool {
  every at in 0..order.size { not @has(order, at) }
}

// What's at a position, apart from its mark.
pub spec fn TopBitMarks.entry<I: IndexWord>(self, order: [I], at: Int) -> I {
  require 0 <= at < order.size

  if self is :in_place { order[at].unmarked() } else { order[at] }
}

// Apart from these marks, the order is the list that was given.
pub spec fn TopBitMarks.hides<I: IndexWord>(self, order: [I], given: [I]) -> Bool {
  order.size == given.size and every at in 0..order.size { identical(@entry(order, at), given[at]) }
}

// Clearing the marks would give back the list that was given.
pub spec fn has_same_indices<I: IndexWord>(order: [I], given: [I]) -> Bool {
  order.size == given.size
    and every at in 0..order.size { identical(order[at].unmarked(), given[at]) }
}
