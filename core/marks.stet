// Checks a list of indices by marking the position that each one names.
//
// A mark is the top bit of the list's own entry if no index needs that bit, and otherwise a bit in
// a set that's kept aside. A permutation names every position, so the check leaves them all marked,
// and the walk that follows clears each mark as it visits. That's what restores the list.

import bitset { BitSet }
import ./index_word { IndexWord }
import ./ranges { check_index_range, is_in_range }
import ./refusal { Refusal }

// How many indices the check reads at a time.
const group_size = 8

// Where an order's marks are.
pub type Marks = in_place | aside(BitSet)

// Checks a list. A permutation is left with every position marked, so the caller has to visit them
// all, or else call `clear`. Any other list is left as it was.
pub fn Marks.checked<I: IndexWord>(edit order: [I]) -> Marks fails Refusal {
  claim succeeds == is_order(old order)
  claim if fails { identical(order, old order) }
  claim if succeeds { result.hides(order, old order) and result.has_all(order) }

  // The marks only go on the heap if an index needs the top bit.
  claim if succeeds { (result is :in_place) == (order.size <= I.top_bit) }

  if not has_spare_bit(order) { return :aside(mark_aside(order)) }
  mark_in_place(edit order)
  :in_place
}

// Returns the index at a position and clears its mark, or returns none if it was visited before.
// It also starts to load the entry that the index leads to.
pub inline fn Marks.visit<I: IndexWord>(edit self, edit order: [I], at: Int) -> Int? {
  claim (result is not none) == (old self).has(old order, at)
  claim if result is some(index) {
    0 <= at < order.size and index == (old self).entry(old order, at).bits()
  }

  claim (self is :in_place) == (old self is :in_place)
  claim every other in 0..order.size {
    @has(order, other) == (other != at and (old self).has(old order, other))
      and identical(@entry(order, other), (old self).entry(old order, other))
  }

  if edit self is :aside(aside) { return visit_aside(order, edit aside, at) }

  entry = order[at]
  if not entry.is_marked() { return none }
  order[at] = entry.unmarked()
  order.prefetch(index_in(entry))
  index_in(entry)
}

// Checks a second list of the same size by clearing the mark that each of its indices names, so it
// needs no marks of its own. Whether it passes or not, this gives back the borrowed bits.
pub fn Marks.check_other<I: IndexWord>(take self, edit order: [I], other: [I]) fails Refusal {
  require other.size == order.size
  proved require @has_all(order)
  claim succeeds == is_order(other)
  claim every at in 0..order.size { identical(order[at], @entry(old order, at)) }

  spec given_marks = self
  check_index_range(other, other.size) catch refusal {
    @clear(edit order)
    fail refusal
  }

  for at, entry in other {
    invariant every index in 0..order.size {
      @has(order, index) == not is_named_before(other, at, index)
        and identical(@entry(order, index), given_marks.entry(old order, index))
    }

    if @visit(edit order, Int(entry.bits())) is none {
      @clear(edit order)
      fail :repeated(at)
    }
  }

  proof names_every_position(other)
}

// Gives back the bits that are still borrowed.
pub fn Marks.clear<I: IndexWord>(take self, edit order: [I]) {
  claim every at in 0..order.size { identical(order[at], @entry(old order, at)) }

  if self is :in_place { unmark_all(edit order) }
}

// Marks for a list that has passed `check_index_range`, with none set yet.
pub fn Marks.blank<I: IndexWord>(order: [I], rows: Size) -> Marks {
  proved require is_in_range(order, rows)
  claim result.hides(order, order) and result.has_none(order)

  // The marks only go on the heap if the count of rows needs the top bit.
  claim (result is :in_place) == (rows <= I.top_bit)

  if u64(rows) <= I.top_bit { :in_place } else { :aside(room_for(min(order.size, rows))) }
}

// The index at a position, whether it's marked or not.
pub inline fn Marks.index_at<I: IndexWord>(self, order: [I], at: Int) -> Int {
  claim 0 <= at < order.size and result == @entry(order, at).bits()

  if self is :in_place { index_in(order[at]) } else { Int(order[at].bits()) }
}

pub inline fn Marks.is_set<I: IndexWord>(self, order: [I], at: Int) -> Bool {
  if self is :aside(aside) { aside.has(at) } else { order[at].is_marked() }
}

// Marks a position, and returns false if it was marked already.
pub inline fn Marks.add<I: IndexWord>(edit self, edit order: [I], at: Int) -> Bool {
  claim result == not (old self).has(old order, at)
  claim (self is :in_place) == (old self is :in_place)
  claim every other in 0..order.size {
    @has(order, other) == (other == at or (old self).has(old order, other))
      and identical(@entry(order, other), (old self).entry(old order, other))
  }

  if edit self is :aside(aside) { return aside.add(at) }

  entry = order[at]
  order[at] = entry.marked()
  not entry.is_marked()
}

// Like `clear`, but the marks can be used again.
pub fn Marks.remove_all<I: IndexWord>(edit self, edit order: [I]) {
  claim (self is :in_place) == (old self is :in_place) and @has_none(order)
  claim every at in 0..order.size {
    identical(@entry(order, at), (old self).entry(old order, at))
  }

  if edit self is :aside(aside) { aside.clear() } else { unmark_all(edit order) }
}

fn has_spare_bit<I: IndexWord>(order: [I]) -> Bool { u64(order.size) <= I.top_bit }

// The index in an entry whose top bit is borrowed.
fn index_in<I: IndexWord>(entry: I) -> Int { Int(entry.unmarked().bits()) }

fn mark_in_place<I: IndexWord>(edit order: [I]) fails Refusal {
  require has_spare_bit(order)
  claim never allocates
  claim succeeds == is_order(old order)
  claim if fails { identical(order, old order) } else { has_same_indices(order, old order) }
  claim if succeeds {
    every entry in order { entry.is_marked() }
  }

  check_index_range(order, order.size)
  grouped = order.size - order.size % group_size
  for number in 0..order.size / group_size {
    at = number * group_size

    // Reading a whole group first saves each read from waiting to see where the last write went.
    var group = [0; group_size]
    for k in 0..group_size { group[k] = index_in(order[at + k]) }
    for k in 0..group_size {
      invariant is_marked_up_to(order, old order, at + k)

      mark(edit order, group[k], at + k)
    }
  }

  for at in grouped..order.size {
    invariant is_marked_up_to(order, old order, at)

    mark(edit order, index_in(order[at]), at)
  }

  proof names_every_position(old order)
}

// Marks the position that the index at `at` names. If that's a repeat, it restores the list.
inline fn mark<I: IndexWord>(edit order: [I], index: Int, at: Int) fails Refusal {
  entry = order[index]
  if entry.is_marked() {
    unmark_all(edit order)
    fail :repeated(at)
  }

  order[index] = entry.marked()
}

fn unmark_all<I: IndexWord>(edit order: [I]) {
  claim has_same_indices(old order, order)

  for edit entry in order { entry = entry.unmarked() }
}

// Checks the list without writing to it, and returns a mark for each of its positions.
pub fn mark_aside<I: IndexWord>(order: [I]) -> BitSet fails Refusal {
  claim succeeds == is_order(order)
  claim if succeeds {
    every at in 0..order.size { result.has(at) }
  }

  check_index_range(order, order.size)
  var marks = room_for(order.size)
  for at, entry in order {
    invariant is_distinct_up_to(order, at)
    invariant every index: Int { marks.has(index) == is_named_before(order, at, index) }

    if not marks.add(Int(entry.bits())) { fail :repeated(at) }
  }

  proof names_every_position(order)
  marks
}

// An empty set that won't have to grow.
pub fn room_for(size: Size) -> BitSet { BitSet.of_words(List.filled(size.ceil_div(64), u64(0))) }

// Like Marks.visit, for the marks from mark_aside.
pub inline fn visit_aside<I: IndexWord>(order: [I], edit marks: BitSet, at: Int) -> Int? {
  if not marks.remove(at) { return none }
  index = Int(order[at].bits())
  order.prefetch(index)
  index
}

// The claims above are written in these terms.

pub spec fn indices<I: IndexWord>(order: [I]) -> [Int] {
  order.map(entry => Int.wrap(entry.bits()))
}

// No index is out of range, and none is repeated.
pub spec fn is_order<I: IndexWord>(order: [I]) -> Bool {
  is_in_range(order, order.size) and is_distinct_up_to(order, order.size)
}

pub spec fn is_distinct_up_to<I: IndexWord>(order: [I], end: Int) -> Bool {
  every i in 0..end {
    every j in 0..i { order[i].bits() != order[j].bits() }
  }
}

pub spec fn is_named_before<I: IndexWord>(order: [I], end: Int, index: Int) -> Bool {
  any at in 0..end { order[at].bits() == index }
}

// There are as many different indices as positions, so none is left out.
pub proof fn names_every_position<I: IndexWord>(order: [I]) {
  require is_order(order)
  claim every index in 0..order.size { is_named_before(order, order.size, index) }

  pigeonhole_in_range(order, entry => entry.bits(), 0, order.size)
}

// So any position can be stored as an index.
pub proof fn holds_every_position<I: IndexWord>(order: [I]) {
  require is_order(order)
  claim every at in 0..order.size { I.from_bits(u64(at)).bits() == at }

  names_every_position(order)
}

// Whether a position is marked, and so has yet to be visited.
pub spec fn Marks.has<I: IndexWord>(self, order: [I], at: Int) -> Bool {
  if self is :aside(aside) {
    aside.has(at)
  } else {
    order.get(at) is some(entry) and entry.is_marked()
  }
}

pub spec fn Marks.has_all<I: IndexWord>(self, order: [I]) -> Bool {
  every at in 0..order.size { @has(order, at) }
}

pub spec fn Marks.has_none<I: IndexWord>(self, order: [I]) -> Bool {
  every at in 0..order.size { not @has(order, at) }
}

// What's at a position, apart from its mark.
pub spec fn Marks.entry<I: IndexWord>(self, order: [I], at: Int) -> I {
  require 0 <= at < order.size

  if self is :in_place { order[at].unmarked() } else { order[at] }
}

// Apart from these marks, the order is the list that was given.
pub spec fn Marks.hides<I: IndexWord>(self, order: [I], given: [I]) -> Bool {
  order.size == given.size and every at in 0..order.size { identical(@entry(order, at), given[at]) }
}

// Clearing the marks would give back the list that was given.
spec fn has_same_indices<I: IndexWord>(order: [I], given: [I]) -> Bool {
  order.size == given.size
    and every at in 0..order.size { identical(order[at].unmarked(), given[at]) }
}

// The indices before `end` are all different, and the marks are on just the positions that they
// name.
spec fn is_marked_up_to<I: IndexWord>(order: [I], given: [I], end: Int) -> Bool {
  has_same_indices(order, given)
    and is_distinct_up_to(given, end)
    and every index in 0..order.size {
      order[index].is_marked() == is_named_before(given, end, index)
    }
}
