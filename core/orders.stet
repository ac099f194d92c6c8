// Checks an order by marking the position that each of its indices names.
//
// A permutation names every position, so the check leaves them all marked, and the walk that
// follows takes each mark off as it visits. That's what restores the list.

import bitset { BitSet }
import ./index_word { IndexWord }
import ./marks { Marks, has_spare_bit, room_for }
import ./ranges { check_index_range, is_in_range }
import ./refusal { Refusal }
import ./top_bit_marks { TopBitMarks, clear_in_place, has_same_indices, index_in }

// How many indices the check reads at a time.
const group_size = 8

// Fails unless the list is a permutation, and leaves it as it was.
pub fn check_order<I: IndexWord>(edit order: [I]) fails Refusal {
  if mark_order(edit order) is :in_place { clear_in_place(edit order) }
}

// Checks a list. A permutation is left with every position marked, so the caller has to visit them
// all, or else call `clear`. Any other list is left as it was.
pub fn mark_order<I: IndexWord>(edit order: [I]) -> TopBitMarks fails Refusal {
  claim succeeds == is_order(old order)
  claim if fails { identical(order, old order) }
  claim if succeeds { result.hides(order, old order) and result.has_all(order) }

  // The marks only go on the heap if an index needs the top bit.
  claim if succeeds { (result is :in_place) == (order.size <= I.top_bit) }

  if not has_spare_bit<I>(order.size) { return :on_heap(mark_on_heap(order)) }
  mark_in_place(edit order)
  :in_place
}

// Checks a second list of the same size by visiting the position that each of its indices names, so
// it needs no marks of its own. Whether it passes or not, this gives back the borrowed bits.
pub fn check_other<I: IndexWord>(take marks: TopBitMarks, edit order: [I], other: [I])
    fails Refusal {
  require other.size == order.size
  proved require marks.has_all(order)
  claim succeeds == is_order(other)
  claim every at in 0..order.size { identical(order[at], marks.entry(old order, at)) }

  spec given_marks = marks
  check_index_range(other, other.size) catch refusal {
    marks.clear(edit order)
    fail refusal
  }

  for at, entry in other {
    invariant every index in 0..order.size {
      marks.has(order, index) == not is_named_before(other, at, index)
        and identical(marks.entry(order, index), given_marks.entry(old order, index))
    }

    if marks.visit(edit order, Int(entry.bits())) is none {
      marks.clear(edit order)
      fail :repeated(at)
    }
  }

  proof names_every_position(other)
}

fn mark_in_place<I: IndexWord>(edit order: [I]) fails Refusal {
  require has_spare_bit<I>(order.size)
  claim never allocates
  claim succeeds == is_order(old order)
  claim if fails { identical(order, old order) } else { has_same_indices(order, old order) }
  claim if succeeds {
    every entry in order { entry.is_marked() }
  }

  check_index_range(order, order.size)
  grouped = order.size - order.size % group_size
  for number in 0..order.size / group_size {
    at = number * group_size

    // Reading a whole group first saves each read from waiting to see where the last write went.
    var group = [0; group_size]
    for k in 0..group_size { group[k] = index_in(order[at + k]) }
    for k in 0..group_size {
      invariant is_marked_up_to(order, old order, at + k)

      mark(edit order, group[k], at + k)
    }
  }

  for at in grouped..order.size {
    invariant is_marked_up_to(order, old order, at)

    mark(edit order, index_in(order[at]), at)
  }

  proof names_every_position(old order)
}

// TopBitMarks the position that the index at `at` names. If that's a repeat, it restores the list.
inline fn mark<I: IndexWord>(edit order: [I], index: Int, at: Int) fails Refusal {
  entry = order[index]
  if entry.is_marked() {
    clear_in_place(edit order)
    fail :repeated(at)
  }

  order[index] = entry.marked()
}

// Checks the list without writing to it, and returns a mark for each of its positions.
pub fn mark_on_heap<I: IndexWord>(order: [I]) -> BitSet fails Refusal {
  claim succeeds == is_order(order)
  claim if succeeds {
    every at in 0..order.size { result.has(at) }
  }

  check_index_range(order, order.size)
  var marks = room_for(order.size)
  for at, entry in order {
    // No index has repeated so far, and the marks are on just the positions that they name.
    invariant is_distinct_up_to(order, at)
    invariant every index: Int { marks.has(index) == is_named_before(order, at, index) }

    if not marks.add(Int(entry.bits())) { fail :repeated(at) }
  }

  proof names_every_position(order)
  marks
}

// The claims above are written in these terms.

pub spec fn indices<I: IndexWord>(order: [I]) -> [Int] {
  order.map(entry => Int.wrap(entry.bits()))
}

// No index is out of range, and none is repeated.
pub spec fn is_order<I: IndexWord>(order: [I]) -> Bool {
  is_in_range(order, order.size) and is_distinct_up_to(order, order.size)
}

pub spec fn is_distinct_up_to<I: IndexWord>(order: [I], end: Int) -> Bool {
  every i in 0..end {
    every j in 0..i { order[i].bits() != order[j].bits() }
  }
}

pub spec fn is_named_before<I: IndexWord>(order: [I], end: Int, index: Int) -> Bool {
  any at in 0..end { order[at].bits() == index }
}

// There are as many different indices as positions, so none is left out.
pub proof fn names_every_position<I: IndexWord>(order: [I]) {
  require is_order(order)
  claim every index in 0..order.size { is_named_before(order, order.size, index) }

  pigeonhole_in_range(order, entry => entry.bits(), 0, order.size)
}

// So any position can be stored as an index.
pub proof fn holds_every_position<I: IndexWord>(order: [I]) {
  require is_order(order)
  claim every at in 0..order.size { I.from_bits(u64(at)).bits() == at }

  names_every_position(order)
}

// The indices before `end` are all different, and the marks are on just the positions that they
// name.
spec fn is_marked_up_to<I: IndexWord>(order: [I], given: [I], end: Int) -> Bool {
  has_same_indices(order, given)
    and is_distinct_up_to(given, end)
    and every index in 0..order.size {
      order[index].is_marked() == is_named_before(given, end, index)
    }
}
