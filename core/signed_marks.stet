// Marks for a list that has a negative pick, and so needs its top bit.
//
// The next bit of a small number is only a copy of its sign, so flipping that bit makes a mark. If
// a pick is too large for that, the marks go on the stack, and only on the heap if they don't fit.

import bitset { BitSet }
import ./index_word { IndexWord }
import ./marks { Marks, room_for }
import ./pick_marks { PickMarks }
import ./stack_bits { StackBits }

pub type SignedMarks = in_place | on_stack(StackBits) | on_heap(BitSet)

// Marks for picks that are in range, with none set yet.
pub fn SignedMarks.blank<I: IndexWord>(picks: [I], rows: Size) -> SignedMarks {
  claim result.hides(picks, picks) and result.has_none(picks)
  claim (result is :in_place) == every pick in picks { not pick.is_flipped() }
  claim (result is :on_heap(_)) == (result is not :in_place and min(picks.size, rows) > 32_768)

  if not picks.any(pick => pick.is_flipped()) { return :in_place }
  count = min(picks.size, rows)
  if count <= stack_bits.capacity { :on_stack(StackBits()) } else { :on_heap(room_for(count)) }
}

pub SignedMarks is Marks {
  spec fn has(self, picks: [I], at: Int) -> Bool {
    match self {
      :in_place => picks.get(at) is some(pick) and pick.is_flipped()
      :on_stack(bits) => bits.has(at)
      :on_heap(bits) => bits.has(at)
    }
  }

  spec fn is_on_heap(self) -> Bool { self is :on_heap(_) }

  spec fn entry(self, picks: [I], at: Int) -> I {
    require 0 <= at < picks.size

    if self is :in_place { picks[at].unflipped() } else { picks[at] }
  }

  fn clear(edit self, edit picks: [I]) {
    match edit self {
      :in_place => for edit pick in picks { pick = pick.unflipped() }
      :on_stack(bits) => bits.clear_below(picks.size)
      :on_heap(bits) => bits.clear()
    }
  }
}

pub SignedMarks is PickMarks {
  inline fn row_at(self, picks: [I], at: Int, rows: Size) -> Int {
    (if self is :in_place { picks[at].unflipped() } else { picks[at] }).row(rows)
  }

  inline fn is_marked(self, picks: [I], at: Int) -> Bool {
    match self {
      :in_place => picks[at].is_flipped()
      :on_stack(bits) => bits.has(at)
      :on_heap(bits) => bits.has(at)
    }
  }

  inline fn mark(edit self, edit picks: [I], at: Int) -> Bool {
    was_marked = @is_marked(picks, at)
    @set(edit picks, at, true)
    not was_marked
  }

  inline fn visit(edit self, edit picks: [I], at: Int, rows: Size) -> Int? {
    if not @is_marked(picks, at) { return none }
    @set(edit picks, at, false)
    row = picks[at].row(rows)
    picks.prefetch(row)
    row
  }
}

inline fn SignedMarks.set<I: IndexWord>(edit self, edit picks: [I], at: Int, is_marked: Bool) {
  match edit self {
    :in_place => picks[at] = if is_marked { picks[at].flipped() } else { picks[at].unflipped() }
    :on_stack(bits) => bits.set(at, is_marked)
    :on_heap(bits) => if is_marked { bits.add(at) } else { bits.remove(at) }
  }
}
