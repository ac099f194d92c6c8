// How the check and the walk read picks, and keep a mark for each of their positions.

import ./index_word { IndexWord, row_of }
import ./top_bit_marks { TopBitMarks }

// Each kind of marks gets its own copy of the check and the walk, so none slows down another. A
// value can't hold a list that it edits, so the picks are passed to each call.
pub trait PickMarks<I: IndexWord> {
  spec has(self, picks: [I], at: Int) -> Bool
  spec is_on_heap(self) -> Bool

  // What's at a position, apart from its mark.
  spec entry(self, picks: [I], at: Int) -> I
    require 0 <= at < picks.size

  // The row that's picked at a position, whether it's marked or not.
  row_at(self, picks: [I], at: Int, rows: Size) -> Int
    claim 0 <= at < picks.size and result == row_of(@entry(picks, at), rows)

  is_set(self, picks: [I], at: Int) -> Bool
    claim result == @has(picks, at)

  // Marks a position, and returns false if it was marked already.
  add(edit self, edit picks: [I], at: Int) -> Bool
    claim result == not (old self).has(old picks, at)
    claim @is_on_heap() == (old self).is_on_heap()
    claim every other in 0..picks.size {
      @has(picks, other) == (other == at or (old self).has(old picks, other))
        and identical(@entry(picks, other), (old self).entry(old picks, other))
    }

  // Returns the row that's picked at a position and clears its mark, or returns none if it has
  // none.
  follow(edit self, edit picks: [I], at: Int, rows: Size) -> Int?
    claim (result is not none) == (old self).has(old picks, at)
    claim if result is some(row) {
      0 <= at < picks.size and row == row_of((old self).entry(old picks, at), rows)
    }
    claim every other in 0..picks.size {
      @has(picks, other) == (other != at and (old self).has(old picks, other))
        and identical(@entry(picks, other), (old self).entry(old picks, other))
    }

  // Gives back any borrowed bits. The marks can be used again.
  remove_all(edit self, edit picks: [I])
    claim @is_on_heap() == (old self).is_on_heap()
    claim every at in 0..picks.size {
      not @has(picks, at)
        and identical(@entry(picks, at), (old self).entry(old picks, at))
        and identical(picks[at], @entry(picks, at))
    }
}

// These are an order's marks, which suit picks that have no negative number.
pub TopBitMarks is PickMarks {
  spec fn has(self, picks: [I], at: Int) -> Bool { @has(picks, at) }
  spec fn is_on_heap(self) -> Bool { self is :aside(_) }

  spec fn entry(self, picks: [I], at: Int) -> I {
    require 0 <= at < picks.size

    @entry(picks, at)
  }

  inline fn row_at(self, picks: [I], at: Int, _rows: Size) -> Int { @index_at(picks, at) }
  inline fn is_set(self, picks: [I], at: Int) -> Bool { @is_set(picks, at) }
  inline fn add(edit self, edit picks: [I], at: Int) -> Bool { @add(edit picks, at) }

  inline fn follow(edit self, edit picks: [I], at: Int, _rows: Size) -> Int? {
    @visit(edit picks, at)
  }

  inline fn remove_all(edit self, edit picks: [I]) { @remove_all(edit picks) }
}

// Apart from these marks, the picks are the list that was given.
pub spec fn PickMarks.hides(self, picks: [I], given: [I]) -> Bool {
  picks.size == given.size and every at in 0..picks.size { identical(@entry(picks, at), given[at]) }
}

// The list with no marks in it.
pub spec fn PickMarks.entries(self, picks: [I]) -> [I] {
  range_list(0, picks.size).map(at => @entry(picks, at))
}

pub spec fn PickMarks.has_none(self, picks: [I]) -> Bool {
  every at in 0..picks.size { not @has(picks, at) }
}

pub spec fn PickMarks.flags(self, picks: [I]) -> [Bool] {
  range_list(0, picks.size).map(at => @has(picks, at))
}
