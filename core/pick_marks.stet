// How the check and the walk read picks, and keep a mark for each of their positions.

import ./index_word { IndexWord, row_of }
import ./marks { Marks }

// Each kind of marks gets its own copy of the check and the walk, so none slows down another.
pub trait PickMarks<I: IndexWord>: Marks<I> {
  // The row that's picked at a position, whether it's marked or not.
  row_at(self, picks: [I], at: Int, rows: Size) -> Int
    claim 0 <= at < picks.size and result == row_of(@entry(picks, at), rows)

  is_marked(self, picks: [I], at: Int) -> Bool
    claim result == @has(picks, at)

  // Marks a position, and returns false if it was marked already.
  mark(edit self, edit picks: [I], at: Int) -> Bool
    claim result == not (old self).has(old picks, at)
    claim @is_on_heap() == (old self).is_on_heap()
    claim every other in 0..picks.size {
      @has(picks, other) == (other == at or (old self).has(old picks, other))
        and identical(@entry(picks, other), (old self).entry(old picks, other))
    }

  // Returns the row that's picked at a position and takes its mark off, or returns none if it has
  // none.
  visit(edit self, edit picks: [I], at: Int, rows: Size) -> Int?
    claim (result is not none) == (old self).has(old picks, at)
    claim if result is some(row) {
      0 <= at < picks.size and row == row_of((old self).entry(old picks, at), rows)
    }
    claim every other in 0..picks.size {
      @has(picks, other) == (other != at and (old self).has(old picks, other))
        and identical(@entry(picks, other), (old self).entry(old picks, other))
    }
}
