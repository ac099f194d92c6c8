// Checks picks, with no more marks than there are picks.
//
// That's too few to give each row its own, so the marks stand for one window of rows at a time, and
// each window takes a pass over the picks. A window has as many rows as there are picks, so all the
// passes together take about a step for each row. Rows that nobody picked are skipped between
// windows, so a few picks take a few passes, however many rows there are.

import ./index_word { IndexWord }
import ./padding { are_distinct_in_range }
import ./pick_marks { PickMarks }
import ./ranges { are_rows, rows_of }
import ./refusal { Refusal }

// Looks for a repeat in picks that are in range. Good picks are left with a mark on each position
// in the front whose row is picked, so the caller has to visit those, or else call `clear`.
// Any other list is left as it was.
pub fn mark_picked<I: IndexWord, M: PickMarks<I>>(edit marks: M, edit picks: [I], rows: Size)
    fails Refusal {
  spec named = rows_of(old picks, rows)

  proved require is_ready(marks, picks, rows)
  claim succeeds == are_picks(old picks, rows)
  claim if fails { identical(picks, old picks) }
  claim if succeeds {
    marks.hides(picks, old picks) and has_window(marks, picks, named, 0, picks.size)
  }

  claim marks.is_on_heap() == (old marks).is_on_heap()

  given: ProofOnly<List<I>> = proof_only(picks)
  var left = Unchecked { rows, picks: picks.size }
  loop {
    // Each window begins with no marks.
    invariant marks.hides(picks, old picks) and marks.has_none(picks)
    invariant marks.is_on_heap() == (old marks).is_on_heap()

    // Only a repeat cuts the picks short.
    invariant left.picks == picks.size or not are_distinct_in_range(named, rows)

    // Any earlier repeat is in the rows that are left.
    invariant repeats_are_below(named, left.picks, left.rows)

    low = max(left.rows - picks.size, 0)
    left = mark_window(edit marks, edit picks, rows, low, left.picks, given)
    if low == 0 { break }  // The last window is the front, and keeps its marks.
    marks.clear(edit picks)
  }

  if left.picks < picks.size {
    marks.clear(edit picks)
    fail :repeated(left.picks)
  }
}

// How many of the first rows, and of the first picks, still have to be looked at. A repeat cuts the
// picks short but doesn't end the search, since another window may have an earlier one.
data Unchecked { rows: Int, picks: Int }

// Marks the rows that the first `count` picks name in the window that begins at `low`.
fn mark_window<I: IndexWord, M: PickMarks<I>>(
  edit marks: M,
  edit picks: [I],
  rows: Size,
  low: Int,
  count: Int,
  given: ProofOnly<List<I>>,
) -> Unchecked {
  spec named = rows_of(given, rows)

  proved require marks.hides(picks, given) and marks.has_none(picks)
  proved require 0 <= count <= picks.size
  proved require repeats_are_below(rows_of(given, rows), count, low + picks.size)
  claim marks.hides(picks, given) and marks.is_on_heap() == (old marks).is_on_heap()
  claim 0 <= result.picks <= count and has_window(marks, picks, named, low, result.picks)
  claim result.picks == count or not are_distinct_in_range(named, rows)
  claim repeats_are_below(named, result.picks, result.rows) and result.rows <= max(low, 0)

  var rows_left = 0
  for at in 0..count {
    invariant marks.hides(picks, given) and marks.is_on_heap() == (old marks).is_on_heap()
    invariant has_window(marks, picks, named, low, at)

    row = marks.row_at(picks, at, rows)
    if 0 <= row - low < picks.size and not marks.mark(edit picks, row - low) {
      return Unchecked { rows: rows_left, picks: at }
    }

    rows_left = max(rows_left, if row < low { row + 1 } else { 0 })
  }

  Unchecked { rows: rows_left, picks: count }
}

// The claims above are written in these terms.

// No pick is out of range, and no two name the same row.
pub spec fn are_picks<I: IndexWord>(picks: [I], rows: Int) -> Bool {
  are_distinct_in_range(rows_of(picks, rows), rows)
}

// The picks are in range, and no mark is set yet.
pub spec fn is_ready<I: IndexWord, M: PickMarks<I>>(marks: M, picks: [I], rows: Int) -> Bool {
  are_rows(rows_of(picks, rows), rows) and marks.hides(picks, picks) and marks.has_none(picks)
}

// The marks stand for the rows from `low` on, and are on just those that the first picks name.
pub spec fn has_window<I: IndexWord, M: PickMarks<I>>(
  marks: M,
  picks: [I],
  named: [Int],
  low: Int,
  count: Int,
) -> Bool {
  every at in 0..picks.size {
    marks.has(picks, at) == any before in 0..count { named[before] == low + at }
  }
}

// Any row that the first picks name twice is among the first rows.
spec fn repeats_are_below(named: [Int], count: Int, rows: Int) -> Bool {
  every j in 0..count {
    every i in 0..j { named[i] != named[j] or named[j] < rows }
  }
}

// There are no more picks than rows.
pub proof fn front_fits<I: IndexWord>(picks: [I], rows: Size) {
  require are_picks(picks, rows)
  claim picks.size <= rows

  pigeonhole_in_range(rows_of(picks, rows), row => row, 0, rows)
}
