// Checks picks, with no more marks than there are picks.
//
// That's too few to give each row its own, so the marks stand for one window of rows at a time, and
// each window takes a pass over the picks. A window has as many rows as there are picks, so all the
// passes together take about a step for each row. Rows that nobody picked are skipped between
// windows, so a few picks take a few passes, however many rows there are.

import ./index_word { IndexWord }
import ./marks { Marks, check_range }
import ./refusal { Refusal }

// Good picks are left with a mark on each position in the front whose row is picked, so the caller
// has to visit those, or else call `clear`. Any other list is left as it was.
pub fn mark_picked<I: IndexWord>(edit picks: [I], rows: Size) -> Marks fails Refusal {
  check_range(picks, rows)
  var marks = Marks.blank(picks, rows), left = Unchecked { rows, picks: picks.size }
  loop {
    low = max(left.rows - picks.size, 0)
    left = mark_window(edit marks, edit picks, low, left.picks)
    if low == 0 { break }  // The last window is the front, and keeps its marks.
    marks.remove_all(edit picks)
  }

  if left.picks < picks.size {
    marks.clear(edit picks)
    fail :repeated(left.picks)
  }

  marks
}

// How many of the first rows, and of the first picks, still have to be looked at. A repeat cuts the
// picks short but doesn't end the search, since another window may have an earlier one.
data Unchecked { rows: Int, picks: Int }

// Marks the rows that the first `count` picks name in the window that begins at `low`.
fn mark_window<I: IndexWord>(
  edit marks: Marks,
  edit picks: [I],
  low: Int,
  count: Int,
) -> Unchecked {
  var rows = 0
  for at in 0..count {
    row = marks.index_at(picks, at)
    if 0 <= row - low < picks.size and not marks.add(edit picks, row - low) {
      return Unchecked { rows, picks: at }
    }

    rows = max(rows, if row < low { row + 1 } else { 0 })
  }

  Unchecked { rows, picks: count }
}
