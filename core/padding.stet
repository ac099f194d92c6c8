// Says where picks put every row, by padding them into a whole order. Nothing here runs.
//
// Each pick links its position to its row. A chain of links begins at a row that isn't picked,
// which is its head, and ends beyond the front. That end is the place that the head goes to.

// The order that does what the picks do.
pub spec fn padded(picks: [Int], rows: Int) -> [Int] {
  range_list(0, rows).map(at => origin(picks, at))
}

// The row that a position gets.
pub spec fn origin(picks: [Int], at: Int) -> Int { picks.get(at) else head(picks, at) }

// Each item of `after` is the item of `before` that the picks send to its position.
pub spec fn is_picked<T: Exact>(after: [T], before: [T], picks: [Int]) -> Bool {
  after.size == before.size and every at, item in after {
    0 <= origin(picks, at) < before.size and identical(item, before[origin(picks, at)])
  }
}

// The head of the chain that a position is on. This adds one link at a time, and doesn't follow
// them, so it has an answer on a cycle too.
pub spec fn head(picks: [Int], at: Int) -> Int {
  claim result == at or picks.has(at) and 0 <= result < picks.size

  row = picks.last() else return at
  before = picks[..picks.size - 1]
  if head(before, at) == row { head(before, before.size) } else { head(before, at) }
}

pub spec fn are_distinct_in_range(picks: [Int], rows: Int) -> Bool {
  (every row in picks { 0 <= row < rows }) and every j in 0..picks.size {
    every i in 0..j { picks[i] != picks[j] }
  }
}

pub proof fn links_keep_heads(picks: [Int], rows: Int) {
  require are_distinct_in_range(picks, rows)
  claim every at, row in picks { head(picks, row) == head(picks, at) }

  if picks.size > 0 { links_keep_heads(picks[..picks.size - 1], rows) }
}

// Each position beyond the front ends a chain of its own.
pub proof fn ends_have_own_heads(picks: [Int], rows: Int) {
  require are_distinct_in_range(picks, rows)
  claim every end in picks.size..rows { not picks.has(head(picks, end)) }
  claim every j in picks.size..rows {
    every i in picks.size..j { head(picks, i) != head(picks, j) }
  }

  if picks.size > 0 { ends_have_own_heads(picks[..picks.size - 1], rows) }
}

// No row is left out of the padded order, and none is there twice.
pub proof fn padding_is_order(picks: [Int], rows: Int) {
  require are_distinct_in_range(picks, rows), picks.size <= rows
  claim are_distinct_in_range(padded(picks, rows), rows)
  claim every row in 0..rows { padded(picks, rows).has(row) }

  ends_have_own_heads(picks, rows)
  pigeonhole_in_range(padded(picks, rows), row => row, 0, rows)
}
