// Rules about picks, beyond those on the calls in reorder.stet. The first four are twins of rules
// in orders.stet.

part of proved

// Undoing picks puts every item back.
fn picks_are_undone<I: IndexWord>(edit picks: [I], rows: Size, edit items: [Text]) {
  claim succeeds == (are_picks(old picks, rows) and items.size == rows)
  claim items == old items

  reorder.apply_picks(edit picks, rows, edit items)
  reorder.undo_picks(edit picks, rows, edit items)
  proof front_fits(picks, rows)
  proof padding_is_order(rows_of(picks, rows), rows)
}

// Swaps do what their picks do.
fn pick_swaps_apply<I: IndexWord>(picks: [I], rows: Size, edit items: [Text]) {
  claim succeeds == (are_picks(picks, rows) and items.size == rows)
  claim if succeeds {
    is_picked(items, old items, rows_of(picks, rows))
  } else {
    items == old items
  }

  split = Swaps.of_picks(picks, rows)
  split.apply(edit items)
}

// Undoing the swaps does what undoing their picks does.
fn pick_swaps_undo<I: IndexWord>(picks: [I], rows: Size, edit items: [Text]) {
  claim succeeds == (are_picks(picks, rows) and items.size == rows)
  claim if succeeds {
    is_picked(old items, items, rows_of(picks, rows))
  } else {
    items == old items
  }

  split = Swaps.of_picks(picks, rows)
  split.undo(edit items)
}

// No other list of swaps gives the picks' arrangement in fewer steps. No array has over 2^48 rows.
fn pick_swaps_are_fewest<I: IndexWord>(picks: [I], rows: Size, other: [(Int, Int)]) -> Size {
  spec order = padded(rows_of(picks, rows), rows)
  spec does_the_picks = rows <= 1 << 48
    and is_within(other, rows)
    and every at, row in order { source(other, at) == row }

  claim succeeds == are_picks(picks, rows)
  claim if succeeds and does_the_picks { result <= other.size }

  split = Swaps.of_picks(picks, rows)
  proof if does_the_picks {
    direct_swaps_are_fewest(positions(split.steps, split.size), other, order)
  }

  split.steps.size
}

// Picks put the rows where the README says.
fn picks_land_as_described<I: IndexWord>(edit picks: [I], rows: Size, edit items: [Text]) {
  spec chosen = rows_of(old picks, rows)

  claim if succeeds {
    every at, row in chosen { items[at] == (old items)[row] }
  }

  claim if succeeds {
    every row in picks.size..rows { chosen.has(row) or items[row] == (old items)[row] }
  }

  claim if succeeds {
    every row in 0..picks.size {
      every steps in 0..=picks.size {
        place = after_links(chosen, row, steps)
        chosen.has(row) or place < picks.size or items.get(place) == (old items)[row]
      }
    }
  }

  // No row is lost, and the array has no room for one to be there twice.
  claim items.size == (old items).size
  claim if succeeds {
    every row in 0..rows {
      any at in 0..rows { origin(chosen, at) == row and items[at] == (old items)[row] }
    }
  }

  reorder.apply_picks(edit picks, rows, edit items)
  proof front_fits(picks, rows)
  proof padding_is_order(chosen, rows)
  proof links_lead_from_heads(chosen, rows)
}

// Where a position leads after this many picks have been taken, stopping beyond the front.
spec fn after_links(picks: [Int], at: Int, steps: Int) -> Int {
  if steps <= 0 { return at }
  before = after_links(picks, at, steps - 1)
  picks.get(before) else before
}

proof fn links_lead_from_heads(picks: [Int], rows: Int) {
  require padding.are_distinct_in_range(picks, rows), picks.size <= rows
  claim every row in 0..picks.size {
    every steps in 0..=picks.size {
      place = after_links(picks, row, steps)
      0 <= place < rows and head(picks, place) == head(picks, row)
    }
  }

  links_keep_heads(picks, rows)
}

// Negative picks arrange a table just as their rows' own numbers do.
fn negative_picks_arrange_alike<I: IndexWord>(
  edit picks: [I],
  edit own: [u64],
  rows: Size,
  edit items: [Text],
  edit twin: [Text],
) {
  claim if are_own_numbers(old own, old picks, rows) and old items == old twin { items == twin }

  reorder.apply_picks(edit picks, rows, edit items) catch _ {}
  reorder.apply_picks(edit own, rows, edit twin) catch _ {}
}

// Negative picks take just as many swaps as their rows' own numbers do.
fn negative_picks_swap_as_often<I: IndexWord>(picks: [I], own: [u64], rows: Size) -> (Size, Size) {
  spec are_same = rows <= 1 << 48 and are_own_numbers(own, picks, rows)

  claim if succeeds and are_same { result.0 == result.1 }

  (first, second) = (Swaps.of_picks(picks, rows), Swaps.of_picks(own, rows))
  spec order = padded(rows_of(picks, rows), rows)
  proof if are_same {
    direct_swaps_are_fewest(positions(first.steps, rows), positions(second.steps, rows), order)
    direct_swaps_are_fewest(positions(second.steps, rows), positions(first.steps, rows), order)
  }

  (first.steps.size, second.steps.size)
}

// Each of `own` is the own number of the row that a pick names.
spec fn are_own_numbers<I: IndexWord>(own: [u64], picks: [I], rows: Int) -> Bool {
  own.size == picks.size and every at, pick in picks { own[at] == row_of(pick, rows) }
}
