// What's true between the steps of a walk over picks, in each of its passes. Nothing here runs.

import ./cycles { Direction, moves_by }
import ./padding { are_distinct_in_range, ends_have_own_heads, head, links_keep_heads, padded }
import ./swap_lists { is_direct, source }

// What a walk has done so far, and which positions in the front are marked.
pub spec data PickTrail {
  picks: List<Int>,
  rows: Int,
  marked: List<Bool>,
  swaps: List<(Int, Int)> = [],
}

pub spec fn PickTrail.with_swap(self, a: Int, b: Int) -> PickTrail {
  PickTrail { ..self, swaps: @swaps + [(a, b)] }
}

pub spec fn PickTrail.without_mark(self, at: Int) -> PickTrail {
  if @has(at) {
    PickTrail { ..self, marked: @marked.with_item_at(at, false) }
  } else {
    self
  }
}

// Whether a position is marked.
pub spec fn PickTrail.has(self, at: Int) -> Bool { 0 <= at < @marked.size and @marked[at] }

// The trail and a batch have gained the same swaps.
pub spec fn PickTrail.extends(
  self,
  earlier: PickTrail,
  batch: [(Int, Int)],
  earlier_batch: [(Int, Int)],
) -> Bool {
  earlier_batch.is_prefix_of(batch) and @swaps == earlier.swaps + batch[earlier_batch.size..]
}

// Every swap is between a position in the front and a picked row.
spec fn joins_picks(swaps: [(Int, Int)], picks: [Int]) -> Bool {
  every (a, b) in swaps { 0 <= a < picks.size and picks.has(b) }
}

// This holds in every pass.
pub spec fn PickTrail.is_sound(self, start: Int, at: Int) -> Bool {
  are_distinct_in_range(@picks, @rows)
    and @picks.size <= @rows
    and @marked.size == @picks.size
    and joins_picks(@swaps, @picks)
    and 0 <= start <= @picks.size
    and (at == start or 0 <= at < @picks.size and start < @picks.size)
}

// A position in the front has its own row while it's marked, then its chain's head, and then its
// pick.
pub spec fn PickTrail.is_on_chains(self, start: Int, at: Int) -> Bool {
  opaque

  @is_sound(start, at)
    and is_direct(@swaps, padded(@picks, @rows))
    and (at == start or at < start and not @marked[at] and not @marked[start])
    and (every row in 0..@picks.size { @picks.has(row) or not @marked[row] })
    and (every row in @picks.size..@rows { @picks.has(row) or source(@swaps, row) == row })
    and every here, row in @picks {
      if @marked[here] or here == at or here > start {
        source(@swaps, here) == (if @marked[here] { here } else { head(@picks, here) })
          and if row < @picks.size { @marked[row] } else { source(@swaps, row) == row }
      } else {
        source(@swaps, here) == row
          and if row < @picks.size {
            not @marked[row]
          } else {
            source(@swaps, row) == head(@picks, row)
          }
      }
    }
}

// Only marked positions lack their rows, and their links stay among them, or lead to the start.
pub spec fn PickTrail.is_on_cycles(self, start: Int, at: Int) -> Bool {
  opaque

  @is_sound(start, at)
    and is_direct(@swaps, padded(@picks, @rows))
    and (at == start or @marked[at] and not @marked[start])
    and (every end in @picks.size..@rows { source(@swaps, end) == head(@picks, end) })
    and every here, row in @picks {
      if @marked[here] {
        here >= start
          and source(@swaps, here) == (if here == at { start } else { here })
          and if row == start { @marked[at] } else { @has(row) and row != at }
      } else {
        source(@swaps, here) == row
      }
    }
}

// A position that has been visited has sent its item home, and the start has the next item to send.
pub spec fn PickTrail.is_going_back(self, start: Int, at: Int) -> Bool {
  opaque

  @is_sound(start, at)
    and (if at != start {
      @marked[at]
        and not @marked[start]
        and source(@swaps, start) == at
        and head(@picks, start) == head(@picks, at)
    })
    and (every row in 0..@rows { @picks.has(row) or @is_waiting(row, start, at) })
    and every here, row in @picks {
      if @marked[here] {
        here >= start and @is_waiting(row, start, at)
      } else {
        source(@swaps, row) == here
          and if at == start { not @has(row) } else { row == at or not @has(row) and row != start }
      }
    }
}

// A position that has yet to get its item back still has the one that it began with. But once it
// has been a start, it has the one from its chain's end.
spec fn PickTrail.is_waiting(self, here: Int, start: Int, at: Int) -> Bool {
  item = source(@swaps, here)
  if at != start and (here == start or here == at) { return here == start }
  if here >= @picks.size or @has(here) { return item == here }
  here < start and item >= @picks.size and head(@picks, item) == head(@picks, here)
}

// The swaps do what the picks say, and no mark is left.
pub spec fn PickTrail.is_finished(self, direction: Direction) -> Bool {
  moves_by(@swaps, padded(@picks, @rows), direction) and not @marked.has(true)
}

pub proof fn chains_begin(trail: PickTrail) {
  require trail.is_sound(0, 0), trail.swaps.is_empty()
  require every row, is_marked in trail.marked { is_marked == trail.picks.has(row) }
  claim trail.is_on_chains(0, 0)
}

pub proof fn chain_goes_on(trail: PickTrail, start: Int, at: Int) {
  require trail.is_on_chains(start, at), 0 <= at < trail.picks.size, start < trail.picks.size
  claim if trail.has(at) {
    trail.is_on_chains(start + 1, start + 1)
  } else {
    next = trail.picks[at]
    after = trail.with_swap(at, next).without_mark(next)
    if next < start {
      after.is_on_chains(start, next)
    } else {
      after.is_on_chains(start + 1, start + 1)
    }
  }

  links_keep_heads(trail.picks, trail.rows)
}

// A chain's head was never marked, so what's still marked after the chains is on a cycle.
pub proof fn cycles_begin(trail: PickTrail) {
  require trail.is_on_chains(trail.picks.size, trail.picks.size)
  claim trail.is_on_cycles(0, 0)

  links_keep_heads(trail.picks, trail.rows)
  ends_have_own_heads(trail.picks, trail.rows)
  heads_share_marks(trail.picks, trail.marked)
}

proof fn heads_share_marks(picks: [Int], marked: [Bool]) {
  require picks.size <= marked.size
  require every at, row in picks { row >= marked.size or marked.get(row) == marked[at] }
  claim every at in 0..marked.size { marked[head(picks, at)] == marked[at] }

  if picks.size > 0 { heads_share_marks(picks[..picks.size - 1], marked) }
}

pub proof fn cycle_goes_on(trail: PickTrail, start: Int, at: Int) {
  require trail.is_on_cycles(start, at), 0 <= at < trail.picks.size, start < trail.picks.size
  claim if not trail.has(at) {
    trail.is_on_cycles(start + 1, start + 1)
  } else if trail.picks[at] == start {
    trail.without_mark(at).is_on_cycles(start + 1, start + 1)
  } else {
    next = trail.picks[at]
    start < next < trail.picks.size
      and trail.without_mark(at).with_swap(at, next).is_on_cycles(start, next)
  }
}

pub proof fn cycles_end(trail: PickTrail) {
  require trail.is_on_cycles(trail.picks.size, trail.picks.size)
  claim trail.is_finished(:forward)
}

pub proof fn way_back_begins(trail: PickTrail) {
  require trail.is_sound(0, 0), trail.swaps.is_empty(), not trail.marked.has(false)
  claim trail.is_going_back(0, 0)
}

pub proof fn way_back_goes_on(trail: PickTrail, start: Int, at: Int) {
  require trail.is_going_back(start, at), 0 <= at < trail.picks.size, start < trail.picks.size
  claim if not trail.has(at) {
    trail.is_going_back(start + 1, start + 1)
  } else if trail.picks[at] == start {
    trail.without_mark(at).is_going_back(start + 1, start + 1)
  } else {
    next = trail.picks[at]
    after = trail.without_mark(at).with_swap(start, next)
    if start < next < trail.picks.size {
      after.is_going_back(start, next)
    } else {
      after.is_going_back(start + 1, start + 1)
    }
  }

  links_keep_heads(trail.picks, trail.rows)
}

pub proof fn way_back_ends(trail: PickTrail) {
  require trail.is_going_back(trail.picks.size, trail.picks.size)
  claim trail.is_finished(:backward)
}
