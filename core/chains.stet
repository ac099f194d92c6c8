// Turns picks into swaps.
//
// Each pick links its position to its row. Following the links from a row in the front that isn't
// picked gives a chain, which ends beyond the front. The rest of the front is made of cycles.
//
// Going forward, a chain's first item is pushed along it to its end, so its links have to be taken
// in order. That's why picks can't use an order's walk, which starts anywhere.
//
// Going backward, each item of a stretch passes through its start on the way home. The item from
// the chain's end waits there, until the stretch that leads to that start takes it further back.

import ./batch { Batch }
import ./cycles { Direction, moves_by }
import ./index_word { IndexWord, row_of }
import ./padding { are_distinct_in_range, padded }
import ./pick_marks { PickMarks }
import ./pick_trail { PickTrail }

// A pass tries each position in the front as a start. Going forward takes the first two.
type Pass =
  // A position is marked until its row has been fetched, and can then fetch its own pick.
  | chains
  // What's still marked after that is on a cycle, and has yet to be visited.
  | cycles
  // Every position is marked until it's visited.
  | backward

// Gives the steps for some picks, a batch at a time. There's one for each pick, less one for each
// cycle.
pub type PickWalk {
  rows: Size,
  pass: Pass,
  start: Int = 0,
  at: Int = 0,
  pub readonly trail: ProofOnly<PickTrail>,
}

// Takes over the marks that `mark_picked` left.
pub fn PickWalk.new<I: IndexWord, M: PickMarks<I>>(
  edit marks: M,
  edit picks: [I],
  given: ProofOnly<List<Int>>,
  rows: Size,
  direction: Direction,
) -> PickWalk {
  proved require are_distinct_in_range(given, rows)
    and given.size <= rows
    and has_picks(marks, picks, given, rows)
  proved require every at in 0..picks.size { marks.has(picks, at) == given.has(at) }
  claim result.is_under_way(marks, picks, given, rows, direction) and result.trail.swaps.is_empty()
  claim marks.hides(picks, (old marks).entries(old picks))

  if direction == :backward {
    for at in 0..picks.size {
      invariant has_picks(marks, picks, given, rows)
        and every done in 0..at { marks.has(picks, done) }

      _ = marks.mark(edit picks, at)
    }
  }

  trail: ProofOnly<PickTrail> =
    proof_only(PickTrail { picks: given, rows, marked: marks.flags(picks) })

  // Each pass has lemmas for its beginning, its steps and its end.
  proof if direction == :forward {
    pick_trail.chains_begin(trail)
  } else {
    pick_trail.way_back_begins(trail)
  }

  PickWalk { rows, pass: if direction == :forward { :chains } else { :backward }, trail }
}

// Replaces the batch with the next swaps, and returns false if there are none left. By then, no
// mark is left either.
pub fn PickWalk.fill<I: IndexWord, M: PickMarks<I>>(
  edit self,
  edit batch: Batch,
  edit marks: M,
  edit picks: [I],
) -> Bool {
  spec given = (old self).trail.picks
  spec rows = (old self).trail.rows
  spec direction = (old self).direction()
  spec before = (old self).trail.swaps

  proved require @is_under_way(marks, picks, @trail.picks, @trail.rows, @direction())
  claim @is_under_way(marks, picks, given, rows, direction)
    and @trail.swaps == before + batch.swaps()
  claim marks.hides(picks, (old marks).entries(old picks))
  claim result == not batch.is_empty()
  claim if not result {
    moves_by(@trail.swaps, padded(given, rows), direction) and marks.has_none(picks)
  }

  batch.clear()
  while not batch.is_full() {
    invariant @is_under_way(marks, picks, given, rows, direction)
      and @trail.swaps == before + batch.swaps()

    if @start == picks.size {
      if @pass != :chains {
        // The last pass has tried every start, so each item is in its place.
        proof if @pass == :cycles {
          pick_trail.cycles_end(@trail)
        } else {
          pick_trail.way_back_ends(@trail)
        }

        break
      }

      proof pick_trail.cycles_begin(@trail)
      (@pass, @start, @at) = (:cycles, 0, 0)
    } else if @pass == :chains {
      @fetch(edit batch, edit marks, edit picks)
    } else {
      @advance(edit batch, edit marks, edit picks)
    }
  }

  not batch.is_empty()
}

// Takes one link of a chain. If that frees a position that's still to come as a start, the chain is
// left until then, so a filter's picks are read from first to last.
inline fn PickWalk.fetch<I: IndexWord, M: PickMarks<I>>(
  edit self,
  edit batch: Batch,
  edit marks: M,
  edit picks: [I],
) {
  proved require @is_under_way(marks, picks, @trail.picks, @trail.rows, :forward)
  proved require @pass == :chains and @start < picks.size
  claim @is_under_way(marks, picks, (old self).trail.picks, (old self).trail.rows, :forward)
  claim @trail.extends((old self).trail, batch.swaps(), (old batch).swaps())
  claim marks.hides(picks, (old marks).entries(old picks))

  proof pick_trail.chain_goes_on(@trail, @start, @at)
  if marks.is_marked(picks, @at) { return @next_start() }
  next = marks.row_at(picks, @at, @rows)
  @swap(@at, next, edit batch)
  if next < picks.size { _ = @visit(next, edit marks, edit picks) }
  if next < @start { @at = next } else { @next_start() }
}

// Takes one link of a cycle, or of any stretch when going backward.
inline fn PickWalk.advance<I: IndexWord, M: PickMarks<I>>(
  edit self,
  edit batch: Batch,
  edit marks: M,
  edit picks: [I],
) {
  proved require @is_under_way(marks, picks, @trail.picks, @trail.rows, @direction())
  proved require @pass != :chains and @start < picks.size
  claim @is_under_way(
    marks,
    picks,
    (old self).trail.picks,
    (old self).trail.rows,
    (old self).direction(),
  )
  claim @trail.extends((old self).trail, batch.swaps(), (old batch).swaps())
  claim marks.hides(picks, (old marks).entries(old picks))

  // The two passes share this step, but it keeps a different rule in each.
  proof if @pass == :cycles {
    pick_trail.cycle_goes_on(@trail, @start, @at)
  } else {
    pick_trail.way_back_goes_on(@trail, @start, @at)
  }

  next = @visit(@at, edit marks, edit picks) else return @next_start()
  if next != @start {
    @swap(if @pass == :cycles { @at } else { @start }, next, edit batch)
  }

  if @start < next < picks.size { @at = next } else { @next_start() }
}

inline fn PickWalk.next_start(edit self) {
  @start += 1
  @at = @start
}

inline fn PickWalk.visit<I: IndexWord, M: PickMarks<I>>(
  edit self,
  at: Int,
  edit marks: M,
  edit picks: [I],
) -> Int? {
  @trail = proof_only(@trail.without_mark(at))
  marks.visit(edit picks, at, @rows)
}

inline fn PickWalk.swap(edit self, a: Int, b: Int, edit batch: Batch) {
  @trail = proof_only(@trail.with_swap(a, b))
  batch.push(a, b)
}

// The claims above are written in these terms.

spec fn PickWalk.direction(self) -> Direction {
  if @pass == :backward { :backward } else { :forward }
}

// Apart from their marks, the picks name the given rows.
pub spec fn has_picks<I: IndexWord, M: PickMarks<I>>(
  marks: M,
  picks: [I],
  given: [Int],
  rows: Int,
) -> Bool {
  picks.size == given.size
    and every at, row in given { row_of(marks.entry(picks, at), rows) == row }
}

// What's true between steps.
pub spec fn PickWalk.is_under_way<I: IndexWord, M: PickMarks<I>>(
  self,
  marks: M,
  picks: [I],
  given: [Int],
  rows: Int,
  direction: Direction,
) -> Bool {
  @trail.picks == given
    and @trail.rows == rows
    and @rows == rows
    and @direction() == direction
    and @trail.is_sound(@start, @at)
    and has_picks(marks, picks, given, rows)
    and (every at, is_marked in @trail.marked { marks.has(picks, at) == is_marked })
    and match @pass {
      :chains => @trail.is_on_chains(@start, @at)
      :cycles => @trail.is_on_cycles(@start, @at)
      :backward => @trail.is_going_back(@start, @at)
    }
}
