// Turns picks into swaps.
//
// Each pick links its position to its row. Following the links from a row in the front that isn't
// picked gives a chain, which ends beyond the front. The rest of the front is made of cycles.
//
// Going forward, a chain's first item is pushed along it to its end, so its links have to be taken
// in order. That's why picks can't use an order's walk, which starts anywhere.
//
// Going backward, each item of a stretch passes through its start on the way home. The item from
// the chain's end waits there, until the stretch that leads to that start takes it further back.

import ./batch { Batch }
import ./cycles { Direction }
import ./index_word { IndexWord }
import ./marks { Marks }

// A pass tries each position in the front as a start. Going forward takes the first two.
type Pass =
  // A position is marked until its row has been fetched, and can then fetch its own pick.
  | chains
  // What's still marked after that is on a cycle, and has yet to be visited.
  | cycles
  // Every position is marked until it's visited.
  | backward

// Gives the steps for some picks, a batch at a time. There's one for each pick, less one for each
// cycle.
pub type PickWalk { pass: Pass, start: Int = 0, at: Int = 0 }

// Takes over the marks that `mark_picked` left.
pub fn PickWalk.new<I: IndexWord>(
  edit marks: Marks,
  edit picks: [I],
  direction: Direction,
) -> PickWalk {
  if direction == :forward { return PickWalk { pass: :chains } }
  for at in 0..picks.size { _ = marks.add(edit picks, at) }
  PickWalk { pass: :backward }
}

// Replaces the batch with the next swaps, and returns false if there are none left. By then, no
// mark is left either.
pub fn PickWalk.fill<I: IndexWord>(
  edit self,
  edit batch: Batch,
  edit marks: Marks,
  edit picks: [I],
) -> Bool {
  batch.clear()
  while not batch.is_full() {
    if @start == picks.size {
      if @pass != :chains { break }
      (@pass, @start, @at) = (:cycles, 0, 0)
    } else if @pass == :chains {
      @fetch(edit batch, edit marks, edit picks)
    } else {
      @visit(edit batch, edit marks, edit picks)
    }
  }

  not batch.is_empty()
}

// Takes one link of a chain. If that frees a position that's still to come as a start, the chain is
// left until then, so a filter's picks are read from first to last.
inline fn PickWalk.fetch<I: IndexWord>(
  edit self,
  edit batch: Batch,
  edit marks: Marks,
  edit picks: [I],
) {
  if marks.is_set(picks, @at) { return @next_start() }
  next = marks.index_at(picks, @at)
  batch.push(@at, next)
  if next < picks.size { _ = marks.visit(edit picks, next) }
  if next < @start { @at = next } else { @next_start() }
}

// Takes one link of a cycle, or of any stretch when going backward.
inline fn PickWalk.visit<I: IndexWord>(
  edit self,
  edit batch: Batch,
  edit marks: Marks,
  edit picks: [I],
) {
  next = marks.visit(edit picks, @at) else return @next_start()
  if next != @start {
    batch.push(if @pass == :cycles { @at } else { @start }, next)
  }

  if @start < next < picks.size { @at = next } else { @next_start() }
}

inline fn PickWalk.next_start(edit self) {
  @start += 1
  @at = @start
}
