// An order or picks that have been split into swaps once, to be used many times.

import ./batch { Batch }
import ./chains { PickWalk }
import ./cycles { Walk, moves_by }
import ./index_word { IndexWord }
import ./links { ReadOnly }
import ./marks { Marks, check_range, indices }
import ./mover { Mover }
import ./padding { padded }
import ./picks { are_picks, holds_front, mark_picked }
import ./refusal { Refusal }
import ./swap_lists { is_swapped, is_within, reversal_undoes, swaps_chain }
import ./walkers

// The fewest swaps that do what an order or picks do. Using them needs no marks and no second check
// of the list, so they can be shared between readers.
pub type Swaps<I: IndexWord> {
  // The count of rows, which every array must have.
  pub readonly size: Size,
  // Pairs of positions that trade items, in the order in which they do.
  pub readonly steps: List<(I, I)>,
}
  claim is_within(positions(@steps), @size)

// The steps as plain numbers.
pub spec fn positions<I: IndexWord>(steps: [(I, I)]) -> [(Int, Int)] {
  steps.map(((a, b)) => (Int.wrap(a.bits()), Int.wrap(b.bits())))
}

// Checks an order and splits it. The order is only read, so this keeps its marks aside.
pub fn Swaps.of(order: [I]) -> Swaps<I> fails Refusal {
  claim succeeds == marks.is_order(order)
  claim if succeeds {
    result.size == order.size and moves_by(positions(result.steps), marks.indices(order), :forward)
  }

  given: ProofOnly<List<Int>> = proof_only(marks.indices(order))
  var links = ReadOnly.checked(order), nothing = List<I>()
  var walk = Walk(links, nothing, given, order.size, walkers.reach(order.size), :forward)
  var batch = Batch(), steps = List<(I, I)>()
  while walk.fill(edit batch, edit links, edit nothing) {
    invariant walk.is_under_way(links, nothing, given, :forward)
    invariant positions(steps) == walk.trail.swaps

    proof marks.holds_every_position(order)
    add_steps(edit steps, batch.swaps())
  }

  Swaps { size: order.size, steps }
}

// Checks picks for a table that has this many rows, and splits them. They're only read, so this
// keeps its marks in a copy.
pub fn Swaps.of_picks(picks: [I], rows: Size) -> Swaps<I> fails Refusal {
  claim succeeds == are_picks(picks, rows)
  claim if succeeds {
    result.size == rows
      and moves_by(positions(result.steps), padded(indices(picks), rows), :forward)
  }

  given: ProofOnly<List<Int>> = proof_only(indices(picks))
  check_range(picks, rows)
  var lent = copy picks, marks = Marks.blank(picks, rows)
  mark_picked(edit marks, edit lent, rows)
  proof holds_front(picks, rows)
  var walk = PickWalk(edit marks, edit lent, given, rows, :forward)
  var batch = Batch(), steps = List<(I, I)>()
  while walk.fill(edit batch, edit marks, edit lent) {
    invariant walk.is_under_way(marks, lent, given, rows, :forward)
    invariant positions(steps) == walk.trail.swaps

    add_steps(edit steps, batch.swaps())
  }

  Swaps { size: rows, steps }
}

// Does what `reorder.apply` does with the order, or `apply_picks` with the picks.
pub fn Swaps.apply<I: IndexWord, T: Any>(self, edit items: [T]) fails Refusal {
  claim succeeds == (items.size == @size)
  claim if succeeds {
    is_swapped(items, old items, positions(@steps))
  } else {
    identical(items, old items)
  }

  spec given = items
  spec var made: [(Int, Int)] = []
  @apply_all((edit arrays) => {
    invariant is_swapped(items, given, made)

    prove made == arrays.earlier
    spec before = items
    arrays.move(edit items)
    proof swaps_chain(given, made, before, arrays.swaps(), items)
    spec made = made + arrays.swaps()
  })

  prove made == positions(@steps)
}

// Does that to several arrays together, and takes the same kind of closure as `reorder.apply_all`.
pub fn Swaps.apply_all(self, arrays: fn(edit Mover)) fails Refusal {
  var mover = Mover.checked(@size, arrays)
  for done, (a, b) in @steps {
    invariant mover.earlier + mover.swaps() == positions(@steps)[..done]

    mover.swap(Int(a.bits()), Int(b.bits()), arrays)
  }

  mover.flush(arrays)
  prove mover.earlier == positions(@steps)
}

// Reverses `apply`.
pub fn Swaps.undo<I: IndexWord, T: Any>(self, edit items: [T]) fails Refusal {
  claim succeeds == (items.size == @size)
  claim if succeeds {
    is_swapped(old items, items, positions(@steps))
  } else {
    identical(items, old items)
  }

  spec given = items
  spec var made: [(Int, Int)] = []
  @undo_all((edit arrays) => {
    invariant is_swapped(items, given, made)

    prove made == arrays.earlier
    spec before = items
    arrays.move(edit items)
    proof swaps_chain(given, made, before, arrays.swaps(), items)
    spec made = made + arrays.swaps()
  })

  prove made == positions(@steps).reversed()
  proof reversal_undoes(items, given, positions(@steps))
}

// Reverses `apply_all`, and takes the same kind of closure.
pub fn Swaps.undo_all(self, arrays: fn(edit Mover)) fails Refusal {
  var mover = Mover.checked(@size, arrays)
  for left, (a, b) in reverse @steps {
    invariant mover.earlier + mover.swaps() == positions(@steps)[left..].reversed()

    mover.swap(Int(a.bits()), Int(b.bits()), arrays)
  }

  mover.flush(arrays)
  prove mover.earlier == positions(@steps).reversed()
}

fn add_steps<I: IndexWord>(edit steps: List<(I, I)>, swaps: [(Int, Int)]) {
  proved require every (a, b) in swaps {
    a >= 0 and b >= 0 and I.from_bits(u64(a)).bits() == a and I.from_bits(u64(b)).bits() == b
  }

  claim positions(steps) == positions(old steps) + swaps

  done = steps.size
  steps.grow_by(swaps.size, (I.from_bits(0), I.from_bits(0)))
  for k, (a, b) in swaps { steps[done + k] = (I.from_bits(u64(a)), I.from_bits(u64(b))) }
}
