// An order that has been split into swaps once, to be used many times.

import ./batch { Batch }
import ./cycles { Walk }
import ./index_word { IndexWord }
import ./links { ReadOnly }
import ./marks
import ./mover { Mover }
import ./refusal { Refusal }
import ./walkers

// The fewest swaps that do what an order does. Using them needs no marks and no second check of the
// order, so they can be shared between readers.
pub type Swaps<I: IndexWord> {
  // The size of the order, which every array must have.
  pub readonly size: Size,
  // Pairs of positions that trade items, in the order in which they do.
  pub readonly steps: List<(I, I)>,
}

// Checks an order and splits it. The order is only read, so this keeps its marks aside.
pub fn Swaps.of(order: [I]) -> Swaps<I> fails Refusal {
  claim succeeds == marks.is_order(order)
  claim if succeeds { result.size == order.size }

  given: ProofOnly<List<Int>> = proof_only(marks.indices(order))
  var links = ReadOnly.checked(order), nothing = List<I>()
  var walk = Walk(links, nothing, given, order.size, walkers.reach(order.size), :forward)
  var batch = Batch(), steps = List<(I, I)>()
  while walk.fill(edit batch, edit links, edit nothing) {
    invariant walk.is_under_way(links, nothing, given, :forward)

    add_steps(edit steps, batch.swaps())
  }

  Swaps { size: order.size, steps }
}

// Does what `reorder.apply` does with the order.
pub fn Swaps.apply<I: IndexWord, T: Any>(self, edit items: [T]) fails Refusal {
  @apply_all((edit arrays) => arrays.move(edit items))
}

// Does what `reorder.apply_all` does with the order, and takes the same kind of closure.
pub fn Swaps.apply_all(self, arrays: fn(edit Mover)) fails Refusal {
  var mover = Mover.checked(@size, arrays)
  for (a, b) in @steps { mover.swap(Int(a.bits()), Int(b.bits()), arrays) }
  mover.flush(arrays)
}

// Reverses `apply`.
pub fn Swaps.undo<I: IndexWord, T: Any>(self, edit items: [T]) fails Refusal {
  @undo_all((edit arrays) => arrays.move(edit items))
}

// Reverses `apply_all`, and takes the same kind of closure.
pub fn Swaps.undo_all(self, arrays: fn(edit Mover)) fails Refusal {
  var mover = Mover.checked(@size, arrays)
  for (a, b) in reverse @steps { mover.swap(Int(a.bits()), Int(b.bits()), arrays) }
  mover.flush(arrays)
}

fn add_steps<I: IndexWord>(edit steps: List<(I, I)>, swaps: [(Int, Int)]) {
  done = steps.size
  steps.grow_by(swaps.size, (I.from_bits(0), I.from_bits(0)))
  for k, (a, b) in swaps { steps[done + k] = (I.from_bits(u64(a)), I.from_bits(u64(b))) }
}
