// An order or picks that have been split into swaps once, to be used many times.

import ./batch { Batch }
import ./cycles { Walk, moves_by }
import ./index_word { IndexWord, row_of }
import ./links { ReadOnly }
import ./mover { History, Mover }
import ./one_array { move_one }
import ./orders { holds_every_position, indices, is_order }
import ./padding { padded }
import ./pick_calls
import ./picks { are_picks, front_fits }
import ./ranges { rows_of }
import ./refusal { Refusal }
import ./swap_lists { is_swapped, is_within, reversal_undoes }
import ./walkers

// The fewest swaps that do what an order or picks do. Using them needs no marks and no second check
// of the list, so they can be shared between readers.
pub type Swaps<I: IndexWord> {
  // The count of rows, which every array must have.
  pub readonly size: Size,
  // Pairs of positions that trade items, in the order in which they do. Negative picks can reach
  // positions that are too large for I. Such a number is negative here, and `positions_of` reads
  // it.
  pub readonly steps: List<(I, I)>,
}
  claim is_within(positions(@steps, @size), @size)

// The steps as plain numbers.
pub spec fn positions<I: IndexWord>(steps: [(I, I)], rows: Int) -> [(Int, Int)] {
  steps.map(((a, b)) => (Int.wrap(a.unsigned()), row_of(b, rows)))
}

// The two positions that one of the steps trades.
pub inline fn Swaps.positions_of(self, step: (I, I)) -> (Int, Int) {
  claim [result] == positions([step], @size)

  (Int.wrap(step.0.unsigned()), step.1.row(@size))
}

// The step for a position in the front and a picked row. A row that's too large for I was picked by
// a negative number, and is kept as that. The front can't have more positions than I has values, so
// those fit if the sign bit is used too.
inline fn step_for<I: IndexWord>(front: Int, row: Int, rows: Size) -> (I, I) {
  claim if 0 <= front < rows and holds_front<I>(front) { result.0.unsigned() == front }
  claim if 0 <= row < rows and holds_row<I>(row, rows) { row_of(result.1, rows) == row }

  // Asking about the table first keeps an order's steps from paying for this.
  is_far = I.is_signed and u64(rows) > I.top_bit and row >= I.top_bit
  pick = if is_far { row - rows } else { row }
  (I.from_bits(u64.wrap(front)), I.from_bits(u64.wrap(pick)))
}

// Checks an order and splits it. The order is only read, so this keeps its marks on the heap.
pub fn Swaps.of(order: [I]) -> Swaps<I> fails Refusal {
  claim succeeds == is_order(order)
  claim if succeeds {
    result.size == order.size
      and moves_by(positions(result.steps, order.size), indices(order), :forward)
  }

  given: ProofOnly<List<Int>> = proof_only(indices(order))
  var links = ReadOnly.checked(order)

  // A walk is always lent a list to edit, for marks that are kept in it. These links hold their
  // order and never look at that list, so an empty one does, and takes no memory.
  var none_lent = List<I>()
  var walk = Walk(links, none_lent, given, order.size, walkers.reach(order.size), :forward)
  var batch = Batch(), steps = List<(I, I)>()
  while walk.fill(edit batch, edit links, edit none_lent) {
    invariant walk.is_under_way(links, none_lent, given, :forward)
    invariant positions(steps, order.size) == walk.trail.swaps

    proof holds_every_position(order)
    add_steps(edit steps, batch.swaps(), order.size)
  }

  Swaps { size: order.size, steps }
}

// Checks picks for a table that has this many rows, and splits them. They're only read, so this
// keeps its marks in a copy.
pub fn Swaps.of_picks(picks: [I], rows: Size) -> Swaps<I> fails Refusal {
  claim succeeds == are_picks(picks, rows)
  claim if succeeds {
    result.size == rows
      and moves_by(positions(result.steps, rows), padded(rows_of(picks, rows), rows), :forward)
  }

  proof if are_picks(picks, rows) {
    front_fits(picks, rows)
    steps_fit(picks, rows)
  }

  var steps = List<(I, I)>()
  spec var made: [(Int, Int)] = []
  pick_calls.split(picks, rows, (edit mover) => {
    invariant positions(steps, rows) == made

    prove made == mover.earlier
    add_steps(edit steps, mover.batch.swaps(), rows)
    spec made = made + mover.swaps()
  })

  Swaps { size: rows, steps }
}

// Does what `reorder.apply` does with the order, or `apply_picks` with the picks.
pub fn Swaps.apply<I: IndexWord, T: Any>(self, edit items: [T]) fails Refusal {
  claim succeeds == (items.size == @size)
  claim if succeeds {
    is_swapped(items, old items, positions(@steps, @size))
  } else {
    identical(items, old items)
  }

  move_one(edit items, arrays => @play_forward(arrays))
}

// Does that to several arrays together, and takes the same kind of closure as `reorder.apply_all`.
pub fn Swaps.apply_all(self, arrays: fn(edit Mover)) fails Refusal { @play_forward(arrays) }

// Reverses `apply`.
pub fn Swaps.undo<I: IndexWord, T: Any>(self, edit items: [T]) fails Refusal {
  claim succeeds == (items.size == @size)
  claim if succeeds {
    is_swapped(old items, items, positions(@steps, @size))
  } else {
    identical(items, old items)
  }

  move_one(edit items, arrays => @play_backward(arrays))
  proof reversal_undoes(items, old items, positions(@steps, @size))
}

// Reverses `apply_all`, and takes the same kind of closure.
pub fn Swaps.undo_all(self, arrays: fn(edit Mover)) fails Refusal { @play_backward(arrays) }

// These two return the swaps that they made, for proofs.
fn Swaps.play_forward(self, arrays: fn(edit Mover)) -> ignorable History fails Refusal {
  claim if succeeds { result == positions(@steps, @size) }

  var mover = Mover.checked(@size, arrays)
  for done, step in @steps {
    invariant mover.earlier + mover.swaps() == positions(@steps, @size)[..done]

    (a, b) = @positions_of(step)
    mover.swap(a, b, arrays)
  }

  mover.flush(arrays)
  mover.earlier
}

fn Swaps.play_backward(self, arrays: fn(edit Mover)) -> ignorable History fails Refusal {
  claim if succeeds { result == positions(@steps, @size).reversed() }

  var mover = Mover.checked(@size, arrays)
  for left, step in reverse @steps {
    invariant mover.earlier + mover.swaps() == positions(@steps, @size)[left..].reversed()

    (a, b) = @positions_of(step)
    mover.swap(a, b, arrays)
  }

  mover.flush(arrays)
  mover.earlier
}

fn add_steps<I: IndexWord>(edit steps: List<(I, I)>, swaps: [(Int, Int)], rows: Size) {
  spec fit = every (a, b) in swaps {
    0 <= a < rows and 0 <= b < rows and holds_front<I>(a) and holds_row<I>(b, rows)
  }

  claim if fit { positions(steps, rows) == positions(old steps, rows) + swaps }

  done = steps.size
  steps.grow_by(swaps.size, (I.from_bits(0), I.from_bits(0)))
  for k, (a, b) in swaps { steps[done + k] = step_for(a, b, rows) }
}

// A step can hold this position first.
spec fn holds_front<I: IndexWord>(at: Int) -> Bool { I.from_bits(u64.wrap(at)).unsigned() == at }

// A step can hold this row second, since a pick can name it.
spec fn holds_row<I: IndexWord>(row: Int, rows: Int) -> Bool {
  if I.is_signed {
    row < I.top_bit or rows - row <= I.top_bit
  } else {
    I.from_bits(u64.wrap(row)).bits() == row
  }
}

// The picks are different, so one of them, read without its sign, is at least the front's last
// position. That's why every position there can be stored, even if the table has rows that can't.
proof fn steps_fit<I: IndexWord>(picks: [I], rows: Size) {
  require are_picks(picks, rows), picks.size <= rows
  claim every at in 0..picks.size { holds_front<I>(at) }
  claim every row in rows_of(picks, rows) { holds_row<I>(row, rows) }

  unsigned = rows_of(picks, 2 * I.top_bit)
  prove I.from_bits(0).bits() >= 0
  prove every number in unsigned { number >= 0 }
  prove every j in 0..picks.size {
    every i in 0..j { unsigned[i] != unsigned[j] }
  }

  if picks.size > 0 and every number in unsigned { number < picks.size - 1 } {
    pigeonhole_in_range(unsigned, number => number, 0, picks.size - 1)
  }
}
