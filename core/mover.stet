// Makes the same swaps in each of the caller's arrays.
//
// The caller names its arrays in a closure, since they may be of any number and types. The closure
// is called once to measure them, and then once for each batch of swaps, so that each array is
// worked on in a tight loop of its own.
//
// An array that was named twice would lose its rows, and a slice has no address to compare. But the
// compiler refuses an array that's in one call twice, so a closure may only make one call.

import ./batch { Batch }
import ./refusal { Refusal, WrongSize }
import ./swap_lists { is_swapped }

// The swaps that a closure has been given. Only proofs keep them, so they take no memory.
pub type History = ProofOnly<List<(Int, Int)>>

// Moves the items of each array that it's given. It can't be copied, since an array that was given
// to a copy would be neither measured nor counted.
pub unique type Mover {
  // The size that every array must have.
  size: Size,
  internal batch: Batch,
  // The swaps of the batches before this one, for proofs about a closure. See proved/closures.stet.
  pub readonly earlier: ProofOnly<List<(Int, Int)>> = proof_only([]),
  // How many arrays this call of the closure has named so far.
  arrays_named: Int = 0,
  // Whether the closure, or the part of it that's running, has made its one call.
  has_called: Bool = false,
  // These two are set while the arrays are measured, which is when there are no swaps.
  arrays_measured: Int = 0,
  refusal: Refusal? = none,
}

// Has this array reordered, and then any that `rest` names.
//
// The array is still borrowed while `rest` runs, so naming it there again doesn't compile. Two
// closures side by side wouldn't be as safe, since each could reach the same array through a port.
pub fn Mover.move<T: Any>(edit self, edit items: [T], rest: fn(edit Mover) = no_more) {
  @refuse_second_call()
  @move_items(edit items)
  @move_part(rest)
}

// Like `move`, for two arrays.
pub fn Mover.move_two<A: Any, B: Any>(
  edit self,
  edit a: [A],
  edit b: [B],
  rest: fn(edit Mover) = no_more,
) {
  @refuse_second_call()
  @move_items(edit a)
  @move_items(edit b)
  @move_part(rest)
}

// Like `move`, for three arrays.
pub fn Mover.move_three<A: Any, B: Any, C: Any>(
  edit self,
  edit a: [A],
  edit b: [B],
  edit c: [C],
  rest: fn(edit Mover) = no_more,
) {
  @refuse_second_call()
  @move_items(edit a)
  @move_items(edit b)
  @move_items(edit c)
  @move_part(rest)
}

// Like `move`, for four arrays.
pub fn Mover.move_four<A: Any, B: Any, C: Any, D: Any>(
  edit self,
  edit a: [A],
  edit b: [B],
  edit c: [C],
  edit d: [D],
  rest: fn(edit Mover) = no_more,
) {
  @refuse_second_call()
  @move_items(edit a)
  @move_items(edit b)
  @move_items(edit c)
  @move_items(edit d)
  @move_part(rest)
}

// Has the arrays that `part` names in a table reordered, and then any that `rest` names.
//
//     arrays.move_table(edit stock, Stock.move, (edit rest) => supplier.move(edit rest))
//
// `part` is pure so that it can't reach an array outside the table, which `rest` could name again.
pub fn Mover.move_table<T: Any>(
  edit self,
  edit table: T,
  part: pure fn(edit T, edit Mover),
  rest: fn(edit Mover) = no_more,
) {
  @refuse_second_call()
  @move_part((edit arrays) => part(edit table, edit arrays))
  @move_part(rest)
}

// Like `move_table`, for each entry of a list. An entry may be an array, or a whole table.
//
//     arrays.move_each(edit columns, (edit column, edit part) => part.move(edit column))
//
// The list has to be where the arrays are kept. One that's built from them holds copies, and
// nothing notices that only those move.
pub fn Mover.move_each<T: Any>(
  edit self,
  edit list: [T],
  part: pure fn(edit T, edit Mover),
  rest: fn(edit Mover) = no_more,
) {
  @refuse_second_call()
  for edit entry in list { @move_part((edit arrays) => part(edit entry, edit arrays)) }
  @move_part(rest)
}

// The `rest` of a call that has no more arrays to name.
pub fn no_more(edit _arrays: Mover) {}

// Every call begins with this, and ends with a `move_part` of its rest.
fn Mover.refuse_second_call(edit self) {
  if not @has_called { return }
  if not @batch.is_empty() {
    panic("the closure made a second call that it didn't make at first")
  }

  @refusal = :second_call  // This replaces any wrong size.
}

// A part may make one call of its own. Even if it makes none, the call that it's in has been made.
fn Mover.move_part(edit self, part: fn(edit Mover)) {
  @has_called = false
  part(edit self)
  @has_called = true
}

// Measures one array, or makes the batch's swaps in it.
fn Mover.move_items<T: Any>(edit self, edit items: [T]) {
  // Where an item goes depends on the batch alone, so it's the same in every array.
  claim is_swapped(items, old items, @swaps())
  claim is_permutation(items, old items)
  claim @swaps() == (old self).swaps() and @earlier == old @earlier and @size == old @size

  // While the arrays are measured, one of the wrong size is noted and none is changed.
  claim if @swaps().is_empty() {
    identical(items, old items)
      and (@refusal is none) == (old @refusal is none and items.size == @size)
  }

  if @batch.is_empty() { return @measure(items.size) }
  if items.size != @size {
    panic("an array's size changed while it was being reordered")
  }

  if @arrays_named == @arrays_measured { panic("the closure named more arrays than at first") }
  @arrays_named += 1
  for (a, b) in @batch.swaps() { items.swap(a, b) }
}

fn Mover.measure(edit self, size: Size) {
  if size != @size and @refusal is none {
    @refusal = :wrong_size(WrongSize { array: @arrays_measured, size, expected: @size })
  }

  @arrays_measured += 1
}

// A Mover that has measured no arrays. Giving `batch` a default instead would make this slower.
internal inline fn Mover.new(size: Size) -> Mover { Mover { size, batch: Batch() } }

// Fails if the closure makes a second call, or names an array of another size.
internal fn Mover.checked(size: Size, arrays: fn(edit Mover)) -> Mover fails Refusal {
  var mover = Mover(size)
  arrays(edit mover)
  if mover.refusal is some(refusal) { fail refusal }

  // These two are still empty, but this makes it plain whatever the closure is.
  mover.batch.clear()
  mover.earlier = proof_only([])
  mover
}

// Adds a swap to the batch. Call `flush` after the last one.
internal inline fn Mover.swap(edit self, a: Int, b: Int, arrays: fn(edit Mover)) {
  @batch.push(a, b)
  if @batch.is_full() { @flush(arrays) }
}

internal fn Mover.flush(edit self, arrays: fn(edit Mover)) {
  if @batch.is_empty() { return }
  so_far: History = proof_only(@earlier + @swaps())
  @arrays_named = 0
  @has_called = false
  arrays(edit self)
  @earlier = so_far
  if @arrays_named != @arrays_measured { panic("the closure named fewer arrays than at first") }
  @batch.clear()
}

// The swaps that this call of the closure makes in each array.
pub spec fn Mover.swaps(self) -> [(Int, Int)] { @batch.swaps() }
