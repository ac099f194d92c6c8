// Times each call on orders of several shapes, in nanoseconds for each row, and then on picks, in
// milliseconds for the whole call. The arguments are the numbers of rows to try.

import random
import reorder { IndexWord, Mover, Swaps }

// A short call is repeated until it has handled this many rows.
const rows_per_round = 2_000_000
const rounds = 3

type Shape = shuffled | nearly_sorted | pairs | rotated | reversed | sorted

fn make_order(shape: Shape, size: Size) -> List<u32> {
  var order = List.filled_by(size, at => u32(at)), rng = random.new(1)
  match shape {
    :shuffled => rng.shuffle(edit order)
    :nearly_sorted => for at in 0..size by 8 { rng.shuffle(edit order[at..min(at + 8, size)]) }
    :pairs => {
      var partners = copy order
      rng.shuffle(edit partners)
      for at in 1..size by 2 { order.swap(partners[at - 1], partners[at]) }
    }
    :rotated => order.rotate_left(1)
    :reversed => order.reverse()
    :sorted => {}
  }

  order
}

type Table { ids: List<Int>, prices: List<F64>, days: List<u32> }

fn Table.new(size: Size) -> Table {
  Table {
    ids: List.filled_by(size, row => row),
    prices: List.filled_by(size, row => F64(row)),
    days: List.filled_by(size, row => u32(row)),
  }
}

fn Table.move(edit self, edit arrays: Mover) {
  arrays.move_three(edit @ids, edit @prices, edit @days)
}

// What a program would do without the package. It doesn't check the order.
fn Table.copy_in_order(edit self, order: [u32]) {
  @ids = order.map(from => @ids[from])
  @prices = order.map(from => @prices[from])
  @days = order.map(from => @days[from])
}

fn Table.has_whole_rows(self) -> Bool {
  for row, id in @ids {
    if @prices[row] != F64(id) or @days[row] != id { return false }
  }

  true
}

// The seconds that one call takes in the best round, if it handles this many rows.
fn seconds_for<E>(size: Size, call: fn() fails E) -> F64 fails E {
  repeats = rows_per_round.ceil_div(size)
  var best = F64.infinity()
  for _ in 0..rounds {
    start = Clock.monotonic()
    for _ in 0..repeats { call() }
    best = min(best, (Clock.monotonic() - start).float_seconds())
  }

  best / F64(repeats)
}

fn timed<E>(size: Size, call: fn() fails E) -> Text fails E {
  cell((seconds_for(size, call) * 1e9 / F64(size)).to_fixed(1))
}

fn timed_whole<E>(size: Size, call: fn() fails E) -> Text fails E {
  cell((seconds_for(size, call) * 1e3).to_fixed(3))
}

fn cell(text: Str) -> Text { text.pad_start(9) }

fn time_calls(shape: Shape, size: Size) -> Text {
  var order = make_order(shape, size), other = copy order, rows = Table(size)
  var swaps = Swaps.of(order), line = shape.name.pad_end(14)
  line += timed(size, () => reorder.check(edit order))
  line += timed(size, () => reorder.apply_all(edit order, (edit arrays) => rows.move(edit arrays)))
  line += timed(size, () => reorder.undo_all(edit order, (edit arrays) => rows.move(edit arrays)))
  line += timed(size, () => reorder.invert(edit other))
  line += timed(size, () => reorder.compose(order, edit other))
  line += timed(size, () => swaps = Swaps.of(order))
  line += timed(size, () => swaps.apply_all((edit arrays) => rows.move(edit arrays)))
  line += timed(size, () => rows.copy_in_order(order))
  if not rows.has_whole_rows() { panic("the rows were split up") }
  line
}

fn time_picks<I: IndexWord>(title: Str, given: [I], size: Size) -> Text {
  var picks = copy given, rows = Table(size)
  var swaps = Swaps.of_picks(picks, size), line = title.pad_end(20)

  // The check may read each pick once for each of the others.
  work = min(picks.size, size / picks.size) * picks.size
  line += timed_whole(work, () => reorder.check_picks(edit picks, size))
  line += timed_whole(work, () => {
    reorder.apply_picks_all(edit picks, size, (edit arrays) => rows.move(edit arrays))
  })

  line += timed_whole(work, () => {
    reorder.undo_picks_all(edit picks, size, (edit arrays) => rows.move(edit arrays))
  })

  line += timed_whole(work, () => swaps = Swaps.of_picks(picks, size))
  line += timed_whole(work, () => swaps.apply_all((edit arrays) => rows.move(edit arrays)))
  if not rows.has_whole_rows() { panic("the rows were split up") }
  line
}

// Tries 100 picks, 1,000 and so on, from each end, and then a filter that keeps half of the rows.
fn print_pick_times(size: Size) {
  calls = ["check", "apply", "undo", "split", "replay"]
  Console.print("picks".pad_end(20) + calls.map(cell).join(""))
  order = make_order(:shuffled, size)
  var count = 100
  while count <= size {
    Console.print(time_picks("{count} shuffled", order[..count], size))
    Console.print(time_picks("{count} negative", order[..count].map(row => Int(row) - size), size))
    count *= 10
  }

  half = order[..size.ceil_div(2)].sorted()
  Console.print(time_picks("{half.size} rising", half, size))
}

fn main() -> u8 {
  calls = ["check", "apply", "undo", "invert", "compose", "split", "replay", "copying"]
  for argument in Env.args() {
    size = argument.to_int() else 0
    if not (1 <= size <= 1 << 32) {
      Log.line("a number of rows has to be from 1 to 2^32")
      return 2
    }

    Console.print("{size} rows".pad_end(14) + calls.map(cell).join(""))
    for shape in Shape.all { Console.print(time_calls(shape, size)) }
    print_pick_times(size)
  }

  0
}
