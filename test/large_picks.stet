// Runs every call on picks from ten million rows, and compares a few picks' time with an order's.

import random
import reorder { Swaps }

const rows = 10_000_000

fn confirm(holds: Bool, what: Str) {
  if not holds { panic("wrong after {what}") }
}

fn run_calls(given: [u32], identity: [u32]) {
  var picks = copy given, ids = copy identity
  reorder.apply_picks(edit picks, rows, edit ids)
  confirm(picks == given and ids[..given.size] == given, "applying {given.size} picks")

  arranged = copy ids
  reorder.undo_picks(edit picks, rows, edit ids)
  confirm(picks == given and ids == identity, "undoing {given.size} picks")

  swaps = Swaps.of_picks(picks, rows)
  swaps.apply(edit ids)
  confirm(ids == arranged, "applying the swaps of {given.size} picks")
  swaps.undo(edit ids)
  confirm(ids == identity, "undoing the swaps of {given.size} picks")
}

// The best of three runs, so that a pause of the machine's doesn't count.
fn best_time<E>(call: fn() fails E) -> Duration fails E {
  var best = 1h
  for _ in 0..3 {
    start = Clock.monotonic()
    call()
    best = min(best, Clock.monotonic() - start)
  }

  best
}

fn main() {
  identity = List.filled_by(rows, at => u32(at))
  var order = copy identity, rng = random.new(1)
  rng.shuffle(edit order)

  // The check takes the most passes when the count of picks is near the square root of the rows.
  for count in [100, 3000, rows / 2] { run_calls(order[..count], identity) }
  run_calls(identity[1..], identity)  // This is one chain through every row.

  var ids = copy identity, few = copy order[..100]
  whole = best_time(() => reorder.apply(edit order, edit ids))
  picking = best_time(() => {
    reorder.check_picks(edit few, rows)
    reorder.apply_picks(edit few, rows, edit ids)
    reorder.undo_picks(edit few, rows, edit ids)
    Swaps.of_picks(few, rows).apply(edit ids)
  })

  if picking * 100 >= whole { panic("100 picks took {picking}, and a whole order {whole}") }
}
