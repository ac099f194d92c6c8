// Runs every call on picks from ten million rows, and compares a few picks' time with an order's.

import random
import reorder { IndexWord, Swaps }
import ./support/confirm { confirm }

const rows = 10_000_000

// `given` may write the rows in `front` as negative picks.
fn run_calls<I: IndexWord + Equal>(given: [I], front: [u32], identity: [u32]) {
  var picks = copy given, ids = copy identity
  reorder.apply_picks(edit picks, rows, edit ids)
  confirm(picks == given and ids[..given.size] == front, "applying {given.size} picks")

  arranged = copy ids
  reorder.undo_picks(edit picks, rows, edit ids)
  confirm(picks == given and ids == identity, "undoing {given.size} picks")

  swaps = Swaps.of_picks(picks, rows)
  swaps.apply(edit ids)
  confirm(ids == arranged, "applying the swaps of {given.size} picks")
  swaps.undo(edit ids)
  confirm(ids == identity, "undoing the swaps of {given.size} picks")
}

// Counts every other pick from the end.
fn with_mixed_signs(picks: [u32]) -> List<i32> {
  List.filled_by(picks.size, at => i32(Int(picks[at]) - at % 2 * rows))
}

// The best of three runs, so that a pause of the machine's doesn't count.
fn best_time<E>(call: fn() fails E) -> Duration fails E {
  var best = 1h
  for _ in 0..3 {
    start = Clock.monotonic()
    call()
    best = min(best, Clock.monotonic() - start)
  }

  best
}

fn time_calls<I: IndexWord>(given: [I], edit ids: [u32]) -> Duration {
  var picks = copy given
  best_time(() => {
    reorder.check_picks(edit picks, rows)
    reorder.apply_picks(edit picks, rows, edit ids)
    reorder.undo_picks(edit picks, rows, edit ids)
    Swaps.of_picks(picks, rows).apply(edit ids)
  })
}

fn main() {
  identity = List.filled_by(rows, at => u32(at))
  var order = copy identity, rng = random.new(1)
  rng.shuffle(edit order)

  // The check takes the most passes when the count of picks is near the square root of the rows.
  for count in [100, 3000, rows / 2] {
    run_calls(order[..count], order[..count], identity)
    run_calls(with_mixed_signs(order[..count]), order[..count], identity)
  }

  // This is one chain through every row.
  run_calls(identity[1..], identity[1..], identity)

  // This counts every row from the end.
  run_calls(List.filled_by(rows, at => -1 - at), identity.reversed(), identity)

  var ids = copy identity
  whole = best_time(() => reorder.apply(edit order, edit ids))
  for picking in [
    time_calls(order[..100], edit ids),
    time_calls(with_mixed_signs(order[..100]), edit ids),
  ] {
    if picking * 100 >= whole { panic("100 picks took {picking}, and a whole order {whole}") }
  }
}
