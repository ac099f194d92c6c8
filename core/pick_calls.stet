// The three things that a call can do with picks. They all go through `start`.

import ./chains { PickWalk }
import ./cycles { Direction, moves_by }
import ./index_word { IndexWord }
import ./mover { History, Mover, no_more }
import ./padding { padded }
import ./pick_marks { PickMarks }
import ./picks { are_picks, front_fits, is_ready, mark_picked }
import ./ranges { Signs, are_rows, check_pick_range, is_in_range, rows_of }
import ./refusal { Refusal }
import ./signed_marks { SignedMarks }
import ./top_bit_marks { TopBitMarks }

// Fails unless the picks name different rows of the table.
pub fn check<I: IndexWord>(edit picks: [I], rows: Size) fails Refusal {
  claim succeeds == are_picks(old picks, rows)
  claim identical(picks, old picks)

  var job = Job.check
  start(edit job, edit picks, rows, check_pick_range(picks, rows))
}

// Checks the caller's arrays and the picks, and then moves the arrays as the picks say. It
// returns the swaps that it made, for proofs.
pub fn move_arrays<I: IndexWord>(
  edit picks: [I],
  rows: Size,
  direction: Direction,
  each_array: fn(edit Mover),
) -> ignorable History fails Refusal {
  claim identical(picks, old picks)
  claim if succeeds {
    moves_by(result, padded(rows_of(picks, rows), rows), direction)
  }

  var job = Job.walk(direction, Mover.checked(rows, each_array))
  start(edit job, edit picks, rows, check_pick_range(picks, rows), each_array)
}

// Checks picks that can't be edited, and then shows their swaps to `each_batch`, through a Mover
// that has no arrays. The marks go in a copy, which is only made if the picks are in range.
pub fn split<I: IndexWord>(picks: [I], rows: Size, each_batch: fn(edit Mover)) fails Refusal {
  signs = check_pick_range(picks, rows)
  var lent = copy picks, job = Job.walk(:forward, Mover(rows))
  start(edit job, edit lent, rows, signs, each_batch)
}

// What to do with picks that have no repeat: nothing more, or give their swaps to a Mover.
type Job = check | walk(Direction, Mover)

spec fn Job.is_new(self) -> Bool {
  if self is :walk(_, mover) { mover.earlier.is_empty() } else { true }
}

// Gives picks that are in range the marks that suit them. Each kind has its own copy of `run`.
fn start<I: IndexWord>(
  edit job: Job,
  edit picks: [I],
  rows: Size,
  signs: Signs,
  each_batch: fn(edit Mover) = no_more,
) -> ignorable History fails Refusal {
  proved require are_rows(rows_of(picks, rows), rows) and job.is_new()
  proved require (signs is :none_negative) == is_in_range(picks, rows)

  match signs {
    :none_negative => run(edit job, TopBitMarks.blank(picks, rows), edit picks, rows, each_batch)
    :some_negative => run(edit job, SignedMarks.blank(picks, rows), edit picks, rows, each_batch)
  }
}

// Looks for a repeat, and then does the job.
fn run<I: IndexWord, M: PickMarks<I>>(
  edit job: Job,
  take marks: M,
  edit picks: [I],
  rows: Size,
  each_batch: fn(edit Mover),
) -> History fails Refusal {
  proved require is_ready(marks, picks, rows) and job.is_new()
  claim succeeds == are_picks(old picks, rows)
  claim identical(picks, old picks)
  claim if succeeds and old job is :walk(direction, _) {
    moves_by(result, padded(rows_of(picks, rows), rows), direction)
  }

  given: ProofOnly<List<Int>> = proof_only(rows_of(picks, rows))
  mark_picked(edit marks, edit picks, rows)
  match edit job {
    :check => {
      marks.clear(edit picks)
      proof_only([])
    }
    :walk(direction, mover) => {
      spec wanted = direction
      proof front_fits(old picks, rows)
      var walk = PickWalk(edit marks, edit picks, given, rows, direction)
      while walk.fill(edit mover.batch, edit marks, edit picks) {
        invariant walk.is_under_way(marks, picks, given, rows, direction)
          and mover.earlier == walk.trail.swaps
        invariant direction == wanted
        invariant marks.hides(picks, old picks)

        mover.flush(each_batch)
      }

      mover.earlier
    }
  }
}
