// The calls that change an order into another one.

import ./index_word { IndexWord }
import ./orders { check_other, holds_every_position, is_order, mark_order }
import ./refusal { Refusal, WrongSize }
import ./top_bit_marks { TopBitMarks }
import ./walkers { Queue, Walker }

// Turns each link of each cycle around.
pub fn invert<I: IndexWord>(edit order: [I], reach: Size) fails Refusal {
  claim succeeds == is_order(old order)
  claim if succeeds { is_inverse(order, old order) } else { identical(order, old order) }

  given: ProofOnly<List<I>> = proof_only(order)
  var marks = mark_order(edit order), queue = Queue(reach)
  for start in 0..order.size {
    invariant is_partly_turned(given, order, marks, queue.waiting())
    invariant every at in 0..start { not marks.has(order, at) }

    next = marks.visit(edit order, start) else continue
    walker = Walker { start, holder: start, next }
    if not queue.defer(walker, start) {
      turn_links(walker, edit order, edit marks, edit queue, given)
    }

    while queue.is_full() {
      invariant is_partly_turned(given, order, marks, queue.waiting())

      turn_links(queue.pop(), edit order, edit marks, edit queue, given)
    }
  }

  while not queue.is_empty() {
    invariant is_partly_turned(given, order, marks, queue.waiting())
    invariant every at in 0..order.size { not marks.has(order, at) }

    turn_links(queue.pop(), edit order, edit marks, edit queue, given)
  }
}

// Points each entry back at the one before it, which is the walker's holder, until the walker
// reaches the start of any stretch or joins the queue. An entry is only written once it has been
// visited, so no mark is overwritten.
inline fn turn_links<I: IndexWord>(
  from: Walker,
  edit order: [I],
  edit marks: TopBitMarks,
  edit queue: Queue,
  given: ProofOnly<List<I>>,
) {
  proved require is_order(given)
  proved require is_partly_turned(given, order, marks, queue.waiting() + [from])
  claim is_partly_turned(given, order, marks, queue.waiting())
  claim every at in 0..order.size {
    if marks.has(order, at) { (old marks).has(old order, at) }
  }

  proof holds_every_position(given)
  var walker = from
  loop {
    invariant is_partly_turned(given, order, marks, queue.waiting() + [walker])

    at = walker.next
    after = marks.visit(edit order, at)
    order[at] = I.from_bits(u64(walker.holder))
    walker = Walker { ..walker, holder: at, next: after else return }
    if walker.next != walker.start and queue.defer(walker, at) { return }
  }
}

// Each entry of the result depends on no other entry of `second`, so no cycle has to be followed.
pub fn compose<I: IndexWord>(first: [I], edit second: [I]) fails Refusal {
  if first.size != second.size {
    fail :wrong_size(WrongSize { array: 0, size: first.size, expected: second.size })
  }

  check_other(mark_order(edit second), edit second, first)
  for edit entry in second { entry = first[Int(entry.bits())] }
}

// Each index leads to an entry that leads back.
pub spec fn is_inverse<I: IndexWord>(inverse: [I], order: [I]) -> Bool {
  inverse.size == order.size and every at, entry in order {
    entry.bits() < inverse.size and inverse[entry.bits()].bits() == at
  }
}

// A position that's still marked has its own index. The link from any other has been turned around,
// or else a walker is about to do that.
spec fn is_partly_turned<I: IndexWord>(
  given: [I],
  order: [I],
  marks: TopBitMarks,
  walkers: [Walker],
) -> Bool {
  order.size == given.size
    and (marks is :on_heap(_) or order.size <= I.top_bit)
    and (every walker in walkers {
      0 <= walker.holder < given.size and walker.next == given[walker.holder].bits()
    })
    and every at in 0..given.size {
      if marks.has(order, at) {
        identical(marks.entry(order, at), given[at])
      } else {
        is_turned(order, marks, at, given[at].bits())
          or any walker in walkers { walker.holder == at }
      }
    }
}

spec fn is_turned<I: IndexWord>(order: [I], marks: TopBitMarks, from: Int, to: Int) -> Bool {
  0 <= to < order.size and not marks.has(order, to) and order[to].bits() == from
}
