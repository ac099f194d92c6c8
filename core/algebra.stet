// The calls that change an order into another one.

import ./index_word { IndexWord }
import ./marks { Marks }
import ./refusal { Refusal, WrongSize }
import ./walkers { Queue, Walker }

// Turns each link of each cycle around.
pub fn invert<I: IndexWord>(edit order: [I], reach: Size) fails Refusal {
  var marks = Marks.checked(edit order), queue = Queue(reach)
  for start in 0..order.size {
    next = marks.visit(edit order, start) else continue
    walker = Walker { start, holder: start, next }
    if not queue.defer(walker, start) { turn_links(walker, edit order, edit marks, edit queue) }
    while queue.is_full() { turn_links(queue.pop(), edit order, edit marks, edit queue) }
  }

  while not queue.is_empty() { turn_links(queue.pop(), edit order, edit marks, edit queue) }
}

// Points each entry back at the one before it, which is the walker's holder, until the walker
// reaches the start of any stretch or joins the queue. An entry is only written once it has been
// visited, so no mark is overwritten.
inline fn turn_links<I: IndexWord>(
  from: Walker,
  edit order: [I],
  edit marks: Marks,
  edit queue: Queue,
) {
  var walker = from
  loop {
    at = walker.next
    after = marks.visit(edit order, at)
    order[at] = I.from_bits(u64(walker.holder))
    walker = Walker { ..walker, holder: at, next: after else return }
    if walker.next != walker.start and queue.defer(walker, at) { return }
  }
}

// Each entry of the result depends on no other entry of `second`, so no cycle has to be followed.
pub fn compose<I: IndexWord>(first: [I], edit second: [I]) fails Refusal {
  if first.size != second.size {
    fail :wrong_size(WrongSize { array: 0, size: first.size, expected: second.size })
  }

  Marks.checked(edit second).check_other(edit second, first)
  for edit entry in second { entry = first[Int(entry.bits())] }
}
