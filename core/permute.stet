// Checks an order and the caller's arrays, and then moves the arrays along the order's cycles.

import ./cycles { Direction }
import ./index_word { IndexWord }
import ./marks { Marks, indices }
import ./mover { Mover }
import ./refusal { Refusal }
import ./walkers

pub fn arrays<I: IndexWord>(edit order: [I], direction: Direction, each_array: fn(edit Mover))
    fails Refusal {
  // The arrays are measured first, since nothing may fail while the order is marked.
  var mover = Mover.checked(order.size, each_array)
  given: ProofOnly<List<I>> = proof_only(order)
  var marks = Marks.checked(edit order)
  size = order.size
  cycles.walk(
    size,
    walkers.reach(size),
    direction,
    proof_only(indices(given)),
    at => marks.visit(edit order, at),
    (a, b) => mover.swap(a, b, each_array),
  )

  mover.flush(each_array)
}
