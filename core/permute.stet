// Checks an order and the caller's arrays, and then moves the arrays along the order's cycles.

import ./batch { Batch }
import ./cycles { Direction, Walk }
import ./index_word { IndexWord }
import ./links { Links }
import ./marks { Marks, indices }
import ./mover { Mover }
import ./refusal { Refusal }
import ./walkers

pub fn arrays<I: IndexWord>(edit order: [I], direction: Direction, each_array: fn(edit Mover))
    fails Refusal {
  claim identical(order, old order)

  // The arrays are measured first, since nothing may fail while the order is marked.
  var mover = Mover.checked(order.size, each_array)
  given: ProofOnly<List<Int>> = proof_only(indices(order))
  var marks = Marks.checked(edit order)
  var walk = Walk(marks, order, given, order.size, walkers.reach(order.size), direction)
  while fill(edit walk, edit mover.batch, edit marks, edit order) {
    invariant walk.is_under_way(marks, order, given, direction)

    mover.flush(each_array)
  }

  prove every at in 0..order.size {
    not marks.has(order, at) and marks.index(order, at) == given[at]
  }

  prove every at in 0..order.size { order[at].bits() == (old order)[at].bits() }
  prove every at in 0..order.size {
    identical(I.from_bits(order[at].bits()), order[at])
      and identical(I.from_bits(order[at].bits()), (old order)[at])
  }
}

// The usual kind of marks gets its own copy of the walk, which then needn't ask at every step. That
// saves about a tenth of the time.
inline fn fill<I: IndexWord>(
  edit walk: Walk,
  edit batch: Batch,
  edit marks: Marks,
  edit order: [I],
) -> Bool {
  if marks is :aside(_) { return walk.fill(edit batch, edit marks, edit order) }
  var in_place = Marks.in_place
  has_more = walk.fill(edit batch, edit in_place, edit order)
  marks = in_place
  has_more
}
