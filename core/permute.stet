// Checks an order and the caller's arrays, and then moves the arrays along the order's cycles.

import ./cycles { Direction }
import ./index_word { IndexWord }
import ./marks
import ./mover { Mover }
import ./refusal { Refusal }

pub fn arrays<I: IndexWord>(edit order: [I], direction: Direction, each_array: fn(edit Mover))
    fails Refusal {
  // The arrays are measured first, since nothing may fail while the order is marked.
  var mover = Mover.checked(order.size, each_array)
  size = order.size
  if marks.has_spare_bit(order) {
    marks.mark_in_place(edit order)
    cycles.walk(
      size,
      direction,
      at => marks.visit_in_place(edit order, at),
      (a, b) => mover.swap(a, b, each_array),
    )
  } else {
    var aside = marks.mark_aside(order)
    cycles.walk(
      size,
      direction,
      at => marks.visit_aside(order, edit aside, at),
      (a, b) => mover.swap(a, b, each_array),
    )
  }

  mover.flush(each_array)
}
