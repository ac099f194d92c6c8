// The calls that change an order into another one.

import ./index_word { IndexWord }
import ./marks { Marks }
import ./refusal { Refusal, WrongSize }

// Turns each link of each cycle around. An entry is only written once it has been visited, so no
// mark is overwritten.
pub fn invert<I: IndexWord>(edit order: [I]) fails Refusal {
  var marks = Marks.checked(edit order)
  for start in 0..order.size {
    var at = start, next = marks.visit(edit order, start) else continue
    loop {
      after = marks.visit(edit order, next)
      order[next] = I.from_bits(u64(at))
      (at, next) = (next, after else break)
    }
  }
}

// Each entry of the result depends on no other entry of `second`, so no cycle has to be followed.
pub fn compose<I: IndexWord>(first: [I], edit second: [I]) fails Refusal {
  if first.size != second.size {
    fail :wrong_size(WrongSize { array: 0, size: first.size, expected: second.size })
  }

  Marks.checked(edit second).check_other(edit second, first)
  for edit entry in second { entry = first[Int(entry.bits())] }
}
