// Runs every call on two million shuffled rows, far more than fit in the processor's nearest
// caches.

import random
import reorder { Swaps }
import ./support/confirm { confirm }

const size = 2_000_000

fn main() {
  identity = List.filled_by(size, at => u32(at))
  var given = copy identity, rng = random.new(1)
  rng.shuffle(edit given)

  var order = copy given, ids = copy identity, names = identity.map(id => "row {id}")
  reorder.apply_all(edit order, (edit arrays) => arrays.move_two(edit ids, edit names))

  confirm(order == given and ids == given and names == given.map(id => "row {id}"), "apply")
  reorder.undo(edit order, edit ids)
  confirm(order == given and ids == identity, "undo")

  swaps = Swaps.of(order)
  swaps.apply(edit ids)
  confirm(ids == given, "applying the swaps")
  swaps.undo(edit ids)
  confirm(ids == identity, "undoing the swaps")

  reorder.invert(edit order)
  confirm(given.map(from => order[from]) == identity, "invert")
  reorder.compose(given, edit order)
  confirm(order == identity, "compose")

  // A repeat in the last entry is found with nearly every mark set.
  given[size - 1] = given[0]
  order = copy given
  reorder.apply(edit order, edit ids) catch refusal {
    confirm(refusal == :repeated(size - 1) and order == given and ids == identity, "a refusal")
    return
  }

  panic("a repeated index was accepted")
}
