// Reorders more than 2^31 items by u32 indices, which leaves them no spare bit. This needs 11 GB.

import reorder

const size = (1 << 31) + 1000
const shift = 1001

fn source(at: Int) -> Int { (at + shift) % size }
fn item(at: Int) -> u8 { u8(at % 251) }

fn main() {
  var order = List.filled_by(size, at => u32(source(at))), items = List.filled_by(size, item)
  reorder.apply(edit order, edit items)
  for at in 0..size {
    if order[at] != source(at) or items[at] != item(source(at)) { panic("apply is wrong at {at}") }
  }

  reorder.invert(edit order)
  for at in 0..size {
    if order[source(at)] != at { panic("invert is wrong at {at}") }
  }
}
