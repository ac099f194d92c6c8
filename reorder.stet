// Checks, inverts, composes and applies index permutations in place, so that several parallel
// arrays can be reordered together without copies.
//
// An order is a list of integers that has each index from 0 to its size - 1 once. `order[i]` is the
// position that the item for position `i` comes from, so [2, 0, 1] turns a, b, c into c, a, b.
//
// Most calls take the order with `edit`, since they keep their visited marks in its top bits. They
// hand it back exactly as it was, unless they say that they change it.

pub module

import ./core/index_word
import ./core/marks
import ./core/refusal

// The types that an order can be made of: u8 to u64, i8 to i32, and Int.
pub trait IndexWord = index_word.IndexWord

pub type Refusal = refusal.Refusal

// Fails unless the list is a permutation. The other calls check their lists too, so there's no need
// to call this first.
pub fn check<I: IndexWord>(edit order: [I]) fails Refusal {
  if marks.has_spare_bit(order) {
    marks.mark_in_place(edit order)
    marks.unmark_all(edit order)
  } else {
    _ = marks.mark_aside(order)
  }
}
