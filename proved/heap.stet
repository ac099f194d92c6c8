// Rules about heap memory. `mark_order` and `TopBitMarks.blank` claim where their own marks go.

part of proved

// Where an order of this many rows has a spare bit, negative picks keep their marks off the heap,
// unless they're over 32,768 i32s from over 2^30 rows.
fn signed_marks_avoid_heap<I: IndexWord>(picks: [I], rows: Size) -> SignedMarks {
  claim if I.is_signed
      and are_rows(rows_of(picks, rows), rows)
      and rows <= I.top_bit
      and result is :on_heap(_) {
    I.top_bit == 1 << 31 and rows > 1 << 30 and picks.size > 32_768
  }

  SignedMarks.blank(picks, rows)
}

// Using swaps takes no memory from the heap, even to move Texts.
pub fn swaps_never_allocate(split: Swaps<u32>, edit names: [Text]) {
  claim never allocates

  split.apply(edit names)
  split.undo(edit names)
}

// Naming arrays takes no heap memory, however many there are.
pub fn naming_never_allocates(
  edit arrays: Mover,
  edit a: [Text],
  edit b: List<Int>,
  edit columns: [List<Int>],
) {
  claim never allocates

  arrays.move(edit a, (edit rest) => {
    rest.move_table(edit b, move_column, (edit last) => last.move_each(edit columns, move_column))
  })
}
