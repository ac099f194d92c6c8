// Why a call was refused. A call that's refused has changed nothing.
pub type Refusal =
  // The index at this position of the list names no row. An order's indices go from 0 to its
  // size - 1, and picks from minus the count of rows to that count - 1.
  | out_of_range(Int)
  // The index at this position of the list names the same row as an earlier one.
  | repeated(Int)
  | wrong_size(WrongSize)
  // A closure, or a part of its call, made two calls side by side, which could share an array.
  | second_call

// An array that doesn't have an item for each row. The call's arrays are counted from 0.
pub data WrongSize { array: Int, size: Size, expected: Size }

Refusal is Shown {
  fn text(self) -> LogLine {
    match self {
      :out_of_range(at) => "the index at position {at} is out of range"
      :repeated(at) => "the index at position {at} repeats an earlier one"
      :wrong_size(wrong) => "array {wrong.array} has size {wrong.size}, not {wrong.expected}"
      :second_call => "the closure made a second call: name all of its arrays in one, as in arrays.move(edit a, (edit rest) => rest.move(edit b)), or with move_table or move_each"
    }
  }
}
