// Why a call was refused. A call that's refused has changed nothing.
pub type Refusal =
  // The index at this position of the list is negative, or isn't less than the list's size.
  | out_of_range(Int)
  // The index at this position of the list is also at an earlier one.
  | repeated(Int)
  | wrong_size(WrongSize)

// An array that isn't as long as the order. The call's arrays are counted from 0.
pub data WrongSize { array: Int, size: Size, expected: Size }

Refusal is Shown {
  fn text(self) -> LogLine {
    match self {
      :out_of_range(at) => "the index at position {at} is out of range"
      :repeated(at) => "the index at position {at} repeats an earlier one"
      :wrong_size(wrong) => "array {wrong.array} has size {wrong.size}, not {wrong.expected}"
    }
  }
}
