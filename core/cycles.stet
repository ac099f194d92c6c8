// Follows the cycles of a permutation, and turns them into swaps.

// Calls `swap` for each step of the permutation: a cycle of k positions takes k - 1 of them.
// `visit` returns the index at a position the first time that it's asked, and none after that.
pub inline fn walk(size: Size, visit: fn(Int) -> Int?, swap: fn(Int, Int)) {
  for start in 0..size {
    var at = start, next = visit(start) else continue
    while visit(next) is some(after) {
      swap(at, next)
      (at, next) = (next, after)
    }
  }
}
