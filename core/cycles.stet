// Follows the cycles of a permutation, and turns them into swaps.

// Going forward, position i gets the item from order[i]. Going backward, it sends its item there.
pub type Direction = forward | backward

// Calls `swap` for each step of the permutation: a cycle of k positions takes k - 1 of them.
// `visit` returns the index at a position the first time that it's asked, and none after that.
pub inline fn walk(size: Size, direction: Direction, visit: fn(Int) -> Int?, swap: fn(Int, Int)) {
  for start in 0..size {
    // The holder has the one item that has been moved and isn't in its place yet. Going forward,
    // that's the start's item, which is pushed along the cycle. Going backward, each item passes
    // through the start.
    var holder = start, next = visit(start) else continue
    while visit(next) is some(after) {
      swap(holder, next)
      if direction == :forward { holder = next }
      next = after
    }
  }
}
