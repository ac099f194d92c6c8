// Follows the cycles of a permutation, and turns them into swaps.
//
// Each walker has one item in hand, at its `holder`. Every other position that it has visited has
// its final item. Going forward, the item is the start's, and it's pushed along the cycle. Going
// backward, the holder stays at the start, and has the item that belongs at `next`.

import ./walkers { Queue, Walker }

// Going forward, position i gets the item from order[i]. Going backward, it sends its item there.
pub type Direction = forward | backward

// Calls `swap` for each step of the permutation: a cycle of k positions takes k - 1 of them.
// `visit` returns the index at a position the first time that it's asked, and none after that.
// Any reach gives the same result, though by other swaps.
pub inline fn walk(
  size: Size,
  reach: Size,
  direction: Direction,
  visit: fn(Int) -> Int?,
  swap: fn(Int, Int),
) {
  var queue = Queue(reach)
  for start in 0..size {
    next = visit(start) else continue
    walker = Walker { start, holder: start, next }
    if not queue.defer(walker, start) { advance(walker, edit queue, direction, visit, swap) }
    while queue.is_full() { advance(queue.pop(), edit queue, direction, visit, swap) }
  }

  while not queue.is_empty() { advance(queue.pop(), edit queue, direction, visit, swap) }
}

// Takes steps until the walker closes its cycle, runs into another walker or joins the queue.
inline fn advance(
  from: Walker,
  edit queue: Queue,
  direction: Direction,
  visit: fn(Int) -> Int?,
  swap: fn(Int, Int),
) {
  var walker = from
  while walker.next != walker.start {
    at = walker.next
    walker.next = visit(at) else return join(walker, edit queue, direction, swap)
    swap(walker.holder, at)
    if direction == :forward { walker.holder = at }
    if walker.next != walker.start and queue.defer(walker, at) { return }
  }
}

// Only one link leads to a position, so a walker that reaches a visited one has reached the start
// of another's stretch. One swap settles one of their two items, and the other walker takes over
// both stretches.
inline fn join(behind: Walker, edit queue: Queue, direction: Direction, swap: fn(Int, Int)) {
  edit ahead = queue.began_at(behind.next) else panic("a stretch of a cycle has lost its walker")
  swap(behind.holder, ahead.holder)
  ahead.start = behind.start
  if direction == :backward { ahead.holder = behind.holder }
}
