// Follows the cycles of a permutation, and turns them into swaps.
//
// Each walker has one item in hand, at its `holder`. Every other position that it has visited has
// its final item. Going forward, the item is the start's, and it's pushed along the cycle. Going
// backward, the holder stays at the start, and has the item that belongs at `next`.

import ./swap_lists { is_direct, is_within, source }
import ./walkers { Queue, Walker }

// Going forward, position i gets the item from order[i]. Going backward, it sends its item there.
pub type Direction = forward | backward

// Calls `swap` for each step of the permutation: a cycle of k positions takes k - 1 of them.
// `visit` returns the index at a position the first time that it's asked, and none after that.
// Any reach gives the same result, though by other swaps.
//
// A claim can't name a closure's calls, so the result lists them, for proofs alone.
pub inline fn walk(
  size: Size,
  reach: Size,
  direction: Direction,
  order: ProofOnly<List<Int>>,
  visit: fn(Int) -> Int?,
  swap: fn(Int, Int),
) -> ignorable ProofOnly<Trail> {
  proved require order.size == size and every index in order { 0 <= index < size }
  claim every at in 0..size { result.visited.has(at) }
  claim if result.is_true_to_order { moves_by(result.swaps, order, direction) }

  var queue = Queue(reach), trail: ProofOnly<Trail> = proof_only(Trail { order })
  for start in 0..size {
    invariant trail.order == order and trail.is_sound(direction, queue.waiting())
    invariant every at in 0..start { trail.visited.has(at) }

    next = noted_visit(start, visit, edit trail) else continue
    walker = Walker { start, holder: start, next }
    prove trail.is_sound(direction, queue.waiting() + [walker])
    if not queue.defer(walker, start) {
      advance(walker, edit queue, direction, visit, swap, edit trail)
    }

    while queue.is_full() {
      invariant trail.order == order and trail.is_sound(direction, queue.waiting())
      invariant every at in 0..=start { trail.visited.has(at) }

      advance(queue.pop(), edit queue, direction, visit, swap, edit trail)
    }
  }

  while not queue.is_empty() {
    invariant trail.order == order and trail.is_sound(direction, queue.waiting())
    invariant every at in 0..size { trail.visited.has(at) }

    advance(queue.pop(), edit queue, direction, visit, swap, edit trail)
  }

  trail
}

// Takes steps until the walker closes its cycle, runs into another walker or joins the queue.
inline fn advance(
  from: Walker,
  edit queue: Queue,
  direction: Direction,
  visit: fn(Int) -> Int?,
  swap: fn(Int, Int),
  edit trail: ProofOnly<Trail>,
) {
  proved require trail.is_sound(direction, queue.waiting() + [from])
  claim trail.is_sound(direction, queue.waiting()) and trail.extends(old trail)

  var walker = from
  while walker.next != walker.start {
    invariant trail.is_sound(direction, queue.waiting() + [walker]) and trail.extends(old trail)

    at = walker.next
    walker.next = noted_visit(at, visit, edit trail)
      else return join(walker, edit queue, direction, swap, edit trail)
    noted_swap(walker.holder, at, swap, edit trail)
    if direction == :forward { walker.holder = at }
    prove trail.is_sound(direction, queue.waiting() + [walker])
    if walker.next != walker.start and queue.defer(walker, at) { return }
  }
}

// Only one link leads to a position, so a walker that reaches a visited one has reached the start
// of another's stretch. One swap settles one of their two items, and the other walker takes over
// both stretches.
inline fn join(
  behind: Walker,
  edit queue: Queue,
  direction: Direction,
  swap: fn(Int, Int),
  edit trail: ProofOnly<Trail>,
) {
  proved require trail.is_sound(direction, queue.waiting() + [behind])
  claim trail.is_sound(direction, queue.waiting()) and trail.extends(old trail)

  (place, ahead) =
    queue.began_at(behind.next) else panic("a stretch of a cycle has lost its walker")
  holder = if direction == :forward { ahead.holder } else { behind.holder }
  joined = Walker { start: behind.start, holder, next: ahead.next }
  proof joining_is_sound(trail, direction, queue.waiting(), place, behind, joined)
  noted_swap(behind.holder, ahead.holder, swap, edit trail)
  queue.replace(place, joined)
}

inline fn noted_visit(at: Int, visit: fn(Int) -> Int?, edit trail: ProofOnly<Trail>) -> Int? {
  next = visit(at)
  trail = proof_only(trail.with_visit(at, next))
  next
}

inline fn noted_swap(a: Int, b: Int, swap: fn(Int, Int), edit trail: ProofOnly<Trail>) {
  swap(a, b)
  trail = proof_only(trail.with_swap(a, b))
}

// The claims above are written in these terms.

// The calls that a walk has made.
pub spec data Trail {
  order: List<Int>,
  visited: List<Int> = [],
  swaps: List<(Int, Int)> = [],
  // Whether each call of `visit` has given the right answer for the order.
  is_true_to_order: Bool = true,
}

spec fn Trail.with_visit(self, at: Int, answer: Int?) -> Trail {
  is_right = if 0 <= at < @order.size and not @visited.has(at) {
    answer is some(index) and index == @order[at]
  } else {
    answer is none
  }

  Trail { ..self, visited: @visited + [at], is_true_to_order: @is_true_to_order and is_right }
}

spec fn Trail.with_swap(self, a: Int, b: Int) -> Trail {
  Trail { ..self, swaps: @swaps + [(a, b)] }
}

spec fn Trail.extends(self, earlier: Trail) -> Bool {
  @order == earlier.order and every at in earlier.visited { @visited.has(at) }
}

// These swaps leave every item where the order says.
pub spec fn moves_by(swaps: [(Int, Int)], order: [Int], direction: Direction) -> Bool {
  is_within(swaps, order.size)
    and (direction == :backward or is_direct(swaps, order))
    and every at in 0..order.size { is_settled(swaps, order, direction, at) }
}

// This position has its final item.
pub spec fn is_settled(swaps: [(Int, Int)], order: [Int], direction: Direction, at: Int) -> Bool {
  match direction {
    :forward => order.get(at) == source(swaps, at)
    :backward => order.get(source(swaps, at)) == at
  }
}

// What's true between steps. A position has its first item until it's visited, and then its final
// one, unless it's one walker's holder.
spec fn Trail.is_sound(self, direction: Direction, walkers: [Walker]) -> Bool {
  if not @is_true_to_order { return true }
  (every index in @order { 0 <= index < @order.size })
    and is_within(@swaps, @order.size)
    and (direction == :backward or is_direct(@swaps, @order))
    and (every walker in walkers { @has_item_in_hand(walker, direction) })
    and (every j in 0..walkers.size {
      every i in 0..j { walkers[i].holder != walkers[j].holder }
    })
    and every at in 0..@order.size {
      if @visited.has(at) {
        is_settled(@swaps, @order, direction, at) or any walker in walkers { walker.holder == at }
      } else {
        source(@swaps, at) == at
      }
    }
}

spec fn Trail.has_item_in_hand(self, walker: Walker, direction: Direction) -> Bool {
  item = source(@swaps, walker.holder)
  0 <= walker.holder < @order.size and @visited.has(walker.holder) and match direction {
    :forward => item == walker.start and @order[walker.holder] == walker.next
    :backward => walker.holder == walker.start and @order.get(item) == walker.next
  }
}

proof fn joining_is_sound(
  trail: Trail,
  direction: Direction,
  waiting: [Walker],
  place: Int,
  behind: Walker,
  joined: Walker,
) {
  require 0 <= place < waiting.size, trail.is_sound(direction, waiting + [behind])
  require waiting[place].start == behind.next
  require joined.start == behind.start and joined.next == waiting[place].next
  require joined.holder == if direction == :forward { waiting[place].holder } else { behind.holder }
  claim trail.with_swap(behind.holder, waiting[place].holder)
    .is_sound(direction, waiting.with_item_at(place, joined))

  if not trail.is_true_to_order { return }
  ahead = waiting[place]
  all = waiting + [behind]
  after = trail.with_swap(behind.holder, ahead.holder)
  left = waiting.with_item_at(place, joined)
  prove all[place] == ahead and all[waiting.size] == behind and left[place] == joined
  prove trail.has_item_in_hand(ahead, direction) and trail.has_item_in_hand(behind, direction)
  prove every i in 0..waiting.size { all[i] == waiting[i] and waiting[i].holder != behind.holder }
  prove every i in 0..waiting.size { i == place or waiting[i].holder != ahead.holder }
  prove every at in 0..trail.order.size {
    source(after.swaps, at) == source(
      trail.swaps,
      if at == behind.holder {
        ahead.holder
      } else if at == ahead.holder {
        behind.holder
      } else {
        at
      },
    )
  }

  prove every walker in left { after.has_item_in_hand(walker, direction) }
  prove is_settled(
    after.swaps,
    trail.order,
    direction,
    if direction == :forward { behind.holder } else { ahead.holder },
  )
}
