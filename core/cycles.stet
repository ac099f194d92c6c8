// Follows the cycles of a permutation, and turns them into swaps.
//
// Each walker has one item in hand, at its `holder`. Every other position that it has visited has
// its final item. Going forward, the item is the start's, and it's pushed along the cycle. Going
// backward, the holder stays at the start, and has the item that belongs at `next`.

import ./batch { Batch }
import ./index_word { IndexWord }
import ./links { Links }
import ./swap_lists { is_direct, is_within, source }
import ./walkers { Queue, Walker }

// Going forward, position i gets the item from order[i]. Going backward, it sends its item there.
pub type Direction = forward | backward

// Gives the steps of a permutation, a batch at a time. A cycle of k positions takes k - 1 of them.
pub type Walk {
  size: Size,
  direction: Direction,
  queue: Queue,
  // Every position before this one has been visited.
  start: Int = 0,
  pub readonly trail: ProofOnly<Trail>,
}

// Any reach gives the same result, though by other swaps.
pub inline fn Walk.new<I: IndexWord, L: Links<I>>(
  links: L,
  lent: [I],
  order: ProofOnly<List<Int>>,
  size: Size,
  reach: Size,
  direction: Direction,
) -> Walk {
  proved require order.size == size
  proved require every at, index in order {
    0 <= index < size and links.has(lent, at) and links.index(lent, at) == index
  }

  claim result.is_under_way(links, lent, order, direction) and result.trail.swaps.is_empty()

  Walk { size, direction, queue: Queue(reach), trail: proof_only(Trail { order }) }
}

// Replaces the batch with the next swaps, and returns false if there are none left.
pub inline fn Walk.fill<I: IndexWord, L: Links<I>>(
  edit self,
  edit batch: Batch,
  edit links: L,
  edit lent: [I],
) -> Bool {
  spec order = (old self).trail.order
  spec direction = old @direction
  spec before = (old self).trail.swaps

  proved require @is_under_way(links, lent, @trail.order, @direction)
  claim @is_under_way(links, lent, order, direction) and @trail.swaps == before + batch.swaps()
  claim result == not batch.is_empty()
  claim if not result {
    moves_by(@trail.swaps, order, direction)
      and every at, index in order { not links.has(lent, at) and links.index(lent, at) == index }
  }

  batch.clear()
  while not batch.is_full() {
    invariant @is_under_way(links, lent, order, direction)
      and @trail.swaps == before + batch.swaps()

    if @start < @size and not @queue.is_full() {
      start = @start
      @start += 1
      next = @visit(start, edit links, edit lent) else continue
      walker = Walker { start, holder: start, next }
      prove @trail.is_sound(direction, @queue.waiting() + [walker])
      if not @queue.defer(walker, start) { @advance(walker, edit batch, edit links, edit lent) }
    } else if @queue.is_empty() {
      break
    } else {
      @advance(@queue.pop(), edit batch, edit links, edit lent)
    }
  }

  not batch.is_empty()
}

// Takes steps until the walker closes its cycle, runs into another walker or joins the queue, where
// it also waits for the next batch.
inline fn Walk.advance<I: IndexWord, L: Links<I>>(
  edit self,
  from: Walker,
  edit batch: Batch,
  edit links: L,
  edit lent: [I],
) {
  proved require @trail.is_sound(@direction, @queue.waiting() + [from])
    and @trail.agrees_with(links, lent)
  claim @trail.is_sound(@direction, @queue.waiting()) and @trail.agrees_with(links, lent)
  claim @trail.extends((old self).trail, batch, old batch)

  var walker = from
  while walker.next != walker.start {
    invariant @trail.is_sound(@direction, @queue.waiting() + [walker])
      and @trail.agrees_with(links, lent)
    invariant @trail.extends((old self).trail, batch, old batch)

    at = walker.next
    walker.next = @visit(at, edit links, edit lent) else return @join(walker, edit batch)
    @swap(walker.holder, at, edit batch)
    if @direction == :forward { walker.holder = at }
    prove @trail.is_sound(@direction, @queue.waiting() + [walker])
    if walker.next == walker.start or @queue.defer(walker, at) { return }
    if batch.is_full() { return @queue.push(walker) }
  }
}

// Only one link leads to a position, so a walker that reaches a visited one has reached the start
// of another's stretch. One swap settles one of their two items, and the other walker takes over
// both stretches.
inline fn Walk.join(edit self, behind: Walker, edit batch: Batch) {
  proved require @trail.is_sound(@direction, @queue.waiting() + [behind])
  claim @trail.is_sound(@direction, @queue.waiting())
  claim @trail.extends((old self).trail, batch, old batch)
    and @trail.visited == (old self).trail.visited

  (place, ahead) =
    @queue.began_at(behind.next) else panic("a stretch of a cycle has lost its walker")
  holder = if @direction == :forward { ahead.holder } else { behind.holder }
  joined = Walker { start: behind.start, holder, next: ahead.next }
  @swap(behind.holder, ahead.holder, edit batch)
  @queue.replace(place, joined)
}

inline fn Walk.visit<I: IndexWord, L: Links<I>>(
  edit self,
  at: Int,
  edit links: L,
  edit lent: [I],
) -> Int? {
  @trail = proof_only(Trail { ..@trail, visited: @trail.visited + [at] })
  links.visit(edit lent, at)
}

inline fn Walk.swap(edit self, a: Int, b: Int, edit batch: Batch) {
  @trail = proof_only(@trail.with_swap(a, b))
  batch.push(a, b)
}

// The claims above are written in these terms.

// What a walk has done so far. Only proofs keep this.
pub spec data Trail { order: List<Int>, visited: List<Int> = [], swaps: List<(Int, Int)> = [] }

spec fn Trail.with_swap(self, a: Int, b: Int) -> Trail {
  Trail { ..self, swaps: @swaps + [(a, b)] }
}

// The links are the order's, and are marked just where the walk hasn't been.
spec fn Trail.agrees_with<I: IndexWord, L: Links<I>>(self, links: L, lent: [I]) -> Bool {
  every at, index in @order {
    links.index(lent, at) == index and links.has(lent, at) == not @visited.has(at)
  }
}

// The trail and the batch have gained the same swaps.
spec fn Trail.extends(self, earlier: Trail, batch: Batch, earlier_batch: Batch) -> Bool {
  kept = earlier_batch.swaps().size
  @order == earlier.order
    and (every at in earlier.visited { @visited.has(at) })
    and earlier_batch.swaps().is_prefix_of(batch.swaps())
    and @swaps == earlier.swaps + batch.swaps()[kept..]
}

// What's true between batches.
pub spec fn Walk.is_under_way<I: IndexWord, L: Links<I>>(
  self,
  links: L,
  lent: [I],
  order: [Int],
  direction: Direction,
) -> Bool {
  @trail.order == order
    and @size == order.size
    and @direction == direction
    and @trail.is_sound(direction, @queue.waiting())
    and @trail.agrees_with(links, lent)
    and 0 <= @start <= @size
    and every at in 0..@start { @trail.visited.has(at) }
}

// These swaps leave every item where the order says.
pub spec fn moves_by(swaps: [(Int, Int)], order: [Int], direction: Direction) -> Bool {
  is_within(swaps, order.size)
    and (direction == :backward or is_direct(swaps, order))
    and every at in 0..order.size { is_settled(swaps, order, direction, at) }
}

// This position has its final item.
pub spec fn is_settled(swaps: [(Int, Int)], order: [Int], direction: Direction, at: Int) -> Bool {
  match direction {
    :forward => order.get(at) == source(swaps, at)
    :backward => order.get(source(swaps, at)) == at
  }
}

// What's true between steps. A position has its first item until it's visited, and then its final
// one, unless it's one walker's holder.
spec fn Trail.is_sound(self, direction: Direction, walkers: [Walker]) -> Bool {
  opaque

  (every index in @order { 0 <= index < @order.size })
    and is_within(@swaps, @order.size)
    and (direction == :backward or is_direct(@swaps, @order))
    and (every walker in walkers { @has_item_in_hand(walker, direction) })
    and (every j in 0..walkers.size {
      every i in 0..j { walkers[i].holder != walkers[j].holder }
    })
    and every at in 0..@order.size {
      if @visited.has(at) {
        is_settled(@swaps, @order, direction, at) or any walker in walkers { walker.holder == at }
      } else {
        source(@swaps, at) == at
      }
    }
}

spec fn Trail.has_item_in_hand(self, walker: Walker, direction: Direction) -> Bool {
  item = source(@swaps, walker.holder)
  0 <= walker.holder < @order.size and @visited.has(walker.holder) and match direction {
    :forward => item == walker.start and @order[walker.holder] == walker.next
    :backward => walker.holder == walker.start and @order.get(item) == walker.next
  }
}

pub proof fn reversal_goes_backward(swaps: [(Int, Int)], order: [Int]) {
  require moves_by(swaps, order, :forward)
  claim moves_by(swaps.reversed(), order, :backward)

  swap_lists.reversal_is_inverse(swaps, order.size)
}
