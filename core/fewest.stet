// Proves that no list of swaps is shorter than a walk's. Nothing here runs.
//
// Take any other list that does the order. Its swaps tie the positions into groups, and each swap
// joins at most two. A cycle lies within one group, and so does each of the walk's swaps. The walk
// settles a new position with each swap, and leaves one in every group that no swap settles. So it
// has no more swaps than there are positions less groups, and the other list has no fewer.

import ./swap_lists { is_direct, is_within, reversal_is_inverse, source }

pub proof fn direct_swaps_are_fewest(swaps: [(Int, Int)], other: [(Int, Int)], order: [Int]) {
  require is_within(swaps, order.size), is_direct(swaps, order)
  require is_within(other, order.size), every at, index in order { source(other, at) == index }
  claim swaps.size <= other.size

  size = order.size
  reversal_is_inverse(other, size)
  prove every at, index in order { leader(other, index) == leader(other, at) } by {
    items_stay_in_groups(other, at)
  }

  direct_swaps_stay_in_groups(swaps, other, order)
  direct_swaps_settle(swaps, order)
  leaders_are_deposed_singly(other)

  // There's a different token for each position and each of the walk's swaps.
  prove every j in 0..size + swaps.size {
    every i in 0..j { token(swaps, other, size, i) != token(swaps, other, size, j) }
  }

  pigeonhole_in_range(
    range_list(0, size + swaps.size),
    k => token(swaps, other, size, k),
    0,
    size + other.size,
  )
}

// A token is a position, or from `size` on, one of the other list's swaps.
spec fn token(swaps: [(Int, Int)], other: [(Int, Int)], size: Int, k: Int) -> Int {
  if swaps.get(k - size) is some((settled, _)) { return settled }
  if deposed_by(other, k) is some(step) { size + step } else { holder(swaps, k) }
}

// The position that stands for this one's group.
spec fn leader(swaps: [(Int, Int)], at: Int) -> Int {
  (a, b) = swaps.last() else return at
  before = swaps[..swaps.size - 1]
  if leader(before, at) == leader(before, a) { leader(before, b) } else { leader(before, at) }
}

// The first swap that may have stopped this position from being a leader.
spec fn deposed_by(swaps: [(Int, Int)], at: Int) -> Int? {
  (a, _) = swaps.last() else return none
  before = swaps[..swaps.size - 1]
  if deposed_by(before, at) is some(step) { return step }
  if leader(before, a) == at { before.size } else { none }
}

// The unsettled position that a walk's swaps lead to from this one.
spec fn holder(swaps: [(Int, Int)], at: Int) -> Int {
  (a, b) = swaps.last() else return at
  before = holder(swaps[..swaps.size - 1], at)
  if before == a { b } else { before }
}

proof fn items_stay_in_groups(swaps: [(Int, Int)], at: Int) {
  claim leader(swaps, source(swaps, at)) == leader(swaps, at)

  if swaps.last() is some((a, b)) {
    items_stay_in_groups(
      swaps[..swaps.size - 1],
      if at == a { b } else if at == b { a } else { at },
    )
  }
}

proof fn leaders_are_deposed_singly(swaps: [(Int, Int)]) {
  claim every at: Int {
    if deposed_by(swaps, at) is some(step) {
      0 <= step < swaps.size
    } else {
      leader(swaps, at) == at
    }
  }

  claim every one: Int {
    every another: Int {
      if deposed_by(swaps, one) is some(step) and deposed_by(swaps, another) == step {
        one == another
      }
    }
  }

  if swaps.size > 0 { leaders_are_deposed_singly(swaps[..swaps.size - 1]) }
}

proof fn direct_swaps_stay_in_groups(swaps: [(Int, Int)], other: [(Int, Int)], order: [Int]) {
  require is_within(swaps, order.size), is_direct(swaps, order)
  require every at, index in order { leader(other, index) == leader(other, at) }
  claim every at in 0..order.size { leader(other, source(swaps, at)) == leader(other, at) }
  claim every at in 0..order.size { leader(other, holder(swaps, at)) == leader(other, at) }

  if swaps.size > 0 {
    direct_swaps_stay_in_groups(swaps[..swaps.size - 1], other, order)
  }
}

// Each swap settles its first position for good, so no two have the same one.
proof fn direct_swaps_settle(swaps: [(Int, Int)], order: [Int]) {
  require is_within(swaps, order.size), is_direct(swaps, order)
  require every j in 0..order.size {
    every i in 0..j { order[i] != order[j] }
  }

  claim every (a, _) in swaps { source(swaps, a) == order[a] }
  claim every j in 0..swaps.size {
    every i in 0..j { swaps[i].0 != swaps[j].0 }
  }

  claim every at in 0..order.size {
    0 <= holder(swaps, at) < order.size and every (a, _) in swaps { holder(swaps, at) != a }
  }

  if swaps.last() is some((a, b)) {
    before = swaps[..swaps.size - 1]
    direct_swaps_settle(before, order)
    reversal_is_inverse(before, order.size)
  }
}
