// The terms in which claims describe a list of swaps. Nothing here runs.

// Where the item that ends up at a position was before these swaps.
pub spec fn source(swaps: [(Int, Int)], at: Int) -> Int {
  (a, b) = swaps.last() else return at
  source(swaps[..swaps.size - 1], if at == a { b } else if at == b { a } else { at })
}

pub spec fn is_within(swaps: [(Int, Int)], size: Int) -> Bool {
  every (a, b) in swaps { 0 <= a < size and 0 <= b < size }
}

// Each swap fetches the item that belongs at its first position from somewhere else.
pub spec fn is_direct(swaps: [(Int, Int)], order: [Int]) -> Bool {
  (a, b) = swaps.last() else return true
  before = swaps[..swaps.size - 1]
  is_direct(before, order) and a != b and order.get(a) == source(before, b)
}

pub proof fn stays_within(swaps: [(Int, Int)], size: Int) {
  require is_within(swaps, size)
  claim every at in 0..size { 0 <= source(swaps, at) < size }

  if swaps.size > 0 { stays_within(swaps[..swaps.size - 1], size) }
}

// The items are what these swaps make of the given ones.
pub spec fn is_swapped<T: Exact>(items: [T], given: [T], swaps: [(Int, Int)]) -> Bool {
  opaque

  items.size == given.size and every at in 0..items.size {
    0 <= source(swaps, at) < given.size and identical(items[at], given[source(swaps, at)])
  }
}

// Making one list of swaps and then another is the same as making them all.
pub proof fn swaps_chain<T: Exact>(
  given: [T],
  first: [(Int, Int)],
  between: [T],
  second: [(Int, Int)],
  items: [T],
) {
  require is_swapped(between, given, first), is_swapped(items, between, second)
  claim is_swapped(items, given, first + second)

  prove every at in 0..items.size {
    source(first + second, at) == source(first, source(second, at))
  } by {
    source_chains(first, second, at)
  }
}

proof fn source_chains(first: [(Int, Int)], second: [(Int, Int)], at: Int) {
  claim source(first + second, at) == source(first, source(second, at))

  if second.last() is some((a, b)) {
    source_chains(
      first,
      second[..second.size - 1],
      if at == a { b } else if at == b { a } else { at },
    )
  }
}

// Making the same swaps from last to first puts every item back.
pub proof fn reversal_undoes<T: Exact>(items: [T], given: [T], swaps: [(Int, Int)]) {
  require is_within(swaps, given.size), is_swapped(items, given, swaps.reversed())
  claim is_swapped(given, items, swaps)

  reversal_is_inverse(swaps, given.size)
}

// Swaps lose nothing, so only one list can lead to these items.
pub proof fn same_swaps_same_start<T: Exact>(
  items: [T],
  one: [T],
  other: [T],
  swaps: [(Int, Int)],
) {
  require is_within(swaps, items.size),
    is_swapped(items, one, swaps),
    is_swapped(items, other, swaps)
  claim identical(one, other)

  reversal_is_inverse(swaps, items.size)
}

pub proof fn reversal_is_inverse(swaps: [(Int, Int)], size: Int) {
  require is_within(swaps, size)
  claim is_within(swaps.reversed(), size)
  claim every at in 0..size {
    0 <= source(swaps, at) < size and source(swaps.reversed(), source(swaps, at)) == at
  }

  claim every at in 0..size {
    0 <= source(swaps.reversed(), at) < size and source(swaps, source(swaps.reversed(), at)) == at
  }

  stays_within(swaps, size)
  stays_within(swaps.reversed(), size)
  prove every at in 0..size { source(swaps.reversed(), source(swaps, at)) == at } by {
    source_returns(swaps, at)
  }
}

proof fn source_returns(swaps: [(Int, Int)], at: Int) {
  claim source(swaps.reversed(), source(swaps, at)) == at

  if swaps.last() is some((a, b)) {
    before = swaps[..swaps.size - 1]
    source_returns(before, if at == a { b } else if at == b { a } else { at })
    source_chains([(a, b)], before.reversed(), source(swaps, at))
  }
}
