// The terms in which claims describe a list of swaps. Nothing here runs.

// Where the item that ends up at a position was before these swaps.
pub spec fn source(swaps: [(Int, Int)], at: Int) -> Int {
  (a, b) = swaps.last() else return at
  source(swaps[..swaps.size - 1], if at == a { b } else if at == b { a } else { at })
}

pub spec fn is_within(swaps: [(Int, Int)], size: Int) -> Bool {
  every (a, b) in swaps { 0 <= a < size and 0 <= b < size }
}

// Each swap fetches the item that belongs at its first position from somewhere else.
pub spec fn is_direct(swaps: [(Int, Int)], order: [Int]) -> Bool {
  (a, b) = swaps.last() else return true
  before = swaps[..swaps.size - 1]
  is_direct(before, order) and a != b and order.get(a) == source(before, b)
}

pub proof fn stays_within(swaps: [(Int, Int)], size: Int) {
  require is_within(swaps, size)
  claim every at in 0..size { 0 <= source(swaps, at) < size }

  if swaps.size > 0 { stays_within(swaps[..swaps.size - 1], size) }
}
