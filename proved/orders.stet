// Rules about orders that take several calls to state. Those about one call are on that call, in
// reorder.stet.

part of proved

// Applying an order's inverse puts every item back.
fn inverse_undoes_order<I: IndexWord>(edit order: [I], edit items: [Text]) {
  claim succeeds == (is_order(old order) and items.size == order.size)
  claim items == old items

  reorder.apply(edit order, edit items)
  reorder.invert(edit order)
  reorder.apply(edit order, edit items)
}

// A composed order does what its two orders do in turn.
fn composed_order_does_both<I: IndexWord>(first: [I], edit second: [I], edit items: [Text]) {
  claim succeeds
    == (is_order(first)
      and is_order(old second)
      and first.size == second.size
      and items.size == second.size)
  claim if succeeds {
    every at, entry in old second { items[at] == (old items)[first[entry.bits()].bits()] }
  }

  reorder.compose(first, edit second)
  reorder.apply(edit second, edit items)
}

// Undoing an order puts every item back.
fn orders_are_undone<I: IndexWord>(edit order: [I], edit items: [Text]) {
  claim succeeds == (is_order(old order) and items.size == order.size)
  claim items == old items

  reorder.apply(edit order, edit items)
  reorder.undo(edit order, edit items)
  proof names_every_position(order)
}

// Swaps do what their order does, each time, since using them doesn't change them.
fn order_swaps_apply<I: IndexWord>(order: [I], edit items: [Text]) {
  claim succeeds == (is_order(order) and items.size == order.size)
  claim if succeeds { is_gathered(items, old items, order) } else { items == old items }

  split = Swaps.of(order)
  split.apply(edit items)
}

// Undoing the swaps does what undoing their order does.
fn order_swaps_undo<I: IndexWord>(order: [I], edit items: [Text]) {
  claim succeeds == (is_order(order) and items.size == order.size)
  claim if succeeds { is_gathered(old items, items, order) } else { items == old items }

  split = Swaps.of(order)
  split.undo(edit items)
}

// No other list of swaps does the order in fewer steps.
fn order_swaps_are_fewest<I: IndexWord>(order: [I], other: [(Int, Int)]) -> Size {
  spec does_the_order = is_within(other, order.size)
    and every at, entry in order { source(other, at) == entry.bits() }

  claim succeeds == is_order(order)
  claim if succeeds and does_the_order { result <= other.size }

  split = Swaps.of(order)
  proof if does_the_order {
    direct_swaps_are_fewest(positions(split.steps, split.size), other, indices(order))
  }

  split.steps.size
}

// Undoing any swaps, whether of an order or of picks, puts every item back.
fn swaps_are_undone<I: IndexWord>(split: Swaps<I>, edit items: [Text]) {
  claim succeeds == (items.size == split.size)
  claim items == old items

  split.apply(edit items)
  spec between = items
  split.undo(edit items)
  proof same_swaps_same_start(between, old items, items, positions(split.steps, split.size))
}
