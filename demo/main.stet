// Sorts a shop's three parallel arrays by price, and shows the package's other calls on them.

import reorder { Mover, Swaps }

type Stock { names: List<Text>, prices: List<Int>, dates: List<Text> }

// The one place that lists the arrays, so no call can leave one out.
fn Stock.move(edit self, edit arrays: Mover) {
  arrays.move_three(edit @names, edit @prices, edit @dates)
}

fn Stock.print(self, title: Str) {
  Console.print(title)
  for row, name in @names {
    Console.print("  {name.pad_end(6)} {@prices[row]}  {@dates[row]}")
  }
}

fn main() {
  var stock = Stock {
    names: ["tea", "bread", "jam"],
    prices: [450, 280, 320],
    dates: ["Jan 4", "Jan 6", "Jan 5"],
  }

  var by_price = stock.prices.sorted_indexes((a, b) => a < b)
  reorder.apply_all(edit by_price, (edit arrays) => stock.move(edit arrays))
  stock.print("Cheapest first, by {by_price}:")

  reorder.undo_all(edit by_price, (edit arrays) => stock.move(edit arrays))
  stock.print("Undone:")

  // Sorting by price and then reversing is one order, which can be kept as swaps.
  var dearest_first = [2, 1, 0]
  reorder.compose(by_price, edit dearest_first)
  swaps = Swaps.of(dearest_first)
  swaps.apply_all((edit arrays) => stock.move(edit arrays))
  stock.print("Dearest first, by the swaps {swaps.steps}:")

  // The inverse says where each row goes, which here is its rank.
  reorder.invert(edit by_price)
  Console.print("Ranks of tea, bread and jam, from the cheapest: {by_price}")

  var mistaken = [0, 2, 2]
  reorder.apply_all(edit mistaken, (edit arrays) => stock.move(edit arrays)) catch refusal {
    Console.print("{mistaken} is refused: {refusal}")
  }
}
