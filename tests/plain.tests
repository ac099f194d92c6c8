// Slow and obvious versions of the package's calls, and lists to try them on. Nothing here calls
// the package.

import random
import reorder { Refusal }

pub fn refusal(order: [Int]) -> Refusal? { rows_refusal(order, order.size) }

pub fn picks_refusal(picks: [Int], rows: Size) -> Refusal? {
  rows_refusal(own_numbers(picks, rows), rows)
}

// The picks as they'd be written without counting from the end.
pub fn own_numbers(picks: [Int], rows: Size) -> List<Int> {
  picks.map(pick => if pick < 0 { rows + pick } else { pick })
}

fn rows_refusal(numbers: [Int], rows: Size) -> Refusal? {
  for at, index in numbers {
    if index < 0 or index >= rows { return :out_of_range(at) }
  }

  var seen = Set<Int>()
  for at, index in numbers {
    if not seen.add(index) { return :repeated(at) }
  }

  none
}

pub fn applied<T: Copy>(order: [Int], items: [T]) -> List<T> { order.map(from => items[from]) }

// The whole order that does what these picks do.
pub fn padded(given: [Int], rows: Size) -> List<Int> {
  picks = own_numbers(given, rows)
  picked = Set.of(picks)
  var order = picks + identity(rows)[picks.size..]
  for row in 0..picks.size {
    if picked.has(row) { continue }
    var place = picks[row]
    while place < picks.size { place = picks[place] }
    order[place] = row
  }

  order
}

pub fn inverse(order: [Int]) -> List<Int> {
  var result = List.filled(order.size, 0)
  for at, index in order { result[index] = at }
  result
}

// A position that keeps its item counts as a cycle too.
pub fn cycle_count(order: [Int]) -> Int {
  var seen = Set<Int>(), count = 0
  for start in 0..order.size {
    if not seen.has(start) { count += 1 }
    var at = start
    while seen.add(at) { at = order[at] }
  }

  count
}

pub fn identity(size: Size) -> List<Int> { List.filled_by(size, at => at) }

pub fn shuffled(size: Size, seed: Int) -> List<Int> {
  var order = identity(size), rng = random.new(seed)
  rng.shuffle(edit order)
  order
}

pub fn shuffled_picks(size: Size, rows: Size, seed: Int) -> List<Int> {
  copy shuffled(rows, seed)[..size]
}

// The same rows, with about half of them counted from the end. Where just one of a row's two
// numbers is from -limit to limit - 1, it gets that one.
pub fn with_mixed_signs(picks: [Int], rows: Size, limit: Int = 1 << 56) -> List<Int> {
  var rng = random.new(rows)
  picks.map(row => {
    if row >= limit or row - rows >= -limit and rng.below(2) == 0 { row - rows } else { row }
  })
}

// Different rows in any order, from those that the numbers from -limit to limit - 1 can name.
pub fn signed_picks(size: Size, rows: Size, limit: Int, seed: Int) -> List<Int> {
  in_reach = shuffled(rows, seed).filter(row => row < limit or row >= rows - limit)
  with_mixed_signs(in_reach.first_items(size), rows, limit)
}

// Orders whose cycles are long or short, and whose links are near, far or both.
pub type Shape =
  | shuffled
  | nearly_sorted
  | mostly_sorted
  | rotated
  | strided
  | reversed
  | transposed

pub fn shaped(shape: Shape, size: Size) -> List<Int> {
  var order = identity(size), rng = random.new(size)
  match shape {
    :shuffled => rng.shuffle(edit order)
    :nearly_sorted => for at in 0..size by 100 { rng.shuffle(edit order[at..min(at + 100, size)]) }
    :mostly_sorted => for _ in 0..size / 10 { order.swap(rng.below(size), rng.below(size)) }
    :rotated => order.rotate_left(1)
    :strided => order.rotate_left(size / 100)
    :reversed => order.reverse()
    :transposed => order.sort_by_int(at => at % 50)
  }

  order
}

// Every list of this size whose entries are from -1 to the size, so one too far at each end.
pub fn all_lists(size: Size) -> List<List<Int>> { all_lists_of(size, -1, size) }

// The same for picks, whose range begins at minus the count of rows.
pub fn all_pick_lists(size: Size, rows: Size) -> List<List<Int>> {
  all_lists_of(size, -rows - 1, rows)
}

fn all_lists_of(size: Size, least: Int, most: Int) -> List<List<Int>> {
  var lists: List<List<Int>> = [[]]
  for _ in 0..size {
    lists = lists.flat_map(list => List.filled_by(most - least + 1, n => list + [least + n]))
  }

  lists
}

// Every permutation of this size.
pub fn all_orders(size: Size) -> List<List<Int>> {
  var orders: List<List<Int>> = [[]]
  for index in 0..size {
    orders = orders.flat_map(order => List.filled_by(index + 1, at => {
      var longer = copy order
      longer.insert(at, index)
      longer
    }))
  }

  orders
}
