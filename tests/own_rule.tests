// Tables that have a `where` of their own, written as the README shows.

import reorder { Refusal, WrongSize }
import /test/support/calls { Call }
import ./helpers { reordered }
import ./plain

fn is_never_overdrawn(amounts: [Int]) -> Bool {
  var total = 0
  for amount in amounts {
    total += amount
    if total < 0 { return false }
  }

  true
}

type Ledger { ids: List<Int>, amounts: List<Int> } where is_never_overdrawn(amounts)

// The ids 0, 1, 2, 3 and so on have the amounts 1, -1, 2, -2.
fn Ledger.new(ids: [Int]) -> Ledger {
  // allow(slow-guard): the rule is meant to run.
  Ledger { ids, amounts: ids.map(id => if id % 2 == 0 { id / 2 + 1 } else { -(id / 2 + 1) }) }
}

// allow(slow-guard): the rule is meant to run.
fn Ledger.lend(edit self, call: fn(edit [Int], edit [Int]) fails Refusal) {
  call(edit @ids, edit @amounts)
}

fn Ledger.make(edit self, call: Call, edit order: [Int]) {
  @lend((edit ids, edit amounts) => {
    call.make(edit order, (edit arrays) => arrays.move_two(edit ids, edit amounts))
  })
}

// Each call that goes forward, with the one that undoes it.
const round_trips: [(Call, Call)] = [
  (:apply, :undo),
  (:apply_swaps, :undo_swaps),
  (:apply_picks, :undo_picks),
  (:apply_pick_swaps, :undo_pick_swaps),
]

// Brings the last deposit and its withdrawal to the front, and then puts them back.
fn rotate_and_undo(rows: Size, apply: Call, undo: Call) -> Ledger {
  ids = plain.identity(rows)
  rotated = ids[rows - 2..] + ids[..rows - 2]
  var order = if apply.takes_picks { [-2, -1] + ids[..rows - 2] } else { copy rotated }
  var ledger = Ledger(ids)
  ledger.make(apply, edit order)
  moved = copy ledger
  expect moved == Ledger(rotated)
  ledger.make(undo, edit order)
  expect ledger == Ledger(ids)
  moved
}

test "a ledger of 132 rows is reordered, though it's overdrawn when it's half moved" {
  (apply, undo) = each(round_trips)
  ledger = rotate_and_undo(132, apply, undo)
  expect ledger.ids[..4] == [130, 131, 0, 1] and ledger.ids[131] == 129
  expect ledger.amounts[..4] == [66, -66, 1, -1] and ledger.amounts[130..] == [65, -65]
}

test "a ledger of any even count of rows up to 2,000 is reordered and put back" {
  set_time_limit(120s)
  (apply, undo) = each(round_trips)
  for rows in 2..=2000 by 2 { _ = rotate_and_undo(rows, apply, undo) }
}

test "a refusal leaves a ledger and its order as they were" {
  call = each(Call.all)
  var ledger = Ledger([0, 1, 2, 3]), order = [2, 3, 2, 1]
  expect ledger.make(call, edit order) fails :repeated(2)
  expect ledger.ids == [0, 1, 2, 3] and ledger.amounts == [1, -1, 2, -2] and order == [2, 3, 2, 1]
}

type Stock { ids: List<Int>, prices: List<Int> } where prices.all(price => price >= 0)

// allow(slow-guard): the rule is meant to run.
fn Stock.lend(edit self, call: fn(edit [Int], edit [Int]) fails Refusal) {
  call(edit @ids, edit @prices)
}

test "a wrong size in the second of two lent tables leaves both as they were" {
  call = each(Call.all)
  var ledger = Ledger([0, 1, 2, 3]), stock = Stock { ids: [7, 8, 9], prices: [70, 80, 90] }
  var order = [2, 3, 0, 1]
  expect ledger.lend((edit a, edit b) => {
    stock.lend((edit c, edit d) => {
      call.make(edit order, (edit arrays) => arrays.move_four(edit a, edit b, edit c, edit d))
    })
  }) fails :wrong_size(WrongSize { array: 2, size: 3, expected: 4 })

  expect ledger.ids == [0, 1, 2, 3] and ledger.amounts == [1, -1, 2, -2]
  expect stock.ids == [7, 8, 9] and stock.prices == [70, 80, 90] and order == [2, 3, 0, 1]
}

// A row knows its position before the call and after it.
data Row { before: Int, after: Int }

// The strictest rule that a call has to allow. If it's never found broken, no rule is tested
// between batches, so none can panic there or be run once for each.
fn is_settled(rows: [Row]) -> Bool {
  positions = plain.identity(rows.size)
  rows.map(row => row.before) == positions or rows.map(row => row.after) == positions
}

type Settled = List<Row> where is_settled(it)

// It has the rule on the record, and again on one field's type.
type Strict { rows: List<Row>, typed: Settled } where is_settled(rows) and rows == typed

// allow(slow-guard): the rule is meant to run.
fn Strict.lend(edit self, call: fn(edit [Row], edit [Row]) fails Refusal) {
  call(edit @rows, edit @typed)
}

// That's up to eight batches of swaps.
type RowCount = Int where 0 <= it <= 1000

// A list for the call, and the rows that it should take from `before` to `after`.
fn drawn(call: Call, size: Size, unpicked: Size, seed: Int) -> (List<Int>, List<Row>) {
  count = size + unpicked
  picks = plain.shuffled_picks(size, count, seed)
  places = plain.inverse(reordered(call, plain.padded(picks, count), plain.identity(count)))
  rows = List.filled_by(count, at => Row { before: at, after: places[at] })
  (if call.takes_picks { plain.with_mixed_signs(picks, count) } else { picks }, rows)
}

// allow(slow-guard): the rules are meant to run.
test "no rule is tested on a half-moved table" (size: RowCount, spare: RowCount, seed: Int) {
  call = each(Call.all)
  unpicked = if call.takes_picks { spare } else { 0 }
  (given, rows) = drawn(call, size, unpicked, seed)
  var order = copy given, first = Strict { rows, typed: rows }, second = copy first
  var list: Settled = copy rows
  edit slice = list[..]
  first.lend((edit a, edit b) => {
    second.lend((edit c, edit d) => {
      call.make(edit order, (edit arrays) => {
        arrays.move_four(edit a, edit b, edit c, edit d, (edit rest) => rest.move(edit slice))
      }, unpicked)
    })
  })

  expected = rows.sorted_by(row => row.after)
  expect first.rows == expected and second.rows == expected and list == expected and order == given
}

// allow(slow-guard): the rules are meant to run.
test "no rule is tested on a list's half-moved entry, if each has its own call" (
  size: RowCount,
  seed: Int,
) {
  (given, rows) = drawn(:apply, size, 0, seed)
  var order = copy given, columns = List<Settled>(), tables = List<Strict>()
  columns.grow_by(2, rows)
  tables.grow_by(2, Strict { rows, typed: rows })
  for edit column in columns { reorder.apply(edit order, edit column) }
  for edit entry in tables {
    entry.lend((edit a, edit b) => {
      reorder.apply_all(edit order, (edit arrays) => arrays.move_two(edit a, edit b))
    })
  }

  expected = rows.sorted_by(row => row.after)
  expect columns.all(column => column == expected) and tables.all(entry => entry.rows == expected)
}
