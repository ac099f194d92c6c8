// One call names any number of arrays, by being made of parts.

import reorder { Mover, WrongSize }
import /test/support/calls { Call, pick_calls }
import ./helpers { call_verdict, move_column, reordered }
import ./plain

const rotation: [Int] = [1, 2, 0]

data Wide {
  a: List<Int>,
  b: List<Text>,
  c: List<F64>,
  d: List<u8>,
  e: List<Int>,
  f: List<Text>,
  g: List<F64>,
  h: List<u8>,
  i: List<Int>,
  j: List<Text>,
  k: List<F64>,
  l: List<u8>,
}

// Each item depends on its row's number and on its field.
fn Wide.new(rows: [Int]) -> Wide {
  Wide {
    a: rows.map(row => row),
    b: rows.map(row => "b{row}"),
    c: rows.map(F64),
    d: rows.map(u8),
    e: rows.map(row => row + 10),
    f: rows.map(row => "f{row}"),
    g: rows.map(row => F64(row + 10)),
    h: rows.map(row => u8(row + 10)),
    i: rows.map(row => row + 20),
    j: rows.map(row => "j{row}"),
    k: rows.map(row => F64(row + 20)),
    l: rows.map(row => u8(row + 20)),
  }
}

fn Wide.move(edit self, edit arrays: Mover) {
  arrays.move_four(edit @a, edit @b, edit @c, edit @d, (edit rest) => {
    rest.move_four(edit @e, edit @f, edit @g, edit @h, (edit last) => {
      last.move_four(edit @i, edit @j, edit @k, edit @l)
    })
  })
}

test "twelve fields of one record are reordered in one call" {
  call = each(Call.all)
  var wide = Wide([0, 1, 2])
  expect call_verdict(call, rotation, (edit arrays) => wide.move(edit arrays)) is none
  expect wide == Wide(if call.is_forward { [1, 2, 0] } else { [2, 0, 1] })
}

test "a call's own arrays are counted before the rest" {
  (call, wrong) = (each(Call.all), each(0..11))
  given = List.filled_by(11, at => plain.identity(if at == wrong { 2 } else { 3 }))
  var one = copy given[0]
  var two = copy given[1..3]
  var three = copy given[3..6]
  var four = copy given[6..10]
  var last = copy given[10]
  refusal = call_verdict(call, rotation, (edit arrays) => {
    arrays.move(edit one, (edit second) => {
      second.move_two(edit two[0], edit two[1], (edit third) => {
        third.move_three(edit three[0], edit three[1], edit three[2], (edit fourth) => {
          fourth.move_four(edit four[0], edit four[1], edit four[2], edit four[3], (edit fifth) => {
            fifth.move(edit last)
          })
        })
      })
    })
  })

  expect refusal == :wrong_size(WrongSize { array: wrong, size: 2, expected: 3 })
  expect one == given[0] and two + three + four == given[1..10] and last == given[10]
}

data Stock { ids: List<Int>, names: List<Text>, prices: List<F64> }
data Supplier { names: List<Text>, days: List<u8> }

fn Stock.new(rows: [Int]) -> Stock {
  Stock { ids: rows, names: rows.map(row => "item {row}"), prices: rows.map(F64) }
}

fn Supplier.new(rows: [Int]) -> Supplier {
  Supplier { names: rows.map(row => "firm {row}"), days: rows.map(u8) }
}

fn Stock.move(edit self, edit arrays: Mover) {
  arrays.move_three(edit @ids, edit @names, edit @prices)
}

fn Supplier.move(edit self, edit arrays: Mover) { arrays.move_two(edit @names, edit @days) }

test "one call covers two tables that name their own arrays" {
  call = each(Call.all)
  var stock = Stock([0, 1, 2]), supplier = Supplier([0, 1, 2])
  refusal = call_verdict(call, rotation, (edit arrays) => {
    arrays.move_table(edit stock, Stock.move, (edit rest) => supplier.move(edit rest))
  })

  rows = reordered(call, rotation, [0, 1, 2])
  expect refusal is none and stock == Stock(rows) and supplier == Supplier(rows)
}

test "a wrong size is counted over the arrays of both tables" {
  call = each(Call.all)
  short = Supplier { ..Supplier([0, 1, 2]), days: [0, 1] }
  var stock = Stock([0, 1, 2]), supplier = copy short
  refusal = call_verdict(call, rotation, (edit arrays) => {
    arrays.move_table(edit stock, Stock.move, (edit rest) => supplier.move(edit rest))
  })

  expect refusal == :wrong_size(WrongSize { array: 4, size: 2, expected: 3 })
  expect stock == Stock([0, 1, 2]) and supplier == short
}

test "one call covers names and a list of any number of arrays" {
  (call, count) = (each(Call.all), each(0, 1, 40))
  rows = plain.identity(300)
  var names = rows.map(row => "{row}"), columns = List.filled(count, rows)
  refusal = call_verdict(call, rows[1..] + [0], (edit arrays) => {
    arrays.move(edit names, (edit rest) => rest.move_each(edit columns, move_column))
  })

  expected = if call.is_forward { rows[1..] + [0] } else { [299] + rows[..299] }
  expect refusal is none and names == expected.map(row => "{row}")
  expect columns == List.filled(count, expected)
}

test "a list of tables is reordered and counted entry by entry, before the rest" {
  call = each(Call.all)
  var stocks = [Stock([0, 1, 2]), Stock([0, 1, 2])], supplier = Supplier([0, 1, 2])
  expect call_verdict(call, rotation, (edit arrays) => {
    arrays.move_each(edit stocks, Stock.move, (edit rest) => supplier.move(edit rest))
  }) is none

  rows = reordered(call, rotation, [0, 1, 2])
  expect stocks == [Stock(rows), Stock(rows)] and supplier == Supplier(rows)

  stocks[1].names.clear()
  supplier.days.clear()
  refusal = call_verdict(call, rotation, (edit arrays) => {
    arrays.move_each(edit stocks, Stock.move, (edit rest) => supplier.move(edit rest))
  })

  expect refusal == :wrong_size(WrongSize { array: 4, size: 0, expected: 3 })
}

test "one call picks from two tables and a list of 40 arrays" {
  (call, six) = (each(pick_calls()), plain.identity(6))
  picked: List<Int> = [2, 0, 5, 3, 4, 1]
  (before, after) = if call.is_forward { (six, picked) } else { (picked, six) }
  var stock = Stock(before), supplier = Supplier(before), columns = List.filled(40, before)
  refusal = call_verdict(call, [2, 0, 5], (edit arrays) => {
    arrays.move_table(edit stock, Stock.move, (edit rest) => {
      rest.move_table(edit supplier, Supplier.move, (edit last) => {
        last.move_each(edit columns, move_column)
      })
    })
  }, unpicked: 3)

  expect refusal is none and stock == Stock(after) and supplier == Supplier(after)
  expect columns == List.filled(40, after)
}

// Its columns are the prices and the weights.
data Shelf { ids: List<Int>, columns: List<List<Int>> }

fn Shelf.move(edit self, edit arrays: Mover) {
  arrays.move_each(edit @columns, move_column, (edit rest) => rest.move(edit @ids))
}

test "a table's rows stay whole when its closure names a list of its columns, and then its ids" {
  call = each(Call.all)
  var shelf = Shelf { ids: [7, 8, 9], columns: [[70, 80, 90], [1, 2, 3]] }
  order = if call.is_forward { rotation } else { plain.inverse(rotation) }
  expect call_verdict(call, order, (edit arrays) => shelf.move(edit arrays)) is none
  expect shelf == Shelf { ids: [8, 9, 7], columns: [[80, 90, 70], [2, 3, 1]] }
}
