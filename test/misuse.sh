#!/bin/sh
# Closures that would split rows, and that the compiler has to refuse.
set -eu
mkdir -p tmp
trap 'rm -f tmp/misuse.stet' EXIT

# Checks a program whose closure has this body.
check() {
  cat > tmp/misuse.stet <<END
import reorder { Mover }

type Wide {
  a: List<Int> = [], b: List<Text> = [], c: List<F64> = [], d: List<Int> = [],
  e: List<Int> = [], f: List<Text> = [], g: List<F64> = [], h: List<Int> = [],
  i: List<Int> = [], j: List<Text> = [], k: List<F64> = [], l: List<Int> = [],
}

type Stock { ids: List<Int> = [], names: List<Text> = [], prices: List<F64> = [] }

fn Stock.move(edit self, edit arrays: Mover) {
  arrays.move_three(edit @ids, edit @names, edit @prices)
}

// A closure can reach this table without capturing it.
port Shop { move_stock(edit arrays: Mover) }
Stock is Shop { fn move_stock(edit self, edit arrays: Mover) { @move(edit arrays) } }
default Shop = Stock {}

fn move_column(edit column: List<Int>, edit arrays: Mover) { arrays.move(edit column) }

fn main() {
  var order = [1, 2, 0], ids = [0, 1, 2], names = ['a', 'b', 'c'], days = [4, 5, 6], ages = [7, 8, 9]
  var wide = Wide {}, stock = Stock {}, spare = Stock {}, columns = List<List<Int>>()
  reorder.apply_all(edit order, (edit arrays) => {
    $1
  })
}
END
  stet check tmp/misuse.stet 2>&1
}

expect_accepted() {
  report=$(check "$1") || { echo "this was refused: $1"; echo "$report"; exit 1; }
}

expect_error() {
  if report=$(check "$2"); then
    echo "this was accepted: $2"
    exit 1
  fi
  case $report in
    *"error: $1:"*) ;;
    *) echo "this wasn't refused as $1: $2"; echo "$report"; exit 1 ;;
  esac
}

expect_accepted 'arrays.move_four(edit ids, edit names, edit days, edit ages)'
expect_error edit-overlap 'arrays.move_two(edit ids, edit ids)'
expect_error edit-overlap 'arrays.move_three(edit ids, edit names, edit ids)'
expect_error edit-overlap 'arrays.move_four(edit ids, edit names, edit days, edit names[..])'
expect_error unmet-trait 'var other = copy arrays; other.move(edit ids)'

expect_accepted 'arrays.move(edit ids, (edit rest) => rest.move(edit names))'
expect_error edit-overlap 'arrays.move(edit ids, (edit rest) => rest.move_two(edit names, edit ids))'
expect_error edit-overlap 'arrays.move(edit ids, (edit _) => arrays.move(edit names))'

# Names eleven fields of a record, and then this one.
twelve() {
  echo "arrays.move_four(edit wide.a, edit wide.b, edit wide.c, edit wide.d, (edit rest) => {
      rest.move_four(edit wide.e, edit wide.f, edit wide.g, edit wide.h, (edit last) => {
        last.move_four(edit wide.i, edit wide.j, edit wide.k, edit wide.$1)
      })
    })"
}

expect_accepted "$(twelve l)"
expect_error edit-overlap "$(twelve a)"

stock_and() { echo "arrays.move_table(edit stock, Stock.move, (edit rest) => $1)"; }

expect_accepted "$(stock_and 'spare.move(edit rest)')"
expect_accepted "$(stock_and 'Shop.move_stock(edit rest)')"
expect_error edit-overlap "$(stock_and 'stock.move(edit rest)')"
expect_error edit-overlap "$(stock_and 'rest.move_table(edit stock, Stock.move)')"
expect_error edit-overlap "$(stock_and 'rest.move(edit stock.prices)')"
expect_error capture-edited 'arrays.move_table(edit stock, (edit _, edit part) => part.move(edit ids))'
expect_error effect-not-allowed \
  'arrays.move_table(edit stock, (edit _, edit part) => Shop.move_stock(edit part), Shop.move_stock)'

columns_and() { echo "arrays.move_each(edit columns, move_column, (edit rest) => $1)"; }

expect_accepted "$(columns_and 'rest.move(edit names)')"
expect_error edit-overlap "$(columns_and 'rest.move(edit columns[0])')"
expect_error edit-overlap \
  'arrays.move(edit columns[0], (edit rest) => rest.move_each(edit columns, move_column))'
expect_error capture-edited \
  'arrays.move_each(edit columns, (edit column, edit part) => part.move_two(edit column, edit ids))'
expect_error effect-not-allowed \
  'arrays.move_each(edit columns, (edit _, edit part) => Shop.move_stock(edit part))'
