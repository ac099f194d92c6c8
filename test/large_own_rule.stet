// Times every call that takes a closure on two million rows whose prices have a `where`, written as
// the README shows. A call takes hundredths of a second, or a minute if every batch tests the rule.

import reorder { Refusal }
import ./support/calls { Call }
import ./support/confirm { confirm }

const rows = 2_000_000

type Stock { ids: List<Int>, prices: List<Int> } where prices.all(price => price >= 0)
type Prices = List<Int> where it.all(price => price >= 0)

// allow(slow-guard): the rule is meant to run.
fn Stock.lend(edit self, call: fn(edit [Int], edit [Int]) fails Refusal) {
  call(edit @ids, edit @prices)
}

fn confirm_quick<E>(what: Str, work: fn() fails E) fails E {
  start = Clock.monotonic()
  work()
  time = Clock.monotonic() - start
  if time >= 1s { panic("{what} took {time}") }
}

// allow(slow-guard): the rules are meant to run.
fn main() {
  identity = List.filled_by(rows, at => at)
  rotated = identity[1..] + [0]
  var order = copy rotated, stock = Stock { ids: identity, prices: identity }
  var ids = copy identity, prices: Prices = copy identity
  for call in Call.all {
    confirm_quick("{call} on a record", () => {
      stock.lend((edit lent_ids, edit lent_prices) => {
        call.make(edit order, (edit arrays) => arrays.move_two(edit lent_ids, edit lent_prices))
      })
    })

    confirm_quick("{call} on a list type", () => {
      edit slice = prices[..]
      call.make(edit order, (edit arrays) => arrays.move_two(edit ids, edit slice))
    })

    expected = if call.is_forward { rotated } else { identity }
    confirm(stock.ids == expected and stock.prices == expected, "{call} on a record")
    confirm(ids == expected and prices == expected, "{call} on a list type")
  }
}
