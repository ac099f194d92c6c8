#!/bin/sh
# A good order that breaks a table's own rule panics. Only a program's report names the table.
set -eu
mkdir -p tmp
trap 'rm -f tmp/overdrawn.stet' EXIT

cat > tmp/overdrawn.stet <<'END'
import reorder { Refusal }

type Ledger { ids: List<Int>, amounts: List<Int> }
  where every end in 0..=amounts.size { amounts[..end].sum() >= 0 }

fn Ledger.lend(edit self, call: fn(edit [Int], edit [Int]) fails Refusal) {
  call(edit @ids, edit @amounts)
}

fn main() {
  var ledger = Ledger { ids: [0, 1, 2, 3], amounts: [1, -1, 2, -2] }, order = [1, 0, 2, 3]
  Console.print("reordering {ledger.amounts}")
  ledger.lend((edit ids, edit amounts) => {
    reorder.apply_all(edit order, (edit arrays) => arrays.move_two(edit ids, edit amounts))
  })
}
END

if report=$(stet run tmp/overdrawn.stet 2>&1); then
  echo "the ledger was left overdrawn"
  exit 1
fi

case $report in
  *'reordering [1, -1, 2, -2]'*'not a valid Ledger'*) ;;
  *) echo "it stopped for another reason: $report"; exit 1 ;;
esac
