#!/bin/sh
# A program can't be built with an index type whose top bit is wrong.
set -eu
mkdir -p tmp
trap 'rm -f tmp/top_bit.stet' EXIT

# Checks a program that makes this call, with a u32 that has this top bit.
check() {
  cat > tmp/top_bit.stet <<END
import reorder { IndexWord, Swaps }

data Id { number: u32 }

Id is IndexWord {
  top_bit = $1
  fn bits(self) -> u64 { u64(@number) }
  fn from_bits(bits: u64) -> Id { Id { number: u32.wrap(bits) } }
}

fn main() {
  var zeros = [Id { number: 0 }, Id { number: 0 }], order = [Id { number: 1 }, Id { number: 0 }]
  var items = ['a', 'b']
  $2
}
END
  stet check tmp/top_bit.stet 2>&1
}

for call in 'reorder.check(edit zeros)' 'reorder.apply(edit order, edit items)' \
    'reorder.apply_picks(edit zeros, 2, edit items)' '_ = Swaps.of(order)'; do
  report=$(check '1 << 31' "$call") || { echo "this was refused: $call"; echo "$report"; exit 1; }
  for top_bit in '1 << 32' '(1 << 32) - 1' '1 << 16'; do
    if report=$(check "$top_bit" "$call"); then
      echo "a top bit of $top_bit was accepted: $call"
      exit 1
    fi
    case $report in
      *"error: "*"top bit is wrong"*) ;;
      *) echo "the error isn't about the top bit: $call"; echo "$report"; exit 1 ;;
    esac
  done
done
