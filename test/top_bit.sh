#!/bin/sh
# A program builds with an index type of its own just when that has the right top bit.
set -eu
mkdir -p tmp
program=tmp/top_bit.stet
trap 'rm -f $program' EXIT

begin() { echo 'import reorder { IndexWord, Swaps }' > $program; }

# Adds a $kind, given its name, its number's type, its top bit, how `from_bits` makes that number,
# and any other line.
add_type() {
  cat >> $program <<END
$kind $1 { number: $2 }
$1 is IndexWord {
  top_bit = $3
  ${5:-}
  fn bits(self) -> u64 { u64.wrap(@number) }
  fn from_bits(bits: u64) -> $1 { ${1%<*} { number: $4 } }
}
END
}

# The program has to have this many errors, each of which says that a top bit is wrong.
expect_wrong() {
  report=$(stet check $program 2>&1) || true
  others=$(echo "$report" | grep ': error: ' | grep -vc 'top bit is wrong') || true
  case $1:$others:$(echo "$report" | tail -1) in
    "0:0:check: passed"* | "$1:0:check: FAILED"*": $1 error"*) ;;
    *) echo "$2: expected $1 wrong top bits, and no other error"; echo "$report"; exit 1 ;;
  esac
}

# Makes this call with a u32 that has this top bit.
try_call() {
  begin
  add_type "$declared" u32 "$2" 'u32.wrap(bits)'
  cat >> $program <<END
fn main() {
  (zero, one) = ($used { number: 0 }, $used { number: 1 })
  var zeros = [zero, zero], order = [one, zero], items = ['a', 'b']
  $1
}
END
  expect_wrong "$3" "$1, for $used with $2"
}

kind=data declared=Id used=Id
for call in 'reorder.check(edit zeros)' 'reorder.apply(edit order, edit items)' \
    'reorder.apply_picks(edit zeros, 2, edit items)' '_ = Swaps.of(order)'; do
  try_call "$call" '1 << 31' 0
  for top_bit in '1 << 32' '(1 << 32) - 1' '1 << 16'; do try_call "$call" "$top_bit" 1; done
done

# A generic line is only looked at where it's used, so this tries every call that takes a list.
declared='Id<T>' used='Id<Text>'
closure='(edit arrays) => arrays.move(edit items)'
for call in 'reorder.check(edit order)' 'reorder.check_picks(edit order, 2)' \
    'reorder.invert(edit order)' 'reorder.compose(zeros, edit order)' \
    'reorder.apply(edit order, edit items)' "reorder.apply_all(edit order, $closure)" \
    'reorder.undo(edit order, edit items)' "reorder.undo_all(edit order, $closure)" \
    'reorder.apply_picks(edit order, 2, edit items)' "reorder.apply_picks_all(edit order, 2, $closure)" \
    'reorder.undo_picks(edit order, 2, edit items)' "reorder.undo_picks_all(edit order, 2, $closure)" \
    '_ = Swaps.of(order)' '_ = Swaps.of_picks(order, 2)'; do
  try_call "$call" '1 << 31' 0
  try_call "$call" '1 << 32' 1
done

# Given a type's width, and then its other words for `add_type`, this tries every single bit as its
# top bit, and some numbers that aren't one.
try_width() {
  highest=$(($1 - 1))
  begin
  add_type Right "$2" "1 << $highest" "$3" "${4:-}"
  expect_wrong 0 "$kind of $*"

  count=0
  for top_bit in 0 "(1 << $1) - 1" "(1 << $highest) + 1" "3 << $((highest - 1))" \
      $(seq 0 63 | grep -vx $highest | sed 's/^/1<</'); do
    count=$((count + 1))
    add_type "Wrong$count" "$2" "$top_bit" "$3" "${4:-}"
  done
  expect_wrong $count "$kind of $*"
}

# The fields of a `type` are private.
for kind in data type; do
  for width in 8 16 32 64; do
    signed=i$width
    [ $width != 64 ] || signed=Int
    try_width $width u$width "u$width.wrap(bits)"
    try_width $width $signed "$signed.wrap(bits)"
    try_width $width $signed "$signed.wrap(bits)" 'is_signed = true'
  done

  try_width 24 u32 'u32(bits % (1 << 24))'
  try_width 24 i32 'i32.wrap(bits <<% 8) >> 8' 'is_signed = true'
done

# No call gives an unsigned type more bits than it holds, so one that would panic on those works.
kind=data
for width in 8 16 32 64; do try_width $width u$width "u$width(bits)"; done
