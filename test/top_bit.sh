#!/bin/sh
# A program builds with an index type of its own just when the build finds its top bit to be right.
set -eu
mkdir -p tmp
program=tmp/top_bit.stet
trap 'rm -f $program' EXIT

begin() { echo 'import reorder { IndexWord, Swaps }' > $program; }

# Adds a record that's an index type. Its kind is `data`, or `type` to make its field private.
# `convert` is how `from_bits` makes the number.
add_record() {
  local kind="$1" name="$2" top_bit="$3" number="$4" convert="$5" other_line="${6:-}"
  cat >> $program <<END
$kind $name { number: $number }
$name is IndexWord {
  top_bit = $top_bit
  $other_line
  fn bits(self) -> u64 { u64.wrap(@number) }
  fn from_bits(bits: u64) -> $name { ${name%<*} { number: $convert } }
}
END
}

# The program has to have just this many errors, each of which has these words.
expect_errors() {
  local count="$1" words="$2" about="$3" report others
  report=$(stet check $program 2>&1) || true
  others=$(echo "$report" | grep ': error: ' | grep -vc "$words") || true
  case $count:$others:$(echo "$report" | tail -1) in
    "0:0:check: passed"* | "$count:0:check: FAILED"*": $count error"*) ;;
    *) echo "$about: expected $count of '$words', and no other error"; echo "$report"; exit 1 ;;
  esac
}

expect_wrong() { expect_errors "$1" 'top bit is wrong' "$2"; }

# Makes a call with a u32 that has this top bit. The type is `Id`, or the generic `Id<Text>`.
try_call() {
  local call="$1" type="$2" top_bit="$3" errors="$4"
  begin
  add_record data "$(echo "$type" | sed 's/<Text>/<T>/')" "$top_bit" u32 'u32.wrap(bits)'
  cat >> $program <<END
fn main() {
  (zero, one) = ($type { number: 0 }, $type { number: 1 })
  var zeros = [zero, zero], order = [one, zero], items = ['a', 'b']
  $call
}
END
  expect_wrong "$errors" "$call, for $type with $top_bit"
}

for call in 'reorder.check(edit zeros)' 'reorder.apply(edit order, edit items)' \
    'reorder.apply_picks(edit zeros, 2, edit items)' '_ = Swaps.of(order)'; do
  try_call "$call" Id '1 << 31' 0
  for wrong in '1 << 32' '(1 << 32) - 1' '1 << 16'; do try_call "$call" Id "$wrong" 1; done
done

# A generic line is only looked at where it's used, so this tries every call that takes a list.
closure='(edit arrays) => arrays.move(edit items)'
for call in 'reorder.check(edit order)' 'reorder.check_picks(edit order, 2)' \
    'reorder.invert(edit order)' 'reorder.compose(zeros, edit order)' \
    'reorder.apply(edit order, edit items)' "reorder.apply_all(edit order, $closure)" \
    'reorder.undo(edit order, edit items)' "reorder.undo_all(edit order, $closure)" \
    'reorder.apply_picks(edit order, 2, edit items)' "reorder.apply_picks_all(edit order, 2, $closure)" \
    'reorder.undo_picks(edit order, 2, edit items)' "reorder.undo_picks_all(edit order, 2, $closure)" \
    '_ = Swaps.of(order)' '_ = Swaps.of_picks(order, 2)'; do
  try_call "$call" 'Id<Text>' '1 << 31' 0
  try_call "$call" 'Id<Text>' '1 << 32' 1
done

# Tries every single bit as the top bit of a record of this width, and some numbers that aren't one.
try_width() {
  local kind="$1" width="$2" number="$3" convert="$4" other_line="${5:-}"
  local highest=$((width - 1)) count=0 top_bit
  begin
  add_record "$kind" Right "1 << $highest" "$number" "$convert" "$other_line"
  expect_wrong 0 "$*"

  for top_bit in 0 "(1 << $width) - 1" "(1 << $highest) + 1" "3 << $((highest - 1))" \
      $(seq 0 63 | grep -vx $highest | sed 's/^/1<</'); do
    count=$((count + 1))
    add_record "$kind" "Wrong$count" "$top_bit" "$number" "$convert" "$other_line"
  done
  expect_wrong $count "$*"
}

for keyword in data type; do
  for bits in 8 16 32 64; do
    signed=i$bits
    [ $bits != 64 ] || signed=Int
    try_width $keyword $bits u$bits "u$bits.wrap(bits)"
    try_width $keyword $bits $signed "$signed.wrap(bits)"
    try_width $keyword $bits $signed "$signed.wrap(bits)" 'is_signed = true'
  done

  try_width $keyword 24 u32 'u32(bits % (1 << 24))'
  try_width $keyword 24 i32 'i32.wrap(bits <<% 8) >> 8' 'is_signed = true'
done

# A `from_bits` may panic on a bit that doesn't fit, if the declaration shows that it has no room.
for bits in 8 16 32 64; do try_width data $bits u$bits "u$bits(bits)"; done

try_distinct() {
  local top_bit="$1" errors="$2"
  begin
  cat >> $program <<END
type Id = distinct u32
Id is IndexWord {
  top_bit = $top_bit
  fn bits(self) -> u64 { u64(u32(self)) }
  fn from_bits(bits: u64) -> Id { Id(u32(bits)) }
}
END
  expect_wrong "$errors" "a distinct u32 with $top_bit"
}

try_distinct '1 << 31' 0
try_distinct '1 << 32' 1

# The README names these as types that don't build, though their top bit is right.
begin
add_record type Id '1 << 31' u32 'u32(bits)'
expect_errors 1 const-not-computable 'a private field and a from_bits that panics'

begin
add_record data Id '1 << 15' u32 'u32(u16(bits))'
expect_errors 1 const-not-computable 'a field with room to spare and a from_bits that panics'

begin
add_record data Id '1 << 31' u32 'u32.wrap(bits + u64(Env.args().size))'
expect_errors 1 effect-not-allowed 'a from_bits that uses a port'
