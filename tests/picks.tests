import reorder { IndexWord, Refusal, Swaps, WrongSize }
import /test/support/calls { pick_calls }
import ./helpers { Ticket, call_verdict, refusal_of }
import ./plain

const letters: [Char] = ['a', 'b', 'c', 'd', 'e', 'f']

// Expects the picks to arrange the rows like this, or to be refused for this reason, in every call.
fn expect_arranged<I: IndexWord + Equal>(picks: [I], arranged: [Int], refusal: Refusal?) {
  expect_in_place(picks, arranged, refusal)
  expect_as_swaps(picks, arranged, refusal)
}

fn expect_in_place<I: IndexWord + Equal>(given: [I], arranged: [Int], refusal: Refusal?) {
  rows = arranged.size
  var picks = copy given, alone = plain.identity(rows)
  var ids = copy alone, names = ids.map(id => "row {id}")

  expect refusal_of(() => reorder.apply_picks(edit picks, rows, edit alone)) == refusal
  expect picks == given and alone == arranged
  expect refusal_of(() => {
    reorder.apply_picks_all(
      edit picks,
      rows,
      (edit arrays) => arrays.move_two(edit ids, edit names),
    )
  }) == refusal

  expect picks == given and ids == arranged and names == ids.map(id => "row {id}")

  expect refusal_of(() => reorder.undo_picks(edit picks, rows, edit alone)) == refusal
  expect picks == given and alone == plain.identity(rows)
  expect refusal_of(() => {
    reorder.undo_picks_all(edit picks, rows, (edit arrays) => arrays.move_two(edit ids, edit names))
  }) == refusal

  expect picks == given and ids == alone and names == ids.map(id => "row {id}")
}

fn expect_as_swaps<I: IndexWord>(picks: [I], arranged: [Int], refusal: Refusal?) {
  rows = arranged.size
  swaps = Swaps.of_picks(picks, rows) catch found {
    expect refusal == found
    return
  }

  expect refusal is none
  expect swaps.size == rows and swaps.steps.size == rows - plain.cycle_count(arranged)

  var by_hand = plain.identity(rows)
  for step in swaps.steps {
    (a, b) = swaps.positions_of(step)
    by_hand.swap(a, b)
  }

  expect by_hand == arranged

  var alone = plain.identity(rows), ids = copy alone, names = ids.map(id => "row {id}")
  swaps.apply(edit alone)
  swaps.apply_all((edit arrays) => arrays.move_two(edit ids, edit names))
  expect alone == arranged and ids == arranged and names == ids.map(id => "row {id}")

  swaps.undo(edit alone)
  swaps.undo_all((edit arrays) => arrays.move_two(edit ids, edit names))
  expect alone == plain.identity(rows) and ids == alone and names == ids.map(id => "row {id}")
}

fn expect_letters<I: IndexWord + Equal>(picks: [I], arranged: Str, swap_count: Int) {
  expect_arranged(picks, arranged.bytes.map(letter => Int(letter - 'a')), none)
  expect Swaps.of_picks(picks, arranged.size).steps.size == swap_count
}

fn expect_plain_arrangement<I: IndexWord + Equal>(picks: [Int], rows: Size, convert: fn(Int) -> I) {
  refusal = plain.picks_refusal(picks, rows)
  arranged = if refusal is none { plain.padded(picks, rows) } else { plain.identity(rows) }
  expect_arranged(picks.map(convert), arranged, refusal)
}

test "picked rows come to the front, and those that they displace go where they were" {
  expect_letters([4, 1], "ebcdaf", 1)
  expect_letters([5, 3], "fdcbea", 2)
  expect_letters([2, 0, 5], "cafdeb", 3)
  expect_letters([1, 3, 4], "bdeacf", 3)
  expect_letters([1, 0, 4], "baedcf", 2)
}

test "there may be no picks, or one for every row" {
  expect_letters(List<Int>(), "abcdef", 0)
  expect_letters([0, 1], "abcdef", 0)
  expect_letters(List<Int>(), "", 0)
  expect_letters([1, 2, 0], "bca", 2)
}

test "bad picks are refused with nothing changed" {
  six = plain.identity(6)
  expect_arranged([4, 1, 4], six, :repeated(2))
  expect_arranged([5, 0, 0, 5], six, :repeated(2))
  expect_arranged([0, 5, 5, 0], six, :repeated(2))
  expect_arranged([3, 3, 6], six, :out_of_range(2))
  expect_arranged([-7], six, :out_of_range(0))
  expect_arranged([0, 1, 2, 1], [0, 1, 2], :repeated(3))
  expect_arranged([0], [], :out_of_range(0))
  expect_arranged([u8(72), 200], plain.identity(128), :out_of_range(1))
}

test "the table may have more rows than the index type can count" {
  var arranged = [255, 0, 128] + plain.identity(1000)[3..]
  (arranged[128], arranged[255]) = (2, 1)
  expect_arranged([u8(255), 0, 128], arranged, none)
}

test "a negative pick counts from the end" {
  expect_letters([-1], "fbcdea", 1)
  expect_letters([-1, -2], "fecdba", 2)
  expect_letters([-6], "abcdef", 0)
  expect_letters([-5, -6], "bacdef", 1)
  expect_letters([-1, -2, -3], "cba", 1)
}

test "a list may mix negative picks with others, in any signed type" {
  for (picks, arranged, swap_count) in [
    ([2, 0, -1].list(), "cafdeb", 3),
    ([-2, 1].list(), "ebcdaf", 1),
  ] {
    expect_letters(picks.map(i8), arranged, swap_count)
    expect_letters(picks.map(i16), arranged, swap_count)
    expect_letters(picks.map(i32), arranged, swap_count)
    expect_letters(picks, arranged, swap_count)
  }
}

test "the same picks follow the end of a table that grows" {
  last = each(999, 1000)
  expect_arranged([i32(-1), 0], [last, 0] + plain.identity(last)[2..] + [1], none)
}

test "bad negative picks are refused with nothing changed" {
  six = plain.identity(6)
  expect_arranged([0, -1, 6], six, :out_of_range(2))
  expect_arranged([-1, -1, Int.min_value()], six, :out_of_range(2))
  expect_arranged([-1], [], :out_of_range(0))
  expect_arranged([-2, 1, -2], six, :repeated(2))
}

test "a row that's picked from both ends is a repeat" {
  six = plain.identity(6)
  expect_arranged([5, -1], six, :repeated(1))
  expect_arranged([-6, 3, 0], six, :repeated(2))
  expect_arranged([i8(-100), 100], plain.identity(200), :repeated(1))
}

test "an unsigned pick never counts from the end, and neither does an order's index" {
  six = plain.identity(6)
  expect_arranged([u8(255)], six, :out_of_range(0))
  expect_arranged([u16.max_value()], six, :out_of_range(0))
  expect_arranged([u32.max_value()], six, :out_of_range(0))
  expect_arranged([u64.max_value()], six, :out_of_range(0))

  var order = [0, 1, -1], ids = [0, 1, 2]
  expect reorder.check(edit order) fails :out_of_range(2)
  expect reorder.apply(edit order, edit ids) fails :out_of_range(2)
  expect Swaps.of(order) fails :out_of_range(2)
  expect order == [0, 1, -1] and ids == [0, 1, 2]
}

test "every short list of picks gets the plain result" {
  (size, rows) = (each(0..=4), each(0..=5))
  for picks in plain.all_pick_lists(size, rows) { expect_plain_arrangement(picks, rows, n => n) }
}

test "every way to pick from six rows gets the plain result" {
  size = each(0..=6)
  for order in plain.all_orders(6) { expect_plain_arrangement(order[..size], 6, u8) }
}

test "every type of index can pick" (seed: Int, size: u8) {
  (picks, rows) = (plain.shuffled_picks(size % 129, 128, seed), each(128, 129))
  expect_plain_arrangement(picks, rows, u8)
  expect_plain_arrangement(picks, rows, u16)
  expect_plain_arrangement(picks, rows, u32)
  expect_plain_arrangement(picks, rows, u64)
  expect_plain_arrangement(picks, rows, i8)
  expect_plain_arrangement(picks, rows, i16)
  expect_plain_arrangement(picks, rows, i32)
  expect_plain_arrangement(picks, rows, n => n)
}

test "picks may need their top bit" (seed: Int, size: u8, at: u8, row: u8) {
  var picks = plain.shuffled_picks(Int(size) + 1, 256, seed)
  expect_plain_arrangement(picks, 256, u8)
  picks[Int(at) % picks.size] = row
  expect_plain_arrangement(picks, 300, u8)
}

test "16-bit picks work with a spare bit or without" {
  rows = each(32_768, 32_769, 65_536)
  expect_plain_arrangement(plain.shuffled_picks(rows - 100, rows, 1), rows, u16)
}

test "every signed type can count from the end" (seed: Int, size: u8) {
  rows = each(64, 65, 128, 129, 200, 1000)
  picks = plain.signed_picks(Int(size) + 1, rows, 128, seed)
  expect_plain_arrangement(picks, rows, i8)
  expect_plain_arrangement(picks, rows, i16)
  expect_plain_arrangement(picks, rows, i32)
  expect_plain_arrangement(picks, rows, n => n)
}

test "negative picks reach rows, and fill a front, that their type can't count" {
  expect_arranged([i8(-1)], [999] + plain.identity(999)[1..] + [0], none)
  expect_plain_arrangement(plain.signed_picks(256, 1000, 128, 1), 1000, i8)
}

test "16-bit negative picks work wherever their marks go" {
  (size, rows) = (each(32_768, 32_769, 65_536), each(16_384, 32_768, 70_000))
  expect_plain_arrangement(plain.signed_picks(size, rows, 32_768, 1), rows, i16)
}

test "negative picks give the same steps as their rows' own numbers" (seed: Int, size: u8) {
  picks = plain.shuffled_picks(size % 129, 128, seed)
  expect Swaps.of_picks(plain.with_mixed_signs(picks, 128).map(i8), 128).steps
    == Swaps.of_picks(picks.map(i8), 128).steps
}

test "picks of any shape work, from a few rows to all of them" {
  picks = copy plain.shaped(each(plain.Shape.all), 2000)[..each(20, 128, 129, 1000, 1999, 2000)]
  expect_plain_arrangement(picks, 2000, u32)
  expect_plain_arrangement(picks.sorted(), 2000, u32)
  expect_plain_arrangement(plain.with_mixed_signs(picks, 2000), 2000, i32)
}

test "one array of the wrong size is refused, even if it's as long as the picks" {
  size = each(2, 5, 7)
  var picks = [4, 1], ids = plain.identity(size)
  wrong = Refusal.wrong_size(WrongSize { array: 0, size, expected: 6 })
  expect refusal_of(() => reorder.apply_picks(edit picks, 6, edit ids)) == wrong
  expect refusal_of(() => reorder.undo_picks(edit picks, 6, edit ids)) == wrong
  expect refusal_of(() => Swaps.of_picks(picks, 6).apply(edit ids)) == wrong
  expect refusal_of(() => Swaps.of_picks(picks, 6).undo(edit ids)) == wrong
  expect picks == [4, 1] and ids == plain.identity(size)
}

test "a closure's wrong size is refused ahead of a bad pick, unless the picks are split first" {
  lists: List<List<Int>> = [[4, 1], [-2, 1], [], [9]]
  (call, picks) = (each(pick_calls()), each(lists))
  var names = copy letters, ids = plain.identity(5)
  refusal = call_verdict(
    call,
    picks,
    (edit arrays) => arrays.move_two(edit names, edit ids),
    unpicked: 6 - picks.size,
  )
  if picks == [9] and call is :apply_pick_swaps | :undo_pick_swaps {
    expect refusal == :out_of_range(0)
  } else {
    expect refusal == :wrong_size(WrongSize { array: 1, size: 5, expected: 6 })
  }

  expect names == letters and ids == plain.identity(5)
}

test "the calls that take an order still refuse a partial list" {
  var order = [4, 1], names = copy letters
  expect refusal_of(() => reorder.apply(edit order, edit names))
    == :wrong_size(WrongSize { array: 0, size: 6, expected: 2 })
  expect reorder.check(edit order) fails :out_of_range(0)
  expect order == [4, 1] and names == letters
}

const far_picks: [u32] = [4_000_000_000, 0]

test "constant picks can be split, at once however many rows there are" {
  swaps = Swaps.of_picks(far_picks, 1 << 56)
  expect swaps.size == 1 << 56 and swaps.steps.size == 2
  expect Swaps.of_picks([i8(-1)], 1 << 56).positions_of((0, -1)) == (0, (1 << 56) - 1)
}

test "items that can't be copied can be picked" {
  var picks = [2], tickets = List.filled_by(3, number => Ticket { number })
  reorder.apply_picks(edit picks, 3, edit tickets)
  expect tickets.map(ticket => ticket.number) == [2, 1, 0]
}
