# Reviews

## 2027-01-07, of 27ace4d
I found no wrong answer or lost row, and one case of quadratic time.

### Bug: a table's `move` method takes quadratic time if its record has a `where` about its items
This is the README's `Stock.move`, with its advice for a `where`:

```stet
type Stock { ids: List<Int>, prices: List<Int> } where prices.all(price => price >= 0)

fn Stock.move(edit self, edit arrays: Mover) {
  edit ids = @ids
  edit prices = @prices
  arrays.move_two(edit ids, edit prices)
}
```

**Input.** Both arrays hold 0 to n - 1, and `order[i]` is `(i + 1) % n`. Call
`reorder.apply_all(edit order, (edit arrays) => stock.move(edit arrays))`, in a `stet build`.

**The right answer** is a fraction of a second. The README says "Every call takes linear time", and
this closure does nothing but name its arrays.

**What it did.** It took minutes. A shuffled order was as slow, and so was naming `@ids` and `@prices`
directly. The last column is for the same record, with the two `edit` lines above `apply_all`.

| Rows | Through `Stock.move` | Borrowed outside the closure |
|-|-:|-:|
| 1 million | 6.6 s | 0.02 s |
| 2 million | 27 s | 0.04 s |
| 5 million | 328 s | 0.08 s |

The `where` is the caller's own, and the compiler gives a `slow-guard` warning. But it gives the same
warning for the fast form, and the README doesn't say that the two differ.

### Known gaps, for the owner to decide
README.md names each of these, so they aren't bugs. I tried them, and each could hurt a user.
- **A closure that changes which array it names splits rows, and the call succeeds.** It needs no
  state for that. Take 1,000 rows and a reversing order, with `z` and `x` holding 0 to 999, and `y` 1 to
  1,000. A closure that moves `z` with `x` if `x[0] == 0`, and else with `y`, leaves both half moved.
- **An index type of your own with a wrong `top_bit` builds, and gives wrong answers.** With a u32
  inside and `top_bit = 1 << 32`, `check` accepts [0, 0], `apply` of [1, 0] succeeds and moves nothing,
  and `apply_picks` of [0, 0] was still running after 5 s. Only `stet prove` catches it.
- **A negative number in `steps` doesn't always count from the end.** With the i8 picks 1 to 127,
  -128 to -1 and 0 on 1,000 rows, the step (-128, -127) trades positions 128 and 873. Someone who reads
  both as picks gets 872 and 873. `positions_of` is right.
- **Checking picks can take a step for each row, even with no table in memory.** 30,000 picks spread
  over a billion rows took 1.5 s, and 100,000 over 2^40 rows took 15 s.

### What I tried
All of this passed. Most of it ran in a separate program that added the package with `stet add`.
- 480,000 lists of picks and as many orders, against a model of my own, in all eight index types and
  on up to 100,000 rows. They had mixed signs, repeats, bad indices, and sizes on each side of every
  limit for marks. I compared arrangements, refusals and their positions, the list afterward, undoing,
  `invert`, `compose`, and steps made by hand. A smaller run passed as JavaScript too.
- The extreme Int picks on 2^56 rows, slices, items that can't be copied, columns that share one
  `Frozen`, and `compose` of an order with itself.
- Naming an array twice by equal indexes, overlapping slices, part of a list or a port, moving the
  order itself, and building a `Swaps` by hand. None of those compiles.
- The README's advice to copy `keep_rows`, and to prove an index type of your own.
- slow/no_spare_bit, and the heap tests for picks, which include the open question in NOTES.md.
- Times for orders and non-negative picks against 5fc71f4, before negative picks. The best times
  were about the same, though this machine's noise would hide a small change.

## 2027-01-07, of 0ec3799
This looked where the review above didn't. I found no wrong answer from the package, and one panic.
The code hasn't changed since that review, so its bug and gaps still stand.

### Bug: a good order panics partway through a table's `move` method, if its `where` spans rows
This is the same pattern as in the bug above, but here the program stops.

```stet
fn never_overdrawn(amounts: [Int]) -> Bool {
  var total = 0
  for amount in amounts {
    total += amount
    if total < 0 { return false }
  }

  true
}

type Ledger { ids: List<Int>, amounts: List<Int> } where never_overdrawn(amounts)

fn Ledger.move(edit self, edit arrays: Mover) {
  edit ids = @ids
  edit amounts = @amounts
  arrays.move_two(edit ids, edit amounts)
}
```

**Input.** There are n = 132 rows, with ids 0 to 131 and amounts 1, -1, 2, -2 and so on to 66, -66.
`order[i]` is `(i + n - 2) % n`, which brings the last deposit and its withdrawal to the front. Call
`reorder.apply_all(edit order, (edit arrays) => ledger.move(edit arrays))`.

**The right answer** is the amounts 66, -66, 1, -1 and so on. The order is good, the ledger meets its
`where` before and after, and the closure only names its arrays. The same call gives that answer with
the two `edit` lines above `apply_all`.

**What it did.** It panicked with "not a valid Ledger", at 132 and 200 rows. It worked at 100, 130 and
1,000, so a user's tests can miss it. The `where` is the caller's own, but the README doesn't say that
it has to hold for a half-moved table, and "What's checked at run time" doesn't list this panic.

### For the owner to decide
- **A closure that gathers its arrays into a list splits rows, and the call succeeds.** `move_each`
  takes a list, so it's tempting to write `var columns = [@prices, @weights]` in `Stock.move`, and then
  `arrays.move_each(edit columns, move_column, (edit rest) => rest.move(edit @ids))`. With the order
  [1, 2, 0], the ids 7, 8, 9 become 8, 9, 7, and the prices and weights stay where they were.
  `stet check` gives no warning. That list holds copies, and the README says to do nothing else in the
  closure, so I don't count it as a bug.
- **The quadratic time above doesn't need a record.** With
  `type Prices = List<Int> where it.all(p => p >= 0)`, naming a `Prices` in a closure took 1.3 s on
  half a million rows and 5.3 s on a million. `apply` on the same list took 0.01 s, with the same
  `slow-guard` warning, and so did a closure when the `where` was on each item's type.

### What I tried
All of this passed. Except for the counts against 5fc71f4, it ran in a program that added the package.
- Patterned orders, such as rotations, transposes, reversed blocks and sorts with many ties, with
  strides on each side of 32, 64 and 128. There were 5,184 cases on 4,096 to 65,536 rows, as orders and
  as picks, in u16, Int and (where it fits) i16, against a model of my own. The same patterns took
  about linear time from one to four million rows.
- The extreme i32 picks on a real array of 2^32 + 5 bytes, applied and then undone through a `Swaps`.
- JavaScript and WebAssembly builds on up to a million rows, for answers and for linear time. Passing
  one typed array twice from JavaScript is refused.
- A user's `stet release` of each README example and of other closures, and `stet prove deps`, which
  passes though `stet add` leaves out proofs/.
- A tree of columns with a recursive `move`, a reordering inside another's closure, one `Swaps` on
  several cores, a constant that's reordered at build time, and items such as Str, NaN and -0.0.
- Naming an array twice through a shared type, a provider that calls its own port, or a `with`. None
  of those compiles. Nor does an order of a ranged type, such as `Size`, whose range a mark would break.
- The ticket's "no slower", by counting instructions against 5fc71f4 in u32, i32 and Int. No call
  takes over 1% more on all of 1,000 rows, or on 100 picks from 100,000. A call on 3 picks from 6 rows
  takes up to 66 more instructions, on top of some 300 to 1,100.
