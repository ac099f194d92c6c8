# Reviews

## 2027-01-07, of 27ace4d
I found no wrong answer or lost row, and one case of quadratic time.

### Bug: a table's `move` method takes quadratic time if its record has a `where` about its items
This is the README's `Stock.move`, with its advice for a `where`:

```stet
type Stock { ids: List<Int>, prices: List<Int> } where prices.all(price => price >= 0)

fn Stock.move(edit self, edit arrays: Mover) {
  edit ids = @ids
  edit prices = @prices
  arrays.move_two(edit ids, edit prices)
}
```

**Input.** Both arrays hold 0 to n - 1, and `order[i]` is `(i + 1) % n`. Call
`reorder.apply_all(edit order, (edit arrays) => stock.move(edit arrays))`, in a `stet build`.

**The right answer** is a fraction of a second. The README says "Every call takes linear time", and
this closure does nothing but name its arrays.

**What it did.** It took minutes. A shuffled order was as slow, and so was naming `@ids` and `@prices`
directly. The last column is for the same record, with the two `edit` lines above `apply_all`.

| Rows | Through `Stock.move` | Borrowed outside the closure |
|-|-:|-:|
| 1 million | 6.6 s | 0.02 s |
| 2 million | 27 s | 0.04 s |
| 5 million | 328 s | 0.08 s |

The `where` is the caller's own, and the compiler gives a `slow-guard` warning. But it gives the same
warning for the fast form, and the README doesn't say that the two differ.

### Known gaps, for the owner to decide
README.md names each of these, so they aren't bugs. I tried them, and each could hurt a user.
- **A closure that changes which array it names splits rows, and the call succeeds.** It needs no
  state for that. Take 1,000 rows and a reversing order, with `z` and `x` holding 0 to 999, and `y` 1 to
  1,000. A closure that moves `z` with `x` if `x[0] == 0`, and else with `y`, leaves both half moved.
- **An index type of your own with a wrong `top_bit` builds, and gives wrong answers.** With a u32
  inside and `top_bit = 1 << 32`, `check` accepts [0, 0], `apply` of [1, 0] succeeds and moves nothing,
  and `apply_picks` of [0, 0] was still running after 5 s. Only `stet prove` catches it.
- **A negative number in `steps` doesn't always count from the end.** With the i8 picks 1 to 127,
  -128 to -1 and 0 on 1,000 rows, the step (-128, -127) trades positions 128 and 873. Someone who reads
  both as picks gets 872 and 873. `positions_of` is right.
- **Checking picks can take a step for each row, even with no table in memory.** 30,000 picks spread
  over a billion rows took 1.5 s, and 100,000 over 2^40 rows took 15 s.

### What I tried
All of this passed. Most of it ran in a separate program that added the package with `stet add`.
- 480,000 lists of picks and as many orders, against a model of my own, in all eight index types and
  on up to 100,000 rows. They had mixed signs, repeats, bad indices, and sizes on each side of every
  limit for marks. I compared arrangements, refusals and their positions, the list afterward, undoing,
  `invert`, `compose`, and steps made by hand. A smaller run passed as JavaScript too.
- The extreme Int picks on 2^56 rows, slices, items that can't be copied, columns that share one
  `Frozen`, and `compose` of an order with itself.
- Naming an array twice by equal indexes, overlapping slices, part of a list or a port, moving the
  order itself, and building a `Swaps` by hand. None of those compiles.
- The README's advice to copy `keep_rows`, and to prove an index type of your own.
- slow/no_spare_bit, and the heap tests for picks, which include the open question in NOTES.md.
- Times for orders and non-negative picks against 5fc71f4, before negative picks. The best times
  were about the same, though this machine's noise would hide a small change.
