# Reviews

## 2027-01-08, of commit ee3b0b8

I found no wrong formula, value or verdict, and no panic. There are two small bugs.

### What I tried
- About 178,000 random nests of up to four loops, with steps up and down. The 85,000 formulas, their
  conditions and a sample of `--at` values were compared with running the loops in Python.
- About 136,000 nests with one size that were refused for leaving only small sizes. Each did have a
  loop that ends too early.
- About 71,000 random single sums with divisors, powers and factorials, most built to telescope. I
  compared formulas, values, ratios and the first undefined point with a calculator of my own. None
  that was built to telescope got a verdict.
- By hand: odd and ambiguous text, bad steps, 499 nested parentheses, a term with 50,000 parts, 20
  loops, large steps and values, a formula fed back in as a term, and a full disk.

### Bugs, worst first
1. **A value with a large factorial takes well over a minute, where seconds would do.**
   - Input: `closed-form 'k*k!' --at 'n = 1000000'`, which is the README's first example.
   - Right answer: 1000001! - 1 within seconds. Python works it out in under 6 s, and the command
     prints a value of the same length, `'2^k' --at 'n = 18500000'`, in 1 s. NOTES.md allows
     factorials up to a billion, and README.md warns only that degrees and gaps are slow.
   - What it did: printed the value after 86 s of silence. It takes 0.7 s at 100,000, so at that
     rate ten million would take hours.
2. **A condition is printed that follows from the others.** The formula and its range are right.
   - Input: `closed-form 1 --for 'i = 2 to n' --for 'j = 2 to m + n' --for 'k = m + 1 to n'`
   - Right answer: `with m + n >= 1 and n >= m`. These add up to `2n >= 1`, so the integer n is at
     least 1, and NOTES.md says of the conditions that "none follows from the rest".
   - What it did: printed `for all integers m and n with n >= 1 and m + n >= 1 and n >= m.`

### For the owner to decide
These follow README.md and NOTES.md, but could hurt a user.
- **`--at` hides how the term was read.** The report shows a surprising reading, but a bare value
  can't. Should these get a warning on standard error?
  - `'n^2' --at 'n = 3'` prints 27, not 14, without the report's note that the term is a constant.
  - `'c*n' --at 'n = 3'` prints 18, since the cost c is taken for the index.
  - `'3^2(k + 1)' --at 'n = 2'` prints 45, for `9*(k + 1)`. And `'3^2 k'` is read as `9*k`, though
    `3^2k` and `1/2 k` are refused as unclear.
- **Some everyday loops are refused, even with `--at` or with no sizes.** One is
  `i = 1 to n by 2`, the open question in NOTES.md. Another is `j = 1 to i by 2` inside `i = 1 to 2n`
  or `i = 1 to 10`, where the advice to try "2n or 2n + 1 in place of n" doesn't help.
- **A term that works in one range is refused in another.** `'k*k!' --for 'k = n to 1 by -1'` and
  `'1/(k(k + 1))' --for 'k = 1 to 100'` are refused, with no hint that `k = 1 to n` would work.
- **A sum that has a value can exit with 3.** `'1/(k - 1000) - 1/(k - 1001)' --at 'n = 10'` is
  reported as undefined at k = 1000, which those ten terms never reach.
- **Slow sums give no warning.** `i^300` takes 0.3 s for `i = 1 to n`, but about two minutes for
  `i = n to 1 by -1`, with a report of 42 MB. `'k*0.999999^k' --at 'n = 1000000'` takes over three
  minutes. `1/(k(k + 1000000))`, which README.md says won't finish, isn't refused; I stopped it.
