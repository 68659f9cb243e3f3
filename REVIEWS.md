# Reviews

## 2027-01-08, of commit ee3b0b8

I found no wrong formula, value or verdict, and no panic. There are two small bugs.

### What I tried
- About 178,000 random nests of up to four loops, with steps up and down. The 85,000 formulas, their
  conditions and a sample of `--at` values were compared with running the loops in Python.
- About 136,000 nests with one size that were refused for leaving only small sizes. Each did have a
  loop that ends too early.
- About 71,000 random single sums with divisors, powers and factorials, most built to telescope. I
  compared formulas, values, ratios and the first undefined point with a calculator of my own. None
  that was built to telescope got a verdict.
- By hand: odd and ambiguous text, bad steps, 499 nested parentheses, a term with 50,000 parts, 20
  loops, large steps and values, a formula fed back in as a term, and a full disk.

### Bugs, worst first
1. **A value with a large factorial takes well over a minute, where seconds would do.**
   - Input: `closed-form 'k*k!' --at 'n = 1000000'`, which is the README's first example.
   - Right answer: 1000001! - 1 within seconds. Python works it out in under 6 s, and the command
     prints a value of the same length, `'2^k' --at 'n = 18500000'`, in 1 s. NOTES.md allows
     factorials up to a billion, and README.md warns only that degrees and gaps are slow.
   - What it did: printed the value after 86 s of silence. It takes 0.7 s at 100,000, so at that
     rate ten million would take hours.
2. **A condition is printed that follows from the others.** The formula and its range are right.
   - Input: `closed-form 1 --for 'i = 2 to n' --for 'j = 2 to m + n' --for 'k = m + 1 to n'`
   - Right answer: `with m + n >= 1 and n >= m`. These add up to `2n >= 1`, so the integer n is at
     least 1, and NOTES.md says of the conditions that "none follows from the rest".
   - What it did: printed `for all integers m and n with n >= 1 and m + n >= 1 and n >= m.`

### For the owner to decide
These follow README.md and NOTES.md, but could hurt a user.
- **`--at` hides how the term was read.** The report shows a surprising reading, but a bare value
  can't. Should these get a warning on standard error?
  - `'n^2' --at 'n = 3'` prints 27, not 14, without the report's note that the term is a constant.
  - `'c*n' --at 'n = 3'` prints 18, since the cost c is taken for the index.
  - `'3^2(k + 1)' --at 'n = 2'` prints 45, for `9*(k + 1)`. And `'3^2 k'` is read as `9*k`, though
    `3^2k` and `1/2 k` are refused as unclear.
- **Some everyday loops are refused, even with `--at` or with no sizes.** One is
  `i = 1 to n by 2`, the open question in NOTES.md. Another is `j = 1 to i by 2` inside `i = 1 to 2n`
  or `i = 1 to 10`, where the advice to try "2n or 2n + 1 in place of n" doesn't help.
- **A term that works in one range is refused in another.** `'k*k!' --for 'k = n to 1 by -1'` and
  `'1/(k(k + 1))' --for 'k = 1 to 100'` are refused, with no hint that `k = 1 to n` would work.
- **A sum that has a value can exit with 3.** `'1/(k - 1000) - 1/(k - 1001)' --at 'n = 10'` is
  reported as undefined at k = 1000, which those ten terms never reach.
- **Slow sums give no warning.** `i^300` takes 0.3 s for `i = 1 to n`, but about two minutes for
  `i = n to 1 by -1`, with a report of 42 MB. `'k*0.999999^k' --at 'n = 1000000'` takes over three
  minutes. `1/(k(k + 1000000))`, which README.md says won't finish, isn't refused; I stopped it.

## 2027-01-08, a second review, of commit be892d3

I looked where the review above didn't, and found no wrong formula, value or verdict, and no panic.
There are three small bugs. The last two need loops that few people would type.

### What I tried
- About 366,000 random nests of two to six loops, with up to three sizes or none. For the 107,000
  formulas, I ran the loops in Python at small sizes, and compared the total, the conditions, and the
  proof's inequalities and multiples at each pass. For the 213,000 that were refused for leaving only
  small sizes, I looked for larger sizes that would work. I also ran 124,000 short nests with no sizes.
- The ticket's "word for word". About 146,000 nests with no step and 33,000 single sums got the same
  output as from commit 53edfb8, before there were steps, and the same report with `by 1`.
- Those single sums had starts from -7 to 11, and ends such as `5n - 9`. I checked each formula and
  `--at` at the three least lengths, and that the length below is refused.
- About 240,000 command lines, most of them damaged by stray operators, line breaks or non-ASCII text.
- By hand: invalid UTF-8, terms that look like options or functions, repeated options, two faults in
  one sum, six loops with steps, and large starts, offsets, fixed limits and multiples in `--to`.

### Bugs, worst first
1. **A long fixed loop over a decimal's powers takes minutes, where seconds would do.**
   - Input: `closed-form 'k*0.99^k' --for 'k = 1 to 1000000'`
   - Right answer: `9900 - 99*1000100*0.99^1000000` as a fraction, within seconds. The command prints
     that very fraction in 20 s for `'k*0.99^k' --at 'n = 1000000'`, and Python's `decimal` gives all
     its digits in 0.1 s. README.md warns only that degrees and gaps are slow.
   - What it did: printed the right report after 121 s of silence. With two loops,
     `'(j - i)*0.99^(j - i)' --for 'i = 1 to 1000000' --for 'j = i to 1000000'` had printed nothing
     when I stopped it after 8 minutes. With n for the limit, and `--at`, it takes 34 s.
2. **A loop is refused for leaving only small sizes, though it leaves large ones.**
   - Input: `closed-form 1 --for 'i = 1 to n' --for 'j = n + 2 to i + m' --for 'k = 3 to i'`
   - Right answer: a formula for `m = n`. No loop that's reached ends too early there, however large
     n is, and the count is `n*(n - 1)*(n - 2)/3`, or 323400 at 100. NOTES.md says that sizes "are only
     small if they can't all be large at once", and README.md's one exception is about divisibility.
     The command does accept these three loops, for `m = n`, inside `l = m + 1 to n`.
   - What it did: exited with 2, and said that `k = 3 to i` "would leave only small sizes, or none".
3. **A formula is printed with conditions that no integers meet.**
   - Input: `closed-form 1 --for 'i = m to 6n' --for 'j = 6n to m' --for 'k = m to 6p + 3'
     --for 'l = 6p + 3 to m'`
   - Right answer: a refusal that names the last loop, as NOTES.md says of a loop that "leaves only
     small sizes, or none". The conditions need m to be within 1 of both `6n` and `6p + 3`, which are
     always at least 3 apart.
   - What it did: exited with 0, and gave a formula `for all integers m, n and p with 6*n >= m - 1 and
     m >= 6*n - 1 and 6*p >= m - 4 and m >= 6*p + 2.`

### For the owner to decide
These follow README.md and NOTES.md, but could hurt a user.
- **A one-letter function is read as a product.** `log(k)` is refused, but quicksort's
  `'T(i - 1) + T(n - i)' --for 'i = 1 to n'` gives `T*n*(n - 1)`, and `'H(k)' --for 'k = 1 to n'` gives
  `H*n*(n + 1)/2`. Only a `*` in the report shows the reading. Should it get a note, or be refused?
- **An undefined point can be reported too late.** `'1/(k*(10 - k)!)' --from 0` is called undefined at
  k = 11, with "no value for any n >= 11". That suggests that shorter sums have one, but the first
  term divides by 0. NOTES.md names this gap.
- **A forgotten `by -1` can still get a formula.** `1 --for 'i = l + 1 to h' --for 'j = i - 1 to l'`
  gives `(h - l)*(l - h + 3)/2`. Only the condition `l >= h - 2` shows that it covers two passes at
  most. And `1 --for 'i = m to n - 1' --for 'j = n to m - 1'` gives the count `-(m - n)^2`, with
  conditions that allow only the empty sum.
- **The refusal for "a long argument about divisibility" gives a false reason.** `1 --for 'i = -1 to -1'
  --for 'j = 3i to i + 3 by 2' --for 'k = 2i + 4j + 11 to -1 by -2' --for 'a = 2j + 3 to 0 by -1'` is
  told that its last loop would leave only small sizes, or none. No loop ends too early, and with -1
  typed for i it gives 56. Only four of my nests with no sizes were refused like that.
- **The limit of a billion doesn't protect memory.** `'k^1000000000'` had taken 6 GB after 12 s, when I
  stopped it. Yet `'2^(j - m)' --for 'j = m to n' --at 'm = 10^9, n = 10^9 + 10'`, which is 2047, is
  refused as too large.
- **A second `--from` or `--to` replaces the first without a word,** though a repeated size in `--at`
  is refused. `k --from 0 --from 2 --at 'n = 3'` prints 5.
