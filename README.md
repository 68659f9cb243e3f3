# closed-form

Turns a sum of polynomials, powers and factorials into a short formula, by Gosper's algorithm. It
prints the formula with a proof by induction, or explains why no formula of that kind exists.

Build it with `stet release -o out/closed-form`, and then:

    $ out/closed-form 'k*k!'
    The sum of k*k! for k = 1 to n is

      (n + 1)! - 1

    for every integer n >= 0.

    Method
      Neighboring terms, where they aren't 0, have the ratio
        term(k + 1)/term(k) = (k + 1)^2/k
      Gosper's algorithm finds an expression whose successive differences are the terms:
        S(k) = (k + 1)! - 1

    Proof by induction that S(k) is the sum up to k, for every k >= 0
      Base. The sum up to 0 is empty, and
        S(0) = (0 + 1)! - 1
             = 0
      Step. For every k >= 1,
        S(k) - S(k - 1) = ((k + 1)! - 1) - (k! - 1)
                        = ((k + 1) - 1)*k!
                        = k*k!
      That is term(k). So if S(k - 1) is the sum up to k - 1, then S(k) is the sum up to k.
      The whole sum is therefore
        S(n) = (n + 1)! - 1

    Each equation in the proof was checked as an exact identity.

| Arguments | Answer | Exit code |
|-|-|-|
| `'n - i' --from 0 --to 'n - 1'` | `n*(n + 1)/2` | 0 |
| `'j*2^(h - j)' --from 0 --to h` | `2^(h + 1) - (h + 2)` | 0 |
| `'1/(k(k + 1))'` | `n/(n + 1)` | 0 |
| `'1/k'` | has no hypergeometric formula | 1 |
| `'k^k'` | can't handle k^k | 2 |
| `'(k^2 - 25)/(k - 5)'` | the term is undefined at k = 5 | 3 |

## What you can type

- **The range** includes both ends. `--from` is an integer, 1 by default. `--to` is like `n`, `n - 1`
  or `2n + 1`, and is `n` by default.
- **Variables** are single letters. The one in `--to` is the length, and the term's other one is the
  index. There are no other unknowns, so `x^k` is refused.
- **The term** uses numbers, `+ - * / ^ !` and parentheses. A `*` can be left out, as in `2k(k + 1)`.
  Quote the term, so that the shell leaves it alone.
  - A power is anything to a whole number, or a number other than 0 to `a*k + b*n + c`.
  - A factorial is of `a*k + b`. Write a binomial coefficient with factorials.
  - A divisor has to simplify to one product, so `1/(2^k + 1)` is refused. The length can only be in
    its exponents.

Most sums take a few milliseconds. The work grows quickly with the degree, and with the gap between
two factors: `k^1000` and `1/(k(k + 500))` take about 20 seconds, `1/(k^70 + 1)` about a minute, and
a gap of a million won't finish.

## How far to trust it

**Checked on every run.** The formula and each equation of its proof are read back from the text
that's about to be printed, and tested as exact identities, with both sides defined over the whole
range. If that ever fails, the command prints no formula and exits with 101.

**Proved.**
- The report of a formula is only written for one that has passed that check.
- Adding, subtracting, multiplying, raising and substituting polynomials gives the right value at
  every 64-bit integer, however large the coefficients are. So does any quotient that's found.
- So does adding, multiplying, inverting and substituting into ratios of polynomials, wherever that
  doesn't divide by 0. Canceling common factors changes no value, and adds no undefined point.
- The report of no formula always includes its paragraph on what was ruled out.

**Only tested.**
- Reading a term, finding where it's undefined, and the rules for powers and factorials. The check
  relies on these, so they're compared with a plain calculator on generated terms. Python also
  checks the printed formulas and proofs of some sums.
- That a verdict of no formula is right. Tests build terms that are known to telescope, and expect a
  formula for each.
- The printed ratios, and the wording of each report, including a verdict's paragraph and reasons.

## The code

`main` calls `problem` to read the sum, `summation` to solve it, and `report` or `complaint` to word
the answer. `simplify` turns an expression into `hypergeometric` terms and finds undefined points,
`gosper` and `equation` are the algorithm, and `proof` writes the proof and checks it.
