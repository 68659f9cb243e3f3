# closed-form

Turns a sum of polynomials, powers and factorials into a short formula, by Gosper's algorithm. It
prints the formula with a proof by induction, or explains why no formula of that kind exists. It also
sums nested loops with several sizes and steps, and gives a formula's exact value.

Build it with `stet release -o out/closed-form`, and then:

    $ out/closed-form 'k*k!'
    The sum of k*k! for k = 1 to n is

      (n + 1)! - 1

    for every integer n >= 0.

    Method
      Neighboring terms, where they aren't 0, have the ratio
        term(k + 1)/term(k) = (k + 1)^2/k
      Gosper's algorithm finds an expression whose successive differences are the terms:
        S(k) = (k + 1)! - 1

    Proof by induction that S(k) is the sum up to k, for every k >= 0
      Base. The sum up to 0 is empty, and
        S(0) = (0 + 1)! - 1
             = 0
      Step. For every k >= 1,
        S(k) - S(k - 1) = ((k + 1)! - 1) - (k! - 1)
                        = ((k + 1) - 1)*k!
                        = k*k!
      That is term(k). So if S(k - 1) is the sum up to k - 1, then S(k) is the sum up to k.
      The whole sum is therefore
        S(n) = (n + 1)! - 1

    Each equation in the proof was checked as an exact identity.

| Arguments | Answer | Exit code |
|-|-|-|
| `'n - i' --from 0 --to 'n - 1'` | `n*(n + 1)/2` | 0 |
| `'j*2^(h - j)' --from 0 --to h` | `2^(h + 1) - (h + 2)` | 0 |
| `'1/(k(k + 1))'` | `n/(n + 1)` | 0 |
| `'1/k'` | has no hypergeometric formula | 1 |
| `'k^k'` | can't handle k^k | 2 |
| `'(k^2 - 25)/(k - 5)'` | the term is undefined at k = 5 | 3 |

## What you can type

- **The range** includes both ends. `--from` is an integer, 1 by default. `--to` is like `n`, `n - 1`
  or `2n + 1`, and is `n` by default.
- **Variables** are single letters. The one in `--to` is the length, and the term's other one is the
  index. Only `--for` allows other unknowns, and `x^k` is refused even there.
- **The term** uses numbers, `+ - * / ^ !` and parentheses. A `*` can be left out, as in `2k(k + 1)`.
  Quote the term, so that the shell leaves it alone.
  - There are no functions. A letter that the term only ever has just before `(`, spaces aside, is
    refused, unless it's the length or some `--for` uses it. So `T(i - 1)` and `c(j - i)` are refused,
    while `c*(j - i)` and `k(k + 1)` are products.
  - A power is anything to a whole number, or a number other than 0 to `a*k + b*n + c`.
  - A factorial is of `a*k + b`. Write a binomial coefficient with factorials, as in `(2k)!/k!^2`.
    One that uses the length, such as n choose k, is refused.
  - A divisor has to simplify to one product, so `1/(2^k + 1)` is refused. The length can only be in
    its exponents.
- **An undefined term** is reported at its first undefined point. If a part that can't be handled
  might hide an earlier one, as in `1/(2^k - 4) + 1/(k - 9)`, the message says so. Finding the point
  is subject to the limits below, so `1/((1000000 - k)! - (5 - k)!)` won't finish.

Most sums take a few milliseconds. The work grows quickly with the degree, and with the gap between
two factors: `k^1000` and `1/(k(k + 500))` take about 20 seconds, `1/(k^70 + 1)` about a minute, and
a gap of a million won't finish. A huge degree, as in `k^1000000000`, can use up the memory.

A value such as `k*k!` at `n = 1000000` takes about two seconds. But putting a huge fraction in lowest
terms is slow. So huge powers of fractions can take minutes, as `k*0.99^k` does for
`k = 1 to 1000000`, and so can a huge quotient of factorials, such as `(2k)!/(4^k*k!^2)` has.

## Nested loops

Give one `--for` for each loop, outermost first, in place of `--from` and `--to`:

    $ out/closed-form c --for 'k = 1 to n' --for 'i = k to m'
    The sum of c for k = 1 to n, for i = k to m is

      c*n*(2*m - n + 1)/2

    for all integers c, m and n with n >= 0 and m >= n - 1.

A proof by induction for each loop follows, innermost first. Each shows why the conditions suffice.

- **A loop** includes both ends. Any letter that isn't an index is an integer size. A limit is an
  integer plus integer multiples of sizes and outer indexes, such as `2n - i + 1`.
- **A single loop** that `--from` and `--to` could give, with the same index and a step of 1, gets
  their answer.
- **Otherwise the term** uses polynomials in all the letters, and numbers other than 0 raised to
  exponents that are shaped like limits, as in `c*(j - i)/2^(n - j)`. Any other divisor or factorial
  with a letter is refused, even if it would cancel. These sums never get a verdict.
- **An empty loop** runs no times. One formula can cover a loop that ends just one below its start,
  as `j = i + 1 to n` does inside `i = 1 to n`, but not one that ends lower. The conditions rule that
  out, and allow at least all the sizes at which every loop runs whenever it's reached.
- **The limit** is that the conditions have to let all the sizes be large. A loop that would leave
  only small sizes, or none, is refused and named. Inside `i = 1 to n`, that goes for `j = 2i to n`,
  `j = i + 2 to n` and `j = i to 100`. If the command finds no conditions, but can't tell that none
  exist, its refusal says that instead. That includes a loop that's only kept from ending too low by
  a long argument about divisibility, which the command can't follow.
- **The conditions are compared as if sizes could be fractions.** So one may follow from the others,
  or no sizes may meet them all, for reasons that hold only for integers.

Six loops with a cubic term take a second or two at most with six sizes. With twelve sizes, and limits
that also use outer indexes, the report has 8 MB and takes about 5 seconds.

## Steps

Any `--for` may end with `by` and an integer other than 0:

    $ out/closed-form 1 --for 'i = 1 to n - 1' --for 'j = i - 1 to 0 by -1'
    The sum of 1 for i = 1 to n - 1, for j = i - 1 to 0 by -1 is

      n*(n - 1)/2

    for every integer n >= 1.

- **The index** starts at the first limit, and moves by the step for as long as it hasn't passed the
  second. So `i = 10 to 1 by -3` takes 10, 7, 4 and 1, and `i = 1 to 2n by 2` stops at `2n - 1`. The
  proof follows the index in that order.
- **`by 1`** changes nothing. With any other step, even a single loop follows the rules for nested
  loops. It may end one step before its start, but no earlier, so `i = 1 to n by -1` is refused.
- **The limit** is that the last value mustn't need rounding: the step has to leave the same remainder
  of `end - start` whatever the sizes are. So `i = 1 to n by 2` is refused and named. Ask for
  `i = 1 to 2n by 2` and `i = 1 to 2n + 1 by 2` instead. An outer step counts, so `j = 0 to i by 2`
  works inside `i = 0 to 2n by 2`, but not inside `i = 0 to n`.

## A value

`--at` prints the formula's exact value, as an integer or a fraction in lowest terms:

    $ out/closed-form '(j - i)/2^j' --for 'i = 0 to n' --for 'j = i to 2n' --at 'n = 3'
    The sum of (j - i)/2^j for i = 0 to n, for j = i to 2*n.
    107/32

Standard output has only the value. The line before it goes to standard error, and shows how the sum
was read, as the report would. For a term such as `n^2`, it adds that the terms are all the same.

`--at` takes one integer for each size, as in `'n = 10, m = 4'`, and refuses values outside the
conditions. It works with `--from` and `--to` too, where a sum with no formula answers as usual.

## How far to trust it

**Checked on every run.** The algebra in a report is read back from the text that's about to be
printed. If a check ever fails, the command prints no formula, value or verdict, and exits with 101. A
sum that's too large to check is refused.
- The formula and each equation of its proof are exact identities, with both sides defined over the
  whole range.
- For nested loops, each loop's equations are identities for all integers, and its total is the next
  loop's term. The conditions use only sizes, and keep each loop from ending too early.
- Each ratio takes its part of the term to the next one. With a formula, the parts add up to the
  term.
- In a verdict, the part is all that the term has of one kind, A, B and C give its ratio, and no
  root of B is 0, 1, 2, ... more than a root of A. No X solves the equation, and the degree bound
  and the listed left sides belong to that equation.
- A verdict rules out only telescoping formulas just when the term changes with the length.

**Proved.** These rules are about the answers that the command gives. It isn't proved that it
finishes, or that it answers every sum that it should. That a formula equals your sum rests on the
checks above.
- No formula, value or verdict is printed unless the sum's formula or verdict has passed its check. A
  sum that's refused, or found to be undefined, gets none of them.
- No value is printed until the line that goes with it has been written to standard error. That this
  line shows the right sum is only tested.
- A report gives the formula that was checked. A verdict names the kind of formula that was checked,
  "hypergeometric" or "telescoping hypergeometric", and says what is and isn't ruled out.
- A verdict's equation, `A(k)*X(k + 1) - B(k - 1)*X(k) = C(k)`, is solved by no polynomial X with
  rational coefficients, of any degree. Any X above the degree bound gives the left side a higher
  degree than C. That this rules out a formula is taken on trust, from Gosper's theorem and the fact
  that parts of different kinds can't cancel.
- Wherever the conditions for nested loops hold, no loop that's reached ends more than one step
  before its start. That's for integers of any size. Reading the limits, steps and conditions from
  their text is only tested.

**Proved in part.** In each of these rules, one calculation is proved. That the command gives it the
right input, and uses its answer, is only tested.
- A formula counts each pass of a loop. What's proved is where the loop stops: that's a whole number
  of steps from its start and hasn't passed its end, and the loop takes no value beyond it. Which
  loops are refused for needing rounding is only tested.
- `--at` gives no value outside the formula's conditions. What's proved is that each condition that's
  handed to the calculation has to pass first. The arithmetic, for a condition and for the value, is
  only tested.
- With `--from` and `--to`, a formula covers every sum that has a term. What's proved is the least
  length, such as the 0 in "for every integer n >= 0".
- A factorial of a negative number is reported. What's proved is finding the first k at which
  `a*k + b` is negative.
- The algebra is exact. What's proved is arithmetic in one letter, at every 64-bit value of that
  letter, however large the coefficients are:
  - adding, subtracting, multiplying, raising and substituting polynomials, and any quotient that's
    found;
  - adding, multiplying, inverting, canceling and substituting into their ratios, wherever that
    doesn't divide by 0.

**Only tested.**
- Reading a term, the rules for powers and factorials, and that an undefined point is reported and
  never canceled away. The checks use the same parser and simplifier as the search, so a slip there
  could fool both. Tests draw terms with divisors and factorials inside divisors, exponents and
  factorials, and compare them with a calculator that uses neither. They also check that a point is
  the first undefined one unless there's a warning, and which letters are refused as functions.
- The checks themselves, apart from what's proved above. Tests give them proofs and verdicts with
  one wrong line. The check on the roots of A and B tries every shift, but if a root may be beyond
  2048 in size, it uses the same root finder as the search.
- That the search gets an answer past its check. Tests build terms that are known to telescope, and
  expect a formula for each.
- The algebra for nested loops, which the check shares with the search, and which divisors it refuses.
  Tests draw loops and terms, run the loops one pass at a time, and compare the formula, the value
  and each line of the proof. They also test that the conditions allow enough, and that a loop that's
  said to leave only small sizes does end too early. They do so with steps too, and check that a
  report shows each loop's step.
- The rest of each report's wording, and that each checked text is put in its right place. Python
  reads whole reports with its own parser, adds up the sums, and solves the verdicts' equations
  again.

## The code

`main` calls `problem` to read the sum, `summation` to solve it, and `report` or `complaint` to word
the answer. `simplify` turns an expression into `hypergeometric` terms and finds undefined points,
and `gosper` and `equation` are the algorithm. `proof`, `verdict` and `ratio` each write out a part
of the answer and check it. `meaning`, `degrees`, `multiples` and `equation_lemmas` hold only lemmas
and definitions for the claims.

For loops, `nest` reads them, `stride` finds what their steps leave over, and `expansion` multiplies
the term out into a `multivariate` value. `coverage` finds the conditions, with `simplex` and `shadow`, and
`telescoping` adds up each loop. `nest_proof`, `landing` and `reach` write the proof and check it, with
`bound`, and `nest_report` words it. `evaluation` is `--at`.
