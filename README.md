# closed-form

When you count what a loop does, you end up with a sum whose length is a variable. This command turns
such a sum of polynomials, powers and factorials into a short formula. It prints the formula with a
proof by induction, or explains why no formula of that kind exists.

Build it with `stet release -o out/closed-form`. For a single sum, give it the term, and it adds that
up from 1 to n by Gosper's algorithm:

    $ out/closed-form 'k*k!'
    The sum of k*k! for k = 1 to n is

      (n + 1)! - 1

    for every integer n >= 0.

    Method
      Neighboring terms, where they aren't 0, have the ratio
        term(k + 1)/term(k) = (k + 1)^2/k
      Gosper's algorithm finds an expression whose successive differences are the terms:
        S(k) = (k + 1)! - 1

    Proof by induction that S(k) is the sum up to k, for every k >= 0
      Base. The sum up to 0 is empty, and
        S(0) = (0 + 1)! - 1
             = 0
      Step. For every k >= 1,
        S(k) - S(k - 1) = ((k + 1)! - 1) - (k! - 1)
                        = ((k + 1) - 1)*k!
                        = k*k!
      That is term(k). So if S(k - 1) is the sum up to k - 1, then S(k) is the sum up to k.
      The whole sum is therefore
        S(n) = (n + 1)! - 1

    Each equation in the proof was checked as an exact identity.

For nested loops, give it what one pass adds, and one `--for` for each loop, outermost first:

    $ out/closed-form c --for 'k = 1 to n' --for 'i = k to m' | head -5
    The sum of c for k = 1 to n, for i = k to m is

      c*n*(2*m - n + 1)/2

    for all integers c, m and n with n >= 0 and m >= n - 1.

The last line gives the formula's conditions. Without `head`, a proof for each loop follows, innermost
first, and shows why those conditions suffice.

The exit code is 0 for a formula, 1 for a verdict that there is none, 2 if the command refuses the sum,
and 3 if the term is undefined.

| Arguments | Answer | Exit code |
|-|-|-|
| `'n - i' --from 0 --to 'n - 1'` | `n*(n + 1)/2` | 0 |
| `'j*2^(h - j)' --from 0 --to h` | `2^(h + 1) - (h + 2)` | 0 |
| `'1/(k(k + 1))'` | `n/(n + 1)` | 0 |
| `'1/k'` | has no hypergeometric formula | 1 |
| `'k^k'` | can't handle k^k | 2 |
| `'(k^2 - 25)/(k - 5)'` | the term is undefined at k = 5 | 3 |

## A single sum

A term uses numbers, single letters, `+ - * / ^ !` and parentheses. A `*` can be left out, as in
`2k(k + 1)`. Quote the term, so that the shell leaves it alone.

The range includes both ends. `--from` is an integer, and is 1 by default. `--to` is like `n`, `n - 1`
or `2n + 1`, and is `n` by default. The letter in `--to` is the length, and the term's other letter is
the index.

An undefined term is reported at its first undefined point. If a part that can't be handled might hide
an earlier one, as in `1/(2^k - 4) + 1/(k - 9)`, the message says so.

## Loops

`--for` takes the place of `--from` and `--to`. Any letter that isn't an index is an integer size. A
loop includes its start and its end, and each of those is an integer plus integer multiples of sizes
and outer indexes, such as `2n - i + 1`.

Any `--for` may end with `by` and a step, which is an integer other than 0:

    $ out/closed-form 1 --for 'i = 1 to n - 1' --for 'j = i - 1 to 0 by -1' | head -5
    The sum of 1 for i = 1 to n - 1, for j = i - 1 to 0 by -1 is

      n*(n - 1)/2

    for every integer n >= 1.

The index moves by the step for as long as it hasn't passed the end, and the proof follows it in that
order. So `i = 10 to 1 by -3` takes 10, 7, 4 and 1, and `i = 1 to 2n by 2` stops at `2n - 1`. Typing
`by 1` changes nothing.

An empty loop runs no times. One formula can cover a loop that ends one step before its start, as
`j = i + 1 to n` does inside `i = 1 to n`, but not one that ends earlier. The conditions rule that out,
and allow at least all the sizes at which every loop runs whenever it's reached.

A single loop that `--from` and `--to` could give, with the same index and a step of 1, gets their
answer. Any other follows the rules for nested loops, which never get a verdict.

## A value

`--at` prints the formula's exact value, as an integer or a fraction in lowest terms:

    $ out/closed-form '(j - i)/2^j' --for 'i = 0 to n' --for 'j = i to 2n' --at 'n = 3'
    The sum of (j - i)/2^j for i = 0 to n, for j = i to 2*n.
    107/32

Standard output has only the value. The line before it goes to standard error, and shows how the sum
was read. For a term such as `n^2`, it adds that the terms are all the same, as the report does.

`--at` takes one integer for each size, as in `'n = 10, m = 4'`, and refuses values outside the
conditions. It works with `--from` and `--to` too, where a sum with no formula answers as usual.

## Limits

### Terms
- There are no functions. A letter that the term only ever has just before `(`, spaces aside, is
  refused, unless it's the length or some `--for` uses it. So `T(i - 1)` and `c(j - i)` are refused,
  while `c*(j - i)` and `k(k + 1)` are products.
- A single sum has no letters but its index k and its length n.
  - A power is anything to a whole number, or a number other than 0 to `a*k + b*n + c`.
  - A factorial is of `a*k + b`. Write a binomial coefficient with factorials, as in `(2k)!/k!^2`.
    One that uses the length, such as n choose k, is refused.
  - A divisor has to simplify to one product, so `1/(2^k + 1)` is refused. The length can only be in
    its exponents.
  - If the term changes with the length, a verdict only rules out a formula whose terms cancel, which
    it calls telescoping.
- In nested loops, the term uses polynomials in all the letters, and powers of numbers other than 0,
  as in `c*(j - i)/2^(n - j)`. An exponent has the same shape as a loop's end, and `x^k` is refused.
  Any other divisor or factorial with a letter is refused and named, even if it would cancel.

### Loops
- The conditions have to let all the sizes be large. A loop that would leave only small sizes, or none,
  is refused and named. That goes for `i = 1 to n by -1`, and inside `i = 1 to n` for `j = 2i to n`,
  `j = i + 2 to n` and `j = i to 100`.
- If the command finds no conditions, but can't tell that none exist, its refusal says that instead.
  That includes a loop that's only kept from ending too early by a long argument about divisibility.
- A loop's last value mustn't need rounding, so the step has to leave the same remainder of
  `end - start` whatever the sizes are. `i = 1 to n by 2` is refused and named. Ask for
  `i = 1 to 2n by 2` and `i = 1 to 2n + 1 by 2` instead. An outer step counts, so `j = 0 to i by 2`
  works inside `i = 0 to 2n by 2`, but not inside `i = 0 to n`.
- If you forget `by -1`, you can still get a formula, with very narrow conditions, so read them.
  `j = i - 1 to l` inside `i = l + 1 to h` gets the condition `l >= h - 2`, which allows the outer loop
  two passes at most.
- The conditions are compared as if sizes could be fractions. So one may follow from the others, or no
  sizes may meet them all, for reasons that hold only for integers.

### Time and size
- Most sums take a few milliseconds. The work grows quickly with the degree, and with the gap between
  two factors. `k^1000` and `1/(k(k + 500))` take about 20 seconds, `1/(k^70 + 1)` takes about a minute,
  and a gap of a million won't finish. A huge degree, as in `k^1000000000`, can use up the memory.
- Finding the first undefined point can be just as slow, so `1/((1000000 - k)! - (5 - k)!)` won't
  finish.
- A high degree is much slower counting down. `i^300` takes under a second for `i = 1 to n`, but two or
  three minutes for `i = n to 1 by -1`, where the report has 42 MB.
- Six loops with a cubic term and six sizes take a second or two at most. With twelve sizes, and starts
  or ends that also use outer indexes, the report has 8 MB and takes about 5 seconds.
- A value such as `k*k!` at `n = 1000000` takes about two seconds. But putting a huge fraction in lowest
  terms is slow. So huge powers of fractions can take minutes, as `k*0.99^k` does for
  `k = 1 to 1000000`, and so can a huge quotient of factorials, such as `(2k)!/(4^k*k!^2)` has.
- An exponent, a factorial or a gap between factors that would have to be worked out is refused above a
  billion, as is the multiple in `--to`. That goes for a value too, such as `2^n` at `n = 10^10`. An
  expression that's nested 500 deep is refused.

## How far to trust it

**Checked on every run.** The algebra in a report is read back from the text that's about to be
printed. If a check ever fails, the command prints no formula, value or verdict, and exits with 101. A
sum that's too large to check is refused.
- The formula and each equation of its proof are exact identities, with both sides defined over the
  whole range.
- For nested loops, each loop's equations are identities for all integers, and its total is the next
  loop's term. The conditions use only sizes, and keep each loop from ending too early.
- Each ratio takes its part of the term to the next one. With a formula, the parts add up to the
  term.
- In a verdict, the part is all that the term has of one kind, A, B and C give its ratio, and no
  root of B is 0, 1, 2, ... more than a root of A. No X solves the equation, and the degree bound
  and the listed left sides belong to that equation.
- A verdict rules out only telescoping formulas just when the term changes with the length.

**Proved.** These rules are about the answers that the command gives. It isn't proved that it
finishes, or that it answers every sum that it should. That a formula equals your sum rests on the
checks above.
- No formula, value or verdict is printed unless the sum's formula or verdict has passed its check. A
  sum that's refused, or found to be undefined, gets none of them.
- No value is printed until the line that goes with it has been written to standard error. That this
  line shows the right sum is only tested.
- A report gives the formula that was checked. A verdict names the kind of formula that was checked,
  "hypergeometric" or "telescoping hypergeometric", and says what is and isn't ruled out.
- Every factorial in a term that gets summed is of something that rises with the index. So one such as
  `(5 - k)!` never gets to Gosper's algorithm.
- A verdict's equation, `A(k)*X(k + 1) - B(k - 1)*X(k) = C(k)`, is solved by no polynomial X with
  rational coefficients, of any degree. Any X above the degree bound gives the left side a higher
  degree than C. That this rules out a formula is taken on trust, from Gosper's theorem and the fact
  that parts of different kinds can't cancel.
- Wherever the conditions for nested loops hold, no loop that's reached ends more than one step
  before its start. That's for integers of any size. Reading the loops and the conditions from
  their text is only tested.

**Proved in part.** In each of these rules, one calculation is proved. That the command gives it the
right input, and uses its answer, is only tested.
- A formula counts each pass of a loop. What's proved is where the loop stops: that's a whole number
  of steps from its start and hasn't passed its end, and the loop takes no value beyond it. Which
  loops are refused for needing rounding is only tested.
- `--at` gives no value outside the formula's conditions. What's proved is that each condition that's
  handed to the calculation has to pass first. The arithmetic, for a condition and for the value, is
  only tested.
- With `--from` and `--to`, a formula covers every sum that has a term. What's proved is the least
  length, such as the 0 in "for every integer n >= 0".
- A factorial of a negative number is reported. What's proved is finding the first k at which
  `a*k + b` is negative.
- The algebra is exact. What's proved is arithmetic in one letter, at every 64-bit value of that
  letter, however large the coefficients are:
  - adding, subtracting, multiplying, raising and substituting polynomials, and any quotient that's
    found;
  - adding, multiplying, inverting, canceling and substituting into their ratios, wherever that
    doesn't divide by 0.

**Only tested.** None of the following is proved.
- A term is read correctly, the rules for powers and factorials are right, and an undefined point is
  reported and never canceled away. The checks use the same parser and simplifier as the search, so a
  slip there could fool both. Tests draw terms with divisors and factorials inside divisors, exponents
  and factorials, and compare them with a calculator that uses neither. They also check that a point
  is the first undefined one unless there's a warning, and which letters are refused as functions.
- The checks catch a wrong answer, beyond what's proved above. Tests give them proofs and verdicts
  with one wrong line. The check on the roots of A and B tries every shift, but if a root may be
  beyond 2048 in size, it uses the same root finder as the search.
- The search gets an answer past its check. Tests build terms that are known to telescope, and expect
  a formula for each.
- The algebra for nested loops is right, and refuses the divisors that it should. The check shares
  that algebra with the search. Tests draw loops and terms, run the loops one pass at a time, and
  compare the formula, the value and each line of the proof. They also test that the conditions allow
  enough, and that a loop that's said to leave only small sizes does end too early. They do so with
  steps too, and check that a report shows each loop's step.
- The rest of each report's wording is true, and each checked text is put in its right place. Python
  reads whole reports with its own parser, adds up the sums, and solves the verdicts' equations again.

## The code

`main` reads the sum, has `summation` solve it, and prints a report or a `complaint`. Both kinds of sum
are read with `input` and `parser`, and `trouble` says what can be wrong with a term. `notation` writes
the algebra out, and `evaluation` works out the value for `--at`.

For a single sum, `problem` reads the term and its `range`. `simplify` turns the term into
`hypergeometric` terms, and if it's undefined, `undefined_point` looks for the first such point. Those
two share `operations`, which uses `linear` for exponents and factorials. `gosper` and `equation` are
the algorithm. `proof`, `verdict` and `ratio` each write out a part of the answer and check it, and
`report` words it.

For loops, `loop_header` cuts up each `--for`, `nest` puts the loops together, and `expansion`
multiplies the term out into a `multivariate` value. `for_loop` has one loop's arithmetic, and `stride`
finds what the steps leave over. `coverage` finds the conditions, with `simplex` and `shadow`, and
`telescoping` adds up each loop. `nest_proof`, `landing` and `reach` write the proof and check it, with
`bound`, and `nest_report` words it.

`meaning`, `degrees`, `multiples` and `equation_lemmas` hold only lemmas and definitions for the claims.

A module's tests are beside it, and those in src/end_to_end run the whole command. `model.tests` and
`loops.tests` are the calculators that tests compare with, and `drawn_terms.tests` draws terms at
random. The scripts in test/ try the built program. To check everything, run `stet prove --thorough`
and `stet test --thorough --scripts`.
