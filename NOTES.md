# Notes

## Open questions about the spec
- Should `j = 2i to n` inside `i = m to n` get a formula? The only large sizes that are safe have
  `n = m - 1`, where it's never reached, so the formula would cover just the empty sum. It's refused,
  and I'm told that no conditions were found that let it be reached at large sizes.

## Rules that must always hold
1. A formula that's printed equals my sum, for every length that it says it covers. For all sizes
   that meet its conditions, it equals what running my loops would add up, and so does any value.
2. No formula or value is printed until it has been checked as an exact identity, with every loop's
   equations and the conditions. Every equation in its proof is true.
3. If my term, as I typed it, is undefined anywhere in the range, I get no formula, even if the
   trouble would cancel, in any loop. I'm told where, or else which part can't be handled.
4. I'm told that there's no formula only if none of that kind exists, and I'm told which kind.
5. A term that the command can't handle is refused. It's never misread, and never gets a verdict.
6. Every ratio that I'm shown is true, and so is every reason that's given for a verdict.
7. A step of 1, typed or not, has no effect on my formula, its conditions or a word of its proof.
8. Wherever a report shows a loop whose step isn't 1, it shows the step too.
9. I'm never given a formula or a value without being shown which sum it's for.
10. What I'm told about a refused or undefined sum is true, and a point is the first undefined one
    unless I'm warned.

## Other rules that a user would notice
- The term may use the length in polynomials and exponents, but not in `(n - k)!` or `1/(n - k)`.
  Only `--for` allows other unknowns, and even there `x^k` is refused.
- The range is every index from the first on. So `1/(k - 1000)` is reported as undefined, even
  though short sums of it have a value, and even with `--at`.
- `3^2(k + 1)` is read as `9*(k + 1)`, and the report's first line shows that reading.
- A gap between factors is multiplied out, so the sum of `(k + 100)!/(k!*100!)` is a polynomial.
- A formula covers the empty sum too, unless that has a negative length.
- If the term changes with the length, a verdict only rules out a formula that telescopes, and says
  so. A length that cancels, as in `1/k + n - n`, doesn't count.
- A term that uses only the length, such as `n^2`, is a constant, and the report points that out.
- The factorial of a negative number is undefined, even in a divisor. `0^0` is 1.
- Any part that would be refused brings the warning that the term may be undefined earlier too, unless
  the point is the first of the range. That includes a divisor such as `(5 - k)! - 6`.
- `1/2k`, `3^2k`, `2e-3` and `k!!` are refused, since people read them in different ways. `2k!` is
  `2*(k!)`, `-k^2` is `-(k^2)`, and `**` means `^`.
- A letter that's refused as a function is reported before anything else about the term's parts, even
  an undefined point. The words `to` and `by` don't count as a `--for` using their letters.
- Decimals are exact, and a constant such as 100! is printed as its digits.
- Formulas and verdicts go to standard output. Refusals and undefined terms go to standard error. If
  a report can't be written, as on a full disk, the command says so and exits with 101.
- An exponent, a factorial or a gap between factors that would have to be worked out is refused
  above a billion, as is the multiple in `--to`. So is an expression that's nested 500 deep. A smaller
  one may still take minutes, or use up the memory.

### Loops, which are given by `--for`
- A limit is an integer plus integer multiples of sizes and outer indexes. It may be typed in any
  form that multiplies out to that, but can't name its own index or an inner one. A repeated index
  is refused, and so is `--for` with `--from` or `--to`.
- A step has no letters and comes to an integer other than 0, so it may be typed as `2^3`. Any other
  is refused with exit code 2, the loop's name and what a step has to be.
- What's left over when the step divides `end - start` has to be the same for all sizes, and for all
  values that the outer steps allow their indexes. Otherwise the loop is refused and named. If
  `end - start` has an outer index, I'm only told that it may need rounding.
- A single loop with a step of 1 is answered just as `--from` and `--to` are, if they could give its
  range and would pick its index. They'd pick k for the term `1`, so `1 --for 'i = 1 to n'` gets the
  report for loops.
- Any other sum gets no verdict. Its term is made of polynomials, and powers of nonzero numbers with
  exponents shaped like limits. A divisor with a letter has to be typed as a product of numbers and
  such powers, and a factorial can't have a letter. Any other is refused and named, even if it cancels.
- A part with no letter that's undefined, such as `1/0`, is reported with exit code 3.
- The conditions keep each loop from ending more than one step before its start whenever it's
  reached. They allow all sizes at which every loop runs whenever it's reached, and none follows from
  the rest, except for reasons that hold only for integers.
- Each loop adds at most one condition, outermost first, and keeps those before it. The first loop for
  which none is found that allows large sizes is refused and named. Sizes are only small if they can't
  all be large at once. That includes `i = 5 to 1`, `i = n to 10` and `i = 1 to n by -1`.
- A letter that cancels, as c does in `i + c - c`, is still a size.
- The report gives the sum, the formula, the sizes and the conditions, and then each loop's proof,
  innermost first. With several sizes, a formula's shared factors are taken out.
- A loop's proof follows its own index, in the order that it runs. If the step isn't 1 or -1, it also
  shows where the index stops. "The loop over j" only names an index, so it has no limits or step.

### Values, which are asked for by `--at`
- Each size gets exactly one integer, which may be typed as `10^9`. A second `--at` adds to the first.
- An undefined or refused term is reported first. Then a wrong `--at` is refused, even if the sum
  would have got a verdict.
- The sum goes to standard error first. If it can't be written, there's no value, and the exit code
  is 101.
- Values outside the conditions are refused with the first condition that fails, even if the formula
  would be right.
- A value is refused if it needs an exponent or a factorial above a billion, as `2^n` at 10^10 does.
