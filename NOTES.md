# Notes

## Open questions about the spec
- May the term use the sum's length, as nested loops do in `n - k`? It may, in polynomials and
  exponents. `(n - k)!` and `1/(n - k)` are refused, since those need more than Gosper's algorithm.
- May the term have other unknowns, as in `x^k`? It may not, since the answer would need cases such
  as x = 1.
- What is "the range", when its length is a variable? It's every index from the first on. So
  `1/(k - 1000)` is reported as undefined, even though short sums of it have a value.
- Is `3^2(k + 1)` as unclear as `3^2k`, which is refused? It's read as `9*(k + 1)`, just as
  `k^2(k + 1)` is a product, and the report's first line shows that reading.
- How short is a "short formula"? A gap between factors is multiplied out, so the sum of
  `(k + 100)!/(k!*100!)` is a polynomial of degree 101, and not `(n + 101)!/(n!*101!) - 1`.

## Rules that must always hold
1. A formula that's printed equals my sum, for every length that it says it covers.
2. No formula is printed until it has been checked as an exact identity, and every equation in its
   proof is true.
3. If my term, as I typed it, is undefined anywhere in the range, I get no formula, even if the
   trouble would cancel. I'm told where, or else which part of the term can't be handled.
4. I'm told that there's no formula only if none of that kind exists, and I'm told which kind.
5. A term that the command can't handle is refused. It's never misread, and never gets a verdict.
6. Every ratio that I'm shown is true, and so is every reason that's given for a verdict.

## Other rules that a user would notice
- A formula covers the empty sum too, unless that has a negative length.
- If the term changes with the length, a verdict only rules out a formula that telescopes, and says
  so. A length that cancels, as in `1/k + n - n`, doesn't count.
- A term that uses only the length, such as `n^2`, is a constant, and the report points that out.
- The factorial of a negative number is undefined, even in a divisor. `0^0` is 1.
- Of several undefined points, the earliest that was found is reported. Nothing is looked for in an
  operation on a part that's refused, that divides by a plain 0 or that has a negative factorial.
- `1/2k`, `3^2k`, `2e-3` and `k!!` are refused, since people read them in different ways. `2k!` is
  `2*(k!)`, `-k^2` is `-(k^2)`, and `**` means `^`.
- Decimals are exact, and a constant such as 100! is printed as its digits.
- Formulas and verdicts go to standard output. Refusals and undefined terms go to standard error. If
  a report can't be written, as on a full disk, the command says so and exits with 101.
- An exponent, a factorial or a gap between factors that would have to be worked out is refused
  above a billion, as is the multiple in `--to`. So is an expression that's nested 500 deep.
