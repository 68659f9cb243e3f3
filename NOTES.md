# Notes

## Rules that must always hold
1. A formula or a value that's printed equals my sum, or what running my loops would add up, at all
   sizes that meet its conditions.
2. No formula or value is printed until it has been checked as an exact identity, with every loop's
   equations and the conditions.
3. If my term, as I typed it, is undefined anywhere in the range, I get no formula, even if the
   trouble would cancel, in any loop. I'm told where, or else which part can't be handled. The point
   is the first undefined one, unless I'm warned.
4. I'm told that there's no formula only if none of that kind exists, and I'm told which kind.
5. A term that the command can't handle is refused. It's never misread, and never gets a verdict.
6. Every equation and ratio that I'm shown is true. So is every reason that's given for a verdict,
   a refusal or an undefined sum.
7. I'm never given a formula or a value without being shown which sum it's for. Wherever a loop is
   shown, so is its step, unless that's 1.

## Other rules that a user would notice

### Reading the sum
- A second `--from` or `--to` replaces the first. Either one is refused together with `--for`.
- `1/2k`, `3^2k`, `2e-3` and `k!!` are refused, since people read them in different ways. `2k!` is
  `2*(k!)`, `-k^2` is `-(k^2)`, `3^2(k + 1)` is `9*(k + 1)`, and `**` means `^`.
- Decimals are exact, and `0^0` is 1. The factorial of a negative number is undefined, even in a
  divisor.
- If a single sum's term has no index, the index is k, or i if k is the length. So
  `1 --for 'i = 1 to n'` gets the report for loops.
- A letter that's refused as a function is reported before anything else about the term's parts, even
  an undefined point. The words `to` and `by` don't count as a `--for` using their letters.

### A single sum
- The range is every index from the first on. So `1/(k - 1000)` is reported as undefined, even
  though short sums of it have a value, and even with `--at`.
- A formula covers the empty sum too, unless that has a negative length.
- A gap between factors is multiplied out, so the sum of `(k + 100)!/(k!*100!)` is a polynomial. A
  constant such as 100! is printed as its digits.
- A length that cancels, as in `1/k + n - n`, doesn't narrow a verdict to formulas that telescope.
- Any part that would be refused brings the warning that the term may be undefined earlier too, unless
  the point is the first of the range. That includes a divisor such as `(5 - k)! - 6`.

### Loops
- A start or an end may be typed in any form that multiplies out to the right shape, but can't name
  its own index or an inner one. A repeated index is refused.
- A step may be typed as `2^3`, but can't have a letter. The refusal of a step names the loop, and
  says what a step has to be.
- If a loop is refused for rounding and `end - start` has an outer index, I'm only told that it may
  need rounding.
- A divisor with a letter has to be typed as a product of numbers and powers of numbers. A part with
  no letter that's undefined, such as `1/0`, is reported with exit code 3.
- Each loop adds at most one condition, outermost first, and keeps those before it. The loop that's
  refused is the first for which none is found that lets all the sizes be large at once, as for
  `i = 5 to 1` and `i = n to 10`.
- `j = 2i to n` inside `i = m to n` is refused, since the only large sizes at which it's safe never
  reach it.
- A letter that cancels, as c does in `i + c - c`, is still a size.
- With several sizes, a formula's shared factors are taken out.
- If a step isn't 1 or -1, the loop's proof also shows where the index stops. "The loop over j" only
  names an index, so it shows no start, end or step.

### Values and output
- An integer in `--at` may be typed as `10^9`. A second `--at` adds to the first, and a repeated size
  is refused.
- An undefined or refused term is reported first. Then a wrong `--at` is refused, even if the sum
  would have got a verdict.
- Values outside the conditions are refused with the first condition that fails, even if the formula
  would be right.
- Formulas and verdicts go to standard output. Refusals and undefined terms go to standard error.
- If a report can't be written, as on a full disk, the command says so and exits with 101. If a
  value's sum can't be written, there's no value, and the exit code is 101 too.
