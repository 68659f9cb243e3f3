import ./fraction { Fraction }
import ./summation

fn sum_of(term: Str) -> Problem { problem.read(term, "1", "n") }

fn verdict_on(term: Str) -> Verdict {
  :no_formula(found) = summation.solve(sum_of(term)) else panic("{term} has no formula")
  found
}

test "a verdict is written out" {
  found = verdict_on("1/k")
  expect found == Verdict {
    kind: :hypergeometric,
    ratio: Ratio { part: none, value: "k/(k + 1)" },
    a: "k",
    b: "k + 1",
    c: "1",
    degree_bound: 0,
    trials: [Trial { x: "1", left_side: "0" }],
    refutation: found.refutation,
  }
}

test "less is ruled out just when the term changes with the length" {
  narrow =
    each("n/k", "2^(n - k)/k", "(-1)^n/k", "n*2^n*k!", "1/k + n", "1/k + 2^n", "n^1000000000/k")
  wide = each("1/k", "1/k + n - n", "1^n/k", "2^(n - k)/(k*2^n)")
  expect verdict_on(narrow).kind == :telescoping and verdict_on(wide).kind == :hypergeometric
  expect not holds(sum_of(narrow), Verdict { ..verdict_on(narrow), kind: :hypergeometric })
  expect not holds(sum_of(wide), Verdict { ..verdict_on(wide), kind: :telescoping })
}

test "a mistake in any one line of a verdict fails the check" {
  (sum, good) = (sum_of("k^2*k!"), verdict_on("k^2*k!"))
  error = each(" + 1", " + k", " + x", " +", "*0")
  [first, second] = good.trials else panic("the bound is 1")
  for wrong in [
    Verdict { ..good, ratio: Ratio { part: none, value: good.ratio.value + error } },
    Verdict { ..good, a: good.a + error },
    Verdict { ..good, b: good.b + error },
    Verdict { ..good, c: good.c + error },
    Verdict { ..good, trials: [first, Trial { ..second, x: second.x + error }] },
    Verdict { ..good, trials: [Trial { ..first, left_side: first.left_side + error }, second] },
    Verdict { ..good, trials: [first] },
    Verdict { ..good, trials: [first], degree_bound: 0 },
    Verdict { ..good, trials: [], degree_bound: -1 },
  ] {
    expect not holds(sum, wrong)
  }
}

test "a verdict on one term doesn't pass for another" {
  expect not holds(sum_of("1/k - 1/(k + 1)"), verdict_on("1/k"))
  expect not holds(sum_of("2^k + 1/k - 1/(k + 1)"), verdict_on("2^k + 1/k"))
}

// Writes the verdict that the search would, if it had come to this form.
fn verdict_from(sum: Problem, a: [Int], b: [Int], c: [Int]) -> Verdict {
  form = Form { a: Polynomial.of(a), b: Polynomial.of(b), c: Polynomial.of(c) }
  refutation = match form.equation().solve() {
    :impossible(found) => found
    :solved(_) => Refutation { closest: Fraction.whole(Polynomial.zero()) }
  }

  write(sum, sum.term.terms[0], form, refutation)
}

test "a term that has a formula can't be given a verdict" {
  // Each form is wrong in just one way: it has a solution, an overlap or another ratio.
  sum = sum_of("k*k!")
  expect not holds(sum, verdict_from(sum, [1, 1], [1], [0, 1]))
  expect not holds(sum, verdict_from(sum, [1, 2, 1], [0, 1], [1]))
  expect not holds(sum, verdict_from(sum, [1, 1], [1], [1]))
}
