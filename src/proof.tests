fn squares() -> Problem { problem.read("k^2", "1", "n") }

fn proof_from(sum: Problem, partial_sum: Str) -> Proof {
  write(sum, simplify.simplify(parser.parse(partial_sum), sum.range.partial_scope()))
}

fn proof_of_squares() -> Proof { proof_from(squares(), "k^3/3 + k^2/2 + k/6") }

test "a proof is written out, and passes the check" {
  expect proof_of_squares() == Proof {
    formula: "n*(n + 1)*(2*n + 1)/6",
    ratios: [Ratio { part: none, value: "(k + 1)^2/k^2" }],
    partial_sum: "k*(k + 1)*(2*k + 1)/6",
    base: "0*(0 + 1)*(2*0 + 1)/6",
    differences: [
      "k*(k + 1)*(2*k + 1)/6 - k*(k - 1)*(2*k - 1)/6",
      "k*((2*k^2 + 3*k + 1) - (2*k^2 - 3*k + 1))/6",
      "k^2",
    ],
    whole_sum: "n*(n + 1)*(2*n + 1)/6",
  }

  expect holds(squares(), proof_of_squares())
}

test "a wrong partial sum fails the check" {
  // The second has the right differences, and the third is right up to k = 3.
  error = each("k", "1", "k(k - 1)(k - 2)(k - 3)")
  expect not holds(squares(), proof_from(squares(), "k(k + 1)(2k + 1)/6 + {error}"))
}

test "a mistake in any one line of a proof fails the check" {
  good = proof_of_squares()
  error = each(" + 1", " + 0/0", " + x", " +")
  expect not holds(squares(), Proof { ..good, formula: good.formula + error })
  expect not holds(squares(), Proof { ..good, partial_sum: good.partial_sum + error })
  expect not holds(squares(), Proof { ..good, whole_sum: good.whole_sum + error })
  wrong_ratio = Ratio { part: none, value: good.ratios[0].value + error }
  expect not holds(squares(), Proof { ..good, ratios: [wrong_ratio] })
  expect not holds(squares(), Proof { ..good, base: good.base + error })
  expect not holds(squares(), Proof { ..good, differences: good.differences + ["k^2" + error] })
}

test "a formula has to be defined at every length that it covers" {
  good = proof_of_squares()
  hole = each(0, 7)
  expect not holds(squares(), Proof { ..good, formula: "{good.formula} + 0/(n - {hole})" })
  expect not holds(squares(), Proof { ..good, partial_sum: "{good.partial_sum} + 0/(k - {hole})" })
}

test "a proof for one range doesn't pass for another" {
  expect not holds(problem.read("k^2", "2", "n"), proof_of_squares())
  expect not holds(problem.read("k^2", "1", "n - 1"), proof_of_squares())
}
