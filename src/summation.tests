import random
import ./drawn_terms
import ./input { BadTerm }
import ./loops
import ./model { Exact, Piece, Small }
import ./parser

fn formula(term: Str, from: Str = "1", to: Str = "n") -> Text? {
  if solve(problem.read(term, from, to)) is :formula(found) { found.formula } else { none }
}

test "sums of polynomials get their usual formulas" {
  expect formula("0") == "0"
  expect formula("1") == "n"
  expect formula("k") == "n*(n + 1)/2"
  expect formula("k^3") == "n^2*(n + 1)^2/4"
  expect formula("k^4") == "n*(n + 1)*(2*n + 1)*(3*n^2 + 3*n - 1)/30"
  expect formula("2k - 1") == "n^2"
}

test "sums of powers and factorials get their usual formulas" {
  expect formula("2^k", from: "0") == "2^(n + 1) - 1"
  expect formula("k*2^k") == "(n - 1)*2^(n + 1) + 2"
  expect formula("k/2^k") == "2 - (n + 2)/2^n"
  expect formula("(-1)^k*k") == "(2*n + 1)*(-1)^n/4 - 1/4"
  expect formula("k*k!") == "(n + 1)! - 1"
  expect formula("k/(k + 1)!") == "1 - 1/(n + 1)!"
  expect formula("(2k)!/(4^k*k!^2)", from: "0") == "(2*n + 1)!/(4^n*(n!)^2)"
  expect formula("2^k + k*k! + 1") == "2^(n + 1) + (n + 1)! + n - 3"
}

test "sums of fractions get their usual formulas" {
  expect formula("1/(k(k + 1))") == "n/(n + 1)"
  expect formula("1/k - 1/(k + 1)") == "n/(n + 1)"
  expect formula("1/(k(k + 2))") == "n*(3*n + 5)/(4*(n + 1)*(n + 2))"
  expect formula("1/(4k^2 - 1)") == "n/(2*n + 1)"
  expect formula("k/(k^4 + k^2 + 1)") == "n*(n + 1)/(2*(n^2 + n + 1))"
}

test "a formula is found however high its special degree is" {
  gap = each(1, 2, 13, 14, 15, 40)
  sum = problem.read("(2k)!^2/(16^k*k!^3*(k + {gap})!)", "1", "n")
  :formula(found) = solve(sum) else panic("this telescopes")
  expect_true_sum(sum, found)
}

test "a formula is found across any gap between factors" {
  gap = each(1..=24)
  expect formula("1/(k(k + {gap}))") is not none
  expect formula("1/(k^2 + 1) - 1/((k + {gap})^2 + 1)") is not none
}

test "a formula follows the start and the end of its range" {
  expect formula("n - i - 1", from: "0", to: "n - 1") == "n*(n - 1)/2"
  expect formula("j*2^(h - j)", from: "0", to: "h") == "2^(h + 1) - (h + 2)"
  expect formula("(-1)^k*k", to: "2n") == "n"
  expect formula("(k + 5)*(k + 5)!", from: "-5") == "(n + 6)! - 1"
  expect formula("(-1)^k", from: "10^30") == "(-1)^n/2 + 1/2"
}

test "famous sums that have no formula get a verdict" {
  term = each("1/k", "1/k^2", "k!", "1/k!", "2^k/k", "(-1)^k/k", "(2k)!/k!^2", "1/(k^2 + 1)")
  expect formula(term) is none
  expect formula("{term} + k*3^k") is none
}

// Adds the terms up one by one, at the first few lengths that the formula covers.
fn expect_sum_of(sum: Problem, found: Proof, term: fn(Int, Int) -> Exact?) {
  range = sum.range
  start = range.start.to_int() else panic("the start is small")
  shortest = range.formula_scope().start.to_int() else panic("the length is small")
  offset = range.offset.to_int() else panic("the offset is small")
  for n in shortest..shortest + 4 {
    var total = model.exact(0)
    for k in start..=range.slope * n + offset {
      total = total.plus(term(k, n) else panic("the term is defined"))
    }

    expect model.value(parser.parse(found.formula), n, n) is some(value) and value.equals(total)
  }
}

fn expect_true_sum(sum: Problem, found: Proof) {
  expect_sum_of(sum, found, (k, n) => model.value(sum.written, k, n))
}

table End | text: Str {
  plain   | "n"
  short   | "n - 1"
  double  | "2n + 1"
}

test "a planted formula is found, and is the true sum" (
  pieces: List<Piece>,
  start: Small,
  end: End,
) {
  term = "{model.product_text(pieces, "(k + 1)")} - {model.product_text(pieces)}"
  sum = problem.read(term, "{start}", end.text) catch BadTerm { trouble: :undefined(_), .. } {
    return
  }

  :formula(found) = solve(sum) else panic("{term} telescopes")
  expect_true_sum(sum, found)
}

test "any formula is the true sum" (left: List<Piece>, right: List<Piece>, start: Small, end: End) {
  term = "{model.product_text(left)} - n*{model.product_text(right.first_items(1))}/2^n"
  sum = problem.read(term, "{start}", end.text) catch BadTerm { trouble: :undefined(_), .. } {
    return
  }

  if solve(sum) is :formula(found) { expect_true_sum(sum, found) }
}

test "a planted formula is found in a nested term" (seed: Int, start: Small, end: End) {
  (tree, first) = (drawn_terms.draw(seed, 2), start + 3)
  term = "{tree.typed("(k + 1)")} - ({tree.typed()})"
  sum = problem.read(term, "{first}", end.text) catch BadTerm { trouble: :undefined(found), .. } {
    at = found.at?.to_int() else panic("the point is small")
    expect tree.value(at, 0) is none or tree.value(at + 1, 0) is none
    return
  }

  :formula(found) = solve(sum) else panic("{term} telescopes")
  expect_sum_of(sum, found, (k, n) => {
    (try tree.value(k + 1, n)).plus((try tree.value(k, n)).times(model.exact(-1)))
  })
}

// Any panic fails this test.
test "factors that are far apart get an answer, or are refused as too large" {
  shapes = ["1/#", "1/(#^2 + 1)", "(-1)^#", "#!", "#*#!", "1/(2*#)!"]
  (near, far) = (each(shapes).replace("#", "k"), each(shapes).replace("#", "(k + 10^10)"))
  term = "{each("1", "n", "2^n", "(-1)^k")}*{far} {each("+", "*")} {near}"
  _ = formula(term, to: each("n", "2n - 10^10")) catch e { expect e is integers.TooLarge(_) }
}

test "wherever its conditions hold, a formula is what the loops add up" (seed: Int) {
  var rng = random.new(seed)
  expect_what_loops_add(loops.draw(edit rng), edit rng)
}

test "wherever its conditions hold, a formula is what loops with steps add up" (seed: Int) {
  var rng = random.new(seed)
  expect_what_loops_add(loops.draw_with_steps(edit rng), edit rng)
}

fn expect_what_loops_add(typed: [loops.Typed], edit rng: random.Rng) {
  term = loops.draw_term(edit rng, typed.size, depth: 1)
  found = solve_nest(nest.read(term, typed.map(each => each.text()))) catch coverage.TooNarrow(_) {
    return
  }

  for point in loops.points(-1, 2) {
    if found.conditions.all(
      each => loops.whole(each.greater, point) >= loops.whole(each.lesser, point)
    ) {
      expect loops.value(found.formula, point).equals(loops.run(term, typed, point).total)
    }
  }
}
