// A formula with its proof by induction, and the check that it has to pass before it's shown.
import scan { ParseError }
import ./expression { Expression }
import ./hypergeometric { Combination, Scope }
import ./integers { integer }
import ./notation
import ./parser
import ./problem { Problem }
import ./ratio { Ratio }
import ./simplify
import ./trouble { Trouble }

// These are the very texts that get printed, so the check also covers how they were written out.
pub data Proof {
  formula: Text,            // the sum, in terms of the length
  ratios: List<Ratio>,      // one for each of the term's parts
  partial_sum: Text,        // S(k), the sum up to k
  base: Text,               // S just before the start, which is 0
  differences: List<Text>,  // S(k) - S(k - 1), step by step down to the term
  whole_sum: Text,          // S at the end of the range, before it's tidied into the formula
}

pub fn write(problem: Problem, partial_sum: Combination) -> Proof {
  range = problem.range
  (scope, partial_scope) = (range.term_scope(), range.partial_scope())
  current = notation.write(partial_sum, partial_scope)
  previous = notation.write(partial_sum.at(1, integer(-1)), scope)
  differences: List<Expression> = [
    Expression.sum([current, :negative(previous)]),
    notation.write_difference(partial_sum, scope),
    notation.write(problem.term, scope),
  ]

  total = Combination(
    partial_sum.terms.map(term => term.at(range.slope, range.offset).with_weight_merged())
  )
  Proof {
    formula: "{notation.write(total, range.formula_scope())}",
    ratios: problem.term.terms.map(part => ratio.write(problem, part)),
    partial_sum: "{current}",
    base: "{current.with_value(range.index, expression.of_integer(partial_scope.start))}",
    differences: differences.map(step => "{step}"),
    whole_sum: "{current.with_value(range.index, range.end())}",
  }
}

// Reads the proof back, and tests each of its equations as an identity over the whole range, with
// both sides defined. It takes nothing from Gosper's algorithm.
pub fn holds(problem: Problem, proof: Proof) -> Bool {
  if not ratio.all_hold(problem, proof.ratios) { return false }
  equations_hold(problem, proof) catch ParseError(_) | Trouble(_) { false }
}

fn equations_hold(problem: Problem, proof: Proof) -> Bool {
  range = problem.range
  (scope, index) = (range.term_scope(), range.index)
  partial_sum = parser.parse(proof.partial_sum)
  empty_sum = partial_sum.with_value(index, expression.of_integer(range.partial_scope().start))
  previous = partial_sum.shifted(index, -1)
  whole_sum = partial_sum.with_value(index, range.end())
  zero = expression.of_int(0)
  are_identical(empty_sum, zero, scope)
    and are_identical(parser.parse(proof.base), zero, scope)
    and are_identical(:sum([partial_sum, :negative(previous)]), problem.written, scope)
    and proof.differences.all(step => are_identical(parser.parse(step), problem.written, scope))
    and [proof.whole_sum, proof.formula].all(
      text => are_identical(parser.parse(text), whole_sum, range.formula_scope())
    )
}

fn are_identical(left: Expression, right: Expression, scope: Scope) -> Bool {
  simplify.simplify(left, scope).sub(simplify.simplify(right, scope)).is_zero()
}
