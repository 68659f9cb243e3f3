// Turns an expression into a Combination. Each divisor and factorial is examined as it was written,
// before anything cancels, so an expression that's undefined somewhere never gets one.
import ./expression { Expression }
import ./hypergeometric { Combination, Scope }
import ./operations { Findings }
import ./trouble { Trouble, Undefined }

// The result has the expression's value everywhere in the scope.
pub fn simplify(expression: Expression, scope: Scope) -> Combination {
  claim if succeeds { result.has_positive_slopes() }

  var findings = Findings { scope }
  simplified = visit(edit findings, expression)
  if findings.undefined is some(found) {
    // Every operation on a part that was given up has been skipped.
    may_be_late = simplified is none and found.at != scope.start
    fail Trouble.undefined(Undefined { ..found, may_be_late })
  }

  if findings.unsupported is some(first) { fail Trouble.unsupported(first) }
  simplified else panic("a part is only given up for a reason")
}

// Returns none if the expression has no Combination.
fn visit(edit findings: Findings, expression: Expression) -> Combination? {
  claim if succeeds and result is some(value) { value.has_positive_slopes() }

  match expression {
    :number(n) => Combination.whole(n.to_integer())
    :name(name) => findings.variable(name)
    :sum(parts) => Combination.sum(try visit_all(edit findings, parts))
    :product(factors) => Combination.product(try visit_all(edit findings, factors))
    :negative(inner) => (try visit(edit findings, inner)).neg()
    :reciprocal(inner) => findings.invert(try visit(edit findings, inner), inner)
    :power(base, exponent) => {
      visited = try visit_all(edit findings, [base, exponent])
      findings.power(visited[0], visited[1], base, exponent)
    }
    :factorial(inner) => {
      argument = try findings.factorial_argument(try visit(edit findings, inner), inner)

      // The scope has no end, so a factorial that falls has been noted as undefined.
      if argument.slope.negative { none } else { operations.factorial(argument) }
    }
  }
}

// It carries on after trouble, in case another part is undefined sooner.
fn visit_all(edit findings: Findings, parts: [Expression]) -> List<Combination>? {
  claim if succeeds and result is some(values) {
    every value in values { value.has_positive_slopes() }
  }

  visited = parts.filter_map(part => visit(edit findings, part))
  if visited.size == parts.size { visited } else { none }
}
