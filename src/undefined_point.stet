// Finds the first undefined point of a term that's known to have one. `simplify` gives up at a
// factorial that falls, so it misses the 2 in 1/((5 - k)!*(k - 2)).
import big { Integer }
import ./expression { Expression }
import ./hypergeometric { Combination, Scope }
import ./integers
import ./linear { Linear }
import ./operations { Findings }
import ./trouble { Undefined }

// `found` is what `simplify` failed with. The result may still be late if a part can't be handled.
pub fn earliest(term: Expression, scope: Scope, found: Undefined) -> Undefined {
  if not found.may_be_late { return found }
  var findings = Findings { scope, undefined: found }
  saw_all = {
    search(edit findings, term)
    findings.unsupported is none
  } catch integers.TooLarge(_) {
    false
  }

  first = findings.undefined else panic("a point is only replaced by an earlier one")
  Undefined { ..first, may_be_late: not saw_all and first.at != scope.start }
}

// Notes each divisor's zeros and each negative factorial, but multiplies out only what it has to.
// The gap between two factorials can be far too large for that.
fn search(edit findings: Findings, expression: Expression) {
  match expression {
    :number(_) | :name(_) => {}
    :sum(parts) | :product(parts) => for part in parts { search(edit findings, part) }
    :negative(inner) => search(edit findings, inner)
    :reciprocal(inner) => {
      search(edit findings, inner)
      search_factor(edit findings, inner, inner)
    }
    :power(base, exponent) => {
      search(edit findings, base)
      match fixed_exponent(edit findings, exponent) {
        some(times) => if times.negative { search_factor(edit findings, base, base) }
        none => _ = early_value(edit findings, expression)
      }
    }
    :factorial(inner) => _ = early_argument(edit findings, inner)
  }
}

// Notes where the divisor is 0 because this factor of it is. The divisor has been searched.
fn search_factor(edit findings: Findings, factor: Expression, divisor: Expression) {
  match factor {
    :product(factors) => for each in factors { search_factor(edit findings, each, divisor) }
    :negative(inner) => search_factor(edit findings, inner, divisor)
    :reciprocal(_) | :factorial(_) => {}
    :power(base, exponent) => {
      if fixed_exponent(edit findings, exponent)?.sign() == 1 {
        search_factor(edit findings, base, divisor)
      }
    }
    :number(_) | :name(_) | :sum(_) => {
      if early_value(edit findings, factor) is some(value) { _ = findings.invert(value, divisor) }
    }
  }
}

// Returns none unless it's the same integer everywhere.
fn fixed_exponent(edit findings: Findings, exponent: Expression) -> Integer? {
  (try (try early_value(edit findings, exponent)).to_constant()).to_integer()
}

// The result only holds before the first undefined point, so it may have a factorial that falls.
fn early_value(edit findings: Findings, expression: Expression) -> Combination? {
  match expression {
    :number(n) => Combination.whole(n.to_integer())
    :name(name) => findings.variable(name)
    :sum(parts) => Combination.sum(try early_values(edit findings, parts))
    :product(factors) => Combination.product(try early_values(edit findings, factors))
    :negative(inner) => (try early_value(edit findings, inner)).neg()
    :reciprocal(inner) => findings.invert(try early_value(edit findings, inner), inner)
    :power(base, exponent) => {
      values = try early_values(edit findings, [base, exponent])
      findings.power(values[0], values[1], base, exponent)
    }
    :factorial(inner) => operations.factorial(try early_argument(edit findings, inner))
  }
}

fn early_values(edit findings: Findings, parts: [Expression]) -> List<Combination>? {
  values = parts.filter_map(part => early_value(edit findings, part))
  if values.size == parts.size { values } else { none }
}

fn early_argument(edit findings: Findings, argument: Expression) -> Linear? {
  findings.factorial_argument(try early_value(edit findings, argument), argument)
}
