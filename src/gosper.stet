// Gosper's algorithm, as in chapter 5 of "A = B" by Petkovšek, Wilf and Zeilberger.
import big { Integer }
import ./common_factor
import ./equation { Equation, Refutation }
import ./fraction { Fraction }
import ./integers
import ./polynomial { Polynomial }
import ./shifts

// A ratio of neighboring terms, written as a(k)/b(k) * c(k + 1)/c(k), where a(k) and b(k + h) have
// no common root for any integer h >= 0.
pub data Form { a: Polynomial, b: Polynomial, c: Polynomial }

// No X = x/divisor, of any degree, solves a(k)*X(k + 1) - b(k - 1)*X(k) = c(k).
pub spec fn Form.has_no_solution(self) -> Bool {
  every x: Polynomial, divisor: Integer {
    divisor.value() == 0 or any k: Int {
      @a.value(k) * x.value(k + 1) - @b.value(k - 1) * x.value(k) != divisor.value() * @c.value(k)
    }
  }
}

// By Gosper's theorem, the terms are the differences of a hypergeometric term just when this has a
// solution.
pub fn Form.equation(self) -> Equation {
  claim if result.has_no_solution() { @has_no_solution() }

  Equation { ahead: @a, behind: @b.shift(-1), target: @c }
}

pub type Outcome = found(Fraction) | impossible(Form, Refutation)

// The term is `coefficient(k) * H(k)`, where H(k + 1)/H(k) is `step`. Finds the fraction f for
// which T(k) = f(k) * H(k) has T(k + 1) - T(k) equal to the term, or else the form that rules one
// out.
pub fn antidifference(coefficient: Fraction, step: Fraction) -> Outcome {
  require not coefficient.is_zero(), not step.is_zero()

  form = gosper_form(coefficient, step)
  equation = form.equation()
  match equation.solve() {
    :solved(x) => :found(x.mul(Fraction(equation.behind, form.c)).mul(coefficient))
    :impossible(refutation) => :impossible(form, refutation)
  }
}

fn gosper_form(coefficient: Fraction, step: Fraction) -> Form {
  // The numerator can go straight into c, which saves finding its roots.
  rest = step.mul(Fraction(Polynomial.one(), coefficient.denominator).neighbor_ratio())
  var form = Form { a: rest.numerator, b: rest.denominator, c: coefficient.numerator.primitive() }
  for shift in shifts.overlapping(form.a, form.b) {
    // A smaller shift may have used the factor up, and then this one's size doesn't matter.
    common =
      common_factor.gcd(form.a, form.b.compose(Polynomial.linear(integers.integer(1), shift)))
    if common.is_constant() { continue }
    distance = integers.to_count(shift)
    form.a = form.a.cancel(common)
    form.b = form.b.cancel(common.shift(-distance))
    for back in 1..=distance { form.c = form.c.mul(common.shift(-back)) }
  }

  form
}
