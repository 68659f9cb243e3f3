// What a list of coefficients means, and the lemmas that the claims about polynomials rest on.
import big { Integer, power }

// The value at `x` of the polynomial with these coefficients, where the constant term comes first.
pub spec fn value_at(coefficients: [Integer], x: Int) -> Int {
  if coefficients.size == 0 {
    0
  } else {
    coefficients[0].value() + x * value_at(coefficients[1..], x)
  }
}

pub spec fn coefficient_at(coefficients: [Integer], degree: Int) -> Int {
  if 0 <= degree < coefficients.size { coefficients[degree].value() } else { 0 }
}

// Adding and scaling the coefficients does the same to the values.
pub proof fn values_combine(total: [Integer], a: [Integer], factor: Int, b: [Integer], x: Int) {
  require every degree in 0..max(total.size, max(a.size, b.size)) {
    coefficient_at(total, degree) == factor * coefficient_at(a, degree) + coefficient_at(b, degree)
  }

  claim value_at(total, x) == factor * value_at(a, x) + value_at(b, x)
  decreases total.size + a.size + b.size

  if total.size + a.size + b.size > 0 { values_combine(rest(total), rest(a), factor, rest(b), x) }
}

spec fn rest(coefficients: [Integer]) -> [Integer] {
  if coefficients.size == 0 { coefficients } else { coefficients[1..] }
}

pub proof fn zeros_vanish(coefficients: [Integer], x: Int) {
  require every each in coefficients { each.value() == 0 }
  claim value_at(coefficients, x) == 0

  if coefficients.size > 0 { zeros_vanish(coefficients[1..], x) }
}

pub proof fn one_more_coefficient(coefficients: [Integer], degree: Int, x: Int) {
  require 0 <= degree < coefficients.size
  claim value_at(coefficients[..degree + 1], x)
    == value_at(coefficients[..degree], x) + coefficients[degree].value() * power(x, degree)

  if degree > 0 { one_more_coefficient(coefficients[1..], degree - 1, x) }
}

pub proof fn one_changed_coefficient(before: [Integer], after: [Integer], degree: Int, x: Int) {
  require 0 <= degree < before.size, after.size == before.size
  require every other in 0..before.size { other == degree or after[other] == before[other] }
  claim value_at(after, x)
    == value_at(before, x) + (after[degree].value() - before[degree].value()) * power(x, degree)

  if degree > 0 {
    one_changed_coefficient(before[1..], after[1..], degree - 1, x)
  }
}
