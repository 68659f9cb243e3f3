// Takes out what all of a Multivariate's terms share. This only shortens a formula, so it doesn't
// look for every factor.
import big { Integer }
import ./affine { Affine }
import ./common_factor
import ./integers { Count, integer }
import ./letters { Letter }
import ./multivariate { Monomial, Multivariate }
import ./polynomial { Polynomial }
import ./rational { Rational }

// The value is the product of all of these. `rest` has integer coefficients.
pub data Factored {
  number: Rational,
  monomial: Monomial,
  in_one_letter: List<(Letter, Polynomial)> = [],
  from_hints: List<(Multivariate, Int)> = [],
  rest: Multivariate,
}

// Each hint is tried as a factor.
pub fn factor(value: Multivariate, hints: [Affine]) -> Factored {
  require not value.is_zero()

  coefficients = value.terms.values()
  measure = rational.common_measure(coefficients)
  number = if coefficients.all(each => each.numerator.negative) { measure.neg() } else { measure }
  monomial = shared_monomial(value)
  var found = Factored { number, monomial, rest: Multivariate.zero() }
  for each, coefficient in value.terms {
    found.rest.include(coefficient.mul(number.reciprocal()), each.divided_by(monomial))
  }

  for letter in found.rest.letters() {
    shared = shared_polynomial(found.rest, letter)
    if shared.is_constant() { continue }
    found.rest = exact_quotient(found.rest, in_letter(shared, letter)) else panic("it's shared")
    found.in_one_letter.push((letter, shared))
  }

  for hint in hints.filter(each => each.letters().size > 1) {
    var power = 0
    divisor = primitive(hint.to_multivariate())
    while exact_quotient(found.rest, divisor) is some(quotient) {
      found.rest = quotient
      power += 1
    }

    if power > 0 { found.from_hints.push((divisor, power)) }
  }

  found
}

fn primitive(value: Multivariate) -> Multivariate {
  value.scale(rational.common_measure(value.terms.values()).reciprocal())
}

fn shared_monomial(value: Multivariate) -> Monomial {
  var shared = Monomial.one()
  for letter in value.letters() {
    var degree = value.degree(letter), base = value.terms.key_at(0).base(letter)
    for monomial, _ in value.terms {
      degree = min(degree, monomial.degree(letter))
      if monomial.base(letter) != base { base = Rational.of(1) }
    }

    shared = shared.mul(Monomial.of(letter, degree, base))
  }

  shared
}

// The greatest primitive polynomial in just this letter that divides the value.
fn shared_polynomial(value: Multivariate, letter: Letter) -> Polynomial {
  var shared = Polynomial.zero()
  for _, each in polynomials_in(value, letter) {
    if shared.is_zero() or each.exact_quotient(shared) is none {
      shared = common_factor.gcd(shared, each).primitive()
    }

    if shared.is_constant() { break }
  }

  shared
}

// Returns the polynomial in the letter that multiplies each monomial that's left. The value has to
// have integer coefficients.
pub fn polynomials_in(value: Multivariate, letter: Letter) -> Map<Monomial, Polynomial> {
  var lists = Map<Monomial, List<Integer>>()
  for monomial, coefficient in value.terms {
    edit list = lists.get_or_insert(monomial.with_degree(letter, 0), [])
    degree = monomial.degree(letter)
    if list.size <= degree { list.grow_to(degree + 1, integer(0)) }
    list[degree] = coefficient.to_integer() else panic("the coefficients are integers")
  }

  Map.of(lists.into_list(), ((monomial, list)) => (monomial, Polynomial(list)))
}

fn in_letter(polynomial: Polynomial, letter: Letter) -> Multivariate {
  var value = Multivariate.zero()
  for degree, coefficient in polynomial.coefficients {
    value.include(Rational.whole(coefficient), Monomial.of(letter, Count(degree)))
  }

  value
}

// Divides by a polynomial in one letter, or by one of degree 1. Either way, the highest power of
// its first letter is multiplied by just a number.
fn exact_quotient(value: Multivariate, divisor: Multivariate) -> Multivariate? {
  letter = divisor.letters()[0]
  lowering = Monomial.of(letter, divisor.degree(letter))
  scale = divisor.terms[lowering].reciprocal()
  opposite = divisor.neg()
  var remainder = value, quotient = Multivariate.zero()
  while remainder.degree(letter) >= divisor.degree(letter) {
    var digit = Multivariate.zero()
    for monomial, coefficient in remainder.leading_part(letter).terms {
      digit.include(coefficient.mul(scale), monomial.divided_by(lowering))
    }

    remainder.include_product(digit, opposite)
    quotient = quotient.add(digit)
  }

  if remainder.is_zero() { quotient } else { none }
}
