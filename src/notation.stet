// Writes values out as a person would: factored, and with (k + 1)! in place of (k + 1)*k!.
part notation_several

import big { Integer }
import ./affine { Affine }
import ./common_factor
import ./expression { Expression }
import ./factoring
import ./fraction { Fraction }
import ./hypergeometric { Combination, Scope, Term }
import ./integers { integer }
import ./letters { Letter }
import ./multivariate { Monomial, Multivariate }
import ./polynomial { Polynomial }
import ./rational { Rational }
import ./roots

// The result is defined everywhere in the scope.
pub fn write(value: Combination, scope: Scope) -> Expression {
  write_sum(in_writing_order(value).map(term => write_term(term, none, scope)))
}

// Writes `value(k) - value(k - 1)` with common factors taken out of each pair of terms, so that
// only polynomials are left to subtract. `value` has to be defined one step before the scope
// starts.
pub fn write_difference(value: Combination, scope: Scope) -> Expression {
  write_sum(in_writing_order(value).filter_map(term => write_term_difference(term, scope)))
}

// Returns none for a constant.
fn write_term_difference(term: Term, scope: Scope) -> Expression? {
  before = term.at(1, integer(-1))
  after = term.aligned_with(before)
  if after == before { return none }
  shared = common_factor.gcd(after.coefficient.numerator, before.coefficient.numerator)
  common = Fraction(
    if after.coefficient.numerator.leading().negative { shared.neg() } else { shared },
    common_factor.lcm(after.coefficient.denominator, before.coefficient.denominator),
  )

  left = write_polynomial(after.coefficient.mul(common.reciprocal()).numerator, scope.index)
  right = write_polynomial(before.coefficient.mul(common.reciprocal()).numerator, scope.index)
  write_term(Term { ..after, coefficient: common }, :sum([left, :negative(right)]), scope)
}

// Terms with powers or factorials come first.
fn in_writing_order(value: Combination) -> List<Term> {
  value.terms.sorted_by(
    term => (term.base.is_one() and term.factorials.is_empty(), -term.weight.degree)
  )
}

pub fn write_fraction(fraction: Fraction, variable: Str) -> Expression {
  if fraction.is_zero() { return expression.of_int(0) }
  var product = Product.of(fraction.content())
  product.include_factors(fraction, variable)
  product.finish()
}

// Writes a polynomial multiplied out, with the highest power first.
pub fn write_polynomial(polynomial: Polynomial, variable: Str) -> Expression {
  var parts = List<Expression>()
  for power, coefficient in reverse polynomial.coefficients {
    if coefficient.is_zero() { continue }
    var product = Product.of(Rational.whole(coefficient))
    product.include(:name(variable), power)
    parts.push(product.finish())
  }

  expression.sum_of(parts)
}

// Avoids a leading minus sign where it can, and needless parentheses.
fn write_sum(take parts: List<Expression>) -> Expression {
  if parts.find_where(part => part is not :negative(_)) is some(at) {
    positive = parts.remove(at)
    parts.insert(0, positive)
  }

  expression.sum_of(parts.flat_map(part => if part is :sum(inner) { inner } else { [part] }))
}

fn write_term(untidy: Term, extra_factor: Expression?, scope: Scope) -> Expression {
  term = absorb_into_factorials(untidy, scope.start)
  (after_base, base_offset) = absorb_into_power(term.coefficient.content(), term.base)
  (number, weight_offset) = absorb_into_power(after_base, term.weight.base)
  var product = Product.of(number)
  if scope.fixed is some(fixed) { product.include(:name(fixed), term.weight.degree) }
  product.include_factors(term.coefficient, scope.index)
  if extra_factor is some(factor) { product.include(factor, 1) }
  if scope.fixed is some(fixed) {
    product.include_power(term.weight.base, fixed, weight_offset)
  }

  product.include_power(term.base, scope.index, base_offset)
  for each in term.factorials {
    product.include(:factorial(write_polynomial(each.argument(), scope.index)), each.power)
  }

  product.finish()
}

// Moves the factorials' arguments up or down to shorten the coefficient. So k!/k becomes (k - 1)!,
// but k/k! stays as it is if k can be 0.
fn absorb_into_factorials(term: Term, start: Integer) -> Term {
  if term.factorials.size < 2 { return move_each_factorial(term, start) }

  // Moving one at a time can get stuck, as in (2k + 2)!/(k + 1)!^2, so all are first moved
  // together.
  candidates =
    [0, -1, 1].filter_map(steps => move_each_factorial(try move_all(term, steps, start), start))
  candidates.min_by(each => total_degree(each.coefficient)) else panic("staying put is allowed")
}

// A step is the least that keeps the slopes' proportions, so it's 2 and 1 for (2000n)!/(1000n)!.
fn move_all(term: Term, steps: Int, start: Integer) -> Term? {
  var common = 0, moved = term
  for each in term.factorials { common = common.gcd(each.slope) }
  for at, each in term.factorials {
    moved = try move_factorial(moved, at, steps * each.slope / common, start)
  }

  moved
}

fn move_each_factorial(term: Term, start: Integer) -> Term {
  var shortest = term
  for at in 0..term.factorials.size {
    for direction in [1, -1] {
      while move_factorial(copy shortest, at, direction, start) is some(moved) {
        if total_degree(moved.coefficient) >= total_degree(shortest.coefficient) { break }
        shortest = moved
      }
    }
  }

  shortest
}

// Returns none if the factorial would be undefined at `start`.
fn move_factorial(take term: Term, at: Size, distance: Int, start: Integer) -> Term? {
  factorial = term.factorials[at]
  if factorial.argument().at(start).add_int(distance).negative { return none }
  offset = factorial.offset.add_int(distance)
  term.with_offset(at, offset)
}

fn total_degree(fraction: Fraction) -> Int {
  fraction.numerator.degree() + fraction.denominator.degree()
}

// Splits `number` into a simpler number and a power of `base`, and returns that number and
// exponent.
fn absorb_into_power(number: Rational, base: Rational) -> (Rational, Int) {
  exponent = simplifying_steps(number, base.reciprocal()) - simplifying_steps(number, base)
  (number.mul(base.pow(integer(-exponent))), exponent)
}

// Counts how many times in a row multiplying by `factor` makes the number simpler. Once a step
// doesn't, no later one does, so the search can take long strides.
fn simplifying_steps(number: Rational, factor: Rational) -> Int {
  var steps = 0, stride = 1
  while stride > 0 {
    before_last = number.mul(factor.pow(integer(steps + stride - 1)))
    if integers.is_less(height(before_last.mul(factor)), height(before_last)) {
      steps += stride
      stride *= 2
    } else {
      stride /= 2
    }
  }

  steps
}

fn height(number: Rational) -> Integer { number.numerator.abs().mul(number.denominator) }

// The factors above and below a fraction bar.
type Product { is_negative: Bool, above: List<Expression> = [], below: List<Expression> = [] }

fn Product.of(number: Rational) -> Product {
  var product = Product { is_negative: number.numerator.negative }
  for (part, power) in [(number.numerator.abs(), 1), (number.denominator, -1)] {
    if part != integer(1) { product.include(expression.of_integer(part), power) }
  }

  product
}

fn Product.include(edit self, factor: Expression, power: Int) {
  if power == 0 { return }
  edit side = if power > 0 { @above } else { @below }
  side.push(if power.abs() == 1 { factor } else { :power(factor, expression.of_int(power.abs())) })
}

// Includes all of the fraction but its content.
fn Product.include_factors(edit self, fraction: Fraction, variable: Str) {
  for (polynomial, sign) in [(fraction.numerator, 1), (fraction.denominator, -1)] {
    for (factor, power) in factorize(polynomial) {
      @include(write_polynomial(factor, variable), sign * power)
    }
  }
}

// Includes base^(variable + offset). A base such as 1/2 goes below the bar, as 2.
fn Product.include_power(edit self, base: Rational, variable: Str, offset: Int) {
  if base.is_one() { return }
  is_below = base.to_integer() is none and base.reciprocal().to_integer() is not none
  shown = Product.of(if is_below { base.reciprocal() } else { base }).finish()
  exponent = write_polynomial(Polynomial.of([offset, 1]), variable)
  @include(:power(shown, exponent), if is_below { -1 } else { 1 })
}

fn Product.finish(self) -> Expression {
  var factors = copy @above
  if not @below.is_empty() {
    if factors.is_empty() { factors.push(expression.of_int(1)) }
    factors.push(:reciprocal(expression.product_of(@below)))
  }

  unsigned = expression.product_of(factors)
  if @is_negative { :negative(unsigned) } else { unsigned }
}

// Returns the linear factors with their powers, and then whatever is left, apart from the content.
fn factorize(polynomial: Polynomial) -> List<(Polynomial, Int)> {
  var rest = polynomial.primitive(), factors = List<(Polynomial, Int)>()

  // This gives the customary order, as in k*(k + 1)*(2*k + 1).
  ordered = roots.rational_roots(rest)
    .reversed()
    .sorted_by(root => (not root.is_zero(), root.to_integer() is none))
  for root in ordered {
    factor = roots.linear_factor(root)
    var power = 0
    while rest.exact_quotient(factor) is some(quotient) {
      rest = quotient
      power += 1
    }

    factors.push((factor, power))
  }

  if not rest.is_constant() { factors.push((rest, 1)) }
  factors
}
