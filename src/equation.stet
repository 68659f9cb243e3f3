// Gosper's equation, ahead(k)*X(k + 1) - behind(k)*X(k) = target(k), for an unknown polynomial X.
import ./fraction { Fraction }
import ./integers { integer }
import ./polynomial { Polynomial }
import ./rational { Rational }

pub data Equation { ahead: Polynomial, behind: Polynomial, target: Polynomial }
  where not ahead.is_zero() and not behind.is_zero() and not target.is_zero()

pub fn Equation.left_side(self, x: Polynomial) -> Polynomial {
  @ahead.mul(x.shift(1)).sub(@behind.mul(x))
}

// No solution has a higher degree than this. It's negative if no degree will do.
pub fn Equation.degree_bound(self) -> Int {
  usual = @target.degree() - @growth()
  if @special_degree() is some(special) { max(usual, special) } else { usual }
}

// Returns a solution if there is one. Its denominator is a constant.
pub fn Equation.solve(self) -> Fraction? {
  usual = @approach(@target, @target.degree() - @growth())
  if usual.remainder.is_zero() { return usual.x }

  // Only the special power of k is still free, so a multiple of it has to cancel the remainder.
  degree = try @special_degree()
  power = Polynomial.monomial(degree)
  special = @approach(@left_side(power), degree - 1)
  if special.remainder.is_zero() { return none }
  multiple = usual.remainder.mul(special.remainder.reciprocal())
  if multiple.to_constant() is none { return none }
  usual.x.add(Fraction.whole(power).add(special.x.neg()).mul(multiple))
}

fn Equation.leading_terms_cancel(self) -> Bool {
  @ahead.degree() == @behind.degree() and @ahead.leading() == @behind.leading()
}

// How much higher the left side's degree is than X's, unless X has the special degree.
fn Equation.growth(self) -> Int {
  if @leading_terms_cancel() { @ahead.degree() - 1 } else { max(@ahead.degree(), @behind.degree()) }
}

// The one degree of X, if any, at which the left side's next highest terms cancel too.
fn Equation.special_degree(self) -> Size? {
  if not @leading_terms_cancel() { return none }
  gap = @behind.coefficient(@growth()).sub(@ahead.coefficient(@growth()))
  degree = try integers.exact_quotient(gap, @ahead.leading())
  if degree.negative { none } else { integers.to_count(degree) }
}

// The left side for `x`, plus `remainder`, is what was aimed at.
type Attempt { x: Fraction, remainder: Fraction }

// Chooses X's coefficients from `top_degree` down. Each one cancels the highest power that it
// reaches, which no lower one can. The special degree has no such power, so it's left at 0.
fn Equation.approach(self, aim: Polynomial, top_degree: Int) -> Attempt {
  var x = Polynomial.zero(), remainder = aim, denominator = integer(1)
  var shifted_power = Polynomial.of([1, 1]).pow(max(top_degree + 1, 0))
  for degree in reverse 0..top_degree + 1 {
    power = Polynomial.monomial(degree)
    shifted_power = shifted_power.cancel(Polynomial.of([1, 1]))

    // This is `left_side(power)`, without the cost of shifting each power from scratch.
    image = @ahead.mul(shifted_power).sub(power.mul(@behind))
    pivot = image.coefficient(degree + @growth())
    if pivot.is_zero() { continue }
    chosen = Rational(remainder.coefficient(degree + @growth()), pivot)
    x = x.scale(chosen.denominator).add(power.scale(chosen.numerator))
    remainder = remainder.scale(chosen.denominator).sub(image.scale(chosen.numerator))
    denominator = denominator.mul(chosen.denominator)
  }

  divisor = Polynomial.constant(denominator)
  Attempt { x: Fraction(x, divisor), remainder: Fraction(remainder, divisor) }
}
