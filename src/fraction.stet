// Ratios of polynomials. Common factors are canceled here, so a Fraction doesn't remember where the
// expression that it came from was undefined. The module `simplify` looks for those points first.
import ./common_factor
import ./polynomial { Polynomial }
import ./rational { Rational }

// It's kept in lowest terms, and the denominator's leading coefficient is positive, so `==`
// compares values.
pub type Fraction { pub readonly numerator: Polynomial, pub readonly denominator: Polynomial }
  where not denominator.is_zero()

// Says that at `x` the fraction is defined and equals top/bottom, unless `bottom` is 0.
pub spec fn Fraction.equals_at(self, x: Int, top: Int, bottom: Int) -> Bool {
  bottom == 0 or @bottom(x) != 0 and @top(x) * bottom == top * @bottom(x)
}

pub spec fn Fraction.top(self, x: Int) -> Int { @numerator.value(x) }
pub spec fn Fraction.bottom(self, x: Int) -> Int { @denominator.value(x) }

pub fn Fraction.new(numerator: Polynomial, denominator: Polynomial) -> Fraction {
  require not denominator.is_zero()
  claim every x: Int {
    result.equals_at(x, numerator.value(x), denominator.value(x))
  }

  gcd = common_factor.gcd(numerator, denominator)
  common = if denominator.leading().negative { gcd.neg() } else { gcd }
  Fraction { numerator: numerator.cancel(common), denominator: denominator.cancel(common) }
}

pub fn Fraction.whole(polynomial: Polynomial) -> Fraction {
  Fraction { numerator: polynomial, denominator: Polynomial.one() }
}

pub fn Fraction.constant(value: Rational) -> Fraction {
  Fraction(Polynomial.constant(value.numerator), Polynomial.constant(value.denominator))
}

pub fn Fraction.one() -> Fraction { Fraction.whole(Polynomial.one()) }
pub fn Fraction.is_zero(self) -> Bool { @numerator.is_zero() }

pub fn Fraction.to_constant(self) -> Rational? {
  if @numerator.is_constant() and @denominator.is_constant() { @content() } else { none }
}

// The number that's left when both polynomials are made primitive.
pub fn Fraction.content(self) -> Rational { Rational(@numerator.content(), @denominator.content()) }

pub fn Fraction.add(self, other: Fraction) -> Fraction {
  claim every x: Int {
    result.equals_at(
      x,
      @top(x) * other.bottom(x) + other.top(x) * @bottom(x),
      @bottom(x) * other.bottom(x),
    )
  }

  Fraction(
    @numerator.mul(other.denominator).add(other.numerator.mul(@denominator)),
    @denominator.mul(other.denominator),
  )
}

pub fn Fraction.neg(self) -> Fraction {
  claim every x: Int { result.equals_at(x, -@top(x), @bottom(x)) }

  Fraction { numerator: @numerator.neg(), denominator: @denominator }
}

pub fn Fraction.mul(self, other: Fraction) -> Fraction {
  claim every x: Int {
    result.equals_at(x, @top(x) * other.top(x), @bottom(x) * other.bottom(x))
  }

  Fraction(@numerator.mul(other.numerator), @denominator.mul(other.denominator))
}

pub fn Fraction.scale(self, factor: Rational) -> Fraction { @mul(Fraction.constant(factor)) }

pub fn Fraction.reciprocal(self) -> Fraction {
  claim every x: Int { result.equals_at(x, @bottom(x), @top(x)) }

  Fraction(@denominator, @numerator)
}

pub fn Fraction.pow(self, exponent: Int) -> Fraction {
  if exponent < 0 { return @reciprocal().pow(-exponent) }
  Fraction { numerator: @numerator.pow(exponent), denominator: @denominator.pow(exponent) }
}

// Puts `inner` in place of the variable. A constant `inner` mustn't be a root of the denominator.
pub fn Fraction.compose(self, inner: Polynomial) -> Fraction {
  claim every x: Int {
    result.equals_at(x, @top(inner.value(x)), @bottom(inner.value(x)))
  }

  Fraction(@numerator.compose(inner), @denominator.compose(inner))
}

// Returns f(x + 1)/f(x).
pub fn Fraction.neighbor_ratio(self) -> Fraction {
  claim every x: Int {
    result.equals_at(x, @top(x + 1) * @bottom(x), @bottom(x + 1) * @top(x))
  }

  Fraction(@numerator.shift(1).mul(@denominator), @denominator.shift(1).mul(@numerator))
}
