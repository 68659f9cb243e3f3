// Ratios of polynomials. Common factors are canceled here, so a Fraction doesn't remember where the
// expression that it came from was undefined. The module `simplify` looks for those points first.
import ./common_factor
import ./polynomial { Polynomial }
import ./rational { Rational }

// It's kept in lowest terms, and the denominator's leading coefficient is positive, so `==`
// compares values.
pub type Fraction { pub readonly numerator: Polynomial, pub readonly denominator: Polynomial }
  where not denominator.is_zero()

pub fn Fraction.new(numerator: Polynomial, denominator: Polynomial) -> Fraction {
  require not denominator.is_zero()

  gcd = common_factor.gcd(numerator, denominator)
  common = if denominator.leading().negative { gcd.neg() } else { gcd }
  Fraction { numerator: numerator.cancel(common), denominator: denominator.cancel(common) }
}

pub fn Fraction.whole(polynomial: Polynomial) -> Fraction {
  Fraction { numerator: polynomial, denominator: Polynomial.one() }
}

pub fn Fraction.constant(value: Rational) -> Fraction {
  Fraction(Polynomial.constant(value.numerator), Polynomial.constant(value.denominator))
}

pub fn Fraction.one() -> Fraction { Fraction.whole(Polynomial.one()) }
pub fn Fraction.is_zero(self) -> Bool { @numerator.is_zero() }

pub fn Fraction.to_constant(self) -> Rational? {
  if @numerator.is_constant() and @denominator.is_constant() { @content() } else { none }
}

// The number that's left when both polynomials are made primitive.
pub fn Fraction.content(self) -> Rational { Rational(@numerator.content(), @denominator.content()) }

pub fn Fraction.add(self, other: Fraction) -> Fraction {
  Fraction(
    @numerator.mul(other.denominator).add(other.numerator.mul(@denominator)),
    @denominator.mul(other.denominator),
  )
}

pub fn Fraction.neg(self) -> Fraction {
  Fraction { numerator: @numerator.neg(), denominator: @denominator }
}

pub fn Fraction.mul(self, other: Fraction) -> Fraction {
  Fraction(@numerator.mul(other.numerator), @denominator.mul(other.denominator))
}

pub fn Fraction.scale(self, factor: Rational) -> Fraction { @mul(Fraction.constant(factor)) }
pub fn Fraction.reciprocal(self) -> Fraction { Fraction(@denominator, @numerator) }

pub fn Fraction.pow(self, exponent: Int) -> Fraction {
  if exponent < 0 { return @reciprocal().pow(-exponent) }
  Fraction { numerator: @numerator.pow(exponent), denominator: @denominator.pow(exponent) }
}

// Puts `inner` in place of the variable. A constant `inner` mustn't be a root of the denominator.
pub fn Fraction.compose(self, inner: Polynomial) -> Fraction {
  Fraction(@numerator.compose(inner), @denominator.compose(inner))
}

// Returns f(x + 1)/f(x).
pub fn Fraction.neighbor_ratio(self) -> Fraction {
  Fraction(@numerator.shift(1).mul(@denominator), @denominator.shift(1).mul(@numerator))
}
