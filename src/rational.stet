// Exact fractions of integers.
import big { Integer }
import ./integers { integer }

// It's kept in lowest terms with a positive denominator, so `==` compares values.
pub type Rational { pub readonly numerator: Integer, pub readonly denominator: Integer }

pub fn Rational.new(numerator: Integer, denominator: Integer) -> Rational {
  require not denominator.is_zero()

  common = integers.gcd(numerator, denominator).mul_int(denominator.sign())
  Rational {
    numerator: integers.cancel(numerator, common),
    denominator: integers.cancel(denominator, common),
  }
}

pub fn Rational.of(numerator: Int, denominator: Int = 1) -> Rational {
  Rational(integer(numerator), integer(denominator))
}

pub fn Rational.whole(take n: Integer) -> Rational {
  Rational { numerator: n, denominator: integer(1) }
}

pub fn Rational.is_zero(self) -> Bool { @numerator.is_zero() }
pub fn Rational.is_one(self) -> Bool { @numerator == @denominator }
fn Rational.is_whole(self) -> Bool { @denominator.to_int() == 1 }

pub fn Rational.to_integer(self) -> Integer? {
  if @is_whole() { @numerator } else { none }
}

pub fn Rational.neg(take self) -> Rational { Rational { ..self, numerator: @numerator.neg() } }

pub fn Rational.add(self, other: Rational) -> Rational {
  if @is_whole() and other.is_whole() { return Rational.whole(@numerator.add(other.numerator)) }
  Rational(
    @numerator.mul(other.denominator).add(other.numerator.mul(@denominator)),
    @denominator.mul(other.denominator),
  )
}

pub fn Rational.sub(self, other: Rational) -> Rational { @add(other.neg()) }

pub fn Rational.is_less(self, other: Rational) -> Bool { @sub(other).numerator.negative }

// Cancels crosswise first, since a gcd of the two products would cost much more.
pub fn Rational.mul(self, other: Rational) -> Rational {
  if @is_whole() and other.is_whole() { return Rational.whole(@numerator.mul(other.numerator)) }
  left = Rational(@numerator, other.denominator)
  right = Rational(other.numerator, @denominator)
  Rational {
    numerator: left.numerator.mul(right.numerator),
    denominator: left.denominator.mul(right.denominator),
  }
}

pub fn Rational.reciprocal(self) -> Rational { Rational(@denominator, @numerator) }

pub fn Rational.pow(self, exponent: Integer) -> Rational {
  if exponent.negative { return @reciprocal().pow(exponent.neg()) }

  // The powers of 1 and -1 stay small, however large the exponent is.
  if @numerator.abs() == @denominator {
    return if exponent.magnitude.is_odd() { self } else { Rational.of(1) }
  }

  count = integers.to_count(exponent)
  Rational { numerator: @numerator.pow(count), denominator: @denominator.pow(count) }
}

pub Rational is Shown {
  fn text(self) -> Text {
    if @to_integer() is some(whole) { "{whole}" } else { "{@numerator}/{@denominator}" }
  }
}

// The greatest number that each of them is a whole multiple of, or 0 if they're all 0.
pub fn common_measure(numbers: [Rational]) -> Rational {
  var top = integer(0), bottom = integer(1)
  for number in numbers {
    top = integers.gcd(top, number.numerator)
    bottom = bottom.mul(Rational(bottom, number.denominator).denominator)
  }

  Rational(top, bottom)
}

expect common_measure([Rational.of(4, 3), Rational.of(0), Rational.of(-2, 9)]) == Rational.of(2, 9)
expect Rational.of(2, -4) == Rational.of(-1, 2) and Rational.of(0, -4) == Rational.of(0)
expect Rational.of(1, 2).sub(Rational.of(1, 3)) == Rational.of(1, 6)
expect Rational.of(-2, 3).pow(integer(-3)) == Rational.of(-27, 8)
expect Rational.of(-1).pow(integer(10).pow(30).add_int(1)) == Rational.of(-1)
expect Rational.of(2).pow(integer(10).pow(30)) fails integers.TooLarge {}

test "a product is in lowest terms" {
  (a, b, c, d) = (each(-6..=6), each(1..=6), each(-6..=6), each(1..=6))
  expect Rational.of(a, b).mul(Rational.of(c, d)) == Rational.of(a * c, b * d)
}
