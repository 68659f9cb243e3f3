// Polynomials in one variable, with integer coefficients of any size.
import big { Integer }
import ./integers { integer }

// The constant term comes first, and the last coefficient isn't 0, so `==` compares values.
pub type Polynomial { pub readonly coefficients: List<Integer> }
  where coefficients.is_empty() or not coefficients[coefficients.size - 1].is_zero()

pub fn Polynomial.new(take coefficients: List<Integer>) -> Polynomial {
  while coefficients.last() is some(top) and top.is_zero() { _ = coefficients.pop() }
  Polynomial { coefficients }
}

pub fn Polynomial.of(coefficients: [Int]) -> Polynomial { Polynomial(coefficients.map(integer)) }
pub fn Polynomial.zero() -> Polynomial { Polynomial.of([]) }
pub fn Polynomial.one() -> Polynomial { Polynomial.of([1]) }
pub fn Polynomial.constant(value: Integer) -> Polynomial { Polynomial([value]) }

pub fn Polynomial.linear(slope: Integer, offset: Integer) -> Polynomial {
  Polynomial([offset, slope])
}

// The variable to the power `degree`.
pub fn Polynomial.monomial(degree: Size) -> Polynomial {
  Polynomial(List.filled(degree, integer(0)) + [integer(1)])
}

pub fn Polynomial.is_zero(self) -> Bool { @coefficients.is_empty() }
pub fn Polynomial.is_constant(self) -> Bool { @degree() <= 0 }

// The degree of 0 is -1.
pub fn Polynomial.degree(self) -> Int { @coefficients.size - 1 }

// Every power that the polynomial doesn't have, even a negative one, has the coefficient 0.
pub fn Polynomial.coefficient(self, power: Int) -> Integer {
  @coefficients.get(power) else integer(0)
}

pub fn Polynomial.leading(self) -> Integer { @coefficient(@degree()) }

pub fn Polynomial.at(self, x: Integer) -> Integer {
  var value = integer(0)
  for coefficient in reverse @coefficients { value = value.mul(x).add(coefficient) }
  value
}

pub fn Polynomial.add(self, other: Polynomial) -> Polynomial {
  size = max(@coefficients.size, other.coefficients.size)
  Polynomial(List.filled_by(size, power => @coefficient(power).add(other.coefficient(power))))
}

pub fn Polynomial.scale(self, factor: Integer) -> Polynomial {
  Polynomial(@coefficients.map(coefficient => coefficient.mul(factor)))
}

pub fn Polynomial.neg(self) -> Polynomial { @scale(integer(-1)) }
pub fn Polynomial.sub(self, other: Polynomial) -> Polynomial { @add(other.neg()) }

pub fn Polynomial.mul(self, other: Polynomial) -> Polynomial {
  var product = List.filled(@coefficients.size + other.coefficients.size, integer(0))
  for power, coefficient in @coefficients {
    if not coefficient.is_zero() {
      add_multiple(edit product, other.coefficients, coefficient, power)
    }
  }

  Polynomial(product)
}

// Adds `factor * x^shift * addend` to `total`.
fn add_multiple(edit total: List<Integer>, addend: [Integer], factor: Integer, shift: Size) {
  require shift + addend.size <= total.size

  for power, coefficient in addend {
    total[shift + power] = total[shift + power].add(coefficient.mul(factor))
  }
}

pub fn Polynomial.pow(self, exponent: Size) -> Polynomial {
  if exponent == 0 { return Polynomial.one() }
  half = @pow(exponent / 2)
  square = half.mul(half)
  if exponent % 2 == 0 { square } else { square.mul(self) }
}

// Puts `inner` in place of the variable.
pub fn Polynomial.compose(self, inner: Polynomial) -> Polynomial {
  var composed = Polynomial.zero()
  for coefficient in reverse @coefficients {
    composed = composed.mul(inner).add(Polynomial.constant(coefficient))
  }

  composed
}

// Turns p(x) into p(x + distance).
pub fn Polynomial.shift(self, distance: Int) -> Polynomial {
  @compose(Polynomial.of([distance, 1]))
}

pub fn Polynomial.derivative(self) -> Polynomial {
  Polynomial(
    List.filled_by(max(@degree(), 0), power => @coefficients[power + 1].mul_int(power + 1))
  )
}

// Returns none unless the quotient has integer coefficients and leaves no remainder.
pub fn Polynomial.exact_quotient(self, divisor: Polynomial) -> Polynomial? {
  if divisor.is_zero() { return none }
  var remainder = copy @coefficients
  var quotient = List.filled(max(@degree() - divisor.degree() + 1, 0), integer(0))
  for power in reverse 0..quotient.size {
    digit = try integers.exact_quotient(remainder[power + divisor.degree()], divisor.leading())
    add_multiple(edit remainder, divisor.coefficients, digit.neg(), power)
    quotient[power] = digit
  }

  if Polynomial(remainder).is_zero() { Polynomial(quotient) } else { none }
}

// Divides by a polynomial that's known to be a factor.
pub fn Polynomial.cancel(self, factor: Polynomial) -> Polynomial {
  @exact_quotient(factor) else panic("only a factor is canceled")
}

// The greatest common divisor of the coefficients, with the sign of the leading one.
pub fn Polynomial.content(self) -> Integer {
  var common = integer(0)
  for coefficient in reverse @coefficients {
    common = integers.gcd(common, coefficient)
    if common == integer(1) { break }
  }

  if @leading().negative { common.neg() } else { common }
}

// The polynomial divided by its content.
pub fn Polynomial.primitive(self) -> Polynomial {
  content = @content()
  Polynomial(@coefficients.map(coefficient => integers.cancel(coefficient, content)))
}
