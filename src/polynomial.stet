// Polynomials in one variable, with integer coefficients of any size.
import big { Integer }
import ./integers { integer }
import ./meaning { value_at }

// The constant term comes first, and the last coefficient isn't 0, so `==` compares values.
pub type Polynomial { pub readonly coefficients: List<Integer> }
  where coefficients.is_empty() or not coefficients[coefficients.size - 1].is_zero()

pub spec fn Polynomial.value(self, x: Int) -> Int { value_at(@coefficients, x) }

pub fn Polynomial.new(take coefficients: List<Integer>) -> Polynomial {
  claim every x: Int { result.value(x) == value_at(old coefficients, x) }

  while coefficients.last() is some(top) and top.is_zero() {
    spec before = coefficients
    _ = coefficients.pop()
    prove every x: Int { value_at(coefficients, x) == value_at(before, x) } by {
      meaning.values_combine(coefficients, before, 1, [], x)
    }
  }

  Polynomial { coefficients }
}

pub fn Polynomial.of(coefficients: [Int]) -> Polynomial { Polynomial(coefficients.map(integer)) }
pub fn Polynomial.zero() -> Polynomial { Polynomial.of([]) }
pub fn Polynomial.one() -> Polynomial { Polynomial.constant(integer(1)) }

pub fn Polynomial.constant(number: Integer) -> Polynomial {
  claim every x: Int { result.value(x) == number.value() }

  Polynomial([number])
}

pub fn Polynomial.linear(slope: Integer, offset: Integer) -> Polynomial {
  claim every x: Int { result.value(x) == slope.value() * x + offset.value() }

  Polynomial([offset, slope])
}

// The variable to the power `degree`.
pub fn Polynomial.monomial(degree: Size) -> Polynomial {
  Polynomial(List.filled(degree, integer(0)) + [integer(1)])
}

pub fn Polynomial.is_zero(self) -> Bool { @coefficients.is_empty() }
pub fn Polynomial.is_constant(self) -> Bool { @degree() <= 0 }

// The degree of 0 is -1.
pub fn Polynomial.degree(self) -> Int { @coefficients.size - 1 }

// Every power that the polynomial doesn't have, even a negative one, has the coefficient 0.
pub fn Polynomial.coefficient(self, power: Int) -> Integer {
  @coefficients.get(power) else integer(0)
}

pub fn Polynomial.leading(self) -> Integer { @coefficient(@degree()) }

pub fn Polynomial.at(self, x: Integer) -> Integer {
  claim result.value() == @value(x.value())

  var total = integer(0)
  for coefficient in reverse @coefficients { total = total.mul(x).add(coefficient) }

  total
}

pub fn Polynomial.add(self, other: Polynomial) -> Polynomial {
  claim every x: Int { result.value(x) == @value(x) + other.value(x) }

  size = max(@coefficients.size, other.coefficients.size)
  total = List.filled_by(size, power => @coefficient(power).add(other.coefficient(power)))
  prove every x: Int { value_at(total, x) == @value(x) + other.value(x) } by {
    meaning.values_combine(total, @coefficients, 1, other.coefficients, x)
  }

  Polynomial(total)
}

pub fn Polynomial.scale(self, factor: Integer) -> Polynomial {
  claim every x: Int { result.value(x) == factor.value() * @value(x) }

  scaled = @coefficients.map(coefficient => coefficient.mul(factor))
  prove every x: Int { value_at(scaled, x) == factor.value() * @value(x) } by {
    meaning.values_combine(scaled, @coefficients, factor.value(), [], x)
  }

  Polynomial(scaled)
}

pub fn Polynomial.neg(self) -> Polynomial { @scale(integer(-1)) }

pub fn Polynomial.sub(self, other: Polynomial) -> Polynomial {
  claim every x: Int { result.value(x) == @value(x) - other.value(x) }

  @add(other.neg())
}

pub fn Polynomial.mul(self, other: Polynomial) -> Polynomial {
  claim every x: Int { result.value(x) == @value(x) * other.value(x) }

  var product = zeros(@coefficients.size + other.coefficients.size)
  for power, coefficient in @coefficients {
    if not coefficient.is_zero() {
      add_multiple(edit product, other.coefficients, coefficient, power)
    }

    prove every x: Int {
      value_at(product, x) == value_at(@coefficients[..power + 1], x) * other.value(x)
    } by {
      meaning.one_more_coefficient(@coefficients, power, x)
    }
  }

  Polynomial(product)
}

fn zeros(size: Size) -> List<Integer> {
  claim result.size == size and every each in result { each.value() == 0 }
  claim every x: Int { value_at(result, x) == 0 } by { meaning.zeros_vanish(result, x) }

  List.filled(size, integer(0))
}

// Adds `factor * x^shift * addend` to `total`.
fn add_multiple(edit total: List<Integer>, addend: [Integer], factor: Integer, shift: Size) {
  require shift + addend.size <= total.size
  claim total.size == (old total).size
  claim every x: Int {
    value_at(total, x)
      == value_at(old total, x) + factor.value() * big.power(x, shift) * value_at(addend, x)
  }

  for power, coefficient in addend {
    spec before = total
    total[shift + power] = total[shift + power].add(coefficient.mul(factor))
    prove every x: Int {
      value_at(total, x)
        == value_at(old total, x)
          + factor.value() * big.power(x, shift) * value_at(addend[..power + 1], x)
    } by {
      meaning.one_changed_coefficient(before, total, shift + power, x)
      meaning.one_more_coefficient(addend, power, x)
      big.exponents_add(x, shift, power)
    }
  }
}

pub fn Polynomial.pow(self, exponent: Size) -> Polynomial {
  claim every x: Int { result.value(x) == big.power(@value(x), exponent) } by {
    big.exponents_add(@value(x), exponent / 2, exponent / 2)
  }

  if exponent == 0 { return Polynomial.one() }
  half = @pow(exponent / 2)
  square = half.mul(half)
  if exponent % 2 == 0 { square } else { square.mul(self) }
}

// Puts `inner` in place of the variable.
pub fn Polynomial.compose(self, inner: Polynomial) -> Polynomial {
  claim every x: Int { result.value(x) == @value(inner.value(x)) }

  var composed = Polynomial.zero()
  for power, coefficient in reverse @coefficients {
    invariant every x: Int {
      composed.value(x) == value_at(@coefficients[power..], inner.value(x))
    }

    composed = composed.mul(inner).add(Polynomial.constant(coefficient))
  }

  composed
}

// Turns p(x) into p(x + distance).
pub fn Polynomial.shift(self, distance: Int) -> Polynomial {
  claim every x: Int { result.value(x) == @value(x + distance) }

  @compose(Polynomial.linear(integer(1), integer(distance)))
}

pub fn Polynomial.derivative(self) -> Polynomial {
  Polynomial(
    List.filled_by(max(@degree(), 0), power => @coefficients[power + 1].mul_int(power + 1))
  )
}

// Returns none unless the quotient has integer coefficients and leaves no remainder.
pub fn Polynomial.exact_quotient(self, divisor: Polynomial) -> Polynomial? {
  claim if result is some(found) {
    every x: Int { found.value(x) * divisor.value(x) == @value(x) }
  }

  if divisor.is_zero() { return none }
  var remainder = copy @coefficients
  var quotient = zeros(max(@degree() - divisor.degree() + 1, 0))
  for power in reverse 0..quotient.size {
    invariant every lower in 0..power { quotient[lower].value() == 0 }
    invariant every x: Int {
      value_at(quotient, x) * divisor.value(x) + value_at(remainder, x) == @value(x)
    }

    spec before = quotient
    digit = try integers.exact_quotient(remainder[power + divisor.degree()], divisor.leading())
    add_multiple(edit remainder, divisor.coefficients, digit.neg(), power)
    quotient[power] = digit
    prove every x: Int {
      value_at(quotient, x) * divisor.value(x) + value_at(remainder, x) == @value(x)
    } by {
      meaning.one_changed_coefficient(before, quotient, power, x)
    }
  }

  if Polynomial(remainder).is_zero() { Polynomial(quotient) } else { none }
}

// Divides by a polynomial that's known to be a factor.
pub fn Polynomial.cancel(self, factor: Polynomial) -> Polynomial {
  @exact_quotient(factor) else panic("only a factor is canceled")
}

// The greatest common divisor of the coefficients, with the sign of the leading one.
pub fn Polynomial.content(self) -> Integer {
  var common = integer(0)
  for coefficient in reverse @coefficients {
    common = integers.gcd(common, coefficient)
    if common == integer(1) { break }
  }

  if @leading().negative { common.neg() } else { common }
}

// The polynomial divided by its content.
pub fn Polynomial.primitive(self) -> Polynomial {
  content = @content()
  Polynomial(@coefficients.map(coefficient => integers.cancel(coefficient, content)))
}
