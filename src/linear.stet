// An exponent, a factorial's argument or an end of the range, in a single sum.
import big { Integer }
import ./hypergeometric { Combination }
import ./integers { integer }
import ./polynomial { Polynomial }

// slope*k + fixed_slope*n + offset
pub data Linear { slope: Integer, fixed_slope: Integer, offset: Integer }

spec fn Linear.value(self, k: Int) -> Int { @slope.value() * k + @offset.value() }

pub fn Linear.is_constant(self) -> Bool { @slope.is_zero() and @fixed_slope.is_zero() }

// Returns none unless the value has this shape.
pub fn Linear.from(value: Combination) -> Linear? {
  var linear = Linear { slope: integer(0), fixed_slope: integer(0), offset: integer(0) }
  for term in value.terms {
    is_plain = term.base.is_one() and term.weight.base.is_one() and term.factorials.is_empty()
    if not is_plain or term.coefficient.denominator != Polynomial.one() { return none }
    polynomial = term.coefficient.numerator
    if polynomial.degree() + term.weight.degree > 1 { return none }
    if term.weight.degree == 1 {
      linear.fixed_slope = polynomial.coefficient(0)
    } else {
      linear.slope = polynomial.coefficient(1)
      linear.offset = polynomial.coefficient(0)
    }
  }

  linear
}

// Returns the first k from `start` on at which slope*k + offset is negative.
pub fn Linear.first_negative(self, start: Integer) -> Integer? {
  claim if result is some(at) { at.value() >= start.value() and @value(at.value()) < 0 }
  claim every k: Integer {
    if k.value() >= start.value() and @value(k.value()) < 0 {
      result is some(at) and at.value() <= k.value()
    }
  }

  at_start = @slope.mul(start).add(@offset)
  proof integers.sign_by_value(at_start)
  if at_start.negative { return start }
  if not @slope.negative { return none }
  integers.floor_quotient(@offset, @slope.neg()).add_int(1)
}
