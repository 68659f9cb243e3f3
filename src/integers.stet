// The operations on big integers that the library leaves out.
import big { Integer }
import ./multiples { is_multiple }

// A number that says how much work to do, such as an exponent. Nothing larger could be computed,
// and the product of two always fits in an Int.
pub type Count = Int where -1_000_000_000 <= it <= 1_000_000_000

pub data TooLarge {}

pub fn integer(n: Int) -> Integer { Integer.from_int(n) }

pub fn to_count(n: Integer) -> Count {
  small = n.to_int() else fail TooLarge {}
  Count.of(small) else fail TooLarge {}
}

pub fn is_less(a: Integer, b: Integer) -> Bool { a.compare(b) < 0 }

pub proof fn sign_by_value(n: Integer) {
  claim n.negative == (n.value() < 0)

  prove n.magnitude.is_zero() == (n.magnitude.value() == 0)
}

// The result is never negative.
pub fn gcd(a: Integer, b: Integer) -> Integer { a.magnitude.gcd(b.magnitude).to_integer() }

// Returns none unless `divisor` goes into `dividend` a whole number of times.
pub fn exact_quotient(dividend: Integer, divisor: Integer) -> Integer? {
  claim every times: Int {
    if divisor.value() != 0 {
      (times * divisor.value() == dividend.value())
        == (result is some(found) and found.value() == times)
    }
  }

  division = try dividend.div_rem_truncated(divisor)
  if division.remainder.is_zero() { division.quotient } else { none }
}

pub fn divides(divisor: Integer, dividend: Integer) -> Bool {
  claim if result { is_multiple(dividend.value(), divisor.value()) }

  quotient = exact_quotient(dividend, divisor) else return false
  proof multiples.product_is_multiple(quotient.value(), divisor.value())
  true
}

// Divides by a number that's known to be a factor.
pub fn cancel(dividend: Integer, factor: Integer) -> Integer {
  exact_quotient(dividend, factor) else panic("only a factor is canceled")
}

pub fn floor_quotient(dividend: Integer, divisor: Integer) -> Integer {
  division = dividend.div_rem_floor(divisor) else panic("the divisor isn't 0")
  division.quotient
}

pub fn factorial(n: Integer) -> Integer {
  require not n.negative

  product_above(0, to_count(n))
}

// Returns (low + 1)*(low + 2)*...*high. Multiplying halves of about the same size is much quicker
// than going over the whole product again for each factor.
fn product_above(low: Count, high: Count) -> Integer {
  if high <= low { return integer(1) }
  if high == low + 1 { return integer(high) }
  middle = (low + high) / 2
  product_above(low, middle).mul(product_above(middle, high))
}

expect factorial(integer(0)) == integer(1) and factorial(integer(5)) == integer(120)
expect gcd(integer(-12), integer(18)) == integer(6)
expect exact_quotient(integer(-12), integer(4)) == integer(-3)
expect exact_quotient(integer(13), integer(4)) is none
expect exact_quotient(integer(0), integer(0)) is none
expect to_count(integer(10).pow(9)) == 1_000_000_000
expect to_count(integer(10).pow(10)) fails TooLarge {}
expect to_count(integer(10).pow(30)) fails TooLarge {}

test "each factorial is a multiple of the one before" {
  n = each(1..=100)
  expect factorial(integer(n)) == factorial(integer(n - 1)).mul_int(n)
}
