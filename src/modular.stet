// Arithmetic modulo a small prime, where coefficients can't grow as they do over the integers.
import big { Integer }
import ./integers { integer }
import ./polynomial { Polynomial }

// The product of two residues fits in an Int.
pub type Prime = Int where 2 <= it < 1 << 31

pub fn next_prime(after: Int) -> Prime {
  var candidate = max(after + 1, 2)
  while has_small_factor(candidate) { candidate += 1 }
  candidate
}

fn has_small_factor(n: Int) -> Bool {
  for divisor in 2..=n.isqrt() {
    if n % divisor == 0 { return true }
  }

  false
}

// The result is at least 0, and below `modulus`.
pub fn reduce(n: Integer, modulus: Integer) -> Integer {
  division = n.div_rem_floor(modulus) else panic("a modulus is positive")
  division.remainder
}

// The number nearest to 0 that's congruent to `n`.
pub fn balanced(n: Integer, modulus: Integer) -> Integer {
  reduced = reduce(n, modulus)
  if integers.is_less(modulus, reduced.mul_int(2)) { reduced.sub(modulus) } else { reduced }
}

pub fn residue(n: Integer, prime: Prime) -> Int {
  reduce(n, integer(prime)).to_int() else panic("a residue is below its prime")
}

// Uses Fermat's little theorem.
pub fn inverse(n: Int, prime: Prime) -> Int {
  require 0 < n < prime

  var power = 1, square = n, exponent = prime - 2
  while exponent > 0 {
    if exponent % 2 == 1 { power = power * square % prime }
    square = square * square % prime
    exponent /= 2
  }

  power
}

// A polynomial's coefficients modulo a prime, with the constant term first and no zeros on top.
pub fn residues(polynomial: Polynomial, prime: Prime) -> List<Int> {
  var reduced = polynomial.coefficients.map(coefficient => residue(coefficient, prime))
  trim(edit reduced)
  reduced
}

fn trim(edit coefficients: List<Int>) {
  while coefficients.last() == 0 { _ = coefficients.pop() }
}

pub fn evaluate(coefficients: [Int], x: Int, prime: Prime) -> Int {
  var value = 0
  for coefficient in reverse coefficients { value = (value * x + coefficient) % prime }
  value
}

// Turns the `residues` of p(x) into those of p(x + 1).
pub fn shift_by_one(edit coefficients: [Int], prime: Prime) {
  for lowest in 0..coefficients.size {
    for power in reverse lowest + 1..coefficients.size {
      coefficients[power - 1] = (coefficients[power - 1] + coefficients[power]) % prime
    }
  }
}

// Euclid's algorithm on two lists of `residues`. The result has the leading coefficient `leading`.
pub fn gcd(take a: List<Int>, take b: List<Int>, leading: Int, prime: Prime) -> List<Int> {
  require not a.is_empty()

  while b.last() is some(divisor_top) {
    reciprocal = inverse(divisor_top, prime)
    while a.size >= b.size {
      digit = a[a.size - 1] * reciprocal % prime
      shift = a.size - b.size
      for power, coefficient in b {
        a[shift + power] = (a[shift + power] - digit * coefficient).floor_mod(prime)
      }

      trim(edit a)
    }

    swap(edit a, edit b)
  }

  factor = leading * inverse(a[a.size - 1], prime) % prime
  a.map(coefficient => coefficient * factor % prime)
}

expect next_prime(0) == 2 and next_prime(2) == 3 and next_prime(23) == 29
expect inverse(3, 7) == 5 and inverse(1, 2) == 1
expect balanced(integer(6), integer(7)) == integer(-1)
expect gcd([6, 0, 1], [1, 2, 1], 3, 7) == [3, 3]
