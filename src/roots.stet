// Finds every rational root of a polynomial, however large, by finding the roots modulo a small
// prime and then refining them by Newton's method.
import big { Integer }
import ./common_factor
import ./integers { integer }
import ./modular { Prime }
import ./polynomial { Polynomial }
import ./rational { Rational }

// Returns each root once, in ascending order.
pub fn rational_roots(polynomial: Polynomial) -> List<Rational> {
  require not polynomial.is_zero()

  simple = without_repeats(polynomial)
  var prime = modular.next_prime(simple.degree())
  loop {
    if simple_roots_modulo(simple, prime) is some(seeds) {
      var found = seeds.filter_map(seed => lift(simple, seed, prime))
      found.sort_with((a, b) => a.is_less(b))
      return found
    }

    prime = modular.next_prime(prime)
  }
}

pub fn integer_roots(polynomial: Polynomial) -> List<Integer> {
  rational_roots(polynomial).filter_map(root => root.to_integer())
}

// The simplest polynomial that has this root.
pub fn linear_factor(root: Rational) -> Polynomial {
  Polynomial.linear(root.denominator, root.numerator.neg())
}

// The primitive polynomial that has the same roots, each of them once.
pub fn without_repeats(polynomial: Polynomial) -> Polynomial {
  polynomial.cancel(common_factor.gcd(polynomial, polynomial.derivative())).primitive()
}

// A root modulo a prime, and the reciprocal of the derivative there.
type Seed { root: Int, reciprocal_slope: Int }

// Returns none if the prime would hide a root, or confuse two. Only finitely many primes do.
fn simple_roots_modulo(polynomial: Polynomial, prime: Prime) -> List<Seed>? {
  if modular.residue(polynomial.leading(), prime) == 0 { return none }
  reduced = modular.residues(polynomial, prime)
  derivative = modular.residues(polynomial.derivative(), prime)
  var seeds = List<Seed>()
  for root in 0..prime {
    if modular.evaluate(reduced, root, prime) != 0 { continue }
    slope = modular.evaluate(derivative, root, prime)
    if slope == 0 { return none }
    seeds.push(Seed { root, reciprocal_slope: modular.inverse(slope, prime) })
  }

  seeds
}

// Returns the rational root that's congruent to the seed, if there is one. Each round squares the
// modulus. A rational root times the leading coefficient is an integer, which shows itself once the
// modulus is more than twice its size.
fn lift(polynomial: Polynomial, seed: Seed, prime: Prime) -> Rational? {
  leading = polynomial.leading()
  derivative = polynomial.derivative()
  enough_bits = scaled_root_bits(polynomial) + 2
  var modulus = integer(prime), root = integer(seed.root)
  var reciprocal = integer(seed.reciprocal_slope)
  loop {
    candidate = Rational(modular.balanced(root.mul(leading), modulus), leading)
    if is_root(polynomial, candidate) { return candidate }
    if modulus.magnitude.bit_length() >= enough_bits { return none }
    modulus = modulus.mul(modulus)
    root =
      modular.reduce(root.sub(value_modulo(polynomial, root, modulus).mul(reciprocal)), modulus)
    error = value_modulo(derivative, root, modulus).mul(reciprocal)
    reciprocal = modular.reduce(reciprocal.mul(integer(2).sub(error)), modulus)
  }
}

// By Fujiwara's bound, no root times the leading coefficient takes more bits than this.
fn scaled_root_bits(polynomial: Polynomial) -> Int {
  leading_bits = polynomial.leading().magnitude.bit_length()
  var root_bits = 0
  for drop in 1..=polynomial.degree() {
    bits = polynomial.coefficient(polynomial.degree() - drop).magnitude.bit_length()
    root_bits = max(root_bits, (bits - leading_bits + 1).ceil_div(drop))
  }

  leading_bits + root_bits + 1
}

fn is_root(polynomial: Polynomial, candidate: Rational) -> Bool {
  if candidate.is_zero() { return polynomial.coefficient(0).is_zero() }

  // A root's numerator divides the lowest coefficient, which rules out most candidates cheaply.
  lowest = polynomial.coefficients.first_where(each => not each.is_zero()) else return true
  integers.exact_quotient(lowest, candidate.numerator) is not none
    and polynomial.exact_quotient(linear_factor(candidate)) is not none
}

fn value_modulo(polynomial: Polynomial, x: Integer, modulus: Integer) -> Integer {
  var value = integer(0)
  for coefficient in reverse polynomial.coefficients {
    value = modular.reduce(value.mul(x).add(coefficient), modulus)
  }

  value
}
