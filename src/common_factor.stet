// The greatest common divisor of two polynomials, by Brown's modular algorithm. Euclid's algorithm
// over the integers would be shorter, but its coefficients grow to many times the answer's size.
import big { Integer }
import ./integers { integer }
import ./modular { Prime }
import ./polynomial { Polynomial }

// Primes this large are rarely unlucky, and are still quick to find.
const primes_start = 1 << 24

// The result includes any common integer factor, and its leading coefficient isn't negative.
pub fn gcd(a: Polynomial, b: Polynomial) -> Polynomial {
  content = integers.gcd(a.content(), b.content())
  if a.is_zero() or b.is_zero() { return a.add(b).primitive().scale(content) }
  if a.is_constant() or b.is_constant() { return Polynomial.constant(content) }
  primitive_gcd(a.primitive(), b.primitive()).scale(content)
}

pub fn lcm(a: Polynomial, b: Polynomial) -> Polynomial { a.cancel(gcd(a, b)).mul(b) }

// Modulo a prime that keeps the degrees, the gcd's degree can only be too high. So a candidate with
// the lowest degree seen that divides both polynomials is the greatest common divisor.
fn primitive_gcd(a: Polynomial, b: Polynomial) -> Polynomial {
  leading = integers.gcd(a.leading(), b.leading())
  var known = Congruence.unknown(a.coefficients.size + 1), prime: Prime = primes_start
  loop {
    prime = modular.next_prime(prime)
    if modular.residue(a.leading().mul(b.leading()), prime) == 0 { continue }
    image = modular.gcd(
      modular.residues(a, prime),
      modular.residues(b, prime),
      modular.residue(leading, prime),
      prime,
    )

    if image.size == 1 { return Polynomial.one() }
    if image.size > known.coefficients.size { continue }
    if image.size < known.coefficients.size { known = Congruence.unknown(image.size) }
    refined = known.refine(image, prime)
    if refined.coefficients == known.coefficients {
      candidate = Polynomial(refined.coefficients).primitive()
      if divides(candidate, a) and divides(candidate, b) { return candidate }
    }

    known = refined
  }
}

fn divides(factor: Polynomial, multiple: Polynomial) -> Bool {
  multiple.exact_quotient(factor) is not none
}

// Coefficients that are known only modulo a product of primes.
type Congruence { coefficients: List<Integer>, modulus: Integer }

fn Congruence.unknown(size: Size) -> Congruence {
  Congruence { coefficients: List.filled(size, integer(0)), modulus: integer(1) }
}

// Takes in the residues for one more prime, by the Chinese remainder theorem.
fn Congruence.refine(self, residues: [Int], prime: Prime) -> Congruence {
  reciprocal = modular.inverse(modular.residue(@modulus, prime), prime)
  modulus = @modulus.mul_int(prime)
  coefficients = List.filled_by(residues.size, power => {
    error = residues[power] - modular.residue(@coefficients[power], prime)
    correction = @modulus.mul_int(error * reciprocal % prime)
    modular.balanced(@coefficients[power].add(correction), modulus)
  })

  Congruence { coefficients, modulus }
}
