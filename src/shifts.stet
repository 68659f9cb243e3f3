// Finds how far one polynomial has to be shifted to share a factor with another.
import big { Integer }
import ./common_factor
import ./integers { integer }
import ./modular
import ./polynomial { Polynomial }
import ./roots

// Returns, in ascending order, each integer h >= 0 for which a(x) and b(x + h) have a common root.
// Such an h is a root of b minus a root of a.
pub fn overlapping(a: Polynomial, b: Polynomial) -> List<Integer> {
  require not a.is_zero(), not b.is_zero()

  if a.is_constant() or b.is_constant() { return [] }
  (a_roots, b_roots) = (roots.rational_roots(a), roots.rational_roots(b))

  // A rational root can only be a whole distance from another. Most terms have no other kind, and
  // the rest cost much more, so the two kinds are handled separately.
  var distances = Set.of(
    irrational_distances(
      without_factors(a, a_roots.map(roots.linear_factor)),
      without_factors(b, b_roots.map(roots.linear_factor)),
    )
  )

  for a_root in a_roots {
    distances.extend(b_roots.filter_map(b_root => b_root.sub(a_root).to_integer()))
  }

  var shifts = distances.keys().filter(distance => not distance.negative)
  shifts.sort_with(integers.is_less)
  shifts
}

// Trying each shift up to twice this takes a few milliseconds.
const farthest_tried_root = 2048

// Says whether `overlapping` has nothing to return. To be a second opinion, it tries every shift
// that the roots' sizes allow, unless there are too many.
pub fn are_apart(whole_a: Polynomial, whole_b: Polynomial) -> Bool {
  require not whole_a.is_zero(), not whole_b.is_zero()

  if whole_a.is_constant() or whole_b.is_constant() { return true }
  (a, b) = (roots.without_repeats(whole_a), roots.without_repeats(whole_b))
  (some(a_radius), some(b_radius)) = (radius(a), radius(b)) else return overlapping(a, b).is_empty()

  // A common factor still shows modulo this prime, which rules out most shifts cheaply.
  var prime = modular.next_prime(1 << 20)
  while modular.residue(a.leading(), prime) == 0 { prime = modular.next_prime(prime) }
  a_residues = modular.residues(a, prime)
  var shifted = modular.residues(b, prime)
  for shift in 0..a_radius + b_radius {
    is_suspect = modular.gcd(copy a_residues, copy shifted, 1, prime).size > 1
    if is_suspect and not common_factor.gcd(a, b.shift(shift)).is_constant() { return false }
    modular.shift_by_one(edit shifted, prime)
  }

  true
}

// Returns a number that every root's size is below, because from there on the highest term
// outweighs all the others. Returns none if that's too far.
fn radius(polynomial: Polynomial) -> Int? {
  lower_terms = Polynomial(polynomial.coefficients[..polynomial.degree()].map(each => each.abs()))
  var size = 1
  while size <= farthest_tried_root {
    highest_term = polynomial.leading().abs().mul(integer(size).pow(polynomial.degree()))
    if integers.is_less(lower_terms.at(integer(size)), highest_term) { return size }
    size *= 2
  }

  none
}

fn without_factors(polynomial: Polynomial, factors: [Polynomial]) -> Polynomial {
  var rest = roots.without_repeats(polynomial)
  for factor in factors { rest = rest.cancel(factor) }
  rest
}

// Builds the polynomial whose roots are the differences, from the sums of their powers, and returns
// its integer roots. All roots are first multiplied by `scale`, which makes those sums integers.
fn irrational_distances(a: Polynomial, b: Polynomial) -> List<Integer> {
  scale = a.leading().mul(b.leading())
  count = a.degree() * b.degree()
  a_sums = power_sums(scale_roots(a, scale.neg()), count)
  b_sums = power_sums(scale_roots(b, scale), count)
  sums = List.filled_by(count + 1, power => binomial_convolution(a_sums, b_sums, power))
  roots.integer_roots(from_power_sums(sums))
    .filter_map(root => integers.exact_quotient(root, scale))
}

// Returns the monic polynomial whose roots are `scale` times as large. `scale` is a multiple of the
// leading coefficient.
fn scale_roots(polynomial: Polynomial, scale: Integer) -> Polynomial {
  Polynomial(List.filled_by(polynomial.coefficients.size, power => {
    scaled = polynomial.coefficients[power].mul(scale.pow(polynomial.degree() - power))
    integers.cancel(scaled, polynomial.leading())
  }))
}

// Returns the sums of the roots' 0th to `highest` powers, by Newton's identities.
fn power_sums(monic: Polynomial, highest: Size) -> List<Integer> {
  degree = monic.degree()
  var sums: List<Integer> = [integer(degree)]
  for power in 1..=highest {
    var total = monic.coefficient(degree - power).mul_int(power)
    for drop in 1..min(power, degree + 1) {
      total = total.add(monic.coefficient(degree - drop).mul(sums[power - drop]))
    }

    sums.push(total.neg())
  }

  sums
}

// The inverse of `power_sums`, for as many roots as there are sums after the first.
fn from_power_sums(sums: [Integer]) -> Polynomial {
  var descending: List<Integer> = [integer(1)]
  for power in 1..sums.size {
    var total = integer(0)
    for drop, coefficient in descending { total = total.add(coefficient.mul(sums[power - drop])) }
    descending.push(integers.cancel(total, integer(-power)))
  }

  Polynomial(descending.reversed())
}

// Given the power sums of the xs and the ys, adds up (x + y)^power over all pairs.
fn binomial_convolution(x_sums: [Integer], y_sums: [Integer], power: Size) -> Integer {
  var total = integer(0), binomial = integer(1)
  for x_power in 0..=power {
    total = total.add(binomial.mul(x_sums[x_power]).mul(y_sums[power - x_power]))
    binomial = integers.cancel(binomial.mul_int(power - x_power), integer(x_power + 1))
  }

  total
}
