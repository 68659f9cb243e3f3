// Finds how far one polynomial has to be shifted to share a factor with another.
import big { Integer }
import ./integers { integer }
import ./polynomial { Polynomial }
import ./roots

// Returns, in ascending order, each integer h >= 0 for which a(x) and b(x + h) have a common root.
// Such an h is a root of b minus a root of a.
pub fn overlapping(a: Polynomial, b: Polynomial) -> List<Integer> {
  require not a.is_zero(), not b.is_zero()

  if a.is_constant() or b.is_constant() { return [] }
  (a_roots, b_roots) = (roots.rational_roots(a), roots.rational_roots(b))

  // A rational root can only be a whole distance from another. Most terms have no other kind, and
  // the rest cost much more, so the two kinds are handled separately.
  var distances = Set.of(
    irrational_distances(
      without_factors(a, a_roots.map(roots.linear_factor)),
      without_factors(b, b_roots.map(roots.linear_factor)),
    )
  )

  for a_root in a_roots {
    distances.extend(b_roots.filter_map(b_root => b_root.sub(a_root).to_integer()))
  }

  var shifts = distances.keys().filter(distance => not distance.negative)
  shifts.sort_with(integers.is_less)
  shifts
}

fn without_factors(polynomial: Polynomial, factors: [Polynomial]) -> Polynomial {
  var rest = roots.without_repeats(polynomial)
  for factor in factors { rest = rest.cancel(factor) }
  rest
}

// Builds the polynomial whose roots are the differences, from the sums of their powers, and returns
// its integer roots. All roots are first multiplied by `scale`, which makes those sums integers.
fn irrational_distances(a: Polynomial, b: Polynomial) -> List<Integer> {
  scale = a.leading().mul(b.leading())
  count = a.degree() * b.degree()
  a_sums = power_sums(scale_roots(a, scale.neg()), count)
  b_sums = power_sums(scale_roots(b, scale), count)
  sums = List.filled_by(count + 1, power => binomial_convolution(a_sums, b_sums, power))
  roots.integer_roots(from_power_sums(sums))
    .filter_map(root => integers.exact_quotient(root, scale))
}

// Returns the monic polynomial whose roots are `scale` times as large. `scale` is a multiple of the
// leading coefficient.
fn scale_roots(polynomial: Polynomial, scale: Integer) -> Polynomial {
  Polynomial(List.filled_by(polynomial.coefficients.size, power => {
    scaled = polynomial.coefficients[power].mul(scale.pow(polynomial.degree() - power))
    integers.cancel(scaled, polynomial.leading())
  }))
}

// Returns the sums of the roots' 0th to `highest` powers, by Newton's identities.
fn power_sums(monic: Polynomial, highest: Size) -> List<Integer> {
  degree = monic.degree()
  var sums: List<Integer> = [integer(degree)]
  for power in 1..=highest {
    var total = monic.coefficient(degree - power).mul_int(power)
    for drop in 1..min(power, degree + 1) {
      total = total.add(monic.coefficient(degree - drop).mul(sums[power - drop]))
    }

    sums.push(total.neg())
  }

  sums
}

// The inverse of `power_sums`, for as many roots as there are sums after the first.
fn from_power_sums(sums: [Integer]) -> Polynomial {
  var descending: List<Integer> = [integer(1)]
  for power in 1..sums.size {
    var total = integer(0)
    for drop, coefficient in descending { total = total.add(coefficient.mul(sums[power - drop])) }
    descending.push(integers.cancel(total, integer(-power)))
  }

  Polynomial(descending.reversed())
}

// Given the power sums of the xs and the ys, adds up (x + y)^power over all pairs.
fn binomial_convolution(x_sums: [Integer], y_sums: [Integer], power: Size) -> Integer {
  var total = integer(0), binomial = integer(1)
  for x_power in 0..=power {
    total = total.add(binomial.mul(x_sums[x_power]).mul(y_sums[power - x_power]))
    binomial = integers.cancel(binomial.mul_int(power - x_power), integer(x_power + 1))
  }

  total
}
