type Small = Int where -4 <= it <= 4

fn ratio(numerator: [Int], denominator: [Int] = [1]) -> Fraction {
  Fraction(Polynomial.of(numerator), Polynomial.of(denominator))
}

// The ratio H(k + 1)/H(k), for each H that's named.
table Step             | numerator: List<Int> | denominator: List<Int> {
  constant             | [1]                  | [1]
  alternating          | [-1]                 | [1]
  two_thirds           | [2]                  | [3]
  factorial            | [1, 1]               | [1]
  reciprocal_factorial | [1]                  | [1, 1]
  central_binomial     | [2, 4]               | [1, 1]
  scaled_binomial      | [1, 2]               | [2, 2]
  quadratic            | [1, 3, 2]            | [12, 11, 2]
}

// Returns the coefficient of T(k + 1) - T(k), where T(k) = f(k) * H(k).
fn difference(f: Fraction, step: Fraction) -> Fraction {
  f.compose(Polynomial.of([1, 1])).mul(step).add(f.neg())
}

// These are k*k!, k*2^k, k!, 1/k and 2^k/k.
expect antidifference(ratio([0, 1]), ratio([1, 1])) == :found(ratio([1]))
expect antidifference(ratio([0, 1]), ratio([2])) == :found(ratio([-2, 1]))
expect antidifference(ratio([1]), ratio([1, 1])) is :impossible(_, _)
expect antidifference(ratio([1], [0, 1]), ratio([1])) is :impossible(_, _)
expect antidifference(ratio([1], [0, 1]), ratio([2])) is :impossible(_, _)

test "terms that telescope are never ruled out" (kind: Step, top: [Small; 3], bottom: [Small; 3]) {
  step = ratio(kind.numerator, kind.denominator)
  planted =
    ratio([top[0], top[1], top[2]], [bottom[0], bottom[1], 1]).mul(ratio([1], [bottom[2], 1]))
  term = difference(planted, step)
  if term.is_zero() { return }
  expect antidifference(term, step) is :found(f) and difference(f, step) == term
}

test "the form is the ratio, with no overlap left" (kind: Step, top: Small, bottom: [Small; 2]) {
  step = ratio(kind.numerator, kind.denominator)
  term = ratio([top, 1], [bottom[0], 1]).mul(ratio([1], [bottom[1], 1]))
  form = gosper_form(term, step)
  expect Fraction(form.a, form.b).mul(Fraction.whole(form.c).neighbor_ratio())
    == term.neighbor_ratio().mul(step)
  for shift in 0..20 {
    expect common_factor.gcd(form.a, form.b.shift(shift)).is_constant()
  }
}
