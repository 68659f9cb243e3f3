fn ratio(numerator: [Int], denominator: [Int]) -> Fraction {
  Fraction(Polynomial.of(numerator), Polynomial.of(denominator))
}

expect ratio([-2, 0, 2], [-4, -4]).numerator == Polynomial.of([1, -1])
expect ratio([-2, 0, 2], [-4, -4]).denominator == Polynomial.of([2])
expect ratio([], [3, -1]) == ratio([], [1])
expect ratio([1], [0, 1]).add(ratio([1], [1, 1]).neg()) == ratio([1], [0, 1, 1])
expect ratio([0, -2], [1, 1]).pow(-3) == ratio([-1, -3, -3, -1], [0, 0, 0, 8])
expect ratio([1], [0, 1]).neighbor_ratio() == ratio([0, 1], [1, 1])
expect ratio([1], [0, 1]).compose(Polynomial.of([4])).to_constant() == Rational.of(1, 4)
expect ratio([1], [0, 1]).to_constant() is none

test "equal fractions are written alike" (a: [i8; 3], b: [i8; 2], c: [i8; 3]) {
  left = ratio(a.map(each => Int(each)), b.map(each => Int(each)) + [2])
  right = ratio(c.map(each => Int(each)) + [3], a.map(each => Int(each)) + [-1])
  expect left.add(right).add(right.neg()) == left
  expect left.mul(right).mul(right.reciprocal()) == left
}
