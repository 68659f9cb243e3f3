type Denominator = Int where 1 <= it <= 12

expect rational_roots(Polynomial.of([7])) == []
expect rational_roots(Polynomial.of([0, 0, 3])) == [Rational.of(0)]
expect integer_roots(Polynomial.of([3, -7, 2])) == [integer(3)]

test "every planted root is found, and nothing else" (planted: List<(i32, Denominator)>) {
  // This has a root modulo every prime, but no rational one.
  var product =
    Polynomial.of([-2, 0, 1]).mul(Polynomial.of([-3, 0, 1])).mul(Polynomial.of([-6, 0, 1]))
  var expected = List<Rational>()
  for (numerator, denominator) in planted.first_items(8) {
    product = product.mul(Polynomial.of([-Int(numerator), denominator]))
    expected.push_unique(Rational.of(numerator, denominator))
  }

  expected.sort_with((a, b) => a.is_less(b))
  expect rational_roots(product) == expected
}

test "a root is found whatever its size" {
  for bits in 0..140 {
    for root in [integer(1).shl(bits), integer(1).sub(integer(2).shl(bits))] {
      factor = Polynomial.linear(integer(1), root.neg())
      expect integer_roots(factor) == [root]
      expect integer_roots(factor.mul(Polynomial.of([1, 0, 3]))) == [root]
    }
  }
}
