fn whole(coefficients: [Int]) -> Fraction { Fraction.whole(Polynomial.of(coefficients)) }

fn factorial(slope: Count, offset: Int, power: Count = 1) -> Term {
  Term {
    ..Term.of(Fraction.one()),
    factorials: [Factorial { slope, offset: integer(offset), power }],
  }
}

fn power_of(base: Int) -> Term { Term { ..Term.of(Fraction.one()), base: Rational.of(base) } }

test "similar terms are added, and others are kept apart" {
  difference = Combination([factorial(1, 1)]).sub(Combination([factorial(1, 0)]))
  expect difference.terms == [Term { ..factorial(1, 0), coefficient: whole([0, 1]) }]
  expect difference.sub(difference).is_zero()
  expect Combination([factorial(2, 0), factorial(1, 0, 2), power_of(2), power_of(-2)]).terms.size
    == 4
}

test "factorials of one slope cancel" {
  expect factorial(2, 2).mul(factorial(2, 0, -1)) == Term.of(whole([2, 6, 4]))
  expect factorial(1, 0).mul(factorial(1, 1, -1)) == Term.of(whole([1, 1]).reciprocal())
}

test "the ratio of neighboring terms takes in powers and factorials" {
  central_binomial = factorial(2, 0).mul(factorial(1, 0, -2))
  expect central_binomial.neighbor_ratio() == whole([2, 4]).mul(whole([1, 1]).reciprocal())
  expect Term { ..power_of(3), coefficient: whole([0, 1]) }.neighbor_ratio()
    == whole([3, 3]).mul(whole([0, 1]).reciprocal())
}

test "a value or a linear function is put in for the index" {
  term = factorial(2, 1).mul(power_of(2))
  expect term.at(0, integer(2)) == Term.of(whole([480]))
  expect term.at(3, integer(1))
    == Term { ..factorial(6, 3), base: Rational.of(8), coefficient: whole([2]) }
}

test "a power of a sum is multiplied out" {
  square = Combination([power_of(2), power_of(-2)]).pow(2)
  expect square.terms == [4, -4].map(base => Term { ..power_of(base), coefficient: whole([2]) })
}
