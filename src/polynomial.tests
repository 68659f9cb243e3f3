fn from_bytes(coefficients: [i8]) -> Polynomial {
  Polynomial.of(coefficients.map(each => Int(each)))
}

expect Polynomial.of([1, 2, 0, 0]).degree() == 1
expect Polynomial.of([0]).degree() == -1
expect Polynomial.of([1, 2, 3]).at(integer(10)) == integer(321)
expect Polynomial.of([1, 1]).pow(3) == Polynomial.of([1, 3, 3, 1])
expect Polynomial.monomial(2).shift(-1) == Polynomial.of([1, -2, 1])
expect Polynomial.of([5, 1, 0, 2]).derivative() == Polynomial.of([1, 0, 6])
expect Polynomial.of([6, 0, -4]).content() == integer(-2)
expect Polynomial.of([6, 0, -4]).primitive() == Polynomial.of([-3, 0, 2])

test "arithmetic agrees with the values" (left: List<i8>, right: List<i8>, point: i8) {
  (p, q, x) = (from_bytes(left), from_bytes(right), integer(point))
  expect p.add(q).at(x) == p.at(x).add(q.at(x))
  expect p.sub(q).at(x) == p.at(x).sub(q.at(x))
  expect p.mul(q).at(x) == p.at(x).mul(q.at(x))
  expect p.shift(3).at(x) == p.at(x.add_int(3))
}

test "division undoes multiplication, and refuses a remainder" (left: List<i8>, right: List<i8>) {
  (p, q) = (from_bytes(left), from_bytes(right))
  if q.is_zero() {
    expect p.exact_quotient(q) is none
    return
  }

  expect p.mul(q).exact_quotient(q) == p
  if not q.is_constant() {
    expect p.mul(q).add(Polynomial.one()).exact_quotient(q) is none
  }
}
