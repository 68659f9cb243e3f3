import ./affine { Affine }

fn number(n: Int) -> Multivariate { Multivariate.constant(Rational.of(n)) }

test "equal values are equal, however they were built" {
  (i, j) = (Multivariate.of('i'), Multivariate.of('j'))
  expect i.add(j).mul(i.sub(j)) == i.pow(2).sub(j.pow(2))
  expect i.add(j).pow(2).sub(i.mul(j).scale(Rational.of(2))) == j.mul(j).add(i.mul(i))
  expect i.add(number(3)).sub(i).to_constant() == Rational.of(3)
  expect i.add(j).sub(i).letters() == ['j'] and i.to_constant() is none
  expect number(0).pow(0) == number(1) and number(0).pow(5).is_zero()
}

test "powers of numbers combine" {
  exponent = Affine.of('n').add_multiple(integer(-2), Affine.of('j')).add_int(1)
  power = exponent.raise(Rational.of(2))
  expect power.letters() == ['j', 'n']
  expect power.mul(power) == exponent.raise(Rational.of(4))
  expect power.reciprocal() == exponent.raise(Rational.of(1, 2))
  expect power.mul(exponent.raise(Rational.of(1, 2))) == number(1)
  expect exponent.raise(Rational.of(-1)).letters() == ['n']
}

test "what could be 0 has no reciprocal" {
  power = Affine.of('j').raise(Rational.of(2))
  expect [number(0), Multivariate.of('j'), power.sub(number(1))].all(
    value => value.reciprocal() is none
  )
}

test "only whole multiples of letters are affine" {
  (j, limit) = (Multivariate.of('j'), Affine.of('n').sub(Affine.of('j')).add_int(-7))
  expect Affine.from(limit.to_multivariate()) == limit
  others = [
    j.pow(2),
    j.mul(Multivariate.of('n')),
    j.scale(Rational.of(1, 2)),
    limit.raise(Rational.of(2)),
  ]
  expect others.all(value => Affine.from(value) is none)
}

test "a degree that's too large is refused" {
  highest = Multivariate.of('j').pow(1_000_000_000)
  expect highest.mul(Multivariate.of('j')) fails integers.TooLarge {}
}
