import ./common_factor

type Distance = Int where 0 <= it <= 6

table Shape | coefficients: List<Int> {
  whole     | [0, 1]
  half      | [1, 2]
  square    | [1, 0, 1]
  steep     | [-2, 1, 3]
  surd      | [-5, 2, 2]
  cubic     | [1, 1, 0, 2]
}

fn product(factors: [(Shape, Distance)]) -> Polynomial {
  var total = Polynomial.of([-3])
  for (shape, distance) in factors.first_items(3) {
    total = total.mul(Polynomial.of(shape.coefficients).shift(distance))
  }

  total
}

test "the shifts that are found agree with trying each one" (
  left: List<(Shape, Distance)>,
  right: List<(Shape, Distance)>,
) {
  (a, b) = (product(left), product(right))
  var expected = List<Integer>()
  for distance in 0..10 {
    if not common_factor.gcd(a, b.shift(distance)).is_constant() {
      expected.push(integer(distance))
    }
  }

  expect overlapping(a, b) == expected
  expect are_apart(a, b) == expected.is_empty()
}

test "a distant shift is found" {
  shape = Polynomial.of(each(Shape.all).coefficients)
  expect overlapping(shape.shift(1_000_000_000_000), shape) == [integer(1_000_000_000_000)]
  expect overlapping(shape, shape.shift(1_000_000_000_000)) == []
}

test "the second opinion sees a shift of any size, in one direction only" {
  shape = Polynomial.of(each(Shape.all).coefficients)
  distance = each(1, 100, 2047, 2048, 4093, 1_000_000_000_000)
  (low, high) = (shape.shift(distance / 2), shape.shift(distance / 2 - distance))
  expect not are_apart(low, high) and are_apart(high, low)
  expect overlapping(low, high) == [integer(distance)]
}

test "an unlucky prime doesn't change the second opinion" {
  prime = modular.next_prime(1 << 20)

  // Modulo the prime, the first pair looks alike, and the second looks constant.
  expect are_apart(Polynomial.of([1, 0, 1]), Polynomial.of([1 + prime, 0, 1]))
  expect not are_apart(Polynomial.of([1, prime]), Polynomial.of([1 - prime, prime]))
}
