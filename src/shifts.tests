import ./common_factor

type Distance = Int where 0 <= it <= 6

table Shape | coefficients: List<Int> {
  whole     | [0, 1]
  half      | [1, 2]
  square    | [1, 0, 1]
  steep     | [-2, 1, 3]
  surd      | [-5, 2, 2]
  cubic     | [1, 1, 0, 2]
}

fn product(factors: [(Shape, Distance)]) -> Polynomial {
  var total = Polynomial.of([-3])
  for (shape, distance) in factors.first_items(3) {
    total = total.mul(Polynomial.of(shape.coefficients).shift(distance))
  }

  total
}

test "agrees with trying each shift" (
  left: List<(Shape, Distance)>,
  right: List<(Shape, Distance)>,
) {
  (a, b) = (product(left), product(right))
  var expected = List<Integer>()
  for distance in 0..10 {
    if not common_factor.gcd(a, b.shift(distance)).is_constant() {
      expected.push(integer(distance))
    }
  }

  expect overlapping(a, b) == expected
}

test "a distant shift is found" {
  shape = Polynomial.of(each(Shape.all).coefficients)
  expect overlapping(shape.shift(1_000_000_000_000), shape) == [integer(1_000_000_000_000)]
  expect overlapping(shape, shape.shift(1_000_000_000_000)) == []
}
