// An integer plus integer multiples of letters, such as a loop's limit or an exponent.
import big { Integer }
import ./integers { integer }
import ./letters { Letter }
import ./meaning { coefficient_at }
import ./multiples { is_multiple }
import ./multivariate { Monomial, Multivariate }
import ./rational { Rational }

// A letter's slope is at its place in ASCII.
const places = 128

pub type Affine { pub readonly slopes: List<Integer>, pub readonly offset: Integer }
  where slopes.size == places

// A point has an integer, of any size, at each letter's place.
pub type Point = [Integer; places]

pub spec fn Affine.value(self, point: Point) -> Int {
  @offset.value() + weighted_sum(@slopes, point, places)
}

spec fn weighted_sum(slopes: [Integer], point: [Integer], count: Int) -> Int {
  if count <= 0 { return 0 }
  weighted_sum(slopes, point, count - 1)
    + coefficient_at(slopes, count - 1) * coefficient_at(point, count - 1)
}

// Adding and scaling the slopes does the same to the values.
proof fn sums_combine(
  total: [Integer],
  a: [Integer],
  factor: Int,
  b: [Integer],
  point: [Integer],
  count: Int,
) {
  require every at in 0..count {
    coefficient_at(total, at) == coefficient_at(a, at) + factor * coefficient_at(b, at)
  }

  claim weighted_sum(total, point, count)
    == weighted_sum(a, point, count) + factor * weighted_sum(b, point, count)

  if count > 0 { sums_combine(total, a, factor, b, point, count - 1) }
}

// If no other slope is used, the value depends on just one place.
proof fn one_slope(slopes: [Integer], place: Int, point: [Integer], count: Int) {
  require every at in 0..count { at == place or coefficient_at(slopes, at) == 0 }
  claim weighted_sum(slopes, point, count)
    == if 0 <= place < count {
      coefficient_at(slopes, place) * coefficient_at(point, place)
    } else {
      0
    }

  if count > 0 { one_slope(slopes, place, point, count - 1) }
}

proof fn sum_is_multiple(slopes: [Integer], unit: Int, point: [Integer], count: Int) {
  require unit != 0, every at in 0..count { is_multiple(coefficient_at(slopes, at), unit) }
  claim is_multiple(weighted_sum(slopes, point, count), unit)

  if count > 0 { sum_is_multiple(slopes, unit, point, count - 1) }
}

pub fn Affine.constant(offset: Integer) -> Affine {
  claim every point: Point { result.value(point) == offset.value() }

  Affine { slopes: List.filled(places, integer(0)), offset }
}

pub fn Affine.of(letter: Letter) -> Affine {
  claim every point: Point { result.value(point) == point[Int(letter)].value() } by {
    one_slope(result.slopes, Int(letter), point, places)
  }

  var only = Affine.constant(integer(0))
  only.slopes[Int(letter)] = integer(1)
  only
}

// Returns none unless the value has this shape.
pub fn Affine.from(value: Multivariate) -> Affine? {
  var found = Affine.constant(integer(0))
  for monomial, coefficient in value.terms {
    if not monomial.bases.is_empty() { return none }
    match monomial.degrees {
      [] => found.offset = try coefficient.to_integer()
      [(letter, 1)] => found.slopes[Int(letter)] = try coefficient.to_integer()
      else => return none
    }
  }

  found
}

pub fn Affine.slope(self, letter: Letter) -> Integer { @slopes[Int(letter)] }

// The letters whose slope isn't 0, in order.
pub fn Affine.letters(self) -> List<Letter> {
  var found = List<Letter>()
  for place, slope in @slopes {
    if not slope.is_zero() { found.push(Letter(Char(u8(place)))) }
  }

  found
}

pub fn Affine.add_multiple(self, factor: Integer, other: Affine) -> Affine {
  claim every point: Point {
    result.value(point) == @value(point) + factor.value() * other.value(point)
  } by {
    sums_combine(result.slopes, @slopes, factor.value(), other.slopes, point, places)
  }

  Affine {
    slopes: List.filled_by(places, at => @slopes[at].add(factor.mul(other.slopes[at]))),
    offset: @offset.add(factor.mul(other.offset)),
  }
}

pub fn Affine.scale(self, factor: Integer) -> Affine {
  Affine.constant(integer(0)).add_multiple(factor, self)
}

pub fn Affine.sub(self, other: Affine) -> Affine { @add_multiple(integer(-1), other) }
pub fn Affine.add_int(self, n: Int) -> Affine { Affine { ..self, offset: @offset.add_int(n) } }

// Returns none unless it's the same at every point. It has the divisor's sign.
pub fn Affine.remainder(self, divisor: Integer) -> Integer? {
  claim if result is some(left) {
    0 <= left.value() < divisor.value() or divisor.value() < left.value() <= 0
  }

  claim every point: Point {
    if result is some(left) { is_multiple(@value(point) - left.value(), divisor.value()) }
  }

  if not @slopes.all(slope => integers.divides(divisor, slope)) { return none }
  division = try @offset.div_rem_floor(divisor)
  spec unit = divisor.value()
  prove every point: Point {
    is_multiple(@value(point) - division.remainder.value(), unit)
  } by {
    sum_is_multiple(@slopes, unit, point, places)
  }

  division.remainder
}

// Divides out the slopes' common factor, and keeps the integer points where it's negative.
pub fn Affine.tightened(self) -> Affine {
  claim every point: Point { (result.value(point) < 0) == (@value(point) < 0) }

  var common = integer(0)
  for slope in @slopes {
    invariant not common.negative

    common = integers.gcd(common, slope)
  }

  if common.is_zero() { return self }
  slopes = @slopes.map(slope => integers.cancel(slope, common))
  prove every point: Point {
    weighted_sum(@slopes, point, places) == common.value() * weighted_sum(slopes, point, places)
  } by {
    sums_combine(@slopes, [], common.value(), slopes, point, places)
    one_slope([], -1, point, places)
  }

  Affine { slopes, offset: integers.floor_quotient(@offset, common) }
}

pub fn Affine.to_multivariate(self) -> Multivariate {
  var value = Multivariate.constant(Rational.whole(@offset))
  for letter in @letters() {
    value.include(Rational.whole(@slope(letter)), Monomial.of(letter, 1))
  }

  value
}

// Returns `base` to this power.
pub fn Affine.raise(self, base: Rational) -> Multivariate {
  require not base.is_zero()

  var value = Multivariate.constant(base.pow(@offset))
  for letter in @letters() {
    growth = Monomial.of(letter, 0, base.pow(@slope(letter)))
    value = value.mul(Multivariate.term(Rational.of(1), growth))
  }

  value
}
