// An integer plus integer multiples of letters, such as a loop's limit or an exponent.
import big { Integer }
import ./integers { integer }
import ./letters { Letter }
import ./multivariate { Monomial, Multivariate }
import ./rational { Rational }

// A letter's slope is at its place in ASCII.
const places = 128

pub type Affine { pub readonly slopes: List<Integer>, pub readonly offset: Integer }
  where slopes.size == places

pub fn Affine.constant(offset: Integer) -> Affine {
  Affine { slopes: List.filled(places, integer(0)), offset }
}

pub fn Affine.of(letter: Letter) -> Affine {
  var only = Affine.constant(integer(0))
  only.slopes[Int(letter)] = integer(1)
  only
}

// Returns none unless the value has this shape.
pub fn Affine.from(value: Multivariate) -> Affine? {
  var found = Affine.constant(integer(0))
  for monomial, coefficient in value.terms {
    if not monomial.bases.is_empty() { return none }
    match monomial.degrees {
      [] => found.offset = try coefficient.to_integer()
      [(letter, 1)] => found.slopes[Int(letter)] = try coefficient.to_integer()
      else => return none
    }
  }

  found
}

pub fn Affine.slope(self, letter: Letter) -> Integer { @slopes[Int(letter)] }

// The letters whose slope isn't 0, in order.
pub fn Affine.letters(self) -> List<Letter> {
  var found = List<Letter>()
  for place, slope in @slopes {
    if not slope.is_zero() { found.push(Letter(Char(u8(place)))) }
  }

  found
}

pub fn Affine.add_multiple(self, factor: Integer, other: Affine) -> Affine {
  Affine {
    slopes: List.filled_by(places, at => @slopes[at].add(factor.mul(other.slopes[at]))),
    offset: @offset.add(factor.mul(other.offset)),
  }
}

pub fn Affine.scale(self, factor: Integer) -> Affine {
  Affine.constant(integer(0)).add_multiple(factor, self)
}

pub fn Affine.sub(self, other: Affine) -> Affine { @add_multiple(integer(-1), other) }
pub fn Affine.add_int(self, n: Int) -> Affine { Affine { ..self, offset: @offset.add_int(n) } }

// Divides out the slopes' common factor, and keeps the integer points where it's negative.
pub fn Affine.tightened(self) -> Affine {
  var common = integer(0)
  for slope in @slopes { common = integers.gcd(common, slope) }
  if common.is_zero() { return self }
  Affine {
    slopes: @slopes.map(slope => integers.cancel(slope, common)),
    offset: integers.floor_quotient(@offset, common),
  }
}

pub fn Affine.to_multivariate(self) -> Multivariate {
  var value = Multivariate.constant(Rational.whole(@offset))
  for letter in @letters() {
    value.include(Rational.whole(@slope(letter)), Monomial.of(letter, 1))
  }

  value
}

// Returns `base` to this power.
pub fn Affine.raise(self, base: Rational) -> Multivariate {
  require not base.is_zero()

  var value = Multivariate.constant(base.pow(@offset))
  for letter in @letters() {
    growth = Monomial.of(letter, 0, base.pow(@slope(letter)))
    value = value.mul(Multivariate.term(Rational.of(1), growth))
  }

  value
}
