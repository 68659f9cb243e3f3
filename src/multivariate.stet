// Sums of terms such as 3*i^2*n*(1/2)^j, in any number of letters. Each has a value wherever its
// letters are integers, so nothing here can be undefined.
import ./integers { Count, integer }
import ./letters { Letter }
import ./rational { Rational }

// A product of letters to positive degrees, and of numbers other than 0 and 1 raised to letters.
// Each list is in order of letter, and has a letter at most once.
pub type Monomial {
  pub readonly degrees: List<(Letter, Count)> = [],
  pub readonly bases: List<(Letter, Rational)> = [],
}

pub fn Monomial.one() -> Monomial { Monomial {} }

// letter^degree * base^letter
pub fn Monomial.of(letter: Letter, degree: Count, base: Rational = Rational.of(1)) -> Monomial {
  require degree >= 0, not base.is_zero()

  Monomial {
    degrees: if degree == 0 { [] } else { [(letter, degree)] },
    bases: if base.is_one() { [] } else { [(letter, base)] },
  }
}

pub fn Monomial.degree(self, letter: Letter) -> Count {
  if @degrees.first_where(each => each.0 == letter) is some(found) { found.1 } else { 0 }
}

pub fn Monomial.base(self, letter: Letter) -> Rational {
  if @bases.first_where(each => each.0 == letter) is some(found) { found.1 } else { Rational.of(1) }
}

pub fn Monomial.with_degree(self, letter: Letter, degree: Count) -> Monomial {
  Monomial { ..self, degrees: @degrees.filter(each => each.0 != letter) }.mul(
    Monomial.of(letter, degree)
  )
}

pub fn Monomial.without(self, letter: Letter) -> Monomial {
  Monomial {
    degrees: @degrees.filter(each => each.0 != letter),
    bases: @bases.filter(each => each.0 != letter),
  }
}

// The divisor's degrees mustn't be higher.
pub fn Monomial.divided_by(self, divisor: Monomial) -> Monomial {
  lowered = @degrees.map(((letter, degree)) => (letter, Count(degree - divisor.degree(letter))))
  Monomial { degrees: lowered.filter(each => each.1 != 0), bases: @bases }.mul(Monomial {
    bases: divisor.bases.map(((letter, base)) => (letter, base.reciprocal())),
  })
}

pub fn Monomial.mul(self, other: Monomial) -> Monomial {
  var degrees = copy @degrees, bases = copy @bases
  for (letter, degree) in other.degrees {
    at = degrees.partition_point(each => each.0 < letter)
    if at < degrees.size and degrees[at].0 == letter {
      degrees[at].1 = Count.of(degrees[at].1 + degree) else fail integers.TooLarge {}
    } else {
      degrees.insert(at, (letter, degree))
    }
  }

  for (letter, base) in other.bases {
    product = @base(letter).mul(base)
    bases.retain(each => each.0 != letter)
    if not product.is_one() {
      bases.insert(bases.partition_point(each => each.0 < letter), (letter, product))
    }
  }

  Monomial { degrees, bases }
}

// No coefficient is 0. Different monomials are linearly independent, so `==` compares values.
pub type Multivariate { pub readonly terms: Map<Monomial, Rational> }

pub fn Multivariate.zero() -> Multivariate { Multivariate { terms: Map() } }

pub fn Multivariate.term(coefficient: Rational, monomial: Monomial) -> Multivariate {
  var value = Multivariate.zero()
  value.include(coefficient, monomial)
  value
}

pub fn Multivariate.constant(number: Rational) -> Multivariate {
  Multivariate.term(number, Monomial.one())
}

pub fn Multivariate.one() -> Multivariate { Multivariate.constant(Rational.of(1)) }

pub fn Multivariate.of(letter: Letter) -> Multivariate {
  Multivariate.term(Rational.of(1), Monomial.of(letter, 1))
}

pub fn Multivariate.is_zero(self) -> Bool { @terms.is_empty() }

pub fn Multivariate.to_constant(self) -> Rational? {
  if @is_zero() { return Rational.of(0) }
  if @terms.size == 1 { @terms.get(Monomial.one()) } else { none }
}

// The letters that the value changes with, in order.
pub fn Multivariate.letters(self) -> List<Letter> {
  var found = Set<Letter>()
  for monomial, _ in @terms {
    for (letter, _) in monomial.degrees { _ = found.add(letter) }
    for (letter, _) in monomial.bases { _ = found.add(letter) }
  }

  found.keys().sorted()
}

pub fn Multivariate.degree(self, letter: Letter) -> Count {
  var highest: Count = 0
  for monomial, _ in @terms { highest = max(highest, monomial.degree(letter)) }
  highest
}

// The terms that have the highest degree in the letter.
pub fn Multivariate.leading_part(self, letter: Letter) -> Multivariate {
  highest = @degree(letter)
  Multivariate { terms: @terms.filter((monomial, _) => monomial.degree(letter) == highest) }
}

// Adds one term.
pub fn Multivariate.include(edit self, coefficient: Rational, take monomial: Monomial) {
  if coefficient.is_zero() { return }
  edit total = @terms.get(monomial) else {
    @terms.put(monomial, coefficient)
    return
  }

  total = total.add(coefficient)
  if total.is_zero() { @terms.swap_remove(monomial) }
}

// Adds left*right.
pub fn Multivariate.include_product(edit self, left: Multivariate, right: Multivariate) {
  for ours, our_coefficient in left.terms {
    for theirs, their_coefficient in right.terms {
      @include(our_coefficient.mul(their_coefficient), ours.mul(theirs))
    }
  }
}

pub fn Multivariate.add(take self, other: Multivariate) -> Multivariate {
  for monomial, coefficient in other.terms { @include(coefficient, monomial) }
  self
}

pub fn Multivariate.neg(take self) -> Multivariate {
  for _, edit coefficient in @terms { coefficient = coefficient.neg() }
  self
}

pub fn Multivariate.sub(take self, other: Multivariate) -> Multivariate { @add(other.neg()) }

pub fn Multivariate.mul(self, other: Multivariate) -> Multivariate {
  var product = Multivariate.zero()
  product.include_product(self, other)
  product
}

pub fn Multivariate.scale(self, factor: Rational) -> Multivariate {
  @mul(Multivariate.constant(factor))
}

// Squaring only pays while the result stays one term.
pub fn Multivariate.pow(self, exponent: Count) -> Multivariate {
  require exponent >= 0

  if @terms.size <= 1 and exponent > 1 {
    return @mul(self).pow(exponent / 2).mul(@pow(exponent % 2))
  }

  var product = Multivariate.one()
  for _ in 0..exponent { product = product.mul(self) }
  product
}

// Returns none unless this is a number other than 0, perhaps times powers such as 2^j.
pub fn Multivariate.reciprocal(self) -> Multivariate? {
  if @terms.size != 1 or not @terms.key_at(0).degrees.is_empty() { return none }
  Multivariate.term(@terms.value_at(0).reciprocal(), Monomial.one().divided_by(@terms.key_at(0)))
}
