// Hypergeometric terms in the index k, and sums of them, in a form where 0 is easy to recognize.
//
// Every value here is meant for the integers k from some start on, where its denominator isn't 0
// and its factorials' arguments aren't negative. Adding and multiplying keep that so.
import big { Integer }
import ./fraction { Fraction }
import ./integers { Count, integer }
import ./polynomial { Polynomial }
import ./rational { Rational }

// `index` takes every integer from `start` on. `fixed` may be any integer.
pub data Scope { index: Text, start: Integer, fixed: Text? = none }

// ((slope*k + offset)!)^power
pub data Factorial { slope: Count, offset: Integer, power: Count } where slope != 0 and power != 0

pub fn Factorial.argument(self) -> Polynomial { Polynomial.linear(integer(@slope), @offset) }

// Returns what to multiply by to make up for changing the offset.
pub fn Factorial.ratio_to(self, offset: Integer) -> Fraction {
  distance = integers.to_count(@offset.sub(offset))
  lower = if distance < 0 { @offset } else { offset }
  var product = Polynomial.one()
  for step in 1..=distance.abs() {
    product = product.mul(Polynomial.linear(integer(@slope), lower.add_int(step)))
  }

  Fraction.whole(product).pow(@power * distance.sign())
}

// n^degree * base^n, where n is the variable in the sum's upper limit. It doesn't change with k.
pub data Weight { degree: Count, base: Rational } where degree >= 0

pub fn Weight.one() -> Weight { Weight { degree: 0, base: Rational.of(1) } }

// coefficient(k) * base^k * factorials * weight. The factorials are in ascending order of slope,
// with at most one for each.
pub data Term { coefficient: Fraction, base: Rational, factorials: List<Factorial>, weight: Weight }
  where not base.is_zero()

// A factorial that falls is undefined from some k on, so it can't be summed to any length.
pub spec fn Term.has_positive_slopes(self) -> Bool {
  every each in @factorials { each.slope > 0 }
}

pub fn Term.of(coefficient: Fraction) -> Term {
  Term { coefficient, base: Rational.of(1), factorials: [], weight: Weight.one() }
}

// The term without its coefficient.
pub fn Term.kernel(self) -> Term { Term { ..self, coefficient: Fraction.one() } }

// Says whether the ratio of two terms is a ratio of polynomials in k. Factorials of different
// slopes can't cancel, because the steepest has a pole that no other has.
pub fn Term.is_similar(self, other: Term) -> Bool {
  @base == other.base and @weight == other.weight and @growth() == other.growth()
}

fn Term.growth(self) -> List<(Count, Count)> { @factorials.map(each => (each.slope, each.power)) }

// Returns H(k + 1)/H(k), where H is the kernel. This is all that Gosper's algorithm sees of it.
pub fn Term.step(self) -> Fraction {
  proved require @has_positive_slopes()

  var ratio = Fraction.constant(@base)
  for each in @factorials {
    ratio = ratio.mul(each.ratio_to(each.offset.add_int(each.slope)).reciprocal())
  }

  ratio
}

pub fn Term.neighbor_ratio(self) -> Fraction {
  proved require @has_positive_slopes()

  @coefficient.neighbor_ratio().mul(@step())
}

// Rewrites the same value with another offset in one of its factorials.
pub fn Term.with_offset(take self, at: Size, offset: Integer) -> Term {
  @coefficient = @coefficient.mul(@factorials[at].ratio_to(offset))
  @factorials[at].offset = offset
  self
}

// Lowers each factorial that `other` has with a smaller offset. That never divides by 0, since the
// factors that come out are all above the smaller argument, which isn't negative.
pub fn Term.aligned_with(self, other: Term) -> Term {
  claim if succeeds and @has_positive_slopes() { result.has_positive_slopes() }

  var aligned = self
  for at, ours in @factorials {
    theirs = other.factorials.first_where(each => each.slope == ours.slope) else continue
    if integers.is_less(theirs.offset, ours.offset) {
      aligned = aligned.with_offset(at, theirs.offset)
    }
  }

  aligned
}

fn count(n: Int) -> Count { integers.to_count(integer(n)) }

fn Term.mul(self, other: Term) -> Term {
  claim if succeeds and @has_positive_slopes() and other.has_positive_slopes() {
    result.has_positive_slopes()
  }

  (left, right) = (@aligned_with(other), other.aligned_with(self))
  var factorials = List<Factorial>()
  by_slope = (left.factorials + right.factorials).sorted_by(each => each.slope)
  for alike in by_slope.chunks_by(each => each.slope) {
    power = count(alike.sum(each => Int(each.power)))
    if power != 0 { factorials.push(Factorial { ..alike[0], power }) }
  }

  Term {
    coefficient: left.coefficient.mul(right.coefficient),
    base: @base.mul(other.base),
    factorials,
    weight: Weight {
      degree: count(@weight.degree + other.weight.degree),
      base: @weight.base.mul(other.weight.base),
    },
  }
}

pub fn Term.pow(self, exponent: Count) -> Term {
  require exponent > 0 or exponent < 0 and @weight.degree == 0

  Term {
    coefficient: @coefficient.pow(exponent),
    base: @base.pow(integer(exponent)),
    factorials: @factorials.map(each => Factorial { ..each, power: count(each.power * exponent) }),
    weight: Weight {
      degree: count(@weight.degree * exponent),
      base: @weight.base.pow(integer(exponent)),
    },
  }
}

// Puts `slope*k + offset` in place of k. With the slope 0, that's the value at one point.
pub fn Term.at(self, slope: Count, offset: Integer) -> Term {
  require slope >= 0

  var constant = @base.pow(offset), factorials = List<Factorial>()
  for each in @factorials {
    moved = each.argument().at(offset)
    if slope == 0 {
      constant = constant.mul(Rational.whole(integers.factorial(moved)).pow(integer(each.power)))
    } else {
      factorials.push(Factorial {
        slope: count(each.slope * slope),
        offset: moved,
        power: each.power,
      })
    }
  }

  coefficient = @coefficient.compose(Polynomial.linear(integer(slope), offset)).scale(constant)
  Term { coefficient, base: @base.pow(integer(slope)), factorials, weight: @weight }
}

// Treats n and k as the same variable.
pub fn Term.with_weight_merged(self) -> Term {
  coefficient = @coefficient.mul(Fraction.whole(Polynomial.monomial(@weight.degree)))
  Term { coefficient, base: @base.mul(@weight.base), factorials: @factorials, weight: Weight.one() }
}

// No term is 0, and no two are similar. Terms like that are linearly independent, so a Combination
// is 0 just when it has none.
pub type Combination { pub readonly terms: List<Term> }

pub spec fn Combination.has_positive_slopes(self) -> Bool {
  every term in @terms { term.has_positive_slopes() }
}

pub fn Combination.new(terms: [Term]) -> Combination {
  claim if succeeds and terms.all(term => term.has_positive_slopes()) {
    result.has_positive_slopes()
  }

  var total = Combination { terms: [] }
  for term in terms { total.include(term) }
  total
}

pub fn Combination.of(coefficient: Fraction) -> Combination { Combination([Term.of(coefficient)]) }

pub fn Combination.whole(take n: Integer) -> Combination {
  Combination.of(Fraction.constant(Rational.whole(n)))
}

pub fn Combination.sum(parts: [Combination]) -> Combination {
  Combination(parts.flat_map(part => part.terms))
}

pub fn Combination.product(factors: [Combination]) -> Combination {
  var total = Combination.of(Fraction.one())
  for factor in factors { total = total.mul(factor) }
  total
}

fn Combination.include(edit self, term: Term) {
  at = @terms.find_where(each => each.is_similar(term)) else {
    if not term.coefficient.is_zero() { @terms.push(term) }
    return
  }

  (ours, theirs) = (@terms[at].aligned_with(term), term.aligned_with(@terms[at]))
  coefficient = ours.coefficient.add(theirs.coefficient)
  if coefficient.is_zero() {
    _ = @terms.remove(at)
  } else {
    @terms[at] = Term { ..ours, coefficient }
  }
}

pub fn Combination.is_zero(self) -> Bool { @terms.is_empty() }

pub fn Combination.to_constant(self) -> Rational? {
  [term] = @terms else return if @is_zero() { Rational.of(0) } else { none }
  if term.kernel() == Term.of(Fraction.one()) { term.coefficient.to_constant() } else { none }
}

pub fn Combination.add(self, other: Combination) -> Combination {
  Combination(@terms + other.terms)
}

pub fn Combination.neg(self) -> Combination {
  Combination(@terms.map(term => Term { ..term, coefficient: term.coefficient.neg() }))
}

pub fn Combination.sub(self, other: Combination) -> Combination { @add(other.neg()) }

pub fn Combination.mul(self, other: Combination) -> Combination {
  claim if succeeds and @has_positive_slopes() and other.has_positive_slopes() {
    result.has_positive_slopes()
  }

  spec are_positive = @has_positive_slopes() and other.has_positive_slopes()
  var products = List<Term>()
  for ours in @terms {
    invariant if are_positive { products.all(term => term.has_positive_slopes()) }

    for theirs in other.terms { products.push(ours.mul(theirs)) }
  }

  Combination(products)
}

pub fn Combination.pow(self, exponent: Count) -> Combination {
  require exponent >= 0
  claim if succeeds and @has_positive_slopes() { result.has_positive_slopes() }

  if @terms is [only] and exponent > 0 { return Combination([only.pow(exponent)]) }
  var product = Combination.of(Fraction.one())
  for _ in 0..exponent { product = product.mul(self) }
  product
}

pub fn Combination.at(self, slope: Count, offset: Integer) -> Combination {
  Combination(@terms.map(term => term.at(slope, offset)))
}
