// Writes out values that may have several letters.
part of notation

// A value in one letter is written as any other sum's formula is. With more, shared factors are
// taken out, and each hint is tried as one.
pub fn write_multivariate(value: Multivariate, hints: [Affine]) -> Expression {
  match value.letters() {
    [] => write_expanded(value)
    [only] => write(to_combination(value, only), Scope { index: "{only}", start: integer(0) })
    else => write_factored(value, hints)
  }
}

pub fn write_affine(value: Affine) -> Expression { write_expanded(value.to_multivariate()) }

fn to_combination(value: Multivariate, letter: Letter) -> Combination {
  measure = rational.common_measure(value.terms.values())
  Combination(
    factoring.polynomials_in(value.scale(measure.reciprocal()), letter)
      .map((monomial, polynomial) => Term {
        ..Term.of(Fraction.whole(polynomial).scale(measure)),
        base: monomial.base(letter),
      })
  )
}

fn write_factored(value: Multivariate, hints: [Affine]) -> Expression {
  found = factoring.factor(value, hints)
  var number = found.number, offsets = List<Int>()
  for (_, base) in found.monomial.bases {
    (simpler, offset) = absorb_into_power(number, base)
    number = simpler
    offsets.push(offset)
  }

  // All that can be left of the rest's number is a sign.
  sign = found.rest.to_constant()
  var product = Product.of(number.mul(sign else Rational.of(1)))
  product.include_letters(found.monomial)
  for (letter, polynomial) in found.in_one_letter {
    product.include_factors(Fraction.whole(polynomial), "{letter}")
  }

  for (factor, power) in found.from_hints { product.include(write_expanded(factor), power) }
  if sign is none { product.include(write_by_kind(found.rest, hints), 1) }
  for at, (letter, base) in found.monomial.bases {
    product.include_power(base, "{letter}", offsets[at])
  }

  product.finish()
}

// Terms with the same powers of numbers are written together, and those with none come last.
fn write_by_kind(value: Multivariate, hints: [Affine]) -> Expression {
  var kinds = Map<List<(Letter, Rational)>, Multivariate>()
  for monomial, coefficient in value.terms {
    kinds.get_or_insert(monomial.bases, Multivariate.zero()).include(coefficient, monomial)
  }

  if kinds.size == 1 { return write_expanded(value) }
  ordered = kinds.into_list().sorted_by(kind => -kind.0.size)
  write_sum(ordered.map(kind => write_factored(kind.1, hints)))
}

// Writes a polynomial multiplied out, with the highest degrees first.
fn write_expanded(polynomial: Multivariate) -> Expression {
  ordered = polynomial.terms.keys().sorted_by(
    monomial => (
      -monomial.degrees.sum(each => Int(each.1)),
      monomial.degrees.map(((letter, degree)) => (letter, -degree)),
    )
  )

  write_sum(ordered.map(monomial => {
    var product = Product.of(polynomial.terms[monomial])
    product.include_letters(monomial)
    product.finish()
  }))
}

fn Product.include_letters(edit self, monomial: Monomial) {
  for (letter, degree) in monomial.degrees { @include(:name("{letter}"), degree) }
}
