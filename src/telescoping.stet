// Adds up one loop. Polynomials times powers always telescope, so there's no search.
import ./affine { Affine }
import ./integers { integer }
import ./letters { Letter }
import ./multivariate { Monomial, Multivariate }
import ./nest { Loop }
import ./rational { Rational }

// Returns the S whose differences S(j) - S(j - 1) are the term, and that's 0 before the start.
pub fn partial_sum(term: Multivariate, around: Loop) -> Multivariate {
  previous = Affine.of(around.index).add_int(-1)
  var total = Multivariate.zero(), missing = term
  while not missing.is_zero() {
    guess = match_leading_part(missing, around.index)
    missing = missing.sub(guess).add(substitute(guess, around.index, previous))
    total = total.add(guess)
  }

  total.sub(substitute(total, around.index, around.first.add_int(-1)))
}

// The differences of j^(d + 1) begin with (d + 1)*j^d, and those of j^d*b^j with (1 - 1/b)*j^d*b^j.
fn match_leading_part(term: Multivariate, index: Letter) -> Multivariate {
  var guess = Multivariate.zero()
  for monomial, coefficient in term.leading_part(index).terms {
    base = monomial.base(index)
    if base.is_one() {
      share = Rational.of(1, monomial.degree(index) + 1)
      guess.include(coefficient.mul(share), monomial.mul(Monomial.of(index, 1)))
    } else {
      guess.include(coefficient.mul(Rational.of(1).sub(base.reciprocal()).reciprocal()), monomial)
    }
  }

  guess
}

// Puts `limit` in place of the index, by Horner's rule.
pub fn substitute(value: Multivariate, index: Letter, limit: Affine) -> Multivariate {
  var by_degree = List.filled(value.degree(index) + 1, Multivariate.zero())
  for monomial, coefficient in value.terms {
    (rest, base) = (Multivariate.term(coefficient, monomial.without(index)), monomial.base(index))
    by_degree[monomial.degree(index)].include_product(
      rest,
      if base.is_one() { Multivariate.one() } else { limit.raise(base) },
    )
  }

  factor = limit.to_multivariate()
  var total = Multivariate.zero()
  for part in reverse by_degree { total = total.mul(factor).add(part) }
  total
}
