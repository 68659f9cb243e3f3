// Adds up one loop. Polynomials times powers always telescope, so there's no search.
import ./affine { Affine }
import ./for_loop { Loop }
import ./integers { integer }
import ./letters { Letter }
import ./multivariate { Monomial, Multivariate }
import ./rational { Rational }

// Returns the S whose differences S(j) - S(j - step) are the term, and that's 0 before the start.
pub fn partial_sum(term: Multivariate, around: Loop) -> Multivariate {
  previous = around.advance(Affine.of(around.index), -1)
  var total = Multivariate.zero(), missing = term
  while not missing.is_zero() {
    guess = match_leading_part(missing, around)
    missing = missing.sub(guess).add(substitute(guess, around.index, previous))
    total = total.add(guess)
  }

  total.sub(substitute(total, around.index, around.advance(around.first, -1)))
}

// With a step of s, the differences of j^d*b^j begin with (1 - 1/b^s)*j^d*b^j. If b^s is 1, those
// of j^(d + 1)*b^j begin with s*(d + 1)*j^d*b^j.
fn match_leading_part(term: Multivariate, around: Loop) -> Multivariate {
  index = around.index
  var guess = Multivariate.zero()
  for monomial, coefficient in term.leading_part(index).terms {
    growth = monomial.base(index).pow(around.step)
    if growth.is_one() {
      share = Rational(integer(1), around.step.mul_int(monomial.degree(index) + 1))
      guess.include(coefficient.mul(share), monomial.mul(Monomial.of(index, 1)))
    } else {
      guess.include(coefficient.mul(Rational.of(1).sub(growth.reciprocal()).reciprocal()), monomial)
    }
  }

  guess
}

// Puts `limit` in place of the index, by Horner's rule.
pub fn substitute(value: Multivariate, index: Letter, limit: Affine) -> Multivariate {
  var by_degree = List.filled(value.degree(index) + 1, Multivariate.zero())
  for monomial, coefficient in value.terms {
    (rest, base) = (Multivariate.term(coefficient, monomial.without(index)), monomial.base(index))
    by_degree[monomial.degree(index)].include_product(
      rest,
      if base.is_one() { Multivariate.one() } else { limit.raise(base) },
    )
  }

  factor = limit.to_multivariate()
  var total = Multivariate.zero()
  for part in reverse by_degree { total = total.mul(factor).add(part) }
  total
}
