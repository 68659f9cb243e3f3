// Gosper's equation, ahead(k)*X(k + 1) - behind(k)*X(k) = target(k), for an unknown polynomial X.
part equation_lemmas

import big { Integer }
import ./fraction { Fraction }
import ./integers { integer }
import ./polynomial { Polynomial }
import ./rational { Rational }

pub data Equation { ahead: Polynomial, behind: Polynomial, target: Polynomial }
  where not ahead.is_zero() and not behind.is_zero() and not target.is_zero()

pub spec fn Equation.left_side_at(self, x: Polynomial, k: Int) -> Int {
  @ahead.value(k) * x.value(k + 1) - @behind.value(k) * x.value(k)
}

// X = x/divisor solves the equation.
pub spec fn Equation.is_solved_by(self, x: Polynomial, divisor: Int) -> Bool {
  divisor != 0 and every k: Int { @left_side_at(x, k) == divisor * @target.value(k) }
}

pub spec fn Equation.has_no_solution(self) -> Bool {
  every x: Polynomial, divisor: Integer { not @is_solved_by(x, divisor.value()) }
}

pub fn Equation.left_side(self, x: Polynomial) -> Polynomial {
  claim every k: Int { result.value(k) == @left_side_at(x, k) }
  claim if not x.is_zero() and @pivot(x.degree()) != 0 {
    result.degree() == x.degree() + @growth()
  } by {
    degree_of_left_side(self, x, result)
  }

  @ahead.mul(x.shift(1)).sub(@behind.mul(x))
}

// No solution has a higher degree than this. It's negative if no degree will do.
pub fn Equation.degree_bound(self) -> Int {
  claim if succeeds {
    every x: Polynomial {
      if not x.is_zero() and x.degree() > result and @left_side(x) returns side {
        side.degree() > @target.degree()
      }
    }
  }

  usual = @target.degree() - @growth()
  if @special_degree() is some(special) { max(usual, special) } else { usual }
}

// A solution's denominator is a constant.
pub type Outcome = solved(Fraction) | impossible(Refutation)

// `closest` is an X that misses the target by a polynomial of a degree that no left side has. If
// there is a special degree, `special` is an X that has it, with a left side as low as can be.
pub data Refutation { closest: Fraction, special: Polynomial = Polynomial.zero() }

pub fn Equation.solve(self) -> Outcome {
  usual = @approach(@target, @target.degree() - @growth())
  if usual.remainder.is_zero() { return :solved(usual.x) }

  // Only the special power of k is still free, so a multiple of it has to cancel the remainder.
  degree = @special_degree() else return :impossible(Refutation { closest: usual.x })
  power = Polynomial.monomial(degree)
  lowered = @approach(@left_side(power), degree - 1)
  special = Fraction.whole(power).add(lowered.x.neg())
  multiple = multiple_to_cancel(usual.remainder, lowered.remainder)
  x = usual.x.add(special.scale(multiple))
  if usual.remainder == lowered.remainder.scale(multiple) { return :solved(x) }
  :impossible(Refutation { closest: x, special: special.numerator })
}

// Returns how many times `tool` goes into `remainder`, judging by the highest power in `tool`. Both
// have constant denominators.
fn multiple_to_cancel(remainder: Fraction, tool: Fraction) -> Rational {
  if tool.is_zero() { return Rational.of(0) }
  Rational(remainder.numerator.coefficient(tool.numerator.degree()), tool.numerator.leading())
    .mul(Rational(tool.denominator.leading(), remainder.denominator.leading()))
}

// If an X solved the equation, subtracting `closest` from it would make the miss a left side. So
// it's enough that no left side has the miss's degree.
pub fn Equation.is_refuted_by(self, refutation: Refutation) -> Bool {
  claim if result { @has_no_solution() }

  (closest, special) = (refutation.closest, refutation.special)
  miss = @target.scale(closest.denominator.leading()).sub(@left_side(closest.numerator))
  if miss.is_zero() or @is_usual_degree(miss.degree()) { return false }
  special_degree = @special_degree() catch _ { return false }

  // Any other X of the special degree is a multiple of this one, plus an X of a lower degree.
  lowest = @left_side(special)
  if special.degree() != (special_degree else -1) { return false }
  if @is_usual_degree(lowest.degree()) or lowest.degree() == miss.degree() { return false }

  proof nothing_solves(self, closest, miss, special, lowest)
  true
}

// Says whether this is the left side's degree for an X whose own degree isn't the special one.
fn Equation.is_usual_degree(self, degree: Int) -> Bool {
  claim result == @is_usual(degree)

  x_degree = degree - @growth()
  gap = @behind.coefficient(@growth()).sub(@ahead.coefficient(@growth()))
  x_degree >= 0 and not @ahead.coefficient(@growth() + 1).mul_int(x_degree).sub(gap).is_zero()
}

fn Equation.leading_terms_cancel(self) -> Bool {
  @ahead.degree() == @behind.degree() and @ahead.leading() == @behind.leading()
}

// How much higher the left side's degree is than X's, unless X has the special degree.
fn Equation.growth(self) -> Int {
  if @leading_terms_cancel() { @ahead.degree() - 1 } else { max(@ahead.degree(), @behind.degree()) }
}

// The one degree of X, if any, at which the left side's next highest terms cancel too.
fn Equation.special_degree(self) -> Size? {
  claim if succeeds {
    every degree: Int {
      if degree >= 0 { (@pivot(degree) == 0) == (result == degree) }
    }
  }

  proof Integer.equals_by_value(@ahead.leading(), @behind.leading())
  if not @leading_terms_cancel() { return none }
  gap = @behind.coefficient(@growth()).sub(@ahead.coefficient(@growth()))

  // The pivot is linear in the degree, so it has at most one zero.
  prove every d: Int { @pivot(d) == d * @ahead.leading().value() - gap.value() }
  degree = try integers.exact_quotient(gap, @ahead.leading())
  proof integers.sign_by_value(degree)
  if degree.negative { none } else { integers.to_count(degree) }
}

// The left side for `x`, plus `remainder`, is what was aimed at.
type Attempt { x: Fraction, remainder: Fraction }

// Chooses X's coefficients from `top_degree` down. Each one cancels the highest power that it
// reaches, which no lower one can. The special degree has no such power, so it's left at 0.
fn Equation.approach(self, aim: Polynomial, top_degree: Int) -> Attempt {
  var x = Polynomial.zero(), remainder = aim, denominator = integer(1)
  var shifted_power = Polynomial.of([1, 1]).pow(max(top_degree + 1, 0))
  for degree in reverse 0..top_degree + 1 {
    power = Polynomial.monomial(degree)
    shifted_power = shifted_power.cancel(Polynomial.of([1, 1]))

    // This is `left_side(power)`, without the cost of shifting each power from scratch.
    image = @ahead.mul(shifted_power).sub(power.mul(@behind))
    pivot = image.coefficient(degree + @growth())
    if pivot.is_zero() { continue }
    chosen = Rational(remainder.coefficient(degree + @growth()), pivot)
    x = x.scale(chosen.denominator).add(power.scale(chosen.numerator))
    remainder = remainder.scale(chosen.denominator).sub(image.scale(chosen.numerator))
    denominator = denominator.mul(chosen.denominator)
  }

  divisor = Polynomial.constant(denominator)
  Attempt { x: Fraction(x, divisor), remainder: Fraction(remainder, divisor) }
}
