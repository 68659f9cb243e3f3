// Does one operation of a single sum's term, on operands that have been worked out already. Each
// notes any trouble that it meets, and returns none if it has no result.
import big { Integer }
import ./expression { Expression }
import ./fraction { Fraction }
import ./hypergeometric { Combination, Factorial, Scope, Term, Weight }
import ./integers
import ./linear { Linear }
import ./polynomial { Polynomial }
import ./rational { Rational }
import ./roots
import ./trouble { Cause, Rule, Undefined, Unsupported }

// The earliest undefined point that has been met, and the first part that was refused.
pub data Findings { scope: Scope, undefined: Undefined? = none, unsupported: Unsupported? = none }

fn Findings.note_undefined(edit self, at: Integer, part: Expression, cause: Cause) {
  if @undefined?.at is some(known) and not integers.is_less(at, known) { return }
  @undefined = Undefined { at, part, cause }
}

fn Findings.refuse<T>(edit self, part: Expression, rule: Rule) -> T? {
  if @unsupported is none { @unsupported = Unsupported { part, rule } }
  none
}

pub fn Findings.variable(edit self, name: Str) -> Combination? {
  if name == @scope.index {
    return Combination.of(Fraction.whole(Polynomial.monomial(1)))
  }

  if @scope.fixed != name { return @refuse(:name(name), :name) }
  Combination([Term { ..Term.of(Fraction.one()), weight: Weight { ..Weight.one(), degree: 1 } }])
}

// Powers and factorials are never 0, so a divisor is 0 just where its coefficient is.
pub fn Findings.invert(edit self, divisor: Combination, written: Expression) -> Combination? {
  if divisor.is_zero() {
    @note_undefined(@scope.start, written, :zero_divisor)
    return none
  }

  [term] = divisor.terms else return @refuse(written, :divisor)
  zeros = roots.integer_roots(term.coefficient.numerator)
  if zeros.first_where(zero => not integers.is_less(zero, @scope.start)) is some(zero) {
    @note_undefined(zero, written, :zero_divisor)
  }

  if term.weight.degree > 0 { return @refuse(written, :fixed_divisor) }
  Combination([term.pow(-1)])
}

pub fn Findings.power(
  edit self,
  base: Combination,
  exponent: Combination,
  written_base: Expression,
  written_exponent: Expression,
) -> Combination? {
  claim if succeeds and base.has_positive_slopes() and result is some(value) {
    value.has_positive_slopes()
  }

  linear = Linear.from(exponent) else return @refuse(written_exponent, :exponent)
  if base.to_constant() is some(number) and not number.is_zero() {
    return Combination([exponential(number, linear)])
  }

  if not linear.is_constant() {
    return @refuse(:power(written_base, written_exponent), :base)
  }

  raised = if linear.offset.negative { try @invert(base, written_base) } else { base }
  raised.pow(integers.to_count(linear.offset.abs()))
}

fn exponential(base: Rational, exponent: Linear) -> Term {
  Term {
    coefficient: Fraction.constant(base.pow(exponent.offset)),
    base: base.pow(exponent.slope),
    factorials: [],
    weight: Weight { degree: 0, base: base.pow(exponent.fixed_slope) },
  }
}

// The result isn't negative at the start. It may still fall below 0 later, as 5 - k does.
pub fn Findings.factorial_argument(edit self, value: Combination, written: Expression) -> Linear? {
  linear = Linear.from(value) else return @refuse(written, :factorial)
  if not linear.fixed_slope.is_zero() { return @refuse(written, :factorial) }
  at = linear.first_negative(@scope.start) else return linear
  @note_undefined(at, written, :negative_factorial)
  if at == @scope.start { none } else { linear }
}

// The result holds wherever the argument isn't negative.
pub fn factorial(argument: Linear) -> Combination {
  if argument.is_constant() {
    return Combination.whole(integers.factorial(argument.offset))
  }

  only = Factorial { slope: integers.to_count(argument.slope), offset: argument.offset, power: 1 }
  Combination([Term { ..Term.of(Fraction.one()), factorials: [only] }])
}
