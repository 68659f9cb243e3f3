// Turns an expression into a Combination. Each divisor and factorial is examined as it was written,
// before anything cancels, so no point where the expression is undefined gets lost.
import big { Integer }
import ./expression { Expression }
import ./fraction { Fraction }
import ./hypergeometric { Combination, Factorial, Scope, Term, Weight }
import ./integers { integer }
import ./linear { Linear }
import ./polynomial { Polynomial }
import ./rational { Rational }
import ./roots
import ./trouble { Cause, Rule, Trouble, Undefined, Unsupported }

// The result has the expression's value everywhere in the scope.
pub fn simplify(expression: Expression, scope: Scope) -> Combination {
  var reader = Reader { scope }
  simplified = reader.visit(expression)
  if reader.undefined is some(found) {
    fail Trouble.undefined(
      if simplified is none { earliest(expression, scope, found) } else { found }
    )
  }

  if reader.unsupported is some(first) { fail Trouble.unsupported(first) }
  simplified else panic("a part is only given up for a reason")
}

// A visit carries on after trouble, in case another part is undefined sooner. With `keeps_falling`,
// a factorial such as (5 - k)! has a Combination, which only holds before the undefined point.
type Reader {
  scope: Scope,
  keeps_falling: Bool = false,
  undefined: Undefined? = none,
  unsupported: Unsupported? = none,
}

fn Reader.note_undefined(edit self, at: Integer, part: Expression, cause: Cause) {
  if @undefined?.at is some(known) and not integers.is_less(at, known) { return }
  @undefined = Undefined { at, part, cause }
}

fn Reader.refuse<T>(edit self, part: Expression, rule: Rule) -> T? {
  if @unsupported is none { @unsupported = Unsupported { part, rule } }
  none
}

// Returns none if the expression has no Combination.
fn Reader.visit(edit self, expression: Expression) -> Combination? {
  match expression {
    :number(n) => Combination.whole(n.to_integer())
    :name(name) => @visit_name(name)
    :sum(parts) => Combination.sum(try @visit_all(parts))
    :product(factors) => Combination.product(try @visit_all(factors))
    :negative(inner) => (try @visit(inner)).neg()
    :reciprocal(inner) => @invert(try @visit(inner), inner)
    :power(base, exponent) => @visit_power(base, exponent)
    :factorial(argument) => @visit_factorial(argument)
  }
}

fn Reader.visit_all(edit self, parts: [Expression]) -> List<Combination>? {
  visited = parts.filter_map(part => @visit(part))
  if visited.size == parts.size { visited } else { none }
}

fn Reader.visit_name(edit self, name: Str) -> Combination? {
  if name == @scope.index {
    return Combination.of(Fraction.whole(Polynomial.monomial(1)))
  }

  if @scope.fixed != name { return @refuse(:name(name), :name) }
  Combination([Term { ..Term.of(Fraction.one()), weight: Weight { ..Weight.one(), degree: 1 } }])
}

// Powers and factorials are never 0, so a divisor is 0 just where its coefficient is.
fn Reader.invert(edit self, divisor: Combination, written: Expression) -> Combination? {
  if divisor.is_zero() {
    @note_undefined(@scope.start, written, :zero_divisor)
    return none
  }

  [term] = divisor.terms else return @refuse(written, :divisor)
  zeros = roots.integer_roots(term.coefficient.numerator)
  if zeros.first_where(zero => not integers.is_less(zero, @scope.start)) is some(zero) {
    @note_undefined(zero, written, :zero_divisor)
  }

  if term.weight.degree > 0 { return @refuse(written, :fixed_divisor) }
  Combination([term.pow(-1)])
}

fn Reader.visit_power(edit self, base: Expression, exponent: Expression) -> Combination? {
  visited = try @visit_all([base, exponent])
  linear = Linear.from(visited[1]) else return @refuse(exponent, :exponent)
  if visited[0].to_constant() is some(number) and not number.is_zero() {
    return Combination([exponential(number, linear)])
  }

  if not linear.is_constant() { return @refuse(:power(base, exponent), :base) }
  raised = if linear.offset.negative { try @invert(visited[0], base) } else { visited[0] }
  raised.pow(integers.to_count(linear.offset.abs()))
}

fn exponential(base: Rational, exponent: Linear) -> Term {
  Term {
    coefficient: Fraction.constant(base.pow(exponent.offset)),
    base: base.pow(exponent.slope),
    factorials: [],
    weight: Weight { degree: 0, base: base.pow(exponent.fixed_slope) },
  }
}

fn Reader.visit_factorial(edit self, argument: Expression) -> Combination? {
  linear = try @visit_argument(argument)
  if linear.is_constant() { return Combination.whole(integers.factorial(linear.offset)) }

  factorial = Factorial { slope: integers.to_count(linear.slope), offset: linear.offset, power: 1 }
  Combination([Term { ..Term.of(Fraction.one()), factorials: [factorial] }])
}

// Returns none if the factorial of this argument has no Combination.
fn Reader.visit_argument(edit self, argument: Expression) -> Linear? {
  linear = Linear.from(try @visit(argument)) else return @refuse(argument, :factorial)
  if not linear.fixed_slope.is_zero() { return @refuse(argument, :factorial) }
  at = linear.first_negative(@scope.start) else return linear
  @note_undefined(at, argument, :negative_factorial)
  if @keeps_falling and at != @scope.start { linear } else { none }
}

// A visit skips every operation on a part that it gave up, so it misses the 2 in
// 1/((5 - k)!*(k - 2)). This looks again.
fn earliest(expression: Expression, scope: Scope, found: Undefined) -> Undefined {
  if found.at == scope.start { return found }
  var reader = Reader { scope, keeps_falling: true, undefined: found }
  saw_all = {
    reader.search(expression)
    reader.unsupported is none
  } catch integers.TooLarge(_) {
    false
  }

  first = reader.undefined else panic("a point is only replaced by an earlier one")
  Undefined { ..first, may_be_late: not saw_all and first.at != scope.start }
}

// Notes what a visit would, but multiplies out only what it has to. The gap between two factorials
// can be far too large for that.
fn Reader.search(edit self, expression: Expression) {
  match expression {
    :number(_) | :name(_) => {}
    :sum(parts) | :product(parts) => for part in parts { @search(part) }
    :negative(inner) => @search(inner)
    :reciprocal(inner) => {
      @search(inner)
      @search_factor(inner, inner)
    }
    :power(base, exponent) => {
      @search(base)
      match @fixed_exponent(exponent) {
        some(times) => if times.negative { @search_factor(base, base) }
        none => _ = @visit(expression)
      }
    }
    :factorial(argument) => _ = @visit_argument(argument)
  }
}

// Notes where the divisor is 0 because this factor of it is. The divisor has been searched.
fn Reader.search_factor(edit self, factor: Expression, divisor: Expression) {
  match factor {
    :product(factors) => for each in factors { @search_factor(each, divisor) }
    :negative(inner) => @search_factor(inner, divisor)
    :reciprocal(_) | :factorial(_) => {}
    :power(base, exponent) => {
      if @fixed_exponent(exponent)?.sign() == 1 { @search_factor(base, divisor) }
    }
    :number(_) | :name(_) | :sum(_) => {
      if @visit(factor) is some(value) { _ = @invert(value, divisor) }
    }
  }
}

// Returns none unless it's the same integer everywhere.
fn Reader.fixed_exponent(edit self, exponent: Expression) -> Integer? {
  (try (try @visit(exponent)).to_constant()).to_integer()
}
