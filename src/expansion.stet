// Multiplies an expression out into a Multivariate. A divisor or a factorial with a letter is
// judged as it was written, before anything cancels, so whatever is accepted is defined everywhere.
import big { Integer }
import ./affine { Affine }
import ./expression { Expression }
import ./integers
import ./letters
import ./multivariate { Multivariate }
import ./parser
import ./rational { Rational }
import ./trouble { Trouble }

pub fn expand(written: Expression) -> Multivariate {
  match written {
    :number(n) => Multivariate.constant(Rational.whole(n.to_integer()))
    :name(_) => Multivariate.of(letters.named_in(written)[0])
    :sum(parts) => {
      var total = Multivariate.zero()
      for part in parts { total = total.add(expand(part)) }
      total
    }
    :product(factors) => {
      var total = Multivariate.one()
      for factor in factors { total = total.mul(expand(factor)) }
      total
    }
    :negative(inner) => expand(inner).neg()
    :reciprocal(inner) => invert(expand(inner), inner)
    :power(base, exponent) => power(base, exponent)
    :factorial(argument) => factorial(argument)
  }
}

// Returns none unless the expression is defined, and is shaped like a limit.
pub fn to_affine(written: Expression) -> Affine? {
  Affine.from(expand(written)) catch Trouble(_) { none }
}

pub fn parse_affine(text: Str) -> Affine? { to_affine(parser.parse(text)) }

// Returns none unless the expression has no letters, and comes to an integer.
pub fn to_integer(written: Expression) -> Integer? {
  if has_letters(written) { none } else { to_affine(written)?.offset }
}

fn has_letters(written: Expression) -> Bool { not written.names().is_empty() }

fn invert(divisor: Multivariate, written: Expression) -> Multivariate {
  if not has_letters(written) {
    return divisor.reciprocal() else fail trouble.undefined_everywhere(written, :zero_divisor)
  }

  if not is_product_of_powers(written) { fail trouble.unsupported(written, :divisor) }
  divisor.reciprocal() else fail trouble.unsupported(written, :divisor)
}

// Says whether it only multiplies and divides numbers, and powers of them.
fn is_product_of_powers(written: Expression) -> Bool {
  match written {
    :product(factors) => factors.all(is_product_of_powers)
    :negative(inner) | :reciprocal(inner) | :power(inner, _) => is_product_of_powers(inner)
    :number(_) | :name(_) | :sum(_) | :factorial(_) => not has_letters(written)
  }
}

fn power(base: Expression, exponent: Expression) -> Multivariate {
  value = expand(base)
  times = Affine.from(expand(exponent)) else fail trouble.unsupported(exponent, :exponent)
  if not has_letters(base) and value.to_constant() is some(number) and not number.is_zero() {
    return times.raise(number)
  }

  if has_letters(exponent) { fail trouble.unsupported(:power(base, exponent), :base) }
  raised = if times.offset.negative { invert(value, base) } else { value }
  raised.pow(integers.to_count(times.offset.abs()))
}

fn factorial(argument: Expression) -> Multivariate {
  if has_letters(argument) { fail trouble.unsupported(argument, :factorial) }
  whole = Affine.from(expand(argument)) else fail trouble.unsupported(argument, :factorial)
  if whole.offset.negative {
    fail trouble.undefined_everywhere(argument, :negative_factorial)
  }

  Multivariate.constant(Rational.whole(integers.factorial(whole.offset)))
}
