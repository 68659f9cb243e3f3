// Reads a printed polynomial, or a ratio of two, by multiplying it out. Unlike `simplify`, this
// cancels nothing and has no range, since a ratio may have a pole wherever the term is 0.
import ./expression { Expression }
import ./integers
import ./parser
import ./polynomial { Polynomial }

pub data Quotient { top: Polynomial, bottom: Polynomial } where not bottom.is_zero()

pub fn polynomial(text: Str, variable: Str) -> Polynomial? {
  multiply_out(parser.parse(text), variable) catch _ { none }
}

pub fn quotient(text: Str, variable: Str) -> Quotient? {
  split(parser.parse(text), variable) catch _ { none }
}

fn split(written: Expression, variable: Str) -> Quotient? {
  if written is :negative(inner) {
    unsigned = try split(inner, variable)
    return Quotient { ..unsigned, top: unsigned.top.neg() }
  }

  factors: List<Expression> = if written is :product(all) { all } else { [written] }
  var top = Polynomial.one(), bottom = Polynomial.one()
  for factor in factors {
    match factor {
      :reciprocal(divisor) => bottom = bottom.mul(try multiply_out(divisor, variable))
      else => top = top.mul(try multiply_out(factor, variable))
    }
  }

  if bottom.is_zero() { none } else { Quotient { top, bottom } }
}

fn multiply_out(written: Expression, variable: Str) -> Polynomial? {
  match written {
    :number(n) => Polynomial.constant(n.to_integer())
    :name(name) if name == variable => Polynomial.monomial(1)
    :sum(parts) => {
      var total = Polynomial.zero()
      for part in parts { total = total.add(try multiply_out(part, variable)) }
      total
    }
    :product(factors) => {
      var total = Polynomial.one()
      for factor in factors { total = total.mul(try multiply_out(factor, variable)) }
      total
    }
    :negative(inner) => (try multiply_out(inner, variable)).neg()
    :power(base, :number(n)) => {
      (try multiply_out(base, variable)).pow(integers.to_count(n.to_integer()))
    }
    :name(_) | :power(_, _) | :reciprocal(_) | :factorial(_) => none
  }
}

expect polynomial("-2*k^3 + (k - 1)^2", "k") == Polynomial.of([1, -2, 1, -2])
expect ["n", "k/2", "2^k", "k^-1", "k!", "k +"].all(text => polynomial(text, "k") is none)
expect ["1/0", "1/(1/k)", "1/k + 1"].all(text => quotient(text, "k") is none)

expect quotient("-k*(k + 1)/(2*k)", "k")
  == Quotient { top: Polynomial.of([0, -1, -1]), bottom: Polynomial.of([0, 2]) }
