// Works out an expression one operation at a time, as a person with a calculator would. It shares
// no algebra with the program.
import big { Integer }
import ./expression { Expression }

// The denominator isn't 0, but the fraction needn't be in lowest terms.
pub data Exact { top: Integer, bottom: Integer }

pub fn exact(n: Int) -> Exact {
  Exact { top: Integer.from_int(n), bottom: Integer.from_int(1) }
}

pub fn Exact.equals(self, other: Exact) -> Bool { @top.mul(other.bottom) == other.top.mul(@bottom) }

pub fn Exact.plus(self, other: Exact) -> Exact {
  Exact {
    top: @top.mul(other.bottom).add(other.top.mul(@bottom)),
    bottom: @bottom.mul(other.bottom),
  }
}

pub fn Exact.times(self, other: Exact) -> Exact {
  Exact { top: @top.mul(other.top), bottom: @bottom.mul(other.bottom) }
}

pub fn Exact.flipped(self) -> Exact? {
  if @top.is_zero() { none } else { Exact { top: @bottom, bottom: @top } }
}

pub fn Exact.whole(self) -> Int? {
  division = try @top.div_rem_truncated(@bottom)
  if division.remainder.is_zero() { division.quotient.to_int() } else { none }
}

// Returns none where the expression is undefined. The name n has the value `n`, and any other has
// `k`.
pub fn value(expression: Expression, k: Int, n: Int) -> Exact? {
  value_at(expression, Map.of(expression.names(), name => (name, if name == "n" { n } else { k })))
}

pub fn value_at(expression: Expression, point: Map<Text, Int>) -> Exact? {
  match expression {
    :number(digits) => Exact { ..exact(1), top: digits.to_integer() }
    :name(name) => exact(point[name])
    :sum(parts) => {
      var total = exact(0)
      for part in parts { total = total.plus(try value_at(part, point)) }
      total
    }
    :product(factors) => {
      var total = exact(1)
      for factor in factors { total = total.times(try value_at(factor, point)) }
      total
    }
    :negative(inner) => (try value_at(inner, point)).times(exact(-1))
    :reciprocal(inner) => (try value_at(inner, point)).flipped()
    :power(base, exponent) =>
      power(try value_at(base, point), try (try value_at(exponent, point)).whole())
    :factorial(inner) => factorial(try (try value_at(inner, point)).whole())
  }
}

pub fn power(base: Exact, exponent: Int) -> Exact? {
  var total = exact(1)
  for _ in 0..exponent.abs() { total = total.times(base) }
  if exponent < 0 { total.flipped() } else { total }
}

pub fn factorial(n: Int) -> Exact? {
  if n < 0 { return none }
  var total = exact(1)
  for factor in 1..=n { total = total.times(exact(factor)) }
  total
}

pub type Small = Int where -3 <= it <= 3

// A factor of a generated term.
pub type Factor =
  | linear(Small)
  | odd(Small)
  | quadratic(Small)
  | power_of_two(Small, Small)
  | alternating
  | factorial(Small)
  | steep_factorial(Small)

pub data Piece { factor: Factor, is_divisor: Bool }

// Writes out a product of the first few pieces, with `k` for the index.
pub fn product_text(pieces: [Piece], k: Str = "k") -> Text {
  var text = "1"
  for piece in pieces.first_items(4) {
    text.add(if piece.is_divisor { "/" } else { "*" })
    text.add(match piece.factor {
      :linear(offset) => "({k} + {offset})"
      :odd(offset) => "(2*{k} + {2 * offset + 1})"
      :quadratic(offset) => "({k}^2 + {offset})"
      :power_of_two(slope, offset) => "2^({slope}*{k} + {offset})"
      :alternating => "(-1)^{k}"
      :factorial(offset) => "({k} + {offset})!"
      :steep_factorial(offset) => "(2*{k} + {offset})!"
    })
  }

  text
}
