// Expressions as they're written, with nothing simplified, and how to print them.
import big { Integer }

// Subtraction is a `negative` inside a `sum`, and division is a `reciprocal` inside a `product`. So
// a long expression isn't a deep one.
pub type Expression =
  | number(big.Nat)
  | name(Text)
  | sum(List<Expression>)
  | product(List<Expression>)
  | negative(Expression)
  | reciprocal(Expression)
  | power(Expression, Expression)
  | factorial(Expression)

pub fn of_integer(n: Integer) -> Expression {
  if n.negative { :negative(:number(n.magnitude)) } else { :number(n.magnitude) }
}

pub fn of_int(n: Int) -> Expression { of_integer(Integer.from_int(n)) }

pub fn sum_of(take parts: List<Expression>) -> Expression {
  match parts {
    [] => of_int(0)
    [only] => only
    else => :sum(parts)
  }
}

pub fn product_of(take factors: List<Expression>) -> Expression {
  match factors {
    [] => of_int(1)
    [only] => only
    else => :product(factors)
  }
}

// Leaves out a weight of 1.
pub fn times(weight: Integer, factor: Expression) -> Expression {
  if weight == Integer.from_int(1) { factor } else { :product([of_integer(weight), factor]) }
}

// Returns each name once, in order of appearance.
pub fn Expression.names(self) -> List<Text> {
  var found = Set<Text>()
  match self {
    :number(_) => {}
    :name(name) => _ = found.add(name)
    :sum(parts) | :product(parts) => for part in parts { found.extend(part.names()) }
    :negative(inner) | :reciprocal(inner) | :factorial(inner) => found.extend(inner.names())
    :power(base, exponent) => found.extend(base.names() + exponent.names())
  }

  found.keys()
}

// Puts `value` wherever `name` appears.
pub fn Expression.with_value(self, name: Str, value: Expression) -> Expression {
  match self {
    :number(_) => self
    :name(other) => if other == name { copy value } else { self }
    :sum(parts) => :sum(parts.map(part => part.with_value(name, value)))
    :product(factors) => :product(factors.map(factor => factor.with_value(name, value)))
    :negative(inner) => :negative(inner.with_value(name, value))
    :reciprocal(inner) => :reciprocal(inner.with_value(name, value))
    :power(base, exponent) => :power(base.with_value(name, value), exponent.with_value(name, value))
    :factorial(inner) => :factorial(inner.with_value(name, value))
  }
}

// Puts `name + distance` wherever `name` appears.
pub fn Expression.shifted(self, name: Str, distance: Int) -> Expression {
  @with_value(name, :sum([:name(name), of_int(distance)]))
}

pub Expression is Shown {
  fn text(self) -> Text {
    match self {
      :number(n) => n.decimal()
      :name(name) => name
      :sum(parts) => sum_text(parts)
      :product(factors) => product_text(factors)
      :negative(inner) => "-{inner.text_as(:product)}"
      :reciprocal(inner) => "1/{inner.text_as(:power)}"
      :power(base, exponent) => "{base.text_as(:atom)}^{exponent.text_as(:atom)}"
      :factorial(inner) => "{inner.text_as(:atom)}!"
    }
  }
}

// How tightly an expression holds together, from the loosest to the tightest.
type Binding = sum | product | power | atom

fn Expression.binding(self) -> Binding {
  match self {
    :sum(_) | :negative(_) => :sum
    :product(_) | :reciprocal(_) => :product
    :power(_, _) | :factorial(_) => :power
    :number(_) | :name(_) => :atom
  }
}

// Adds parentheses unless the expression holds together at least as tightly as `needed`.
fn Expression.text_as(self, needed: Binding) -> Text {
  if Int(@binding()) < Int(needed) { "({self})" } else { "{self}" }
}

fn sum_text(parts: [Expression]) -> Text {
  var text = ""
  for at, part in parts {
    text.add(match part {
      :negative(inner) => (if at == 0 { "-" } else { " - " }) + inner.text_as(:product)
      else => (if at == 0 { "" } else { " + " }) + part.text_as(:product)
    })
  }

  text
}

fn product_text(factors: [Expression]) -> Text {
  var text = ""
  for at, factor in factors {
    text.add(match factor {
      :reciprocal(inner) => (if at == 0 { "1/" } else { "/" }) + inner.text_as(:power)
      else => (if at == 0 { "" } else { "*" }) + factor.text_as(:power)
    })
  }

  text
}
