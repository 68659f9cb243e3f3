// Draws terms that have divisors and factorials inside other divisors, exponents and factorials.
// A term's value comes from its tree and never from its text, so a slip in the parser shows too.
import random
import ./model { Exact, exact }

pub type Tree =
  | number(Int)
  | tenths(Int)
  | index
  | length
  | sum(Tree, Tree)
  | difference(Tree, Tree)
  | product(Tree, Tree)
  | quotient(Tree, Tree)
  | negative(Tree)
  | power(Tree, Tree)
  | factorial(Tree)

// Returns none where the term is undefined.
pub fn Tree.value(self, k: Int, n: Int) -> Exact? {
  match self {
    :number(whole) => exact(whole)
    :tenths(count) => exact(count).times(try exact(10).flipped())
    :index => exact(k)
    :length => exact(n)
    :sum(a, b) => (try a.value(k, n)).plus(try b.value(k, n))
    :difference(a, b) => (try a.value(k, n)).plus((try b.value(k, n)).times(exact(-1)))
    :product(a, b) => (try a.value(k, n)).times(try b.value(k, n))
    :quotient(a, b) => (try a.value(k, n)).times(try (try b.value(k, n)).flipped())
    :negative(a) => (try a.value(k, n)).times(exact(-1))
    :power(a, b) => model.power(try a.value(k, n), try (try b.value(k, n)).whole())
    :factorial(a) => model.factorial(try (try a.value(k, n)).whole())
  }
}

// Writes only the parentheses that a mathematician would, with `k` for the index.
pub fn Tree.typed(self, k: Str = "k") -> Text {
  match self {
    :number(whole) => "{whole}"
    :tenths(count) => "{count / 10}.{count % 10}"
    :index => k
    :length => "n"
    :sum(a, b) => "{a.typed(k)} + {b.typed(k)}"
    :difference(a, b) => "{a.typed(k)} - {b.typed_as(:product, k)}"
    :product(:number(whole), :index) => "{whole}{k}"
    :product(a, b) => "{a.typed_as(:product, k)}*{b.typed_as(:power, k)}"
    :quotient(a, b) => "{a.typed_as(:product, k)}/{b.typed_as(:power, k)}"
    :negative(a) => "-{a.typed_as(:product, k)}"
    :power(a, b) => "{a.typed_as(:factorial, k)}^{b.typed_as(:power, k)}"
    :factorial(a) => "{a.typed_as(:atom, k)}!"
  }
}

type Tightness = sum | product | power | factorial | atom

fn Tree.typed_as(self, needed: Tightness, k: Str) -> Text {
  tightness: Tightness = match self {
    :number(whole) if whole < 0 => :sum
    :sum(_, _) | :difference(_, _) | :negative(_) => :sum
    :product(_, _) | :quotient(_, _) => :product
    :power(_, _) => :power
    :factorial(_) => :factorial
    :number(_) | :tenths(_) | :index | :length => :atom
  }

  if Int(tightness) < Int(needed) { "({@typed(k)})" } else { @typed(k) }
}

pub type Depth = Int where 0 <= it <= 3

// The README allows every term that's drawn, though many are undefined somewhere. With `may_fall`,
// a factorial can be like (5 - k)!.
pub fn draw(seed: Int, depth: Depth, may_fall: Bool = false) -> Tree {
  var drawing = Drawing { rng: random.new(seed), may_fall }
  drawing.term(depth)
}

type Drawing { rng: random.Rng, may_fall: Bool }

fn Drawing.pick(edit self, low: Int, high: Int) -> Int { low + @rng.below(high - low + 1) }

fn Drawing.term(edit self, depth: Int) -> Tree {
  if depth <= 0 {
    return if @pick(0, 7) == 0 { :length } else { @divisor(0) }
  }

  match @pick(0, 7) {
    0 => :sum(@term(depth - 1), @term(depth - 1))
    1 => :difference(@term(depth - 1), @term(depth - 1))
    2 => :product(@term(depth - 1), @term(depth - 1))
    3 => :quotient(@term(depth - 1), @divisor(depth - 1))
    4 => :negative(@term(depth - 1))
    5 => :power(@term(depth - 1), @disguised(:number(@pick(0, 2)), depth - 1))
    else => @divisor(depth)
  }
}

// Something that simplifies to one product, and that has the length only in its exponents.
fn Drawing.divisor(edit self, depth: Int) -> Tree {
  match @pick(0, if depth <= 0 { 2 } else { 6 }) {
    0 => @fraction(depth)
    1 => :power(@disguised(@base(), depth - 1), @disguised(@exponent(), depth))
    2 => :factorial(@disguised(@factorial_argument(), depth))
    3 => :product(@divisor(depth - 1), @divisor(depth - 1))
    4 => :quotient(@divisor(depth - 1), @divisor(depth - 1))
    5 => :power(@divisor(depth - 1), @disguised(:number(@pick(-2, 2)), depth - 1))

    // This has a zero that no single factor shows.
    else => {
      argument = @factorial_argument()
      multiple: Tree = :product(@fraction(depth - 1), :factorial(argument))
      :difference(:factorial(:sum(argument, :number(1))), multiple)
    }
  }
}

fn Drawing.fraction(edit self, depth: Int) -> Tree {
  if depth <= 0 { return @linear(-1) }
  match @pick(0, 3) {
    0 => :sum(@fraction(depth - 1), @fraction(depth - 1))
    1 => :product(@fraction(depth - 1), @fraction(depth - 1))
    2 => :quotient(@fraction(depth - 1), @fraction(depth - 1))
    else => @disguised(@linear(-1), depth)
  }
}

fn Drawing.linear(edit self, least_slope: Int) -> Tree {
  offset: Tree = :number(@pick(-3, 5))
  match @pick(least_slope, 3) {
    -1 => :difference(offset, :index)
    0 => offset
    1 | 2 => :sum(:index, offset)
    else => :difference(:product(:number(2), :index), offset)
  }
}

// A factorial that falls from well above the start leaves room for an earlier undefined point.
fn Drawing.factorial_argument(edit self) -> Tree {
  if @may_fall and @pick(0, 2) > 0 { return :difference(:number(@pick(5, 9)), :index) }
  @linear(if @may_fall { -1 } else { 0 })
}

fn Drawing.base(edit self) -> Tree {
  match @pick(0, 3) {
    0 => :number(@pick(-2, -1))
    1 => :tenths(5 * @pick(1, 3))
    else => :number(@pick(1, 3))
  }
}

fn Drawing.exponent(edit self) -> Tree {
  if @pick(0, 5) == 0 { :difference(:length, @linear(-1)) } else { @linear(-1) }
}

// Adds parts that cancel, so that they can only matter by being undefined.
fn Drawing.disguised(edit self, plain: Tree, depth: Int) -> Tree {
  if depth <= 0 { return plain }
  (term, divisor) = (@term(depth - 1), @divisor(depth - 1))
  match @pick(0, 5) {
    0 => :sum(plain, :product(:number(0), term))
    1 => :difference(:sum(term, plain), term)
    2 => :product(plain, :power(term, :number(0)))
    3 => :quotient(:product(divisor, plain), divisor)
    4 => :quotient(plain, :product(divisor, :quotient(:number(1), divisor)))
    else => plain
  }
}
