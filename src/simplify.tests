import ./drawn_terms { Depth, Tree }
import ./input { BadTerm }
import ./integers { integer }
import ./model { Exact, Piece, Small }
import ./parser
import ./problem

fn from(start: Int, text: Str) -> Combination { problem.read(text, "{start}", "n").term }

fn are_equal(left: Str, right: Str) -> Bool { from(1, left).sub(from(1, right)).is_zero() }

// Says what stops the expression from being simplified.
pub fn trouble_with(start: Int, text: Str) -> Text {
  _ = from(start, text) catch BadTerm(term) {
    return match term.trouble {
      :undefined(found) => {
        at = found.at else panic("a single sum is undefined at a point")
        "{found.cause.name} {found.part} at {at}"
          + if found.may_be_late { " or earlier" } else { "" }
      }
      :unsupported(found) => "{found.rule.name} {found.part}"
    }
  }

  "none"
}

test "different spellings of a term agree" {
  expect are_equal("(k + 1)!", "(k + 1)*k*(k - 1)!")
  expect are_equal("2^(2k + 1)", "2*4^k")
  expect are_equal("(2^k + 1)^2", "4^k + 2^(k + 1) + 1")
  expect are_equal("2^(n - k)*(n - k)", "n*2^n*0.5^k - k*2^n/2^k")
  expect are_equal("(k/3!)^-2", "36/k^2")
  expect are_equal("(k - 1)^0 + 0^0 + 0^2", "2")
  expect are_equal("1/((k + 1)! - k!)", "1/(k*k!)")
  expect not are_equal("(2k)!", "2^k*k!")
}

test "an undefined point is found even if it would cancel" {
  expect trouble_with(1, "(k - 5)/(k - 5)") == "zero_divisor k - 5 at 5"
  expect trouble_with(1, "1/(k - 5) - 1/(k - 5)") == "zero_divisor k - 5 at 5"
  expect trouble_with(1, "0*(k - 5)^-1") == "zero_divisor k - 5 at 5"
  expect trouble_with(1, "(1/(k - 5))^0") == "zero_divisor k - 5 at 5"
  expect trouble_with(1, "1/(1/(k - 5))") == "zero_divisor k - 5 at 5"
  expect trouble_with(0, "2^(k^2/k)") == "zero_divisor k at 0"
  expect trouble_with(0, "1/((k + 1)! - k!)") == "zero_divisor (k + 1)! - k! at 0"
  expect trouble_with(0, "k*(k - 1)!") == "negative_factorial k - 1 at 0"
  expect trouble_with(1, "(9 - 2k)!/(9 - 2k)!") == "negative_factorial 9 - 2*k at 5"
  expect trouble_with(1, "k + 0*(-1)!") == "negative_factorial -1 at 1"
  expect trouble_with(4, "1/(k - k)") == "zero_divisor k - k at 4"
  expect trouble_with(1, "1/(k^2 - 10^40)") == "zero_divisor k^2 - 10^40 at 100000000000000000000"
}

test "a point outside the range is no trouble" {
  expect trouble_with(6, "1/(k - 5) + (k - 6)! + 1/(2k - 15)") == "none"
}

test "what isn't hypergeometric is refused" {
  expect trouble_with(1, "1/(2^k + 1)") == "divisor 2^k + 1"
  expect trouble_with(1, "1/(n - k)") == "divisor n - k"
  expect trouble_with(1, "k/n") == "fixed_divisor n"
  expect trouble_with(1, "2^(k^2)") == "exponent k^2"
  expect trouble_with(1, "2^(n*k)") == "exponent n*k"
  expect trouble_with(1, "k^(1/2)") == "exponent 1/2"
  expect trouble_with(1, "k^k") == "base k^k"
  expect trouble_with(1, "n^k") == "base n^k"
  expect trouble_with(1, "0^k") == "base 0^k"
  expect trouble_with(1, "(k/2)!") == "factorial k/2"
  expect trouble_with(1, "(n - k)!") == "factorial n - k"
}

test "a letter that's outside the scope is refused" {
  scope = Scope { index: "k", start: integer(1), fixed: "n" }
  expect simplify(parser.parse("x*k"), scope) fails Trouble.unsupported(trouble.Unsupported {
    part: :name("x"),
    rule: :name,
  })
}

fn Combination.value(self, k: Int, n: Int) -> Exact {
  in_n = Combination(@at(0, integer(k)).terms.map(term => term.with_weight_merged()))
  number = in_n.at(0, integer(n)).to_constant() else panic("no variable is left")
  Exact { top: number.numerator, bottom: number.denominator }
}

test "a simplified term agrees with a calculator" (
  left: List<Piece>,
  right: List<Piece>,
  start: Small,
) {
  weight = each("1", "-n*3^n")
  text = "{model.product_text(left)} + ({weight})*({model.product_text(right)})^2"
  written = parser.parse(text)
  points = List.filled_by(9, step => start + step)
  undefined_at = points.first_where(k => model.value(written, k, 2) is none)
  simplified = from(start, text) catch BadTerm { trouble: :undefined(found), .. } {
    expect found.at?.to_int() == undefined_at
    return
  }

  for k in points {
    expect model.value(written, k, 2) is some(expected) and simplified.value(k, 2).equals(expected)
  }
}

type Start = Int where -3 <= it <= 6

// Returns true if the term was accepted. It may not be refused.
pub fn expect_agreement(tree: Tree, start: Int) -> Bool {
  simplified = from(start, tree.typed()) catch BadTerm { trouble: :undefined(found), .. } {
    at = found.at?.to_int() else panic("the point is small")
    expect at >= start and tree.value(at, 2) is none and not found.may_be_late
    expect model.value(found.part, at, 2) is some(part) and match found.cause {
      :zero_divisor => part.top.is_zero()
      :negative_factorial => part.whole() is some(argument) and argument < 0
    }

    for k in start..at { expect tree.value(k, 2) is not none }
    return false
  }

  for k in start..start + 10 {
    n = k % 4 - 1
    expect tree.value(k, n) is some(expected) and simplified.value(k, n).equals(expected)
  }

  true
}

test "nested terms agree with a calculator" (
  seed: Int,
  depth: Depth,
  start: Start,
  may_fall: Bool,
) {
  tree = drawn_terms.draw(seed, depth, may_fall)
  _ = expect_agreement(tree, start)
}

test "many deep terms are accepted, and many are undefined" {
  var accepted = 0
  for seed in 0..200 {
    if expect_agreement(drawn_terms.draw(seed, 3), seed % 6) { accepted += 1 }
  }

  expect 50 <= accepted <= 150
}

// Each of these is 1 wherever X is defined and isn't 0.
const ones: List<Text> = [
  "1 + 0*X",
  "X + 1 - X",
  "X^0",
  "X/X",
  "X*X^-1",
  "1/(1/X)/X",
  "2^(k + 0*X)/2^k",
  "k^(X^0)/k",
  "(1 + 0*X)^k",
  "(k + X - X)!/k!",
]

test "trouble isn't lost inside any two operations" {
  one = each(ones).replace("X", "({each(ones)})")
  expect are_equal(one.replace("X", "(k + 5)"), "1")
  expect trouble_with(1, one.replace("X", "(1/(k - 5))")) == "zero_divisor k - 5 at 5"
  expect trouble_with(1, one.replace("X", "(1/(4 - k)!)")) == "negative_factorial 4 - k at 5"
  expect trouble_with(1, one.replace("X", "(k^k)")) == "base k^k"
}
