import random
import ./expansion
import ./loops
import ./model { Piece, Small }
import ./parser
import ./simplify
import ./trouble { Trouble }

fn scope_from(start: Int) -> Scope { Scope { index: "k", start: integer(start), fixed: "n" } }

fn value_of(text: Str, start: Int) -> Combination {
  simplify.simplify(parser.parse(text), scope_from(start))
}

fn tidied(text: Str, start: Int = 1) -> Text { "{write(value_of(text, start), scope_from(start))}" }

test "polynomials are factored" {
  expect tidied("k^3/3 + k^2/2 + k/6") == "k*(k + 1)*(2*k + 1)/6"
  expect tidied("(2 - 2k^4)/(k^2 + 4k + 4)") == "-2*(k - 1)*(k + 1)*(k^2 + 1)/(k + 2)^2"
  expect tidied("k - k") == "0"
  expect tidied("-1/2") == "-1/2"
}

test "powers and factorials take in their neighbors" {
  expect tidied("2*2^k - 2") == "2^(k + 1) - 2"
  expect tidied("(1/2)^k/4") == "1/2^(k + 2)"
  expect tidied("(-2/3)^k*(-1)^n*n^2") == "n^2*(-1)^n*(-2/3)^k"
  expect tidied("(k + 1)*k!") == "(k + 1)!"
  expect tidied("2(k + 1)(2k + 1)(2k)!/k!^2") == "(2*k + 2)!/(k!)^2"
}

test "a factorial isn't lowered to where it would be undefined" {
  expect tidied("k/k!", start: 1) == "1/(k - 1)!"
  expect tidied("k/k!", start: 0) == "k/k!"
}

expect tidied("-(k + 2)/2^k + 2") == "2 - (k + 2)/2^k"

test "a difference is left as a subtraction of polynomials" {
  expect "{write_difference(value_of("(k + 1)! - 1", 0), scope_from(1))}" == "((k + 1) - 1)*k!"
  expect "{write_difference(value_of("k/(k + 1)", 0), scope_from(1))}"
    == "(k^2 - (k^2 - 1))/(k*(k + 1))"
}

test "what's written has the same value" (left: List<Piece>, right: List<Piece>, start: Small) {
  text = "{model.product_text(left)} - n*2^n*{model.product_text(right)}"
  value = value_of(text, start) catch Trouble.undefined(_) { return }
  written = parser.parse("{write(value, scope_from(start))}")
  for k in start..start + 5 {
    expected = model.value(parser.parse(text), k, 3) else panic("the term is defined")
    expect model.value(written, k, 3) is some(found) and found.equals(expected)
  }
}

fn rewritten_freely(text: Str, hints: [Str] = []) -> Text {
  likely = hints.filter_map(hint => expansion.parse_affine(hint))
  "{write_multivariate(expansion.expand(parser.parse(text)), likely)}"
}

test "a value in one letter is written as usual" {
  expect rewritten_freely("n^2/2 - n/2") == "n*(n - 1)/2"
  expect rewritten_freely("2*2^h - h - 2") == "2^(h + 1) - (h + 2)"
  expect rewritten_freely("n - n") == "0" and rewritten_freely("-14/4") == "-7/2"
}

test "with several letters, shared factors are taken out" {
  expect rewritten_freely("p*n*m") == "m*n*p"
  expect rewritten_freely("(n^2 + n)(m^2 + m)/4") == "m*n*(m + 1)*(n + 1)/4"
  expect rewritten_freely("m*n - n^2/2 + n/2") == "n*(2*m - n + 1)/2"
  expect rewritten_freely("-2a - 4b") == "-2*(a + 2*b)"
  expect rewritten_freely("c*2^(n + 1) - 2c") == "2*c*(2^n - 1)"
  expect rewritten_freely("4a*2^m/3^n + 4b*2^m/3^n") == "(a + b)*2^(m + 2)/3^n"
  expect rewritten_freely("(n + 1)*(m*2^n - 3^n + m)") == "(n + 1)*(m*2^n - 3^n + m)"
  expect rewritten_freely("m*(1 - n)") == "-m*(n - 1)"
}

test "a hint is taken out as often as it divides" {
  expect rewritten_freely("(b - a + 1)^2*(a + b)/2", ["a - c", "2b - 2a + 2"])
    == "(b - a + 1)^2*(a + b)/2"
}

test "whatever is written reads back as the same value" (seed: Int) {
  var rng = random.new(seed)
  value = expansion.expand(parser.parse(loops.draw_term(edit rng, 3)))
  hints = [Affine.of('n').sub(Affine.of('m')), Affine.of('i').sub(Affine.of('n')).add_int(1)]
  expect expansion.expand(parser.parse("{write_multivariate(value, hints)}")) == value
}
