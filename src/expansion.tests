import ./drawn_terms
import ./model { Exact }
import ./parser

fn read(text: Str) -> Multivariate { expand(parser.parse(text)) }

fn trouble_with(text: Str) -> Text {
  _ = read(text) catch Trouble(found) {
    return match found {
      :unsupported(trouble.Unsupported { part, rule }) => "{rule.name}: {part}"
      :undefined(trouble.Undefined { part, cause, .. }) => "{cause.name}: {part}"
    }
  }

  "none"
}

test "polynomials and powers are multiplied out" {
  expect read("c*(j - i)/2^(n - j)") == read("c*j*2^j*0.5^n - c*i*2^j*0.5^n")
  expect read("(a + b)^3") == read("a^3 + 3a^2*b + 3a*b^2 + b^3")
  expect read("3!/(-3*2^i*(5^j)^2)") == read("-2^(1 - i)*25^-j")
  expect read("(2^i)^-2") == read("4^-i") and read("(-1)^(2j + 1)") == read("-1")
  expect read("0^0 + j^0 + 0^2") == read("2")
}

test "a divisor or a factorial with a letter is named, even if it would cancel" {
  expect trouble_with("(j^2 - i^2)/(j - i)") == "divisor: j - i"
  expect trouble_with("0*(1/j)^0") == "divisor: j"
  expect trouble_with("j*j^-1") == "divisor: j"
  expect trouble_with("1/(j - j + 1)") == "divisor: j - j + 1"
  expect trouble_with("1/(2^j + 2^j)") == "divisor: 2^j + 2^j"
  expect trouble_with("1/(0*2^j)") == "divisor: 0*2^j"
  expect trouble_with("1/j^0") == "divisor: j^0"
  expect trouble_with("2^(j/j)") == "divisor: j"
  expect trouble_with("n! - n!") == "factorial: n"
  expect trouble_with("(j - j)!") == "factorial: j - j"
}

test "other powers are refused" {
  expect trouble_with("2^(i*j)") == "exponent: i*j"
  expect trouble_with("4^(j/2)") == "exponent: j/2"
  expect trouble_with("x^j") == "base: x^j"
  expect trouble_with("0^j") == "base: 0^j"
  expect trouble_with("(2^i)^j") == "base: (2^i)^j"
  expect trouble_with("(1/2)!") == "factorial: 1/2"
}

test "a part that's undefined everywhere is reported" {
  expect trouble_with("0*j/(2 - 2)") == "zero_divisor: 2 - 2"
  expect trouble_with("j + 0^-1") == "zero_divisor: 0"
  expect trouble_with("j^(0*(-1)!)") == "negative_factorial: -1"
}

fn value_of(value: Multivariate, k: Int, n: Int) -> Exact? {
  var total = model.exact(0)
  for monomial, coefficient in value.terms {
    var term = Exact { top: coefficient.numerator, bottom: coefficient.denominator }
    for (letter, at) in [(letters.Letter('k'), k), (letters.Letter('n'), n)] {
      base = monomial.base(letter)
      term = term
        .times(try model.power(model.exact(at), monomial.degree(letter)))
        .times(try model.power(Exact { top: base.numerator, bottom: base.denominator }, at))
    }

    total = total.plus(term)
  }

  total
}

test "whatever is accepted is defined everywhere, and keeps its value" {
  var accepted = 0
  for seed in 0..600 {
    tree = drawn_terms.draw(seed, drawn_terms.Depth(seed % 3 + 1))
    value = read(tree.typed()) catch Trouble(_) { continue }
    accepted += 1
    for k in -3..=3 {
      expected = tree.value(k, 2 - k) else panic("{tree.typed()} is undefined at {k}")
      expect value_of(value, k, 2 - k) is some(found) and found.equals(expected)
    }
  }

  expect accepted >= 100
}
