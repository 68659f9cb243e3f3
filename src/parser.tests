// Returns the expression as it was understood, or the column and text of the complaint.
fn understood(text: Str) -> Text {
  parsed = parse(text) catch e { return "{e.column}: {e.message}" }
  "{parsed}"
}

test "operators bind as they do in mathematics" {
  expect understood("1-k*2/3+ k^2") == "1 - k*2/3 + k^2"
  expect understood("1-(k-2)") == "1 - (k - 2)"
  expect understood("1/(k*2)") == "1/(k*2)"
  expect understood("2^3^k") == "2^(3^k)"
  expect understood("2^-k*3") == "2^(-k)*3"
  expect understood("k!^2 + 2^k!") == "(k!)^2 + 2^(k!)"
  expect understood("k**2 * -3") == "k^2*(-3)"
  expect parse("-1^k") == :negative(parse("1^k"))
}

test "a * can be left out" {
  expect understood("2k(k+1)(k+2)") == "2*k*(k + 1)*(k + 2)"
  expect understood("2k! + (2k)!") == "2*k! + (2*k)!"
  expect understood("k^2(k+1) + k^2 k!") == "k^2*(k + 1) + k^2*k!"
}

expect understood("0.25^k") == "(25/100)^k"
expect understood("2e - 3 + 2*e-3 + 2e-n") == "2*e - 3 + 2*e - 3 + 2*e - n"

test "what could be read in two ways is refused" {
  divisor = "it isn't clear whether this is part of the divisor: add parentheses or *"
  expect understood("1/2k") == "4: {divisor}"
  expect understood("1/k(k+1)") == "4: {divisor}"
  expect understood("3^2k")
    == "4: it isn't clear whether this is part of the exponent: add parentheses or *"
  expect understood(each("2e-3", "2E+3", "2e3"))
    == "2: scientific notation isn't supported: write 2e-3 as 2*10^-3"
  expect understood("k!!") == "3: double factorials aren't supported"
  expect understood("log(2)")
    == "1: a variable is one letter, and there are no functions such as log"
}

test "no part of a number, as programs write it, is read as a variable" (whole: u8, power: u8) {
  number = each("{whole}", "{whole}.{power}", "{whole}.", ".{whole}", "{whole}_000", "0x{whole}")
    + each(["", "e{power}", "e+{power}", "e-{power}", "E{power}", "E+{power}", "E-{power}"])
  parsed = parse(
    each("#", "#*k", "#k", "k/(#)", "(1 + #)^k", "k - # + 1").replace("#", number)
  ) catch _ {
    return
  }

  expect parsed.names().all(name => name == "k")
}

test "a mistake is reported with its column" {
  expect understood("") == "1: expected a number, a variable or ("
  expect understood("k + ") == "5: expected a number, a variable or ("
  expect understood("(k") == "3: expected an operator or )"
  expect understood("k 2") == "3: expected +, -, *, /, ^ or !"
  expect understood("k²") == "2: expected +, -, *, /, ^ or !"
  expect understood("1.") == "3: expected a digit"
  expect understood("(".repeat(600)) == "501: this is nested too deeply"
}

test "what's printed reads back the same" (picks: List<u8>) {
  tokens = ["k", "2", "+", "-", "*", "/", "^", "!", "(k+1)", "(-3)", "(k/2)", "(k!)", "(2^k)"]
  var text = ""

  // Keeping only what still parses makes long expressions likely.
  for pick in picks {
    longer = text + tokens[Int(pick) % tokens.size]
    parsed = parse(longer + "(7)") catch _ { continue }
    expect parse("{parsed}") == parsed
    text = longer
  }
}
