// Reads an expression such as `(2k + 1)/(k + 1)! - 3*0.5^k`.
import big { Nat }
import scan { Scanner }
import ./expression { Expression }

const digits = ascii_set("0123456789")
const letters = ascii_set_where(c => c is 'a'..='z' | 'A'..='Z')

pub fn parse(text: Str) -> Expression fails scan.ParseError {
  var input = scan.new(text)
  parsed = parse_sum(edit input) catch TooDeep {} { fail input.error("this is nested too deeply") }
  if input.skip_to_token() is not none { fail input.error("expected +, -, *, /, ^ or !") }
  parsed
}

// Says whether the text has the variable anywhere but just before a (, spaces aside.
pub fn has_plain_use(text: Str, name: Str) -> Bool {
  text.split_text(name).list()[1..].any(after => not after.trim_start().starts_with("("))
}

fn parse_sum(edit input: Scanner) -> Expression {
  var parts = List<Expression>()
  loop {
    if input.eat_token("-") {
      parts.push(:negative(parse_product(edit input)))
    } else if input.eat_token("+") or parts.is_empty() {
      parts.push(parse_product(edit input))
    } else {
      return expression.sum_of(parts)
    }
  }
}

fn parse_product(edit input: Scanner) -> Expression {
  var factors: List<Expression> = [parse_power(edit input)], has_just_divided = false
  loop {
    if input.eat_token("/") {
      factors.push(:reciprocal(parse_power(edit input)))
      has_just_divided = true
    } else if input.eat_token("*") {
      factors.push(parse_power(edit input))
      has_just_divided = false
    } else if input.skip_to_token() is some(next) and (next == '(' or letters.has(next)) {
      // People disagree about whether 1/2k is k/2 or 1/(2k).
      if has_just_divided {
        fail input.error("it isn't clear whether this is part of the divisor: add parentheses or *")
      }

      factors.push(parse_power(edit input))
    } else {
      return expression.product_of(factors)
    }
  }
}

fn parse_power(edit input: Scanner) -> Expression {
  max_depth 500  // This keeps every walk over an expression well within the stack.

  if input.eat_token("-") { return :negative(parse_power(edit input)) }
  base = parse_factorial(edit input)
  if not (input.eat_token("^") or input.eat_token("**")) { return base }
  exponent = parse_power(edit input)

  // Nor do they agree about whether 3^2k is 9k or 3^(2k).
  if input.peek_byte() is some(next) and letters.has(next) and ends_in_digit(input.text_since(0)) {
    fail input.error("it isn't clear whether this is part of the exponent: add parentheses or *")
  }

  :power(base, exponent)
}

fn ends_in_digit(text: Str) -> Bool { text.bytes.last() is some(last) and digits.has(last) }

fn parse_factorial(edit input: Scanner) -> Expression {
  atom = parse_atom(edit input)
  if not input.eat_token("!") { return atom }
  if input.skip_to_token() == '!' { fail input.error("double factorials aren't supported") }
  :factorial(atom)
}

fn parse_atom(edit input: Scanner) -> Expression {
  if input.eat_token("(") {
    inner = parse_sum(edit input)
    if not input.eat_token(")") { fail input.error("expected an operator or )") }
    return inner
  }

  start = input.offset()
  word = input.eat_while(letters)
  if word.size == 1 { return :name(word) }

  // Otherwise log(2) would be read as a product.
  if word.size > 1 {
    fail input.error_at(
      start,
      "a variable is one letter, and there are no functions such as {word}",
    )
  }

  parsed = parse_number(edit input)

  // To a programmer, 2e-3 is 0.002 and not 2*e - 3.
  if starts_power_of_ten(input) {
    fail input.error("scientific notation isn't supported: write 2e-3 as 2*10^-3")
  }

  parsed
}

// Looks ahead for something like e-3 or E6.
fn starts_power_of_ten(take input: Scanner) -> Bool {
  if not (input.eat("e") or input.eat("E")) { return false }
  _ = input.eat("+") or input.eat("-")
  not input.eat_while(digits).is_empty()
}

// A decimal is exact, so 0.25 is 25/100.
fn parse_number(edit input: Scanner) -> Expression {
  whole = input.eat_while(digits)
  if whole.is_empty() { fail input.error("expected a number, a variable or (") }
  if not input.eat(".") { return number(whole) }
  places = input.eat_while(digits)
  if places.is_empty() { fail input.error("expected a digit") }
  :product([number(whole + places), :reciprocal(number("1" + "0".repeat(places.size)))])
}

fn number(text: Str) -> Expression {
  :number(Nat.parse_decimal(text, text.size) else panic("these are all digits"))
}
