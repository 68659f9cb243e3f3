// Works out a formula at the sizes that --at gives.
import big { Integer }
import ./condition { Condition }
import ./expansion
import ./expression
import ./letters { Letter }
import ./parser
import ./rational { Rational }
import ./trouble { Trouble }

// Only `read` makes one, so it has an integer for each size.
pub type SizeValues { values: Map<Letter, Integer> }

pub type Refusal =
  | malformed(Text)
  | repeated(Letter)
  | unknown(Letter, sizes: List<Letter>)
  | missing(Letter)
  | outside(Condition)

// Each text is like `n = 10, m = 4`. Returns none if there are no texts.
pub fn read(texts: [Text], sizes: [Letter]) -> SizeValues? {
  if texts.is_empty() { return none }
  var values = Map<Letter, Integer>()
  for text in texts.filter(text => not text.is_blank()) {
    for item in text.split(',') {
      (size, number) = read_item(item) else fail Refusal.malformed(item.trim())
      if not sizes.has(size) { fail Refusal.unknown(size, sizes) }
      if values.has(size) { fail Refusal.repeated(size) }
      values[size] = number
    }
  }

  if sizes.first_where(size => not values.has(size)) is some(size) { fail Refusal.missing(size) }
  SizeValues { values }
}

fn read_item(item: Str) -> (Letter, Integer)? {
  (name, rest) = item.cut('=')
  number = parser.parse(try rest) catch _ { return none }
  (try letters.of(name.trim()), try expansion.to_integer(number))
}

// The formula and the conditions have passed their check.
pub fn SizeValues.value(self, formula: Str, conditions: [Condition]) -> Rational {
  // No value is given outside the conditions.
  claim if succeeds {
    every condition in conditions { @meets(condition) }
  }

  for condition in conditions {
    if not @meets(condition) { fail Refusal.outside(condition) }
  }

  @work_out(formula)
}

fn SizeValues.meets(self, condition: Condition) -> Bool {
  not @work_out(condition.greater).is_less(@work_out(condition.lesser))
}

fn SizeValues.work_out(self, text: Str) -> Rational {
  var written = parser.parse(text) catch _ { panic("the check read this text") }
  for size, number in @values {
    written = written.with_value("{size}", expression.of_integer(number))
  }

  value = expansion.expand(written) catch Trouble(_) { panic("the check found this to be defined") }

  value.to_constant() else panic("each size has a value")
}
