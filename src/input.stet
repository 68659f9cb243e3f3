// The first steps in reading what the user typed, which a single sum and nested loops share.
import scan
import ./expression { Expression }
import ./parser
import ./range { Range }
import ./trouble { Trouble }

pub type Refusal = unreadable(what: Text, text: Text, error: scan.ParseError) | function(Text)

// The user's own term has trouble. There's no range if the sum follows the rules for loops.
pub data BadTerm { trouble: Trouble, range: Range? }

pub fn parse(what: Str, text: Str) -> Expression {
  parser.parse(text) catch error { fail Refusal.unreadable(what, text, error) }
}

// T(i - 1) is parsed as a product, so something else has to show that T is a variable. `known` are
// those that the range uses.
pub fn refuse_functions(term_text: Str, written: Expression, known: [Text]) {
  for name in written.names() {
    if not known.has(name) and not parser.has_plain_use(term_text, name) {
      fail Refusal.function(name)
    }
  }
}
