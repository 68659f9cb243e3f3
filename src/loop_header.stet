// Cuts up the text of one --for, such as `i = 1 to 2n by 2`.
import big { Integer }
import ./expansion
import ./expression { Expression }
import ./input
import ./letters { Letter }
import ./parser

// A loop whose limits haven't been examined.
pub data Header { index: Letter, first: Expression, last: Expression, step: Integer, typed: Text }

pub type Refusal = malformed(typed: Text) | bad_step(typed: Text)

pub fn read(text: Str) -> Header {
  typed = text.trim()
  (name, some(limits)) = typed.cut('=') else fail Refusal.malformed(typed)
  index = letters.of(name.trim()) else fail Refusal.malformed(typed)
  (first, rest) = cut_at_word(limits, "to") else fail Refusal.malformed(typed)
  (last, step) = cut_at_word(rest, "by") else (rest, "1")
  Header {
    index,
    first: input.parse("the start of the loop over {index}", first.trim()),
    last: input.parse("the end of the loop over {index}", last.trim()),
    step: read_step(step) else fail Refusal.bad_step(typed),
    typed,
  }
}

fn read_step(text: Str) -> Integer? {
  written = parser.parse(text) catch _ { return none }
  step = try expansion.to_integer(written)
  if step.is_zero() { none } else { step }
}

// The word has to stand on its own, so that `1 too` isn't read as `1 to o`.
fn cut_at_word(text: Str, word: Str) -> (Str, Str)? {
  (before, rest) = text.cut_text(word)
  after = try rest
  if [before.last_bytes(1), after.first_bytes(1)].any(next => letters.of(next) is not none) {
    return none
  }

  (before, after)
}
