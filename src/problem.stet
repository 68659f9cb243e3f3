// The single sum that the user asked about.
import ./expression { Expression }
import ./hypergeometric { Combination, Scope, Weight }
import ./input
import ./integers { integer }
import ./letters { Letter }
import ./linear { Linear }
import ./range { Range }
import ./simplify
import ./trouble { Trouble }
import ./undefined_point

// Only `read` makes one, so the term is defined all through the range.
pub type Problem {
  pub readonly written: Expression,
  pub readonly term: Combination,
  pub readonly range: Range,
}
  // No factorial such as (5 - k)! is ever summed.
  claim @term.has_positive_slopes()

pub fn Problem.sizes(self) -> List<Letter> { letters.named_in(:name(@range.length)) }

pub fn Problem.depends_on_length(self) -> Bool {
  @term.terms.any(part => part.weight != Weight.one())
}

pub type Refusal = bad_start | bad_end | two_indexes(Text, Text)

pub fn read(term_text: Str, start_text: Str, end_text: Str) -> Problem {
  written = input.parse("the term", term_text)
  (start, end) = (input.parse("--from", start_text), input.parse("--to", end_text))
  input.refuse_functions(term_text, written, end.names())
  examine(written, read_range(written, start, end))
}

// Returns none if `read` would refuse the range, or would pick another index.
pub fn read_with_index(term_text: Str, index: Str, start: Expression, end: Expression) -> Problem? {
  written = input.parse("the term", term_text)
  range = read_range(written, start, end) catch _ { return none }
  if range.index == index { examine(written, range) } else { none }
}

fn examine(written: Expression, range: Range) -> Problem {
  scope = range.term_scope()
  term = simplify.simplify(written, scope) catch Trouble(met) {
    trouble: Trouble = match met {
      :undefined(found) => :undefined(undefined_point.earliest(written, scope, found))
      :unsupported(_) => met
    }

    fail input.BadTerm { trouble, range }
  }

  Problem { written, term, range }
}

// The length is the variable in the upper limit, and the index is the term's other variable.
fn read_range(term: Expression, start: Expression, end: Expression) -> Range {
  [length] = end.names() else fail Refusal.bad_end
  last = read_limit(end, length) else fail Refusal.bad_end
  if last.slope.sign() <= 0 { fail Refusal.bad_end }
  if not start.names().is_empty() { fail Refusal.bad_start }
  first = read_limit(start, length) else fail Refusal.bad_start
  index = match term.names().filter(name => name != length) {
    [] => if length == "k" { "i" } else { "k" }
    [only] => only
    [one, another, ..] => fail Refusal.two_indexes(one, another)
  }

  Range {
    index,
    start: first.offset,
    length,
    slope: integers.to_count(last.slope),
    offset: last.offset,
  }
}

fn read_limit(limit: Expression, length: Str) -> Linear? {
  everywhere = Scope { index: length, start: integer(Int.min_value()) }
  value = simplify.simplify(limit, everywhere) catch Trouble(_) { return none }
  Linear.from(value)
}
