// The sum that the user asked about.
import big { Integer }
import ./expression { Expression }
import ./hypergeometric { Combination, Weight }
import ./input
import ./integers { Count, integer }
import ./letters { Letter }
import ./notation
import ./polynomial { Polynomial }
import ./simplify { Linear, Scope }

// The index runs from `start` to `slope*length + offset`.
pub data Range { index: Text, start: Integer, length: Text, slope: Count, offset: Integer }
  where slope > 0 and index != length

pub fn Range.end(self) -> Expression {
  notation.write_polynomial(Polynomial.linear(integer(@slope), @offset), @length)
}

spec fn Range.end_at(self, length: Int) -> Int { @slope * length + @offset.value() }

// Returns the least length at which the range's end is at least `point`.
pub fn Range.length_reaching(self, point: Integer) -> Integer {
  claim @end_at(result.value() - 1) < point.value() <= @end_at(result.value())

  integers.floor_quotient(@offset.sub(point), integer(@slope)).neg()
}

// Where the term has to be defined. The length has no limit, so this has no end.
pub fn Range.term_scope(self) -> Scope { Scope { index: @index, start: @start, fixed: @length } }

// Where a sum up to the index has to be defined, which includes the empty sum.
pub fn Range.partial_scope(self) -> Scope { Scope { ..@term_scope(), start: @start.sub_int(1) } }

// Where the final formula has to be defined. That leaves out the empty sum if it has a negative
// length, which nobody needs and which can make a formula longer.
pub fn Range.formula_scope(self) -> Scope {
  // It covers every sum that has a term, and none that ends before the empty one does.
  claim @end_at(result.start.value() - 1) < @start.value() <= @end_at(result.start.value()) + 1

  empty = @length_reaching(@start.sub_int(1))
  Scope { index: @length, start: if empty.negative { @length_reaching(@start) } else { empty } }
}

// Only `read` makes one, so the term is defined all through the range.
pub type Problem {
  pub readonly written: Expression,
  pub readonly term: Combination,
  pub readonly range: Range,
}

pub fn Problem.sizes(self) -> List<Letter> { letters.named_in(:name(@range.length)) }

pub fn Problem.depends_on_length(self) -> Bool {
  @term.terms.any(part => part.weight != Weight.one())
}

pub type Refusal =
  | bad_start
  | bad_end
  | two_indexes(Text, Text)
  | unsupported(simplify.Unsupported, Range)
  | undefined(simplify.Undefined, Range)

pub fn read(term_text: Str, start_text: Str, end_text: Str) -> Problem {
  written = input.parse("the term", term_text)
  (start, end) = (input.parse("--from", start_text), input.parse("--to", end_text))
  input.refuse_functions(term_text, written, end.names())
  examine(written, read_range(written, start, end))
}

// Returns none if `read` would refuse the range, or would pick another index.
pub fn read_with_index(term_text: Str, index: Str, start: Expression, end: Expression) -> Problem? {
  written = input.parse("the term", term_text)
  range = read_range(written, start, end) catch _ { return none }
  if range.index == index { examine(written, range) } else { none }
}

fn examine(written: Expression, range: Range) -> Problem {
  term = simplify.simplify(written, range.term_scope()) catch e {
    match e {
      simplify.Undefined(found) => fail Refusal.undefined(found, range)
      simplify.Unsupported(found) => fail Refusal.unsupported(found, range)
      integers.TooLarge(too_large) => fail too_large
    }
  }

  Problem { written, term, range }
}

// The length is the variable in the upper limit, and the index is the term's other variable.
fn read_range(term: Expression, start: Expression, end: Expression) -> Range {
  [length] = end.names() else fail Refusal.bad_end
  last = read_limit(end, length) else fail Refusal.bad_end
  if last.slope.sign() <= 0 { fail Refusal.bad_end }
  if not start.names().is_empty() { fail Refusal.bad_start }
  first = read_limit(start, length) else fail Refusal.bad_start
  index = match term.names().filter(name => name != length) {
    [] => if length == "k" { "i" } else { "k" }
    [only] => only
    [one, another, ..] => fail Refusal.two_indexes(one, another)
  }

  Range {
    index,
    start: first.offset,
    length,
    slope: integers.to_count(last.slope),
    offset: last.offset,
  }
}

fn read_limit(limit: Expression, length: Str) -> Linear? {
  everywhere = Scope { index: length, start: integer(Int.min_value()) }
  value = simplify.simplify(limit, everywhere) catch simplify.Undefined(_)
      | simplify.Unsupported(_) {
    return none
  }

  simplify.to_linear(value)
}
