// A printed ratio of neighboring terms, and the check that it has to pass before it's shown.
import scan { ParseError }
import ./fraction { Fraction }
import ./hypergeometric { Combination, Term }
import ./notation
import ./parser
import ./problem { Problem }
import ./read_back
import ./simplify
import ./trouble { Trouble }

// These are the very texts that get printed. There is no `part` if the whole term is of one kind.
pub data Ratio { part: Text?, value: Text }

pub fn write(problem: Problem, part: Term) -> Ratio {
  proved require part.has_positive_slopes()

  value = "{notation.write_fraction(part.neighbor_ratio(), problem.range.index)}"
  if problem.term.terms.size == 1 { return Ratio { part: none, value } }
  Ratio { part: "{notation.write(Combination([part]), problem.range.term_scope())}", value }
}

// Says whether there is one true ratio for each of the term's parts.
pub fn all_hold(problem: Problem, ratios: [Ratio]) -> Bool {
  parts = ratios.filter_map(ratio => checked_part(problem, ratio))
  parts.size == ratios.size and Combination(parts).sub(problem.term).is_zero()
}

// Says whether the part is all that the term has of one kind, and whether this is its ratio.
pub fn holds(problem: Problem, ratio: Ratio) -> Bool { checked_part(problem, ratio) is not none }

fn checked_part(problem: Problem, ratio: Ratio) -> Term? {
  matching_part(problem, ratio) catch ParseError(_) | Trouble(_) { none }
}

// The next term comes from putting k + 1 in the text, so this takes nothing from `Term.step`.
fn matching_part(problem: Problem, ratio: Ratio) -> Term? {
  (index, scope) = (problem.range.index, problem.range.term_scope())
  if (ratio.part is none) != (problem.term.terms.size == 1) { return none }
  written = if ratio.part is some(text) { parser.parse(text) } else { problem.written }
  part = simplify.simplify(written, scope)
  [only] = part.terms else return none
  if problem.term.sub(part).terms.size != problem.term.terms.size - 1 { return none }

  // A factor that cancels could leave the ratio undefined where the term isn't 0.
  printed = try read_back.quotient(ratio.value, index)
  value = Fraction(printed.top, printed.bottom)
  if value.denominator.degree() != printed.bottom.degree() { return none }

  next = simplify.simplify(written.shifted(index, 1), scope)
  if part.mul(Combination.of(value)).sub(next).is_zero() { only } else { none }
}
