// A verdict of no formula with its reasons, and the check that it has to pass before it's shown.
import ./equation { Equation, Refutation }
import ./expression
import ./gosper { Form }
import ./hypergeometric { Term }
import ./notation
import ./polynomial { Polynomial }
import ./problem { Problem }
import ./ratio { Ratio }
import ./read_back
import ./shifts
import ./simplify
import ./trouble { Trouble }

// The kind of formula that's ruled out. When the length is also in the term, a sum can have a
// formula without telescoping, as the binomial theorem shows. So less is ruled out.
pub type Kind = hypergeometric | telescoping

// The left side of Gosper's equation for one power of the index.
pub data Trial { x: Text, left_side: Text }

// These are the very texts that get printed, so the check also covers how they were written out.
pub data Verdict {
  kind: Kind,
  ratio: Ratio,  // of a part that doesn't telescope
  a: Text,
  b: Text,
  c: Text,
  degree_bound: Int,
  trials: List<Trial>,     // one for each degree up to the bound, or none at all
  refutation: Refutation,  // only for the check
}

// Above this degree, the trials are too many to be worth reading.
const highest_listed_degree = 4

pub fn write(problem: Problem, part: Term, form: Form, refutation: Refutation) -> Verdict {
  proved require part.has_positive_slopes()

  (k, equation) = (problem.range.index, form.equation())
  degree_bound = equation.degree_bound()
  trial_count = if 0 <= degree_bound <= highest_listed_degree { degree_bound + 1 } else { 0 }
  Verdict {
    kind: if problem.depends_on_length() { :telescoping } else { :hypergeometric },
    ratio: ratio.write(problem, part),
    a: text_of(form.a, k),
    b: text_of(form.b, k),
    c: text_of(form.c, k),
    degree_bound,
    trials: List.filled_by(trial_count, degree => {
      x = Polynomial.monomial(degree)
      Trial { x: text_of(x, k), left_side: text_of(equation.left_side(x), k) }
    }),
    refutation,
  }
}

fn text_of(polynomial: Polynomial, k: Str) -> Text { "{notation.write_polynomial(polynomial, k)}" }

// Reads the verdict back, and tests each of its statements. Gosper's theorem does the rest.
pub fn holds(problem: Problem, verdict: Verdict) -> Bool {
  claim if succeeds and result {
    printed_form(verdict, problem.range.index) is some(form) and form.has_no_solution()
  }

  k = problem.range.index
  form = printed_form(verdict, k) else return false
  equation = form.equation()
  equation.is_refuted_by(verdict.refutation)
    and ratio.holds(problem, verdict.ratio)
    and is_form_of(form, verdict.ratio, k)
    and shifts.are_apart(form.a, form.b)
    and is_right_kind(verdict.kind, problem)
    and lists_each_trial(verdict, equation, k)
}

pub fn printed_form(verdict: Verdict, k: Str) -> Form? {
  a = try read_back.polynomial(verdict.a, k)
  b = try read_back.polynomial(verdict.b, k)
  c = try read_back.polynomial(verdict.c, k)
  if a.is_zero() or b.is_zero() or c.is_zero() { none } else { Form { a, b, c } }
}

// Says whether the ratio is a(k)/b(k) * c(k + 1)/c(k).
fn is_form_of(form: Form, ratio: Ratio, k: Str) -> Bool {
  printed = read_back.quotient(ratio.value, k) else return false
  printed.top.mul(form.b).mul(form.c) == printed.bottom.mul(form.a).mul(form.c.shift(1))
}

// Sees whether every length gives the same terms as 1 does. It takes nothing from
// `Problem.depends_on_length`.
fn is_right_kind(kind: Kind, problem: Problem) -> Bool {
  (length, scope) = (problem.range.length, problem.range.term_scope())
  if not problem.written.names().has(length) { return kind is :hypergeometric }
  at_one = problem.written.with_value(length, expression.of_int(1))
  term_at_one = simplify.simplify(at_one, scope) catch Trouble(_) { return false }
  term_at_one.sub(problem.term).is_zero() == (kind is :hypergeometric)
}

fn lists_each_trial(verdict: Verdict, equation: Equation, k: Str) -> Bool {
  if verdict.degree_bound != equation.degree_bound() { return false }
  for degree, trial in verdict.trials {
    x = Polynomial.monomial(degree)
    if read_back.polynomial(trial.x, k) != x { return false }
    if read_back.polynomial(trial.left_side, k) != equation.left_side(x) { return false }
  }

  verdict.trials.is_empty() or verdict.trials.size == verdict.degree_bound + 1
}
