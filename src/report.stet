// Words each answer for the user. The algebra in it has all been written out and checked already.
import ./condition { Condition }
import ./evaluation { SizeValues }
import ./problem { Problem }
import ./proof { Proof }
import ./verdict { Kind, Verdict }

pub fn formula(problem: Problem, found: Proof) -> Text {
  proved require proof.holds(problem, found) returns true

  // The answer that's given is the formula that was checked.
  claim result.contains(" is\n\n  {found.formula}\n\nfor every integer ")

  (k, n) = (problem.range.index, problem.range.length)
  """
    The {sum_title(problem)} is

      {found.formula}

    for every integer {n} >= {problem.range.formula_scope().start}.{constant_term_note(problem)}

    Method
    {indented(ratios(found, k))}
      Gosper's algorithm finds an expression whose successive differences are the terms:
        S({k}) = {found.partial_sum}

    {induction(problem, found)}

    Each equation in the proof was checked as an exact identity.
    """
}

pub fn value(problem: Problem, found: Proof, sizes: SizeValues) -> Text {
  proved require proof.holds(problem, found) returns true

  least = problem.range.formula_scope().start
  "{sizes.value(found.formula, [Condition { greater: problem.range.length, lesser: "{least}" }])}"
}

// The line that goes with a value, which can't show how the sum was read.
pub fn caption(problem: Problem) -> Text {
  "The {sum_title(problem)}.{constant_term_note(problem)}\n"
}

fn sum_title(problem: Problem) -> Text {
  range = problem.range
  "sum of {problem.written} for {range.index} = {range.start} to {range.end()}"
}

// Someone who types n^2 may have meant n as the index.
fn constant_term_note(problem: Problem) -> Text {
  (k, n) = (problem.range.index, problem.range.length)
  if problem.written.names() != [n] { return "" }
  " The terms are all the same, since {n} is the limit and {k} is the index."
}

fn indented(text: Str) -> Text { text.lines().map(line => "  {line}").join("\n") }

fn ratios(found: Proof, k: Str) -> Text {
  if found.ratios.is_empty() {
    return "Every term is 0, so neighboring terms have no ratio."
  }

  if found.ratios is [only] {
    return """
      Neighboring terms, where they aren't 0, have the ratio
        term({k} + 1)/term({k}) = {only.value}
      """
  }

  var text = "The term has parts of different kinds, each with its own ratio of neighbors:"
  for each in found.ratios {
    part = each.part else panic("the check passes only one ratio for the whole term")
    text.add("\n  {part} has the ratio {each.value}")
  }

  text
}

fn induction(problem: Problem, found: Proof) -> Text {
  range = problem.range
  (k, before) = (range.index, range.partial_scope().start)
  fixed = if problem.depends_on_length() { ", with {range.length} held fixed" } else { "" }
  """
    Proof by induction that S({k}) is the sum up to {k}, for every {k} >= {before}{fixed}
      Base. The sum up to {before} is empty, and
    {chain("S({before})", [found.base, "0"])}
      Step. For every {k} >= {range.start},
    {chain("S({k}) - S({k} - 1)", found.differences)}
      That is term({k}). So if S({k} - 1) is the sum up to {k} - 1, then S({k}) is the sum up to {k}.
      The whole sum is therefore
    {chain("S({range.end()})", [found.whole_sum, found.formula])}
    """
}

// Writes `left = a = b` with the equals signs lined up, leaving out a step that changes nothing.
pub fn chain(left: Str, steps: [Text]) -> Text {
  var distinct_steps = copy steps
  distinct_steps.dedup()
  "    {left} = " + distinct_steps.join("\n    {" ".repeat(left.size)} = ")
}

pub fn no_formula(problem: Problem, found: Verdict) -> Text {
  proved require verdict.holds(problem, found) returns true

  // The report names the kind that was checked, and says what formulas are of that kind.
  claim if found.kind is :hypergeometric {
    result.contains(
      " has no hypergeometric formula.\n\nRuled out: any formula that holds for all large "
    )
  }

  claim if found.kind is :telescoping {
    result.contains(
      " has no telescoping hypergeometric formula.\n\nRuled out: any formula for the sum up to "
    )
  }

  claim result.contains(ruled_out(problem, found.kind))
  claim result.contains("a product or quotient of polynomials, powers such as 2^")
  claim result.contains("\nNot ruled out: a formula that ")

  """
    {ruled_out(problem, found.kind)}

    Why
    {indented(reason(found, problem.range.index))}
    """
}

fn ruled_out(problem: Problem, kind: Kind) -> Text {
  (k, n) = (problem.range.index, problem.range.length)
  if kind is :telescoping {
    return """
      The {sum_title(problem)} has no telescoping hypergeometric formula.

      Ruled out: any formula for the sum up to {k} that holds for all large {k} and {n}, and that adds a
        fixed number of pieces, each a product or quotient of polynomials, powers such as 2^{k} and
        factorials such as (2*{k} + 1)!.
      Not ruled out: a formula that only holds when the sum stops at {problem.range.end()}, or one that uses
        other functions, such as harmonic numbers.
      """
  }

  """
    The {sum_title(problem)} has no hypergeometric formula.

    Ruled out: any formula that holds for all large {n}, and that adds a fixed number of pieces, each
      a product or quotient of polynomials, powers such as 2^{n} and factorials such as (2*{n} + 1)!.
    Not ruled out: a formula that uses other functions, such as harmonic numbers, integrals or
      rounding, or an approximation.
    """
}

fn reason(found: Verdict, k: Str) -> Text {
  subject = if found.ratio.part is some(part) {
    """
      The term has parts of different kinds, which can't cancel each other, so each has to telescope.
      One part is {part}, and its neighbors have the ratio
      """
  } else {
    "Neighboring terms have the ratio"
  }

  """
    {subject}
      {found.ratio.value} = A({k})/B({k}) * C({k} + 1)/C({k})
    with
      A({k}) = {found.a}
      B({k}) = {found.b}
      C({k}) = {found.c}
    No root of B is 0, 1, 2, ... more than a root of A. So by Gosper's theorem, such a formula
    exists only if some polynomial X solves
      A({k})*X({k} + 1) - B({k} - 1)*X({k}) = C({k})
    {contradiction(found, k)}
    """
}

fn contradiction(found: Verdict, k: Str) -> Text {
  bound = found.degree_bound
  if bound < 0 {
    return "But unless X is 0, the left side has a higher degree than the right."
  }

  opening = "Comparing the highest powers of {k} shows that X has degree at most {bound}."
  if found.trials.is_empty() {
    return "{opening}\nMatching the coefficients then gives linear equations that contradict each other."
  }

  var text = opening
  for trial in found.trials {
    text.add("\n  X({k}) = {trial.x} makes the left side {trial.left_side}")
  }

  text + "\nNo sum of constant multiples of these is C({k}), so there is no such X."
}
