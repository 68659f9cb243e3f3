// Finds a sum's formula, or the reason that it has none.
import ./coverage
import ./gosper
import ./hypergeometric { Combination, Term }
import ./integers { integer }
import ./nest { Nest }
import ./nest_proof { NestProof }
import ./problem { Problem }
import ./proof { Proof }
import ./verdict { Verdict }

pub type Answer = formula(Proof) | no_formula(Verdict)

// Taking differences keeps dissimilar terms dissimilar, and those can't cancel. So the whole term
// telescopes just when each of its parts does. Fails with TooLarge if either the search or the
// check would need a number that's too large.
pub fn solve(problem: Problem) -> Answer {
  claim if succeeds and result is :formula(found) { proof.holds(problem, found) returns true }
  claim if succeeds and result is :no_formula(found) { verdict.holds(problem, found) returns true }

  var parts = List<Term>()
  for part in problem.term.terms {
    match gosper.antidifference(part.coefficient, part.step()) {
      :found(coefficient) => parts.push(Term { ..part, coefficient })
      :impossible(form, refutation) => {
        ruling = verdict.write(problem, part, form, refutation)
        if not verdict.holds(problem, ruling) {
          panic("a verdict failed its check, so it wasn't printed")
        }

        return :no_formula(ruling)
      }
    }
  }

  // This is defined all through the range. The term is, so one pole would force another at every
  // later integer.
  antidifference = Combination(parts)
  partial_sum = antidifference.at(1, integer(1)).sub(antidifference.at(0, problem.range.start))
  candidate = proof.write(problem, partial_sum)
  if not proof.holds(problem, candidate) {
    panic("a formula failed its check, so it wasn't printed")
  }

  :formula(candidate)
}

// Fails with TooNarrow if no conditions are found. Otherwise there's always a formula.
pub fn solve_nest(nest: Nest) -> NestProof {
  claim if succeeds { nest_proof.holds(nest, result) returns true }

  candidate = nest_proof.write(nest, coverage.find_conditions(nest))
  if not nest_proof.holds(nest, candidate) {
    panic("a formula failed its check, so it wasn't printed")
  }

  candidate
}
