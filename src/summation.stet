// Finds a sum's formula, or the reason that it has none.
import ./gosper
import ./hypergeometric { Combination, Term }
import ./integers { integer }
import ./problem { Problem }
import ./proof { Proof }
import ./shifts

// A part of the term that doesn't telescope, and the form that shows it.
pub data Obstacle { part: Term, form: gosper.Form }

pub type Answer = formula(Proof) | no_formula(Obstacle)

// Taking differences keeps dissimilar terms dissimilar, and those can't cancel. So the whole term
// telescopes just when each of its parts does.
pub fn solve(problem: Problem) -> Answer {
  claim if succeeds and result is :formula(found) { proof.holds(problem, found) }

  var parts = List<Term>()
  for part in problem.term.terms {
    match gosper.antidifference(part.coefficient, part.step()) {
      :found(coefficient) => parts.push(Term { ..part, coefficient })
      :impossible(form, refutation) => {
        if not shifts.are_apart(form.a, form.b) or not form.equation().is_refuted_by(refutation) {
          panic("a verdict failed its check, so it wasn't printed")
        }

        return :no_formula(Obstacle { part, form })
      }
    }
  }

  // This is defined all through the range. The term is, so one pole would force another at every
  // later integer.
  antidifference = Combination(parts)
  partial_sum = antidifference.at(1, integer(1)).sub(antidifference.at(0, problem.range.start))
  candidate = proof.write(problem, partial_sum)
  if not proof.holds(problem, candidate) {
    panic("a formula failed its check, so it wasn't printed")
  }

  :formula(candidate)
}
