import cli
import io
import ./problem
import ./report
import ./summation

// Finds a short formula for a sum of polynomials, powers and factorials, with a proof by induction.
//
// For example: closed-form 'k*k!'
data Options {
  term: cli.AnyText,
  from: cli.AnyText?,  // the first value of the index, an integer (default 1)
  to: cli.AnyText?,    // the last value, such as n - 1 or 2*n (default n)
}

Options is cli.Cli { term as "TERM", from as "--from FIRST", to as "--to LAST" }

table Exit   | code: u8 {
  formula    | 0
  no_formula | 1
  refused    | 2
}

fn answer(options: Options) -> Exit {
  sum = problem.read(
    options.term.text(),
    options.from?.text() else "1",
    options.to?.text() else "n",
  )
  match summation.solve(sum) {
    :formula(found) => {
      Console.print(report.formula(sum, found))
      :formula
    }
    :no_formula(obstacle) => {
      Console.print(report.no_formula(sum, obstacle))
      :no_formula
    }
  }
}

fn main() -> u8 {
  options = cli.read<Options>("closed-form") catch e { return cli.report(e) }
  exit = answer(options) catch e { return io.report(Exit.refused.code, "closed-form: {e}") }
  exit.code
}
