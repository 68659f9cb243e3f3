import cli
import io
import system { Stdout }
import ./complaint
import ./evaluation
import ./integers
import ./problem
import ./report
import ./summation

// Finds a short formula for a sum of polynomials, powers and factorials, with a proof by induction.
//
// For example: closed-form 'k*k!', or closed-form 'n - i' --from 0 --to 'n - 1'
// It exits with 0 for a formula, 1 if there is none, 2 if it refuses and 3 for an undefined term.
data Options {
  term: cli.AnyText,
  from: cli.AnyText?,     // the first value of the index, an integer (default 1)
  to: cli.AnyText?,       // the last value, such as n - 1 or 2*n (default n)
  at: List<cli.AnyText>,  // print only the value at these sizes, such as 'n = 10, m = 4'
}

Options is cli.Cli {
  term as "TERM", from as "--from FIRST", to as "--to LAST", at as "--at SIZES"
}

table Exit   | code: u8 {
  formula    | 0
  no_formula | 1
  refused    | 2
  undefined  | 3
  unwritten  | 101
}

fn answer(options: Options) -> Exit {
  // A term that's refused or undefined gets neither a formula nor a verdict.
  claim if fails { Console.print never called }

  // All that's printed is a report or a value, which has to have passed its check.
  claim never uses Stdout except [Console.print]
  claim before Console.print(text) {
    report.formula returned text or report.value returned text or report.no_formula returned text
  }

  sum = problem.read(
    options.term.text(),
    options.from?.text() else "1",
    options.to?.text() else "n",
  )
  point = evaluation.read(options.at.map(text => text.text()), sum.sizes())
  match summation.solve(sum) {
    :formula(found) => {
      Console.print(
        if point is some(sizes) {
          report.value(sum, found, sizes)
        } else {
          report.formula(sum, found)
        }
      )
      :formula
    }
    :no_formula(verdict) => {
      Console.print(report.no_formula(sum, verdict))
      :no_formula
    }
  }
}

fn complain(exit: Exit, message: Str) -> Exit {
  io.print_error("closed-form: {message}")
  exit
}

fn main() -> u8 {
  // Apart from the help, only `answer` prints to standard output.
  claim never uses Stdout except [answer, cli.read, cli.report, Stdout.flush]

  options = cli.read<Options>("closed-form") catch e { return cli.report(e) }
  exit = answer(options) catch e {
    match e {
      problem.Refusal(refusal) => complain(
        if refusal is :undefined(_, _) { :undefined } else { :refused },
        complaint.text(refusal),
      )
      evaluation.Refusal(refusal) => complain(:refused, complaint.about_point(refusal))
      integers.TooLarge(_) => complain(:refused, complaint.too_large)
    }
  }

  // The runtime only reports lost output if the code is 0, which a verdict's isn't.
  if Stdout.flush() is :failed(_) {
    return complain(:unwritten, "couldn't write the report").code
  }

  exit.code
}
