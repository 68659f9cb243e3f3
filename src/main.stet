import cli
import io
import system { Stdout }
import unix { Stderr }
import ./complaint
import ./coverage
import ./evaluation
import ./input
import ./integers
import ./loop_header
import ./nest { Nest }
import ./nest_report
import ./problem { Problem }
import ./report
import ./summation

// Finds a short formula for a sum of polynomials, powers and factorials, with a proof by induction.
//
// For example: closed-form 'k*k!', or closed-form 'n - i' --from 0 --to 'n - 1'
// For nested loops: closed-form 1 --for 'i = 1 to n' --for 'j = i + 1 to n'
// A loop may end with a step, an integer other than 0: closed-form i --for 'i = 1 to 2n - 1 by 2'
// It exits with 0 for a formula, 1 if there is none, 2 if it refuses and 3 for an undefined term.
data Options {
  term: cli.AnyText,
  from: cli.AnyText?,        // the first value of the index, an integer (default 1)
  to: cli.AnyText?,          // the last value, such as n - 1 or 2*n (default n)
  loops: List<cli.AnyText>,  // one loop, such as 'j = i + 1 to n', with the outermost first
  at: List<cli.AnyText>,     // print the value at these sizes, such as 'n = 10, m = 4'
}

Options is cli.Cli {
  term as "TERM",
  from as "--from FIRST",
  to as "--to LAST",
  loops as "--for LOOP",
  at as "--at SIZES"
}

table Exit   | code: u8 {
  formula    | 0
  no_formula | 1
  refused    | 2
  undefined  | 3
  unwritten  | 101
}

fn answer(options: Options) -> Exit {
  // A term that's refused or undefined gets neither a formula nor a verdict.
  claim if fails { Console.print never called }

  // All that's printed is a report or a value, which has to have passed its check.
  claim never uses Stdout except [Console.print]
  claim before Console.print(text) {
    report.formula returned text
      or report.value returned text
      or report.no_formula returned text
      or nest_report.formula returned text
      or nest_report.value returned text
  }

  // A value is only printed once its sum has been shown.
  claim before Console.print(text) {
    report.formula returned text
      or report.no_formula returned text
      or nest_report.formula returned text
      or any report.caption(_) returned caption { Stderr.write(caption.bytes) returned :done }
      or any nest_report.caption(_) returned caption { Stderr.write(caption.bytes) returned :done }
  }

  term = options.term.text()
  (loops, at) = (options.loops.map(each => each.text()), options.at.map(each => each.text()))
  if loops.is_empty() {
    return answer_range(
      problem.read(term, options.from?.text() else "1", options.to?.text() else "n"),
      at,
    )
  }

  if options.from is not none or options.to is not none { fail nest.Refusal.with_range }
  if nest.read_as_range(term, loops) is some(sum) { return answer_range(sum, at) }
  answer_nest(nest.read(term, loops), at)
}

fn answer_range(sum: Problem, at: [Text]) -> Exit {
  given = evaluation.read(at, sum.sizes())
  match summation.solve(sum) {
    :formula(found) => {
      if given is some(sizes) {
        return print_value(report.value(sum, found, sizes), report.caption(sum))
      }

      Console.print(report.formula(sum, found))
      :formula
    }
    :no_formula(verdict) => {
      Console.print(report.no_formula(sum, verdict))
      :no_formula
    }
  }
}

fn answer_nest(sum: Nest, at: [Text]) -> Exit {
  given = evaluation.read(at, sum.sizes)
  found = summation.solve_nest(sum)
  if given is some(sizes) {
    return print_value(nest_report.value(sum, found, sizes), nest_report.caption(sum))
  }

  Console.print(nest_report.formula(sum, found))
  :formula
}

fn print_value(value: Str, caption: Str) -> Exit {
  if Stderr.write(caption) is :failed(_) { return :unwritten }
  Console.print(value)
  :formula
}

fn complain(exit: Exit, message: Str) -> Exit {
  io.print_error("closed-form: {message}")
  exit
}

fn main() -> u8 {
  // Apart from the help, only `answer` prints to standard output.
  claim never uses Stdout except [answer, cli.read, cli.report, Stdout.flush]

  options = cli.read<Options>("closed-form") catch e { return cli.report(e) }
  exit = answer(options) catch e {
    match e {
      input.Refusal(refusal) => complain(:refused, complaint.about_input(refusal))
      input.BadTerm(found) => complain(
        if found.trouble is :undefined(_) { :undefined } else { :refused },
        complaint.about_term(found),
      )
      problem.Refusal(refusal) => complain(:refused, complaint.about_range(refusal))
      loop_header.Refusal(refusal) => complain(:refused, complaint.about_header(refusal))
      nest.Refusal(refusal) => complain(:refused, complaint.about_loops(refusal))
      coverage.TooNarrow(found) => complain(:refused, complaint.too_narrow(found))
      evaluation.Refusal(refusal) => complain(:refused, complaint.about_sizes(refusal))
      integers.TooLarge(_) => complain(:refused, complaint.too_large)
    }
  }

  // The runtime only reports lost output if the code is 0, which a verdict's isn't.
  if Stdout.flush() is :failed(_) {
    return complain(:unwritten, "couldn't write the report").code
  }

  exit.code
}
