// The terms that are undefined in their range, which get exit code 3.
import server/scenarios { CommandResult, run_command }
import ../main { over, pairs, with_tool }
import ../model
import ../parser

fn expect_undefined(arguments: Str, at: Int, is_warned: Bool) {
  outcome = run_command(arguments)
  expect outcome.exit_code == 3 and outcome.stdout == ""
  expect outcome.stderr.contains("undefined at k = {at}, ")
  expect outcome.stderr.contains("The term may be undefined earlier too") == is_warned
}

test "an undefined term is reported, and gets no formula" with scenarios {
  with_tool(() => {
    stderr = """
      closed-form: the term is undefined at k = 5, where it divides by k - 5, which is 0.
      So the sum has no value for any n >= 3, and no formula is given.

      """
    expect run_command("'(k^2 - 25)/(k - 5)' --to 2n") == CommandResult { exit_code: 3, stderr }
    expect run_command("'(k^2 - 25)/(k - 5)' --from 6").exit_code == 0
    expect run_command("'k*(k - 1)!' --from 0").stderr
      .contains("at k = 0, where it takes the factorial of k - 1, which is negative")
  })
}

test "the first undefined point is reported, or else there's a warning" with scenarios {
  with_tool(() => {
    expect_undefined("'1/(k*(10 - k)!)' --from 0", 0, is_warned: false)
    expect_undefined("'1/((5 - k)!*(k - 2))'", 2, is_warned: false)
    expect_undefined("'1/((5 - k)! - (4 - k)!)'", 4, is_warned: false)
    expect_undefined("'1/(2^k - 4) + 1/(k - 9)'", 9, is_warned: true)
    expect_undefined("'1/(2^k - 4) + 1/(k - 9)' --from 9", 9, is_warned: false)
  })
}

test "no operation on any part hides an earlier point without a warning" with scenarios {
  parts = ["k - 2", "2^k - 4", "k^k - 4", "(7 - k)! - 6", "(k - 3)*(7 - k)!", "(7 - k)! - (6 - k)!"]
  operation = each(
    "1/(X)",
    "(X)^-2",
    "(X)^(k - 5)",
    "0^(0*(X) + k - 2)",
    "(0/(X) + k)!",
    "(X - X - 1 + k^2 - k)!",
  )
  with_tool(() => {
    for part in parts {
      term = operation.replace("X", "({part})") + " + 1/(k - 9)"
      written = parser.parse(term)
      first = List.filled_by(9, at => at + 1).first_where(k => model.value(written, k, 0) is none)
      stderr = run_command("'{term}'").stderr
      expect stderr.contains("undefined at k = {first else panic("9 is undefined")}, ")
        or stderr.contains("The term may be undefined earlier too")
    }
  })
}

test "in loops, a part that's undefined everywhere is reported" with scenarios {
  with_tool(() => {
    stderr = "closed-form: the term is undefined, since it divides by 0, which is 0. No formula is given.\n"
    expect run_command(over("j + 0/0", pairs)) == CommandResult { exit_code: 3, stderr }
  })
}
