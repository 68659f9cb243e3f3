// The reports that give the formula for loops, with and without steps.
import server/scenarios { CommandResult, run_command }
import ../main { over, pairs, with_tool }

fn expect_opening(arguments: Str, formula: Str, sizes: Str) {
  expect run_command(arguments).stdout.contains(" is\n\n  {formula}\n\n{sizes}.\n\nLoop ")
}

test "nested loops get a formula, its conditions and a proof for each loop" with scenarios {
  stdout = """
    The sum of 1 for i = 1 to n, for j = i + 1 to n is

      n*(n - 1)/2

    for every integer n >= 0.

    Loop j = i + 1 to n
      Each pass adds
        term(j) = 1
      Proof by induction that S(j) is the sum up to j, for every j >= i, where
        S(j) = j - i
      Base. The sum up to i is empty, and
        S(i) = i - i
             = 0
      Step. For every j >= i + 1,
        S(j) - S(j - 1) = (j - i) - ((j - 1) - i)
                        = 1
      That is term(j). So if S(j - 1) is the sum up to j - 1, then S(j) is the sum up to j.
      Range. Whenever this loop is reached,
        n - i >= 0 inside the loop i = 1 to n
      and so
        end - start + 1 = n - i >= 0
      So the end, n, is at least i, and the loop's total is
        S(n) = n - i

    Loop i = 1 to n
      Each pass adds the total of the loop over j,
        term(i) = n - i
      Proof by induction that S(i) is the sum up to i, for every i >= 0, where
        S(i) = i*(2*n - i - 1)/2
      Base. The sum up to 0 is empty, and
        S(0) = 0*(2*n - 0 - 1)/2
             = 0
      Step. For every i >= 1,
        S(i) - S(i - 1) = i*(2*n - i - 1)/2 - (i - 1)*(2*n - (i - 1) - 1)/2
                        = n - i
      That is term(i). So if S(i - 1) is the sum up to i - 1, then S(i) is the sum up to i.
      Range. Whenever this loop is reached,
        n >= 0 by the condition n >= 0
      and so
        end - start + 1 = n >= 0
      So the end, n, is at least 0, and the loop's total is
        S(n) = n*(2*n - n - 1)/2
             = n*(n - 1)/2

    Each equation in the proof was checked as an exact identity, and so were the conditions.

    """
  with_tool(() => {
    expect run_command(over("1", pairs)) == CommandResult { stdout }
  })
}

test "the report names the sizes and their conditions" with scenarios {
  with_tool(() => {
    expect_opening(
      over("1", ["i = 1 to n", "j = 1 to m", "k = 1 to p"]),
      "m*n*p",
      "for all integers m, n and p with n >= 0 and m >= 0 and p >= 0",
    )
    expect_opening(
      over("c", ["k = 1 to n", "i = k to m"]),
      "c*n*(2*m - n + 1)/2",
      "for all integers c, m and n with n >= 0 and m >= n - 1",
    )
    expect_opening(
      over("1", ["i = 1 to n", "j = i + 1 to n", "k = j + 1 to n"]),
      "n*(n - 2)*(n - 1)/6",
      "for every integer n >= 0",
    )
    expect_opening(
      over("1", ["i = a to b", "j = c to d"]),
      "(d - c + 1)*(b - a + 1)",
      "for all integers a, b, c and d with b >= a - 1 and d >= c - 1",
    )
    expect_opening(over("i", ["i = n to n + 2"]), "3*(n + 1)", "for every integer n")
    expect_opening(over("c", ["i = n to n + 2"]), "3*c", "for all integers c and n")
    expect_opening(over("i", ["i = 1 to 10"]), "55", "with no sizes and no conditions")
  })
}

test "a loop's proof may round, or may show that it's never reached" with scenarios {
  with_tool(() => {
    halves = over("1", ["i = 1 to n + 1", "j = 2i to 2n + 2", "k = j to 2n + 1", "l = i + 1 to n"])
    expect run_command(halves).stdout
      .contains("- 1 >= -1\n  But end - start + 1 is an integer, so it's at least 0.\n")
    expect run_command(over("1", ["i = 1 to 0", "j = 5 to n"])).stdout
      .contains("But (i - 1) - i + 1 = 0, so the loop is never reached.")
  })
}

test "the proof for a loop that counts down follows its index down" with scenarios {
  stdout = """
    The sum of i for i = n to 1 by -1 is

      n*(n + 1)/2

    for every integer n >= 0.

    Loop i = n to 1 by -1
      Each pass adds
        term(i) = i
      Proof by induction that S(i) is the sum down to i, for i = n + 1, n, n - 1, ..., where
        S(i) = (n - i + 1)*(i + n)/2
      Base. The sum down to n + 1 is empty, and
        S(n + 1) = (n - (n + 1) + 1)*((n + 1) + n)/2
                 = 0
      Step. For i = n, n - 1, n - 2, ...,
        S(i) - S(i + 1) = (n - i + 1)*(i + n)/2 - (n - (i + 1) + 1)*((i + 1) + n)/2
                        = i
      That is term(i). So if S(i + 1) is the sum down to i + 1, then S(i) is the sum down to i.
      Range. Whenever this loop is reached,
        n >= 0 by the condition n >= 0
      and so
        start - end + 1 = n >= 0
      So the end, 1, is at most n + 1, and the loop's total is
        S(1) = (n - 1 + 1)*(1 + n)/2
             = n*(n + 1)/2

    Each equation in the proof was checked as an exact identity, and so were the conditions.

    """
  with_tool(() => {
    expect run_command(over("i", ["i = n to 1 by -1"])) == CommandResult { stdout }
  })
}

test "any loop may count down" with scenarios {
  with_tool(() => {
    insertion = over("1", ["i = 1 to n - 1", "j = i - 1 to 0 by -1"])
    expect_opening(insertion, "n*(n - 1)/2", "for every integer n >= 1")
    substitution = over("2", ["i = n to 1 by -1", "j = i + 1 to n"])
    expect run_command(substitution).stdout.contains(" >= 0 inside the loop i = n to 1 by -1\n")
  })
}

test "a step of 1 changes nothing" with scenarios {
  with_tool(() => {
    term = each("k*k!", "1/k", "1/(k - 5)", "c*k")
    expect run_command(over(term, ["k = 1 to n by 1"])) == run_command(over(term, ["k = 1 to n"]))
    expect run_command(over("1", ["i = 1 to n by 1", "j = i + 1 to n by 1"]))
      == run_command(over("1", pairs))
  })
}

test "a single loop with a step gets the report for loops" with scenarios {
  stdout = """
    The sum of i for i = 1 to 2*n by 2 is

      n^2

    for every integer n >= 0.

    Loop i = 1 to 2*n by 2
      Each pass adds
        term(i) = i
      Proof by induction that S(i) is the sum up to i, for i = -1, 1, 3, ..., where
        S(i) = (i + 1)^2/4
      Base. The sum up to -1 is empty, and
        S(-1) = (-1 + 1)^2/4
              = 0
      Step. For i = 1, 3, 5, ...,
        S(i) - S(i - 2) = (i + 1)^2/4 - ((i - 2) + 1)^2/4
                        = i
      That is term(i). So if S(i - 2) is the sum up to i - 2, then S(i) is the sum up to i.
      Stop. Let stop = 2*n - 1. It hasn't passed the end, but one more step would.
      Whenever this loop is reached,
        stop - start = 2*n - 2
      is a multiple of 2. So the stop is a whole number of steps from the start.
      Range. Whenever this loop is reached,
        n >= 0 by the condition n >= 0
      and so
        stop - start + 2 = 2*n >= 0
      So the stop, 2*n - 1, is at least -1, and the loop's total is
        S(2*n - 1) = ((2*n - 1) + 1)^2/4
                   = n^2

    Each equation in the proof was checked as an exact identity, and so were the conditions.

    """
  with_tool(() => {
    expect run_command(over("i", ["i = 1 to 2n by 2"])) == CommandResult { stdout }
  })
}

test "the proof for a longer step shows where the index stops" with scenarios {
  section = """
    Loop j = i to 2*n by 2
      Each pass adds
        term(j) = 2
      Proof by induction that S(j) is the sum up to j, for j = i - 2, i, i + 2, ..., where
        S(j) = j - i + 2
      Base. The sum up to i - 2 is empty, and
        S(i - 2) = (i - 2) - i + 2
                 = 0
      Step. For j = i, i + 2, i + 4, ...,
        S(j) - S(j - 2) = (j - i + 2) - ((j - 2) - i + 2)
                        = 2
      That is term(j). So if S(j - 2) is the sum up to j - 2, then S(j) is the sum up to j.
      Stop. Let stop = 2*n - 1. It hasn't passed the end, but one more step would.
      Whenever this loop is reached,
        i - 1 is a multiple of 2 inside the loop i = 1 to 2*n by 2
      and so
        stop - start = 2*n - i - 1
                     = (2*n - 2) - (i - 1)
      is a multiple of 2. So the stop is a whole number of steps from the start.
      Range. Whenever this loop is reached,
        2*n - i - 1 >= 0 inside the loop i = 1 to 2*n by 2
      and so
        stop - start + 2 = 2*n - i + 1
                         = (2*n - i - 1) + 2 >= 2
      So the stop, 2*n - 1, is at least i - 2, and the loop's total is
        S(2*n - 1) = (2*n - 1) - i + 2
                   = 2*n - i + 1

    Loop i = 1 to 2*n by 2
    """
  with_tool(() => {
    report = run_command(over("2", ["i = 1 to 2n by 2", "j = i to 2n by 2"])).stdout
    expect report.starts_with("The sum of 2 for i = 1 to 2*n by 2, for j = i to 2*n by 2 is\n")
    expect report.contains(section)
  })
}

test "a loop may count by any step, if its last value needs no rounding" with scenarios {
  with_tool(() => {
    odd = over("i", ["i = 1 to 2n - 1 by 2"])
    expect_opening(odd, "n^2", "for every integer n >= 0")
  })
}

test "a loop's proof may round to a whole step" with scenarios {
  with_tool(() => {
    halves =
      over("1", ["i = 1 to n + 1", "j = 2i to 2n + 2", "k = j to 2n + 1", "l = 2n to 2i + 2 by -2"])
    expect run_command(halves).stdout
      .contains(" >= -1\n  But start - stop + 2 is a multiple of 2, so it's at least 0.\n")
  })
}
