// The reports that give the formula for a single sum.
import server/scenarios { CommandResult, run_command }
import ../main { over, with_tool }

test "a formula comes with the ratio and a proof" with scenarios {
  stdout = """
    The sum of k*k! for k = 1 to n is

      (n + 1)! - 1

    for every integer n >= 0.

    Method
      Neighboring terms, where they aren't 0, have the ratio
        term(k + 1)/term(k) = (k + 1)^2/k
      Gosper's algorithm finds an expression whose successive differences are the terms:
        S(k) = (k + 1)! - 1

    Proof by induction that S(k) is the sum up to k, for every k >= 0
      Base. The sum up to 0 is empty, and
        S(0) = (0 + 1)! - 1
             = 0
      Step. For every k >= 1,
        S(k) - S(k - 1) = ((k + 1)! - 1) - (k! - 1)
                        = ((k + 1) - 1)*k!
                        = k*k!
      That is term(k). So if S(k - 1) is the sum up to k - 1, then S(k) is the sum up to k.
      The whole sum is therefore
        S(n) = (n + 1)! - 1

    Each equation in the proof was checked as an exact identity.

    """
  with_tool(() => { expect run_command("'k*k!'") == CommandResult { stdout } })
}

test "the term may use the limit, and the range may be chosen" with scenarios {
  stdout = """
    The sum of n - i for i = 0 to n - 1 is

      n*(n + 1)/2

    for every integer n >= 0.

    Method
      The term has parts of different kinds, each with its own ratio of neighbors:
        n has the ratio 1
        -i has the ratio (i + 1)/i
      Gosper's algorithm finds an expression whose successive differences are the terms:
        S(i) = n*(i + 1) - i*(i + 1)/2

    Proof by induction that S(i) is the sum up to i, for every i >= -1, with n held fixed
      Base. The sum up to -1 is empty, and
        S(-1) = n*(-1 + 1) - (-1)*(-1 + 1)/2
              = 0
      Step. For every i >= 0,
        S(i) - S(i - 1) = (n*(i + 1) - i*(i + 1)/2) - (n*i - i*(i - 1)/2)
                        = n*((i + 1) - i) - i*((i + 1) - (i - 1))/2
                        = n - i
      That is term(i). So if S(i - 1) is the sum up to i - 1, then S(i) is the sum up to i.
      The whole sum is therefore
        S(n - 1) = n*((n - 1) + 1) - (n - 1)*((n - 1) + 1)/2
                 = n*(n + 1)/2

    Each equation in the proof was checked as an exact identity.

    """
  with_tool(() => {
    expect run_command("n-i --from 0 --to n-1") == CommandResult { stdout }
  })
}

test "a second --from or --to replaces the first" with scenarios {
  with_tool(() => {
    expect run_command("k --from 0 --from 2 --to m --to 2n").stdout
      .starts_with("The sum of k for k = 2 to 2*n is\n")
  })
}

test "each part of a mixed term has its own ratio" with scenarios {
  with_tool(() => {
    expect run_command("2^k+k*k!").stdout
      .contains("\n    2^k has the ratio 2\n    k*k! has the ratio (k + 1)^2/k\n")
  })
}

test "odd terms still get a sensible report" with scenarios {
  with_tool(() => {
    expect run_command("-k --from -2").stdout.contains("\n  -(n - 2)*(n + 3)/2\n")
    expect run_command("k-k").stdout.contains("Every term is 0")
    expect run_command("n^2").stdout
      .contains("all the same, since n is the limit and k is the index")
  })
}

test "a single loop that --from and --to could give gets their answer" with scenarios {
  with_tool(() => {
    (term, at) = (each("k*k!", "1/k", "1/(k - 5)", "k^k", "n - k", "1"), each("", " --at n=4"))
    expect run_command(over(term, ["k = 1 to n"]) + at) == run_command("'{term}'{at}")
    expect run_command(over(term, ["k = 0 to 2n - 1"]))
      == run_command("'{term}' --from 0 --to 2n-1")
  })
}
