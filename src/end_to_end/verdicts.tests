// The reports that say that a sum has no formula.
import server/scenarios { CommandResult, run_command }
import ../main { with_tool }

test "a verdict says what was ruled out, and why" with scenarios {
  stdout = """
    The sum of k^2*k! for k = 1 to n has no hypergeometric formula.

    Ruled out: any formula that holds for all large n, and that adds a fixed number of pieces, each
      a product or quotient of polynomials, powers such as 2^n and factorials such as (2*n + 1)!.
    Not ruled out: a formula that uses other functions, such as harmonic numbers, integrals or
      rounding, or an approximation.

    Why
      Neighboring terms have the ratio
        (k + 1)^3/k^2 = A(k)/B(k) * C(k + 1)/C(k)
      with
        A(k) = k + 1
        B(k) = 1
        C(k) = k^2
      No root of B is 0, 1, 2, ... more than a root of A. So by Gosper's theorem, such a formula
      exists only if some polynomial X solves
        A(k)*X(k + 1) - B(k - 1)*X(k) = C(k)
      Comparing the highest powers of k shows that X has degree at most 1.
        X(k) = 1 makes the left side k
        X(k) = k makes the left side k^2 + k + 1
      No sum of constant multiples of these is C(k), so there is no such X.

    """
  with_tool(() => {
    expect run_command("'k^2 k!'") == CommandResult { exit_code: 1, stdout }
  })
}

test "the harmonic sum has no hypergeometric formula" with scenarios {
  stdout = """
    The sum of 1/k for k = 1 to n has no hypergeometric formula.

    Ruled out: any formula that holds for all large n, and that adds a fixed number of pieces, each
      a product or quotient of polynomials, powers such as 2^n and factorials such as (2*n + 1)!.
    Not ruled out: a formula that uses other functions, such as harmonic numbers, integrals or
      rounding, or an approximation.

    Why
      Neighboring terms have the ratio
        k/(k + 1) = A(k)/B(k) * C(k + 1)/C(k)
      with
        A(k) = k
        B(k) = k + 1
        C(k) = 1
      No root of B is 0, 1, 2, ... more than a root of A. So by Gosper's theorem, such a formula
      exists only if some polynomial X solves
        A(k)*X(k + 1) - B(k - 1)*X(k) = C(k)
      Comparing the highest powers of k shows that X has degree at most 0.
        X(k) = 1 makes the left side 0
      No sum of constant multiples of these is C(k), so there is no such X.

    """
  with_tool(() => {
    expect run_command("1/k") == CommandResult { exit_code: 1, stdout }
  })
}

test "each kind of verdict has its own reason" with scenarios {
  with_tool(() => {
    expect run_command("k!").stdout.contains("the left side has a higher degree than the right")
    expect run_command("k^6*k!").stdout.contains("linear equations that contradict each other")
    expect run_command("2^k+1/k").stdout.contains("One part is 1/k, and its neighbors")
  })
}

test "less is ruled out when the term uses the limit" with scenarios {
  with_tool(() => {
    verdict = run_command(each("n/k", "'2^(n - k)/k'"))
    expect verdict.exit_code == 1
    expect verdict.stdout.contains("has no telescoping hypergeometric formula")
    expect verdict.stdout.contains(
      "Not ruled out: a formula that only holds when the sum stops at n"
    )
  })
}
