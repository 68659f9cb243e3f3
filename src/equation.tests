type Small = Int where -4 <= it <= 4

fn equation(ahead: [Int], behind: [Int], target: [Int]) -> Equation {
  Equation {
    ahead: Polynomial.of(ahead),
    behind: Polynomial.of(behind),
    target: Polynomial.of(target),
  }
}

fn is_solved(problem: Equation) -> Bool {
  x = problem.solve() else return false
  x.denominator.is_constant()
    and x.numerator.degree() <= problem.degree_bound()
    and problem.left_side(x.numerator) == problem.target.mul(x.denominator)
}

// These come from the terms k, 1/k and k!.
expect equation([1], [1], [0, 1]).solve() == Fraction(Polynomial.of([0, -1, 1]), Polynomial.of([2]))

expect equation([0, 1], [0, 1], [1]).solve() is none
  and equation([0, 1], [0, 1], [1]).degree_bound() == 0

expect equation([1, 1], [1], [1]).solve() is none
  and equation([1, 1], [1], [1]).degree_bound() == -1

test "a solution is found that needs the special degree" {
  // The target suggests a constant X, but the only solution is quadratic.
  problem = equation([0, 0, 1], [2, 2, 1], [0, 1])
  expect problem.degree_bound() == 2 and is_solved(problem)
}

test "a planted solution is never missed" (ahead: [Small; 2], behind: [Small; 2], x: List<Small>) {
  // The leading terms may cancel, or differ in size or in degree.
  top: List<Int> = each([1], [2], [0, 1])
  probe = equation([ahead[0], ahead[1], 1], [Int(behind[0]), behind[1]] + top, [1])
  target = probe.left_side(Polynomial.of(x.first_items(7).map(each => Int(each))))
  if not target.is_zero() { expect is_solved(Equation { ..probe, target }) }
}

test "whatever is returned is a solution" (ahead: [Small; 2], behind: [Small; 2], target: Small) {
  problem = equation([ahead[0], ahead[1], 1], [behind[0], behind[1], 1], [target, 1])
  expect problem.solve() is none or is_solved(problem)
}
