type Small = Int where -4 <= it <= 4

fn equation(ahead: [Int], behind: [Int], target: [Int]) -> Equation {
  Equation {
    ahead: Polynomial.of(ahead),
    behind: Polynomial.of(behind),
    target: Polynomial.of(target),
  }
}

fn is_solved(problem: Equation) -> Bool {
  :solved(x) = problem.solve() else return false
  x.denominator.is_constant()
    and x.numerator.degree() <= problem.degree_bound()
    and problem.left_side(x.numerator) == problem.target.mul(x.denominator)
}

fn is_refuted(problem: Equation) -> Bool {
  problem.solve() is :impossible(refutation) and problem.is_refuted_by(refutation)
}

// These come from the terms k, 1/k and k!.
expect equation([1], [1], [0, 1]).solve()
  == :solved(Fraction(Polynomial.of([0, -1, 1]), Polynomial.of([2])))

expect is_refuted(equation([0, 1], [0, 1], [1]))
  and equation([0, 1], [0, 1], [1]).degree_bound() == 0

expect is_refuted(equation([1, 1], [1], [1])) and equation([1, 1], [1], [1]).degree_bound() == -1

test "a solution is found that needs the special degree" {
  // The target suggests a constant X, but the only solution is quadratic.
  problem = equation([0, 0, 1], [2, 2, 1], [0, 1])
  expect problem.degree_bound() == 2 and is_solved(problem)
}

test "a planted solution is never missed" (ahead: [Small; 2], behind: [Small; 2], x: List<Small>) {
  // The leading terms may cancel, or differ in size or in degree.
  top: List<Int> = each([1], [2], [0, 1])
  probe = equation([ahead[0], ahead[1], 1], [Int(behind[0]), behind[1]] + top, [1])
  target = probe.left_side(Polynomial.of(x.first_items(7).map(each => Int(each))))
  if not target.is_zero() { expect is_solved(Equation { ..probe, target }) }
}

test "whatever is returned is a solution or a refutation" (
  ahead: [Small; 2],
  behind: [Small; 2],
  target: Small,
) {
  problem = equation([ahead[0], ahead[1], 1], [behind[0], behind[1], 1], [target, 1])
  expect is_refuted(problem) or is_solved(problem)
}

type Degree = Int where 0 <= it <= 40

// X = k^special cancels the left side's two highest powers.
fn with_special_degree(special: Int, low: [Small; 4], target: [Int]) -> Equation {
  equation([low[0], low[1], 1, 2], [low[2], low[3], 1 + 2 * special, 2], target)
}

test "a planted solution is found at any special degree" (special: Degree, low: [Small; 4]) {
  probe = with_special_degree(special, low, [1])
  lowered = probe.approach(probe.left_side(Polynomial.monomial(special)), special - 1)
  if lowered.remainder.is_zero() { return }

  // This target is too low for any X of another degree.
  problem = Equation { ..probe, target: lowered.remainder.numerator }
  expect problem.target.degree() < 2 and problem.degree_bound() == special and is_solved(problem)
}

test "every answer stands at any special degree" (
  special: Degree,
  low: [Small; 4],
  target: List<Small>,
) {
  problem = with_special_degree(special, low, target.first_items(9).map(each => Int(each)) + [1])
  expect is_solved(problem) or is_refuted(problem)
}

test "an equation that has a solution can't be refuted" (
  low: [Small; 4],
  x: [Small; 3],
  guess: [Small; 3],
  special: [Small; 3],
) {
  probe = with_special_degree(each(-1, 0, 1, 2), low, [1])
  target = probe.left_side(Polynomial.of([x[0], x[1], x[2]]))
  if target.is_zero() { return }
  closest = Fraction.whole(Polynomial.of([guess[0], guess[1], guess[2]]))
  refutation = Refutation { closest, special: Polynomial.of([special[0], special[1], special[2]]) }
  expect not Equation { ..probe, target }.is_refuted_by(refutation)
}

test "a refutation may not overlook the special degree" {
  // Only an X of the special degree, 2, reaches a left side this low.
  probe = with_special_degree(2, [1, 0, 0, 0], [1])
  target = probe.approach(probe.left_side(Polynomial.monomial(2)), 1).remainder.numerator
  problem = Equation { ..probe, target }
  expect is_solved(problem)

  :impossible(genuine) = probe.solve() else panic("a constant is no left side")
  special = each(Polynomial.zero(), Polynomial.monomial(2), genuine.special)
  expect not problem.is_refuted_by(Refutation {
    closest: Fraction.whole(Polynomial.zero()),
    special,
  })
}
