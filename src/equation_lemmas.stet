// Carries the lemmas in `degrees`, which are about lists, over to an Equation.
part of equation

import ./degrees

spec fn listed(p: Polynomial) -> [Int] { degrees.listed(p.coefficients) }

// What the highest power of an X of this degree is multiplied by in the left side.
spec fn Equation.pivot(self, degree: Int) -> Int {
  degrees.pivot(listed(@ahead), listed(@behind), @growth(), degree)
}

spec fn Equation.is_usual(self, side_degree: Int) -> Bool {
  degrees.is_usual(listed(@ahead), listed(@behind), @growth(), side_degree)
}

spec fn Equation.list_side_at(self, x: [Int], k: Int) -> Int {
  degrees.left_side_at(listed(@ahead), listed(@behind), x, k)
}

proof fn same_degree(p: Polynomial) { claim degrees.degree(listed(p)) == p.degree() }

proof fn same_left_side(equation: Equation, x: Polynomial, k: Int) {
  claim equation.left_side_at(x, k) == equation.list_side_at(listed(x), k)

  // Each of the four values is the same for a list.
  degrees.listed_value(equation.ahead.coefficients, k)
  degrees.listed_value(equation.behind.coefficients, k)
  degrees.listed_value(x.coefficients, k)
  degrees.listed_value(x.coefficients, k + 1)
}

proof fn is_list_side(equation: Equation, x: Polynomial, side: Polynomial) {
  require every k: Int { side.value(k) == equation.left_side_at(x, k) }
  claim every k: Int {
    degrees.value(listed(side), k) == equation.list_side_at(listed(x), k)
  } by {
    same_left_side(equation, x, k)
    degrees.listed_value(side.coefficients, k)
  }
}

proof fn degree_of_left_side(equation: Equation, x: Polynomial, side: Polynomial) {
  require every k: Int { side.value(k) == equation.left_side_at(x, k) }
  claim if not x.is_zero() and equation.pivot(x.degree()) != 0 {
    side.degree() == x.degree() + equation.growth()
  }

  is_list_side(equation, x, side)
  (a, b) = (listed(equation.ahead), listed(equation.behind))
  degrees.degree_of_left_side(a, b, equation.growth(), listed(x), listed(side))
}

// The conditions are what `is_refuted_by` has worked out and tested.
proof fn nothing_solves(
  equation: Equation,
  closest: Fraction,
  miss: Polynomial,
  special: Polynomial,
  lowest: Polynomial,
) {
  spec scale = closest.denominator.leading().value()

  require every k: Int {
    miss.value(k) == scale * equation.target.value(k) - equation.left_side_at(closest.numerator, k)
  }

  require every k: Int { lowest.value(k) == equation.left_side_at(special, k) }
  require every degree: Int {
    degree < 0 or degree == special.degree() or equation.pivot(degree) != 0
  }

  require not miss.is_zero(), miss.degree() != lowest.degree()
  require not equation.is_usual(miss.degree()), not equation.is_usual(lowest.degree())

  claim equation.has_no_solution()

  is_list_side(equation, special, lowest)
  same_degree(special)
  (a, b, near) = (listed(equation.ahead), listed(equation.behind), listed(closest.numerator))
  prove every x: Polynomial, divisor: Integer {
    if divisor.value() != 0 { not equation.is_solved_by(x, divisor.value()) }
  } by {
    if equation.is_solved_by(x, divisor.value()) {
      m = divisor.value()
      difference = degrees.combined(scale, listed(x), -m, near)
      prove every k: Int {
        equation.list_side_at(difference, k) == m * degrees.value(listed(miss), k)
      } by {
        same_left_side(equation, x, k)
        same_left_side(equation, closest.numerator, k)
        degrees.listed_value(miss.coefficients, k)
        degrees.left_sides_combine(a, b, scale, listed(x), -m, near, k)
      }

      degrees.unreachable(
        a,
        b,
        equation.growth(),
        listed(special),
        listed(lowest),
        listed(miss),
        difference,
        m,
      )
    }
  }
}
