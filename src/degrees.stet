// The lemmas about degrees that the claims on Gosper's equation rest on. Here a polynomial is a
// list of unlimited integers with the constant term first, and it may have zeros on top.
import big { Integer }
import ./meaning

pub spec fn value(p: [Int], k: Int) -> Int {
  if p.size == 0 { 0 } else { p[0] + k * value(p[1..], k) }
}

spec fn at(p: [Int], power: Int) -> Int {
  if 0 <= power < p.size { p[power] } else { 0 }
}

// The degree of 0 is -1.
pub spec fn degree(p: [Int]) -> Int {
  claim -1 <= result < p.size
  claim result == -1 or p[result] != 0
  claim every power in result + 1..p.size { p[power] == 0 }

  if p.size == 0 or p[p.size - 1] != 0 { p.size - 1 } else { degree(p[..p.size - 1]) }
}

pub spec fn listed(coefficients: [Integer]) -> [Int] { coefficients.map(each => each.value()) }

pub proof fn listed_value(coefficients: [Integer], k: Int) {
  claim value(listed(coefficients), k) == meaning.value_at(coefficients, k)

  if coefficients.size > 0 { listed_value(coefficients[1..], k) }
}

spec fn rest(p: [Int]) -> [Int] {
  if p.size == 0 { p } else { p[1..] }
}

// s*p + t*q
pub spec fn combined(s: Int, p: [Int], t: Int, q: [Int]) -> [Int] {
  claim result.size == max(p.size, q.size)
  decreases p.size + q.size

  if p.size + q.size == 0 { return [] }
  [s * at(p, 0) + t * at(q, 0)] + combined(s, rest(p), t, rest(q))
}

proof fn combined_at(s: Int, p: [Int], t: Int, q: [Int], power: Int) {
  claim at(combined(s, p, t, q), power) == s * at(p, power) + t * at(q, power)
  decreases p.size + q.size

  if p.size + q.size > 0 { combined_at(s, rest(p), t, rest(q), power - 1) }
}

proof fn combined_value(s: Int, p: [Int], t: Int, q: [Int], k: Int) {
  claim value(combined(s, p, t, q), k) == s * value(p, k) + t * value(q, k)
  decreases p.size + q.size

  if p.size + q.size > 0 { combined_value(s, rest(p), t, rest(q), k) }
}

// The quotient of p by k - root.
spec fn quotient(p: [Int], root: Int) -> [Int] {
  claim result.size == max(p.size - 1, 0)

  if p.size <= 1 { [] } else { [value(p[1..], root)] + quotient(p[1..], root) }
}

proof fn quotient_value(p: [Int], root: Int, k: Int) {
  claim value(p, k) == value(p, root) + (k - root) * value(quotient(p, root), k)

  if p.size > 1 { quotient_value(p[1..], root, k) }
}

proof fn zero_quotient(p: [Int], root: Int) {
  require value(p, root) == 0, every each in quotient(p, root) { each == 0 }
  claim every each in p { each == 0 }

  if p.size > 1 { zero_quotient(p[1..], root) }
}

// A polynomial that has as many roots as coefficients is 0.
proof fn too_many_roots(p: [Int]) {
  require every k in 0..p.size { value(p, k) == 0 }
  claim every each in p { each == 0 }
  decreases p.size

  if p.size > 0 {
    root = p.size - 1
    prove every k in 0..root { value(quotient(p, root), k) == 0 } by { quotient_value(p, root, k) }
    too_many_roots(quotient(p, root))
    zero_quotient(p, root)
  }
}

proof fn same_values(p: [Int], q: [Int], power: Int) {
  require every k in 0..max(p.size, q.size) { value(p, k) == value(q, k) }
  claim at(p, power) == at(q, power)

  difference = combined(1, p, -1, q)
  prove every k in 0..difference.size { value(difference, k) == 0 } by {
    combined_value(1, p, -1, q, k)
  }

  too_many_roots(difference)
  combined_at(1, p, -1, q, power)
}

pub spec fn left_side_at(a: [Int], b: [Int], x: [Int], k: Int) -> Int {
  value(a, k) * value(x, k + 1) - value(b, k) * value(x, k)
}

pub proof fn left_sides_combine(a: [Int], b: [Int], s: Int, x: [Int], t: Int, y: [Int], k: Int) {
  claim left_side_at(a, b, combined(s, x, t, y), k)
    == s * left_side_at(a, b, x, k) + t * left_side_at(a, b, y, k)

  // The left side uses x at two points.
  combined_value(s, x, t, y, k)
  combined_value(s, x, t, y, k + 1)
}

// (k + 1)*p
spec fn raised(p: [Int]) -> [Int] { combined(1, p, 1, [0] + p) }

// a(k)*x(k + 1) - b(k)*x(k), by Horner's rule.
spec fn left_side(a: [Int], b: [Int], x: [Int]) -> [Int] {
  claim result.size <= max(a.size, b.size) + x.size
  decreases x.size

  if x.size == 0 { return [] }
  combined(x[0], combined(1, a, -1, b), 1, left_side(raised(a), [0] + b, x[1..]))
}

proof fn left_side_value(a: [Int], b: [Int], x: [Int], k: Int) {
  claim value(left_side(a, b, x), k) == left_side_at(a, b, x, k)
  decreases x.size

  if x.size > 0 {
    left_side_value(raised(a), [0] + b, x[1..], k)
    combined_value(x[0], combined(1, a, -1, b), 1, left_side(raised(a), [0] + b, x[1..]), k)
    combined_value(1, a, -1, b, k)
    combined_value(1, a, 1, [0] + a, k)
    prove ([0] + a)[1..] == a and ([0] + b)[1..] == b
    prove value(raised(a), k) == (k + 1) * value(a, k)
    prove value([0] + b, k) == k * value(b, k)
  }
}

// Says that no left side's degree is more than `growth` above its x's.
pub spec fn grows_by(a: [Int], b: [Int], growth: Int) -> Bool {
  max(a.size, b.size) <= growth + 2 and at(a, growth + 1) == at(b, growth + 1)
}

// What x's leading coefficient is multiplied by in the left side.
pub spec fn pivot(a: [Int], b: [Int], growth: Int, x_degree: Int) -> Int {
  x_degree * at(a, growth + 1) + at(a, growth) - at(b, growth)
}

// The left side's coefficients, from the highest that it can have on up.
proof fn top_of_left_side(a: [Int], b: [Int], growth: Int, x: [Int], top: Int, power: Int) {
  require grows_by(a, b, growth), every higher in max(top + 1, 0)..x.size { x[higher] == 0 }
  require top < 0 or power >= top + growth
  claim at(left_side(a, b, x), power)
    == if power == top + growth { at(x, top) * pivot(a, b, growth, top) } else { 0 }
  decreases x.size

  if x.size > 0 {
    combined_at(1, a, 1, [0] + a, growth + 2)
    combined_at(1, a, 1, [0] + a, growth + 1)
    top_of_left_side(raised(a), [0] + b, growth + 1, x[1..], top - 1, power)
    combined_at(x[0], combined(1, a, -1, b), 1, left_side(raised(a), [0] + b, x[1..]), power)
    combined_at(1, a, -1, b, power)
  }
}

// If `side` has the left side's values, then its degree follows from x's.
pub proof fn degree_of_left_side(a: [Int], b: [Int], growth: Int, x: [Int], side: [Int]) {
  require grows_by(a, b, growth)
  require every k in 0..max(side.size, max(a.size, b.size) + x.size) {
    value(side, k) == left_side_at(a, b, x, k)
  }

  claim if degree(x) < 0 { degree(side) < 0 }
  claim if degree(x) >= 0 and pivot(a, b, growth, degree(x)) != 0 {
    degree(side) == degree(x) + growth and degree(side) >= 0
  }

  left = left_side(a, b, x)
  prove every k in 0..max(side.size, left.size) { value(side, k) == value(left, k) } by {
    left_side_value(a, b, x, k)
  }

  same_values(side, left, degree(side))
  same_values(side, left, degree(x) + growth)
  top_of_left_side(a, b, growth, x, degree(x), degree(x) + growth)
  if degree(x) < 0 or degree(side) >= degree(x) + growth {
    top_of_left_side(a, b, growth, x, degree(x), degree(side))
  }
}

// Two polynomials of different degrees can't cancel each other's highest power.
proof fn degree_of_combined(s: Int, p: [Int], t: Int, q: [Int]) {
  require s != 0, degree(p) >= 0, degree(p) != degree(q)
  claim degree(combined(s, p, t, q)) == if t == 0 { degree(p) } else { max(degree(p), degree(q)) }

  combined_at(s, p, t, q, degree(p))
  combined_at(s, p, t, q, degree(q))
  combined_at(s, p, t, q, degree(combined(s, p, t, q)))
}

// Says that this is the left side's degree for some x whose pivot isn't 0.
pub spec fn is_usual(a: [Int], b: [Int], growth: Int, side_degree: Int) -> Bool {
  side_degree >= growth and pivot(a, b, growth, side_degree - growth) != 0
}

// Says that the left side for x is `multiple` times `side`.
pub spec fn is_left_side(a: [Int], b: [Int], x: [Int], multiple: Int, side: [Int]) -> Bool {
  every k: Int { left_side_at(a, b, x, k) == multiple * value(side, k) }
}

// No x has a multiple of `miss` for its left side. If one did, then taking away a multiple of
// `special` would leave an x with a pivot, whose left side has a degree that isn't usual.
pub proof fn unreachable(
  a: [Int],
  b: [Int],
  growth: Int,
  special: [Int],
  lowest: [Int],
  miss: [Int],
  x: [Int],
  multiple: Int,
) {
  require grows_by(a, b, growth), multiple != 0
  require [a, b, special, lowest, miss, x].all(p => p.size <= 1 << 60)
  require every x_degree: Int {
    x_degree < 0 or x_degree == degree(special) or pivot(a, b, growth, x_degree) != 0
  }

  require is_left_side(a, b, special, 1, lowest)
  require degree(lowest) < 0 or not is_usual(a, b, growth, degree(lowest))
  require degree(miss) >= 0,
    degree(miss) != degree(lowest),
    not is_usual(a, b, growth, degree(miss))
  claim not is_left_side(a, b, x, multiple, miss)

  if is_left_side(a, b, x, multiple, miss) {
    top = degree(special)
    (s, t) = if top < 0 { (1, 0) } else { (special[top], -at(x, top)) }
    lowered = combined(s, x, t, special)
    side = combined(s * multiple, miss, t, lowest)
    prove every k: Int { value(side, k) == left_side_at(a, b, lowered, k) } by {
      // The left side is linear in x.
      left_sides_combine(a, b, s, x, t, special, k)
      combined_value(s * multiple, miss, t, lowest, k)
    }

    combined_at(s, x, t, special, top)
    degree_of_left_side(a, b, growth, lowered, side)
    degree_of_combined(s * multiple, miss, t, lowest)
  }
}
