import random
import ./expansion

fn affine(text: Str) -> Affine { expansion.parse_affine(text) else panic("not affine") }

fn facts_of(texts: [Str]) -> List<Affine> { texts.map(affine) }

fn bound_of(scale: Int, weights: [Int], rest: Int) -> Bound {
  Bound { scale: integer(scale), weights: weights.map(integer), rest: integer(rest) }
}

test "the best bound is found" {
  facts = facts_of(["k - 1", "n - k", "m - n + 1"])
  expect lower_bound(affine("m - k + 1"), facts) == bound_of(1, [0, 1, 1], 0)
  expect lower_bound(affine("m"), facts) == bound_of(1, [1, 1, 1], 0)
  expect lower_bound(affine("n"), facts_of(["n", "n - 5", "n + 3"])) == bound_of(1, [0, 1, 0], 5)
  expect lower_bound(affine("n - i"), facts_of(["2n + 1 - 2i"])) == bound_of(2, [1], -1)
  expect lower_bound(affine("7"), []) == bound_of(1, [], 7)
  expect lower_bound(affine("n - m"), facts) is none and lower_bound(affine("c"), facts) is none
}

test "a contradiction is found" {
  facts = facts_of(["i - 1", "-2i"])
  expect lower_bound(affine("c"), facts) == bound_of(0, [2, 1], 2)
  expect not is_consistent(facts) and not is_consistent(facts_of(["-1"]))
  expect is_consistent(facts_of(["i - 1", "1 - i"])) and is_consistent([])
}

test "a wrong reason shows nothing" {
  (target, facts) = (affine("n - i"), facts_of(["n - i + 1", "i - n", "2n - 2i + 1"]))
  expect bound_of(2, [0, 0, 1], -1).shows(target, facts)
  wrong = each(
    bound_of(1, [1, 0, 0], -1),
    bound_of(1, [0, -1, 0], 0),
    bound_of(1, [1, 0, 0], 0),
    bound_of(0, [0, 0, 0], 0),
    bound_of(-1, [0, 1, 0], 0),
    bound_of(2, [0, 0, 1, 0], -1),
  )

  expect not wrong.shows(target, facts)
}

// Each row is the slopes of x and y, and the offset.
fn plane(row: [Int]) -> Affine { affine("{row[0]}*x + {row[1]}*y + {row[2]}") }

// Tries every point where two of the lines cross. Returns none if no such point meets the facts.
fn least_at_corners(target: [Int], rows: [List<Int>]) -> Rational? {
  var least: Rational? = none
  for a in rows {
    for b in rows {
      scale = a[0] * b[1] - a[1] * b[0]
      if scale <= 0 { continue }
      (x, y) = (a[1] * b[2] - a[2] * b[1], a[2] * b[0] - a[0] * b[2])
      if rows.any(row => row[0] * x + row[1] * y + row[2] * scale < 0) { continue }
      here = Rational.of(target[0] * x + target[1] * y + target[2] * scale, scale)
      if least is not some(known) or here.is_less(known) { least = here }
    }
  }

  least
}

test "inside a box, the bound is the least value at any corner" (seed: Int) {
  var rng = random.new(seed)
  target = List.filled_by(3, _ => rng.below(7) - 3)
  box: List<List<Int>> = [[1, 0, 4], [-1, 0, 4], [0, 1, 4], [0, -1, 4]]
  rows = List.filled_by(rng.below(6), _ => List.filled_by(3, _ => rng.below(7) - 3)) + box
  facts = rows.map(row => plane(row))
  found = lower_bound(plane(target), facts) else panic("a box has a lowest point")
  if least_at_corners(target, rows) is some(least) {
    expect Rational(found.rest, found.scale) == least
    expect found.shows(plane(target), facts) == Rational.of(-1).is_less(least)
  } else {
    expect found.scale.is_zero() and found.shows(plane(target), facts)
  }
}
