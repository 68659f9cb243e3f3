import random
import ./complaint
import ./expansion
import ./loops

fn expect_conditions(typed: [Text], texts: [Str]) {
  expected = texts.filter_map(text => expansion.parse_affine(text))
  expect find_conditions(nest.read("1", typed)) == expected
}

test "each loop adds at most one condition, and none is repeated" {
  expect_conditions(["k = 1 to n", "j = k to n", "i = k to m"], ["n", "m - n + 1"])
  expect_conditions(["i = 1 to n", "j = 1 to m", "k = 1 to n"], ["n", "m"])
  expect_conditions(["i = 1 to n", "j = 3 to n"], ["n - 2"])
  expect_conditions(["i = -n to n", "j = 2i to m"], ["n", "m - 2n + 1"])
  expect_conditions(["i = 1 to n", "j = i to m", "k = j to n"], ["n", "m - n + 1", "n - m + 1"])
  expect_conditions(["i = 1 to 5", "j = n to n + i"], [])
}

test "a loop may end one below its start" {
  expect_conditions(["i = 1 to n", "j = i + 1 to n"], ["n"])
  expect_conditions(["i = 1 to n", "j = i + 1 to n", "k = j + 1 to n"], ["n"])
  expect_conditions(["i = 1 to n", "j = 1 to n - 1"], ["n"])
}

test "a loop that counts down may end one above its start" {
  expect_conditions(["i = n to 1 by -1", "j = i + 1 to n"], ["n"])
  expect_conditions(["i = 1 to n - 1", "j = i - 1 to 0 by -1"], ["n - 1"])
  expect_conditions(["i = n to 1 by -1", "j = m to i by -1"], ["n", "m - n + 1"])
}

test "only the passes that reach a loop count" {
  expect_conditions(["i = 1 to n", "j = i + 1 to n", "k = i + 2 to n"], ["n"])
  expect_conditions(["i = 1 to n", "j = i + 1 to n", "k = i + 1 to m"], ["n", "m - n + 1"])
  expect_conditions(["i = 1 to n", "j = i + 1 to i", "k = 9 to 1"], ["n"])
  expect_conditions(["i = 0 to n", "j = 1 to 2i", "k = 2 to 2i - 1"], ["n + 1"])
}

test "a loop may be safe only at sizes that skip its worst pass" {
  expect_conditions(["i = 1 to n", "j = n + 2 to i + m", "k = 3 to i"], ["n", "m - n", "n - m"])
  expect_conditions(["i = 1 to n", "j = i + 1 to m", "k = i + 2 to n"], ["n", "m - n", "n - m"])
}

test "the steps may be all that keeps a loop from ending too early" {
  expect_conditions(["i = 0 to 2n by 2", "j = 1 to i", "k = 2 to i - 1"], ["n + 1"])
  expect_conditions(
    ["i = 2 to 2n + 1 by 2", "j = 3 to 4i - 8 by 4", "k = 0 to 4m + 4i + 6 by 4"],
    ["n", "m + 6"],
  )
}

test "a loop that leaves only small sizes, or none, is named" {
  typed = each("j = 2i to n", "j = i + 2 to n", "j = i to 1000", "j = 5 to 1", "j = m to 3")
  expect find_conditions(nest.read("1", ["i = 1 to n", typed, "k = 1 to p"])) fails TooNarrow {
    typed,
    is_certain: true,
    ..,
  }
}

test "a loop that's only safe if it's never reached is refused, but not for leaving small sizes" {
  typed = each("j = 2i to n", "j = i + 2 to n", "j = 5 to 1")
  expect find_conditions(nest.read("1", ["i = m to n", typed])) fails TooNarrow {
    typed,
    is_certain: false,
    ..,
  }
}

test "a pass that only a fraction would reach doesn't show that a loop leaves only small sizes" {
  typed: List<loops.Typed> = [
    loops.Typed { index: "i", first: "1", last: "1" },
    loops.Typed { index: "j", first: "-2i - 3", last: "4", step: 2 },
    loops.Typed { index: "k", first: "-1", last: "2i - 2j + 2" },
    loops.Typed { index: "l", first: "6", last: "2i - 2j + 5" },
  ]

  expect loops.run("1", typed, Map()).least_count >= 0
  sum = nest.read("1", typed.map(each => each.text()))
  expect find_conditions(sum) fails TooNarrow { is_certain: false, .. }
}

test "conditions that only clash together name the later loop" {
  typed = each("k = 2j to n", "k = j + 3 to n")
  clashing = nest.read("1", ["i = 1 to n", "j = 1 to m", "l = i + 1 to m", typed])
  expect find_conditions(clashing) fails TooNarrow { typed, is_certain: true, .. }
}

fn is_met(condition: Affine, point: Map<Text, Int>) -> Bool {
  var total = condition.offset
  for size in condition.letters() {
    total = total.add(condition.slope(size).mul_int(point["{size}"]))
  }

  not total.negative
}

test "no count is negative inside the conditions, and some loop is empty outside them" (seed: Int) {
  var rng = random.new(seed)
  expect_right_conditions(loops.draw(edit rng))
}

test "with steps, no count is negative inside the conditions, and some loop is empty outside them" (
  seed: Int,
) {
  var rng = random.new(seed)
  expect_right_conditions(loops.draw_with_steps(edit rng))
}

fn expect_right_conditions(typed: [loops.Typed]) {
  found = find_conditions(nest.read("1", typed.map(each => each.text()))) catch TooNarrow { .. } {
    return
  }

  for point in loops.points(-1, 2) {
    least_count = loops.run("1", typed, point).least_count
    expect if found.all(condition => is_met(condition, point)) {
      least_count >= 0
    } else {
      least_count <= 0
    }
  }
}

// With limits like these, sizes that work at 7 go on working as they grow.
test "loops that add something at large sizes get conditions, and a refusal's reason is true" {
  typed: List<loops.Typed> = [
    loops.Typed { index: "i", first: each("1", "m"), last: "n" },
    loops.Typed {
      index: "j",
      first: each("i + 1", "n + 2", "m + i"),
      last: each("i + m", "m", "n"),
    },
    loops.Typed { index: "k", first: each("3", "i + 2", "m + 2"), last: each("i", "j", "n") },
  ]

  _ = find_conditions(nest.read("1", typed.map(each => each.text()))) catch TooNarrow(found) {
    runs = loops.points(7, 9).map(point => loops.run("1", typed, point))
    working = runs.filter(run => run.least_count >= 0)
    expect working.all(run => run.total.top.is_zero())
    expect working.is_empty() or not complaint.too_narrow(found).contains("only small sizes")
    return
  }

  expect_right_conditions(typed)
}
