import ./nest

fn odd_pairs() -> List<Loop> {
  nest.read("1", ["i = 1 to 2n by 2", "j = i to 2n by 2"]).loops
}

fn passes(landing: Landing?) -> Bool { holds(odd_pairs()[1], odd_pairs()[..1], landing) }

fn good() -> Landing {
  Landing { multiples: [(0, "i - 1")], span: "2*n - i - 1", addends: "(2*n - 2) - (i - 1)" }
}

test "the distance to the stop is written as a sum of multiples of the step" {
  expect write(odd_pairs()[1], odd_pairs()[..1]) == good() and passes(good())
}

test "a mistake in any one line of a landing fails the check" {
  expect not passes(Landing { ..good(), span: "2*n - i" })
  expect not passes(Landing { ..good(), addends: "2*n - (i - 1)" })
  expect not passes(Landing { ..good(), multiples: [each((0, "i"), (1, "j - i"))] })
  expect not passes(none)
}
