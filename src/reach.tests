import ./nest { Nest }

fn triangle() -> Nest { nest.read("1", ["k = 1 to n", "i = k to m"]) }

fn conditions(texts: [Text]) -> List<Affine> { texts.filter_map(text => parse_affine(text)) }

fn passes(reach: Reach, assumed: [Text] = ["n", "m - n + 1"]) -> Bool {
  holds(triangle().loops[1], triangle().loops[..1], conditions(assumed), reach)
}

fn good() -> Reach {
  write(triangle().loops[1], triangle().loops[..1], conditions(["n", "m - n + 1"]))
}

test "a count is written as a sum of what can't be negative" {
  expect good().facts == [
    ("n", :condition(0)),
    ("m - n + 1", :condition(1)),
    ("k - 1", :inside(0)),
    ("n - k", :inside(0)),
    ("n - 1", :inside(0)),
  ]
  expect good().scaled_travel == "m - k + 1" and good().addends == "(m - n + 1) + (n - k)"
  expect passes(good())
}

test "a mistake in any one line of a loop's range proof fails the check" {
  expect not passes(Reach { ..good(), scaled_travel: "m - k" })
  expect not passes(Reach { ..good(), addends: "(m - n + 1) + (n - k) + 1" })
  var wrong_fact = good()
  wrong_fact.facts[3].0 = "n - k + 1"
  expect not passes(wrong_fact)
  expect not passes(Reach { ..good(), facts: good().facts + [("1/k", :inside(0))] })
  expect not passes(Reach { ..good(), bound: Bound { ..good().bound, rest: integer(1) } })
}

test "conditions that allow too much fail the check" {
  loose: List<Text> = ["n", "m - n + 2"]
  expect not passes(write(triangle().loops[1], triangle().loops[..1], conditions(loose)), loose)
}

test "a loop may end one step before its start, but not two" {
  only = nest.read("1", ["i = 3n to 1 by -3"]).loops[0]
  (exact, loose) = (conditions(["n"]), conditions(["n + 1"]))
  expect holds(only, [], exact, write(only, [], exact))
  expect not holds(only, [], loose, write(only, [], loose))
}
