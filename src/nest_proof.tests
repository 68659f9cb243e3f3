import ./coverage

fn pairs(term: Str = "1", inner: Text = "j = i + 1 to n") -> Nest {
  nest.read(term, ["i = 1 to n", inner])
}

fn proof_of(sum: Nest) -> NestProof { write(sum, coverage.find_conditions(sum)) }

test "a proof for loops is written out, and passes the check" {
  good = proof_of(pairs())
  expect good.formula == "n*(n - 1)/2" and "{good.conditions}" == "[n >= 0]"
  expect good.loops[1] == LoopProof {
    reach: good.loops[1].reach,
    term: "1",
    partial_sum: "j - i",
    base: "i - i",
    difference: "(j - i) - ((j - 1) - i)",
    whole_sum: "n - i",
  }

  expect good.total(1) == "n - i" and holds(pairs(), good)
}

test "a mistake in any one line of any loop fails the check" {
  var wrong = proof_of(pairs())
  error = each(" + 1", " + 0/0", " + 0/(n - 7)", " + x", " +")
  edit line = wrong.loops[each(0, 1)]
  match each(0..7) {
    0 => line.term += error
    1 => line.partial_sum += error
    2 => line.base += error
    3 => line.difference += error
    4 => line.whole_sum += error
    5 => line.reach.addends += error
    else => wrong.formula += error
  }

  expect not holds(pairs(), wrong)
}

test "the conditions have to be about the sizes, and have to suffice" {
  good = proof_of(pairs())
  expect not holds(pairs(), NestProof { ..good, conditions: [] })
  lesser = each("-1", "0 + 0/n", "0 +")
  expect not holds(pairs(), NestProof { ..good, conditions: [Condition { greater: "n", lesser }] })

  // This would excuse a loop that ends far below its start.
  steep = pairs(inner: "j = 2i to n")
  expect not holds(steep, write(steep, [Affine.of('n'), steep.loops[1].travel(steep.loops[..1])]))
}

test "a proof for one sum doesn't pass for another" {
  other = each(
    pairs("2"),
    pairs(inner: "j = i to n"),
    pairs(inner: "j = i + 1 to n + 1"),
    nest.read("n - i", ["i = 1 to n"]),
  )

  expect not holds(other, proof_of(pairs()))
}

test "a proof doesn't pass for another step, or without its landing" {
  (sum, other) = (pairs(inner: "j = 0 to 6i by 2"), "j = 0 to 6i by {each(1, 3, -2)}")
  var proof = proof_of(sum)
  expect holds(sum, proof) and not holds(pairs(inner: other), proof)
  proof.loops[1].landing = none
  expect not holds(sum, proof)
}
