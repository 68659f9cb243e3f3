import ./affine { Affine }
import ./for_loop { Loop }
import ./integers { integer }
import ./nest

test "a loop has an index, a start and an end" {
  text =
    each("", "i", "i = 1", "1 to n", "ij = 1 to n", "2 = 1 to n", "i = 1 too", "i = n downto 1")
  expect nest.read("1", [text]) fails Refusal.malformed(_)
}

test "a limit that can't be parsed is refused" {
  expect nest.read("1", [
    each(
      "i = to n",
      "i = 1 to",
      "i = 1 to by 2",
      "i = 1 to nby 2",
      "i = 1 by 2 to n",
      "i = 1 to n to m",
    ),
  ]) fails input.Refusal.unreadable(_, _, _)
}

test "a loop may end with a step" {
  typed = each("i = b to y by -1", "i=b to(y)by-1", "i = b to y by 1 - 4/2")
  sum = nest.read("1", [typed])
  expect sum.loops
    == [Loop { index: 'i', first: Affine.of('b'), last: Affine.of('y'), step: integer(-1), typed }]

  expect sum.sizes == ['b', 'y']
}

test "a step is an integer other than 0, with no letters" {
  step = each("0", "1 - 1", "1/2", "1.5", "1/0", "m", "i", "m - m + 1", "two", "", "2 +", "1 by 1")
  typed = "j = 1 to n by {step}".trim()
  expect nest.read("1", ["i = 1 to n", typed]) fails Refusal.bad_step(typed)
  expect nest.read_as_range("j", [typed]) fails Refusal.bad_step(typed)
}
