import ./expansion
import ./nest

fn remainder(text: Str, divisor: Int, typed: [Text]) -> Int? {
  value = try expansion.parse_affine(text)
  (try divide(value, integer(divisor), nest.read("1", typed).loops)).remainder.to_int()
}

test "a remainder has the divisor's sign, and can't depend on a size" {
  expect remainder("6n + 7", 3, []) == 1 and remainder("6n + 7", -3, []) == -2
  expect remainder("n", -1, []) == 0 and remainder("-7", 10, []) == 3
  expect remainder("6n + 7", 4, []) is none
}

test "a step fixes the remainders of its index" {
  odd: List<Text> = [each("i = 1 to 2n by 2", "i = 2n + 1 to 0 by -2")]
  expect remainder("i", 2, odd) == 1 and remainder("2i + 1", 4, odd) == 3
  expect remainder("i", 4, odd) is none
  expect remainder("i", 2, ["i = 1 to 2n"]) is none
  expect remainder("i", 2, ["i = n to 3n by 2"]) is none
  expect remainder("i + n", 2, ["i = n to 3n by 2"]) == 0
  expect remainder("j", 2, odd + ["j = i + 1 to i + 4n by 4"]) == 0
}

test "rounding down uses the outer steps" {
  loops = nest.read("1", ["i = 0 to 6n by 6", "j = i + 1 to i + 4n by 4"]).loops
  for (text, less) in [("i - 1", 5), ("j", 1), ("j - i + 2", 3), ("i + n", 0), ("7", 0)] {
    value = expansion.parse_affine(text) else panic("it's like a limit")
    expect round_down(value, loops) == value.add_int(-less)
  }
}
