test "the loops are read, and every other letter is a size" {
  nest = read("c*(j - i) + b - b", ["i=1to n", " j = 2(i + t) - 1 to o "])
  expect nest.sizes == ['b', 'c', 'n', 'o', 't']
  expect nest.loops.map(each => each.index) == ['i', 'j']
  expect nest.loops[1].travel(nest.loops[..1]) == expansion.parse_affine("o - 2i - 2t + 2")
}

test "a loop whose last value would need rounding is refused" {
  typed = each("j = 1 to n by 2", "j = 2n to 0 by -4", "j = 1 to i by 3", "j = i to n by 2")
  expect read("1", ["i = 1 to 2n by 2", typed]) fails Refusal.uneven(typed, _)
}

test "a limit has only whole multiples of letters" {
  limit = each("n/2", "1/2", "n*i", "i^2", "2^i", "n!", "n*n/n", "n + 0/0", "n + 0/i")
  inner = each("j = 1 to {limit}", "j = {limit} to n")
  expect read("1", ["i = 1 to n", inner]) fails Refusal.bad_limit(_, _)
}

test "an index is used once, and only inside its loop" {
  expect read("1", ["i = 1 to n", "j = 1 to i", "i = 1 to n"]) fails Refusal.repeated_index('i')
  expect read("1", ["i = 1 to j", "j = 1 to n"]) fails Refusal.inner_index(_, 'j')
  expect read("1", ["i = 1 to n + i - i"]) fails Refusal.inner_index(_, 'i')
}

test "one loop is a range if --from and --to could give it, with that index" {
  expect read_as_range("k*k!", ["k = 1 to n"]) == problem.read("k*k!", "1", "n")
  expect read_as_range("n - i", ["i = 0 to 2n - 1"]) == problem.read("n - i", "0", "2n - 1")
  expect read_as_range("1", ["k = 1 to n"]) == problem.read("1", "1", "n")
  expect read_as_range("1/k", ["k = 0 to n"]) fails input.BadTerm { trouble: :undefined(_), .. }
  for (term, only) in [
    ("1", "i = 1 to n"),
    ("k", "i = 1 to n"),
    ("c*k", "k = 1 to n"),
    ("k", "k = m to n"),
    ("k", "k = 1 to 9"),
    ("k", "k = 1 to k"),
    ("k", "k = 1 to n by -1"),
    ("k", "k = 1 to 2n by 2"),
    ("k", "k = 1 to 10^10*n"),
  ] {
    expect read_as_range(term, [only]) is none
  }

  expect read_as_range("k", ["k = 1 to n", "j = 1 to n"]) is none
}
