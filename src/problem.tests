fn range_text(term: Str, start: Str, end: Str) -> Text {
  range = read(term, start, end).range
  "{range.index} = {range.start} to {range.end()}, {range.length} >= {range.formula_scope().start}"
}

test "the variables are found, and so is the least length" {
  expect range_text("k^2", "1", "n") == "k = 1 to n, n >= 0"
  expect range_text("m - i", "0", "m-1") == "i = 0 to m - 1, m >= 0"
  expect range_text("1", "-2^3", "2(k + 1)") == "i = -8 to 2*k + 2, k >= -5"
  expect range_text("k", "0", "n") == "k = 0 to n, n >= 0"
  expect range_text("n", "4", "2n") == "k = 4 to 2*n, n >= 2"
}

test "a range that isn't understood is refused" {
  expect read("k", each("n", "1/2", "1/0", "2^(1/2)"), "n") fails Refusal.bad_start
  expect read(
    "k",
    "1",
    each("100", "n/2", "n^2", "9 - n", "n + m", "n - n", "n^2/n"),
  ) fails Refusal.bad_end
  expect read("k*x^k", "1", "n") fails Refusal.two_indexes("k", "x")
  expect read("k", "1", "n +") fails input.Refusal.unreadable("--to", _, _)
}

test "the term is only examined inside the range" {
  expect read("1/k", "0", "n") fails input.BadTerm { trouble: :undefined(_), .. }
  expect read("1/(k - 1000000)", "1", "n") fails input.BadTerm { trouble: :undefined(_), .. }
  expect range_text("1/k", "1", "n") == "k = 1 to n, n >= 0"
}
