import ./drawn_terms
import ./input { BadTerm }
import ./model

fn sum_of(term: Str) -> Problem { problem.read(term, "1", "n") }
fn written(sum: Problem) -> List<Ratio> { sum.term.terms.map(part => write(sum, part)) }

const power = Ratio { part: "2^k", value: "2" }
const factorial = Ratio { part: "k*k!", value: "(k + 1)^2/k" }

test "each part gets its own ratio" {
  expect written(sum_of("2^k + k*k!")) == [power, factorial]
  expect written(sum_of("(2k)!/k!^2")) == [Ratio { part: none, value: "2*(2*k + 1)/(k + 1)" }]
  expect written(sum_of("k - k")) == [] and all_hold(sum_of("k - k"), [])
}

test "a wrong ratio fails the check" {
  sum = sum_of("2^k + k*k!")
  expect holds(sum, power) and holds(sum, factorial)
  expect not holds(sum, Ratio { ..power, value: each("1", "1/2", "-2", "0", "2*n", "2 +") })
  expect not holds(sum, Ratio { ..factorial, value: each("(k + 1)/k", "k + 1", "k^2/(k - 1)") })
}

test "a ratio may be undefined only where the term is 0" {
  expect holds(sum_of("k - 3"), Ratio { part: none, value: "(k - 2)/(k - 3)" })
  expect not holds(sum_of("2^k"), Ratio { part: none, value: "2*(k - 3)/(k - 3)" })
}

test "a part has to be all of one kind that the term has" {
  sum = sum_of("2^k + k*k!")
  expect not holds(sum, Ratio { ..power, part: each("2*2^k", "n*2^k", "0", "2^k + k*k!") })
  expect not holds(sum, Ratio { ..power, part: none })

  harmonic = Ratio { part: "1/k", value: "k/(k + 1)" }
  expect holds(sum_of("2^k + 1/k"), harmonic)
  expect not holds(sum_of(each("2^k + 1/k - 1/(k + 1)", "1/k")), harmonic)
}

test "no part may be left out or listed twice" {
  sum = sum_of("2^k + k*k!")
  expect all_hold(sum, [factorial, power])
  expect not all_hold(sum, []) and not all_hold(sum, [power])
  expect not all_hold(sum, [power, power]) and not all_hold(sum, [power, factorial, power])
}

test "the ratios lead from each term to the next, on a calculator" (seed: Int) {
  tree = drawn_terms.draw(seed, 2)
  sum = problem.read(tree.typed(), "4", "n") catch BadTerm { trouble: :undefined(_), .. } { return }
  ratios = written(sum)
  expect all_hold(sum, ratios)

  (k, n) = (9, 3)
  var next = model.exact(0)
  for ratio in ratios {
    part = if ratio.part is some(text) {
      model.value(parser.parse(text), k, n)
    } else {
      tree.value(k, n)
    }

    current = part else panic("the part is defined")
    if current.top.is_zero() { return }
    value = model.value(parser.parse(ratio.value), k, n) else panic("the ratio is defined")
    next = next.plus(value.times(current))
  }

  expect tree.value(k + 1, n) is some(expected) and next.equals(expected)
}
