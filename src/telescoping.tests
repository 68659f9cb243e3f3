import ./expansion
import ./nest
import ./notation
import ./parser

fn total_of(term: Str, typed: Str) -> Text {
  sum = nest.read(term, [typed])
  only = sum.loops[0]
  "{notation.write_multivariate(substitute(partial_sum(sum.term, only), only.index, only.stop([])), [])}"
}

test "polynomials and powers are added up" {
  expect total_of("j^3", "j = 1 to n") == "n^2*(n + 1)^2/4"
  expect total_of("j*2^(h - j)", "j = 0 to h") == "2^(h + 1) - (h + 2)"
  expect total_of("c", "j = a to b") == "c*(b - a + 1)"
  expect total_of("2^j", "j = m to n") == "2^(n + 1) - 2^m"
  expect total_of("(-1)^j*j", "j = 1 to 2n") == "n"
  expect total_of("0", "j = 1 to n") == "0"
}

test "a step may cancel a power's sign" {
  expect total_of("2^j", "j = 0 to 2n by 2") == "4^(n + 1)/3 - 1/3"
  expect total_of("(-1)^j*j", "j = 1 to 2n by 2") == "-n^2"
  expect total_of("(-1)^j", "j = 6n to 0 by -3") == "1"
}

test "substituting can cancel a power" {
  value = expansion.expand(parser.parse("j*2^j/4^i"))
  limit = Affine.of('i').add_multiple(integer(1), Affine.of('i')).add_int(-1)
  expect substitute(value, 'j', limit) == expansion.expand(parser.parse("i - 1/2"))
}
