import ./expansion
import ./nest

test "a loop stops at the last value that hasn't passed its end" {
  for (typed, stop) in [
    ("j = 10 to 1 by -3", "1"),
    ("j = 10 to -1 by -3", "1"),
    ("j = 1 to 2n by 2", "2n - 1"),
    ("j = 1 to 0 by 5", "-4"),
    ("j = n to n + 7 by 4", "n + 4"),
    ("j = 0 to i by 2", "i - 1"),
    ("j = 2i to 1 by -4", "2"),
  ] {
    loops = nest.read("1", ["i = 1 to 2n by 2", typed]).loops
    expect loops[1].stop(loops[..1]) == expansion.parse_affine(stop)
  }
}
