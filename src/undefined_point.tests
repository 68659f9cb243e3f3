import ./drawn_terms
import ./simplify { expect_agreement, trouble_with }

test "the earliest undefined point is the one reported" {
  expect trouble_with(1, "(7 - k)! + 1/(k - 9) + 1/(k - 3)") == "zero_divisor k - 3 at 3"
  expect trouble_with(1, "1/((5 - k)! - (4 - k)!)") == "zero_divisor (5 - k)! - (4 - k)! at 4"
  expect trouble_with(1, "((5 - k)!*(k - 2))^-1") == "zero_divisor (5 - k)!*(k - 2) at 2"
  expect trouble_with(1, "(2 - k + 0*(5 - k)!)!") == "negative_factorial 2 - k + 0*(5 - k)! at 3"
  expect trouble_with(1, "1/((k - 2)/((k - 2)*(5 - k)!))") == "zero_divisor (k - 2)*(5 - k)! at 2"
}

test "finding the first undefined point doesn't multiply out a product's factorials" {
  divisor = "k!*(k + 10^8)!*(10^30 - k)!*(10^20 - 10^10*k)!*(k - 10^9)"
  expect trouble_with(1, "1/({divisor})") == "zero_divisor {divisor} at 1000000000"
}

test "a part that's refused, or is too large, may hide an earlier point" {
  expect trouble_with(1, "(7 - k)! + k^k + 1/(k - 9) + 1/(k - 3)")
    == "zero_divisor k - 3 at 3 or earlier"
  expect trouble_with(1, "1/((5 - k)! - 6)") == "negative_factorial 5 - k at 6 or earlier"
  expect trouble_with(1, "1/((5 - k)! - (10^10 - k)!)")
    == "negative_factorial 5 - k at 6 or earlier"
  expect trouble_with(1, "1/(k^k*(k - 1)) + 1/(k - 9)") == "zero_divisor k^k*(k - 1) at 1"
}

test "a factorial such as (5 - k)! hides no earlier point" {
  for seed in 0..600 {
    _ = expect_agreement(drawn_terms.draw(seed, 2, may_fall: true), seed % 4 - 3)
  }
}
