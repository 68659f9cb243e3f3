// What the steps of the loops around a value say about it. Inside i = 1 to 2n by 2, i is odd.
import big { Integer }
import ./affine { Affine }
import ./integers { integer }
import ./nest { Loop }

// The value is the sum of `remainder`, of `whole`, and of each weight times how far its loop's
// index has moved. All but the remainder are multiples of the divisor.
pub data Division { weights: List<Integer>, whole: Affine, remainder: Integer }

// Returns none if the remainder varies inside the loops. It has the divisor's sign.
pub fn divide(value: Affine, divisor: Integer, outer: [Loop]) -> Division? {
  require not divisor.is_zero()

  var rest = value, weights = List.filled(outer.size, integer(0))
  for depth, each in reverse outer {
    slope = rest.slope(each.index)
    if integers.divides(divisor, slope) { continue }
    weight = slope.mul_int(each.step.sign())
    if not integers.divides(divisor, weight.mul(each.step)) { return none }
    weights[depth] = weight
    rest = rest.add_multiple(weight.neg(), each.moved())
  }

  remainder = try rest.remainder(divisor)
  Division { weights, whole: rest.sub(Affine.constant(remainder)), remainder }
}

// Takes off what the value always has above a multiple of its spacing. If i is even, i - 1 can only
// be at least 0 when i - 2 is.
pub fn round_down(value: Affine, outer: [Loop]) -> Affine {
  gap = spacing(value, outer)
  if gap.is_zero() { return value }
  value.sub(
    Affine.constant((divide(value, gap, outer) else panic("the spacing divides")).remainder)
  )
}

// The greatest number that the value can only change by multiples of, or 0 if it never changes.
fn spacing(value: Affine, outer: [Loop]) -> Integer {
  var rest = value, gap = integer(0)
  for each in reverse outer {
    if not each.skips() { continue }
    slope = rest.slope(each.index)
    gap = integers.gcd(gap, slope.mul(each.step))
    rest = rest.add_multiple(slope, each.first.sub(Affine.of(each.index)))
  }

  for letter in rest.letters() { gap = integers.gcd(gap, rest.slope(letter)) }
  gap
}
