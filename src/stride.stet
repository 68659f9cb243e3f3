// What the steps of the loops around a value say about it. Inside i = 1 to 2n by 2, i is odd.
import big { Integer }
import ./affine { Affine, Point }
import ./for_loop { Loop, is_inside }
import ./integers { integer }
import ./multiples { is_multiple }

// The value is the sum of `remainder`, of `whole`, and of each weight times how far its loop's
// index has moved. All but the remainder are multiples of the divisor.
pub data Division { weights: List<Integer>, whole: Affine, remainder: Integer }

// Returns none if the remainder varies inside the loops. It has the divisor's sign.
pub fn divide(value: Affine, divisor: Integer, outer: [Loop]) -> Division? {
  require not divisor.is_zero()
  claim if result is some(found) {
    0 <= found.remainder.value() < divisor.value() or divisor.value() < found.remainder.value() <= 0
  }

  claim every point: Point {
    if result is some(found) and is_inside(outer, point) {
      is_multiple(value.value(point) - found.remainder.value(), divisor.value())
    }
  }

  var rest = value, weights = List.filled(outer.size, integer(0))
  for depth, each in reverse outer {
    invariant every point: Point {
      if is_inside(outer, point) {
        is_multiple(value.value(point) - rest.value(point), divisor.value())
      }
    }

    slope = rest.slope(each.index)
    if integers.divides(divisor, slope) { continue }
    weight = slope.mul_int(each.step.sign())
    if not integers.divides(divisor, weight.mul(each.step)) { return none }
    weights[depth] = weight
    moved = each.moved()
    prove every point: Point {
      if is_inside(outer, point) {
        is_multiple(
          value.value(point) - rest.value(point) + weight.value() * moved.value(point),
          divisor.value(),
        )
      }
    } by {
      multiples.multiple_scales(
        moved.value(point),
        each.step.value(),
        weight.value(),
        divisor.value(),
      )
      multiples.multiples_combine(
        value.value(point) - rest.value(point),
        1,
        weight.value() * moved.value(point),
        divisor.value(),
      )
    }

    rest = rest.add_multiple(weight.neg(), moved)
  }

  remainder = try rest.remainder(divisor)

  Division { weights, whole: rest.sub(Affine.constant(remainder)), remainder }
}

// Takes off what the value always has above a multiple of its spacing. If i is even, i - 1 can only
// be at least 0 when i - 2 is.
pub fn round_down(value: Affine, outer: [Loop]) -> Affine {
  claim every point: Point {
    if is_inside(outer, point) and value.value(point) >= 0 { result.value(point) >= 0 }
  }

  gap = spacing(value, outer)
  if gap.is_zero() { return value }
  value.sub(
    Affine.constant((divide(value, gap, outer) else panic("the spacing divides")).remainder)
  )
}

// The greatest number that the value can only change by multiples of, or 0 if it never changes.
fn spacing(value: Affine, outer: [Loop]) -> Integer {
  claim not result.negative

  var rest = value, gap = integer(0)
  for each in reverse outer {
    if not each.skips() { continue }
    slope = rest.slope(each.index)
    gap = integers.gcd(gap, slope.mul(each.step))
    rest = rest.add_multiple(slope, each.first.sub(Affine.of(each.index)))
  }

  for letter in rest.letters() { gap = integers.gcd(gap, rest.slope(letter)) }
  gap
}
