// A reason why one value can't be negative when certain others, the facts, aren't.
import big { Integer }
import ./affine { Affine, Point }
import ./integers { integer }

// Says that scale*target = weights[0]*facts[0] + weights[1]*facts[1] + ... + rest. With a scale of
// 0 and a positive rest, it says that the facts contradict each other.
pub data Bound { scale: Integer, weights: List<Integer>, rest: Integer }

// Shows that the target is above -unit, so it can't be negative if it's a multiple of the unit.
pub fn Bound.shows(self, target: Affine, facts: [Affine], unit: Integer = integer(1)) -> Bool {
  claim every point: Point {
    if result and facts.all(fact => fact.value(point) >= 0) { target.value(point) > -unit.value() }
  }

  if @weights.size != facts.size or @scale.sign() < 0 { return false }
  var total = Affine.constant(@rest)
  for at, weight in @weights {
    invariant every point: Point {
      if facts.all(fact => fact.value(point) >= 0) { total.value(point) >= @rest.value() }
    }

    if weight.sign() < 0 { return false }
    total = total.add_multiple(weight, facts[at])
  }

  total == target.scale(@scale) and @rest.add(@scale.mul(unit)).sign() > 0
}
