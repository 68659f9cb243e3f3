// Finds the sizes that a formula covers. A loop adds up S(stop) - S(first - step) only if its
// travel isn't negative, so the conditions have to keep every travel from that whenever it's
// reached.
import big { Integer }
import ./affine { Affine }
import ./integers { integer }
import ./nest { Loop, Nest }
import ./simplex

// With this loop, the sizes couldn't all be large.
pub data TooNarrow { typed: Text, step: Integer }

// Returns values that the sizes mustn't make negative. None follows from the others.
pub fn conditions(sum: Nest) -> List<Affine> {
  var found = List<Affine>()
  for depth, each in sum.loops {
    found.push(condition_for(each, sum.loops[..depth], found) else continue)
    if not allows_large_sizes(found) { fail TooNarrow { typed: each.typed, step: each.step } }
  }

  for at in reverse 0..found.size {
    margin = found.remove(at)
    is_implied = simplex.lower_bound(margin, found) is some(bound) and not bound.rest.negative
    if not is_implied { found.insert(at, margin) }
  }

  found
}

// Returns none if the conditions that are known already suffice.
fn condition_for(inner: Loop, outer: [Loop], known: [Affine]) -> Affine? {
  (travel, facts) = (inner.travel(outer), nest.facts_inside(outer, known))
  unit = inner.step.abs()
  if simplex.lower_bound(travel, facts) is some(bound) and bound.shows(travel, facts, unit) {
    return none
  }

  // This is the least travel if every outer loop runs whenever it's reached.
  var least = travel
  for depth, each in reverse outer {
    slope = least.slope(each.index)
    extreme = if slope.negative != each.step.negative {
      each.stop(outer[..depth])
    } else {
      each.first
    }

    least = least.add_multiple(slope, extreme.sub(Affine.of(each.index)))
  }

  // If one doesn't, that extreme may never be reached, which leaves some room. The travel is a
  // whole number of steps, so the room can be rounded up to one too.
  room = simplex.lower_bound(travel.sub(least), facts) else panic("the limits give the bound 0")
  spare_steps = integers.floor_quotient(room.rest.neg(), room.scale.mul(unit)).neg()
  least.add_multiple(spare_steps, Affine.constant(unit)).tightened()
}

// There has to be a point that meets the conditions, and a way to raise every size from there.
fn allows_large_sizes(margins: [Affine]) -> Bool {
  trends = margins.map(margin => margin.sub(Affine.constant(margin.offset)))
  rises = margins.flat_map(margin => margin.letters()).map(size => Affine.of(size).add_int(-1))
  simplex.is_consistent(margins) and simplex.is_consistent(trends + rises)
}
