// Finds the sizes that a formula covers. A loop adds up S(last) - S(first - step) only if its
// count isn't negative, so the conditions have to keep every count from that whenever it's reached.
import big { Integer }
import ./affine { Affine }
import ./integers { integer }
import ./nest { Loop, Nest }
import ./simplex

// With this loop, the sizes couldn't all be large.
pub data TooNarrow { typed: Text, step: Integer }

// Returns values that the sizes mustn't make negative. None follows from the others.
pub fn conditions(nest: Nest) -> List<Affine> {
  var found = List<Affine>()
  for depth, each in nest.loops {
    found.push(condition_for(each.count(), nest.loops[..depth], found) else continue)
    if not allows_large_sizes(found) { fail TooNarrow { typed: each.typed, step: each.step } }
  }

  for at in reverse 0..found.size {
    margin = found.remove(at)
    is_implied = simplex.lower_bound(margin, found) is some(bound) and not bound.rest.negative
    if not is_implied { found.insert(at, margin) }
  }

  found
}

// Returns none if the conditions that are known already suffice.
fn condition_for(count: Affine, outer: [Loop], known: [Affine]) -> Affine? {
  facts = known + outer.flat_map(each => each.margins())
  if simplex.lower_bound(count, facts) is some(bound) and bound.shows(count, facts) { return none }

  // This is the least count if every outer loop runs whenever it's reached.
  var least = count
  for each in reverse outer {
    slope = least.slope(each.index)
    extreme = if slope.negative != each.step.negative { each.last } else { each.first }
    least = least.add_multiple(slope, extreme.sub(Affine.of(each.index)))
  }

  // If one doesn't, that extreme may never be reached, which leaves some room.
  room = simplex.lower_bound(count.sub(least), facts) else panic("the limits give the bound 0")
  least.sub(Affine.constant(integers.floor_quotient(room.rest.neg(), room.scale))).tightened()
}

// There has to be a point that meets the conditions, and a way to raise every size from there.
fn allows_large_sizes(margins: [Affine]) -> Bool {
  trends = margins.map(margin => margin.sub(Affine.constant(margin.offset)))
  rises = margins.flat_map(margin => margin.letters()).map(size => Affine.of(size).add_int(-1))
  simplex.is_consistent(margins) and simplex.is_consistent(trends + rises)
}
