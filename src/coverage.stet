// Finds the sizes that a formula covers. A loop adds up S(stop) - S(first - step) only if its
// travel isn't negative, so the conditions have to keep every travel from that whenever it's
// reached.
import big { Integer }
import ./affine { Affine }
import ./for_loop { Loop }
import ./integers { integer }
import ./nest { Nest }
import ./shadow
import ./simplex

// With this loop, no conditions were found that let the sizes all be large. If `is_certain`, there
// are none.
pub data TooNarrow { typed: Text, step: Integer, is_certain: Bool }

// Returns values that the sizes mustn't make negative. None follows from the others.
pub fn find_conditions(sum: Nest) -> List<Affine> {
  var found = List<Affine>()
  for depth, each in sum.loops {
    outer = sum.loops[..depth]
    found.push(condition_for(each, outer, found) else continue)
    if allows_large_sizes(found) { continue }
    _ = found.pop()
    found.push(other_condition(each, outer, found) else fail TooNarrow {
      typed: each.typed,
      step: each.step,
      is_certain: leave_only_small_sizes(sum.loops[..depth + 1]),
    })
  }

  simplex.without_implied(found)
}

// A loop's worst pass may never be reached at some sizes. Inside i = 1 to n and j = i + 1 to m,
// k = i + 2 to n is safe when m = n. But it's no use to cover only sizes that reach no pass.
fn other_condition(inner: Loop, outer: [Loop], conditions: [Affine]) -> Affine? {
  ways_out(shadow.possible(inner, outer, conditions), conditions).first_where(
    condition => simplex.is_consistent(for_loop.facts_inside(outer, conditions + [condition]))
  )
}

// It only goes by conditions that can't be avoided, so it's never true by mistake.
fn leave_only_small_sizes(loops: [Loop]) -> Bool {
  var needed = List<Affine>()
  for depth, each in loops {
    region = shadow.certain(each, loops[..depth], needed)
    if not simplex.is_consistent(region) { continue }
    match ways_out(region, needed) {
      [] => return true
      [only] => needed.push(only)
      else => {}
    }
  }

  false
}

// Integer sizes are outside a region just when they break one of its limits. This returns a
// condition for each that large sizes can break.
fn ways_out(region: [Affine], conditions: [Affine]) -> List<Affine> {
  simplex.without_implied(region)
    .map(fact => Affine.constant(integer(-1)).sub(fact).tightened())
    .filter(condition => allows_large_sizes(conditions + [condition]))
}

// Returns none if the conditions already suffice.
fn condition_for(inner: Loop, outer: [Loop], conditions: [Affine]) -> Affine? {
  (travel, facts) = (inner.travel(outer), for_loop.facts_inside(outer, conditions))
  unit = inner.step.abs()
  if simplex.lower_bound(travel, facts) is some(bound) and bound.shows(travel, facts, unit) {
    return none
  }

  // This is the least travel if every outer loop runs whenever it's reached.
  var least = travel
  for depth, each in reverse outer {
    slope = least.slope(each.index)
    extreme = if slope.negative != each.step.negative {
      each.stop(outer[..depth])
    } else {
      each.first
    }

    least = least.add_multiple(slope, extreme.sub(Affine.of(each.index)))
  }

  // If one doesn't, that extreme may never be reached, which leaves some room. The travel is a
  // whole number of steps, so the room can be rounded up to one too.
  room = simplex.lower_bound(travel.sub(least), facts) else panic("the limits give the bound 0")
  spare_steps = integers.floor_quotient(room.rest.neg(), room.scale.mul(unit)).neg()
  least.add_multiple(spare_steps, Affine.constant(unit)).tightened()
}

// There has to be a point that meets the conditions, and a way to raise every size from there.
fn allows_large_sizes(conditions: [Affine]) -> Bool {
  trends = conditions.map(condition => condition.sub(Affine.constant(condition.offset)))
  rises =
    conditions.flat_map(condition => condition.letters()).map(size => Affine.of(size).add_int(-1))
  simplex.is_consistent(conditions) and simplex.is_consistent(trends + rises)
}
