// Finds the sizes that a formula covers. A loop adds up S(stop) - S(first - step) only if its
// travel isn't negative, so the conditions have to keep every travel from that whenever it's
// reached.
import big { Integer }
import ./affine { Affine }
import ./for_loop { Loop, facts_inside }
import ./integers { integer }
import ./nest { Nest }
import ./shadow
import ./simplex

// With this loop, no conditions were found that let the sizes all be large. If `is_certain`, there
// are none.
pub data TooNarrow { typed: Text, step: Integer, is_certain: Bool }

// No condition follows from the others if sizes could be fractions. For integers one may, as n >= 1
// does from m + n >= 1 and n >= m.
pub fn find_conditions(sum: Nest) -> List<Affine> {
  var conditions = List<Affine>()
  for depth, inner in sum.loops {
    outer = sum.loops[..depth]
    facts = facts_inside(outer, conditions)
    if is_safe(inner, outer, facts) { continue }
    found = make_worst_pass_safe(inner, outer, conditions, facts)
      else avoid_unsafe_passes(inner, outer, conditions)
    conditions.push(found else fail TooNarrow {
      typed: inner.typed,
      step: inner.step,
      is_certain: leave_only_small_sizes(sum.loops[..depth + 1]),
    })
  }

  simplex.without_implied(conditions)
}

// Says whether the facts already keep the loop from ending too early.
fn is_safe(inner: Loop, outer: [Loop], facts: [Affine]) -> Bool {
  travel = inner.travel(outer)
  simplex.lower_bound(travel, facts) is some(bound) and bound.shows(travel, facts, inner.step.abs())
}

// The first attempt is the condition that the loop ends in time even at the outer indexes that are
// worst for it. Returns none if that rules out large sizes.
fn make_worst_pass_safe(
  inner: Loop,
  outer: [Loop],
  conditions: [Affine],
  facts: [Affine],
) -> Affine? {
  (travel, unit) = (inner.travel(outer), inner.step.abs())

  // This is the least travel if every outer loop runs whenever it's reached.
  var least = travel
  for depth, each in reverse outer {
    slope = least.slope(each.index)
    extreme = if slope.negative != each.step.negative {
      each.stop(outer[..depth])
    } else {
      each.first
    }

    least = least.add_multiple(slope, extreme.sub(Affine.of(each.index)))
  }

  // If one doesn't, that extreme may never be reached, which leaves some room. The travel is a
  // whole number of steps, so the room can be rounded up to one too.
  room = simplex.lower_bound(travel.sub(least), facts) else panic("the limits give the bound 0")
  spare_steps = integers.floor_quotient(room.rest.neg(), room.scale.mul(unit)).neg()
  condition = least.add_multiple(spare_steps, Affine.constant(unit)).tightened()
  if allows_large_sizes(conditions + [condition]) { condition } else { none }
}

// The second attempt is a condition that keeps every unsafe pass from being reached. Inside
// i = 1 to n and j = i + 1 to m, k = i + 2 to n is safe when m = n. But it's no use to cover only
// sizes that reach no pass at all.
fn avoid_unsafe_passes(inner: Loop, outer: [Loop], conditions: [Affine]) -> Affine? {
  conditions_excluding(shadow.possible(inner, outer, conditions), conditions)
    .first_where(condition => simplex.is_consistent(facts_inside(outer, conditions + [condition])))
}

// It only goes by conditions that can't be avoided, so it's never true by mistake.
fn leave_only_small_sizes(loops: [Loop]) -> Bool {
  var conditions = List<Affine>()
  for depth, each in loops {
    region = shadow.certain(each, loops[..depth], conditions)
    if not simplex.is_consistent(region) { continue }
    match conditions_excluding(region, conditions) {
      [] => return true
      [only] => conditions.push(only)
      else => {}
    }
  }

  false
}

// Integer sizes are outside a region just when they break one of its facts. This returns a
// condition for each that large sizes can break, and any one of them is enough.
fn conditions_excluding(region: [Affine], conditions: [Affine]) -> List<Affine> {
  simplex.without_implied(region)
    .map(fact => Affine.constant(integer(-1)).sub(fact).tightened())
    .filter(condition => allows_large_sizes(conditions + [condition]))
}

// There has to be a point that meets the conditions, and a way to raise every size from there.
fn allows_large_sizes(conditions: [Affine]) -> Bool {
  trends = conditions.map(each => each.sub(Affine.constant(each.offset)))
  rises = conditions.flat_map(each => each.letters()).map(size => Affine.of(size).add_int(-1))
  simplex.is_consistent(conditions) and simplex.is_consistent(trends + rises)
}
