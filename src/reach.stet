// The part of a loop's proof that shows why the conditions suffice for it: whenever the loop is
// reached, it ends at most one step before its start.
import big { Integer }
import ./affine { Affine, Point }
import ./bound { Bound }
import ./expansion { parse_affine }
import ./expression { Expression }
import ./for_loop { Loop, Source, facts_inside, facts_with_sources, is_reached }
import ./integers { integer }
import ./notation
import ./simplex

// The texts are those that get printed.
pub data Reach {
  bound: Bound,
  facts: List<(Text, Source)>,  // one for each of the bound's weights
  scaled_travel: Text,          // the bound's scale times the loop's travel
  addends: Text,                // the same, as multiples of the facts plus the bound's rest
}

pub fn write(inner: Loop, outer: [Loop], conditions: [Affine]) -> Reach {
  (travel, facts) = (inner.travel(outer), facts_with_sources(outer, conditions))
  bound = plainest_bound(travel, inner.step.abs(), facts.map(((fact, _)) => fact), conditions.size)
  written = facts.map(((fact, source)) => (notation.write_affine(fact), source))
  var addends = List<Expression>()
  for at, weight in bound.weights {
    if not weight.is_zero() { addends.push(expression.times(weight, written[at].0)) }
  }

  if not bound.rest.is_zero() { addends.push(expression.of_integer(bound.rest)) }
  Reach {
    bound,
    facts: written.map(((fact, source)) => ("{fact}", source)),
    scaled_travel: "{notation.write_affine(travel.scale(bound.scale))}",
    addends: "{expression.sum_of(addends)}",
  }
}

// The conditions come first among the facts, and are used alone if they're enough.
fn plainest_bound(travel: Affine, unit: Integer, facts: [Affine], condition_count: Size) -> Bound {
  if simplex.lower_bound(travel, facts[..condition_count]) is some(found) {
    unused = List.filled(facts.size - condition_count, integer(0))
    padded = Bound { ..found, weights: found.weights + unused }
    if padded.shows(travel, facts, unit) { return padded }
  }

  simplex.lower_bound(travel, facts) else panic("the conditions were chosen to give a bound")
}

// Wherever the conditions are met and the loop is reached, it ends at most one step before its
// start.
pub spec fn never_ends_too_early(inner: Loop, outer: [Loop], conditions: [Affine]) -> Bool {
  every point: Point {
    if is_reached(outer, conditions, point) { inner.ends_in_time(point) }
  }
}

// It takes nothing from the simplex method.
pub fn holds(inner: Loop, outer: [Loop], conditions: [Affine], reach: Reach) -> Bool {
  claim if succeeds and result { never_ends_too_early(inner, outer, conditions) }

  (travel, facts) = (inner.travel(outer), facts_inside(outer, conditions))
  reach.bound.shows(travel, facts, inner.step.abs())
    and reach.facts.size == facts.size
    and reach.facts.filter_map(((text, _)) => parse_affine(text)) == facts
    and [reach.scaled_travel, reach.addends].all(
      text => parse_affine(text) == travel.scale(reach.bound.scale)
    )
}
