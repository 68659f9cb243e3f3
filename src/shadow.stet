// Finds the sizes at which a loop is reached and ends too early, by eliminating the outer indexes.
// Each answer is a list of facts, and stands for the sizes at which they all hold.
import ./affine { Affine }
import ./for_loop { Loop }
import ./integers { integer }
import ./letters { Letter }
import ./simplex

// The loop never ends too early at any other sizes that meet the conditions.
pub fn possible(inner: Loop, outer: [Loop], conditions: [Affine]) -> List<Affine> {
  var facts = too_early(inner, outer, conditions)
  for each in reverse outer { facts = eliminate(facts, each.index, needs_integer: false) }
  facts
}

// The loop does end too early at all of these sizes.
pub fn certain(inner: Loop, outer: [Loop], conditions: [Affine]) -> List<Affine> {
  var facts = too_early(inner, outer, conditions)

  // Eliminating an index only shows that some integer lies between its limits, and a step could
  // skip that one. So first + step*index is put in its place. The index then counts steps, and
  // every integer between its limits is a pass that the loop makes.
  for each in reverse outer {
    change = each.first.add_multiple(each.step.sub_int(1), Affine.of(each.index))
    facts = facts.map(fact => fact.add_multiple(fact.slope(each.index), change))
  }

  for each in reverse outer {
    facts = eliminate(facts.map(fact => fact.tightened()), each.index, needs_integer: true)
  }

  facts
}

fn too_early(inner: Loop, outer: [Loop], conditions: [Affine]) -> List<Affine> {
  shortfall = Affine.constant(inner.step.abs().neg()).sub(inner.travel(outer))
  for_loop.facts_inside(outer, conditions) + [shortfall]
}

// Says that each lower limit on the index is at most each upper one, as Fourier and Motzkin do.
// With `needs_integer`, they have to be so far apart that an integer fits, as in Pugh's dark
// shadow.
fn eliminate(facts: [Affine], index: Letter, needs_integer: Bool) -> List<Affine> {
  var left = facts.filter(fact => fact.slope(index).is_zero())
  for lower in facts.filter(fact => fact.slope(index).sign() > 0) {
    for upper in facts.filter(fact => fact.slope(index).sign() < 0) {
      (rise, fall) = (lower.slope(index), upper.slope(index).neg())
      gap = if needs_integer { rise.sub_int(1).mul(fall.sub_int(1)) } else { integer(0) }
      left.push_unique(lower.scale(fall).add_multiple(rise, upper).sub(Affine.constant(gap)))
    }
  }

  // Otherwise their number could be squared for each index.
  if left.size > facts.size { simplex.without_implied(left) } else { left }
}
