// The part of a loop's proof that shows that its stop is a whole number of steps from its start.
import ./affine { Affine }
import ./expansion { parse_affine }
import ./expression { Expression }
import ./for_loop { Loop }
import ./integers { integer }
import ./notation
import ./stride

// The texts are those that get printed.
pub data Landing {
  multiples: List<(Size, Text)>,  // an outer loop's depth, and how far its index has moved
  span: Text,                     // the distance from the start to the stop
  addends: Text,                  // the same, as a sum of multiples of the step
}

// Returns none if the index skips nothing, since there's then nothing to show.
pub fn write(inner: Loop, outer: [Loop]) -> Landing? {
  if not inner.skips() { return none }
  span = inner.span(outer)
  parts = stride.divide(span, inner.step, outer) else panic("the stop was chosen to divide")
  var multiples = List<(Size, Text)>(), addends = List<Expression>()
  if parts.whole != Affine.constant(integer(0)) { addends.push(notation.write_affine(parts.whole)) }
  for depth, weight in parts.weights {
    if weight.is_zero() { continue }
    moved = notation.write_affine(outer[depth].moved())
    multiples.push((depth, "{moved}"))
    addend = expression.times(weight.abs(), moved)
    addends.push(if weight.negative { :negative(addend) } else { addend })
  }

  Landing {
    multiples,
    span: "{notation.write_affine(span)}",
    addends: "{expression.sum_of(addends)}",
  }
}

// The stop itself is proved right, so this only has to read the texts back.
pub fn holds(inner: Loop, outer: [Loop], written: Landing?) -> Bool {
  landing = written else return not inner.skips()
  [landing.span, landing.addends].all(text => parse_affine(text) == inner.span(outer))
    and landing.multiples.all(
      ((depth, text)) => outer.get(depth) is some(each) and parse_affine(text) == each.moved()
    )
}
