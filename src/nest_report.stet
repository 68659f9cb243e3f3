// Words the answer for nested loops. The algebra in it has all been written out and checked
// already.
import ./affine { Affine }
import ./evaluation { SizeValues }
import ./for_loop { Loop, Source }
import ./integers { integer }
import ./letters
import ./nest { Nest }
import ./nest_proof { NestProof }
import ./notation
import ./report { chain }

pub fn formula(nest: Nest, found: NestProof) -> Text {
  proved require nest_proof.holds(nest, found) returns true

  // The answer that's given is the formula that was checked, with the conditions that were.
  claim result.contains(" is\n\n  {found.formula}\n\n{coverage(nest, found)}.\n")

  var proofs = List<Text>()
  for depth in reverse 0..nest.loops.size { proofs.push(induction(nest, found, depth)) }
  """
    The {sum_title(nest)} is

      {found.formula}

    {coverage(nest, found)}.

    {proofs.join("\n\n")}

    Each equation in the proof was checked as an exact identity, and so were the conditions.
    """
}

pub fn value(nest: Nest, found: NestProof, sizes: SizeValues) -> Text {
  proved require nest_proof.holds(nest, found) returns true

  "{sizes.value(found.formula, found.conditions)}"
}

// The line that goes with a value, which can't show how the sum was read.
pub fn caption(nest: Nest) -> Text { "The {sum_title(nest)}.\n" }

fn sum_title(nest: Nest) -> Text {
  "sum of {nest.written} for {nest.loops.map(loop_title).join(", for ")}"
}

fn show(limit: Affine) -> Text { "{notation.write_affine(limit)}" }

fn loop_title(each: Loop) -> Text {
  step = if each.step == integer(1) { "" } else { " by {each.step}" }
  "{each.index} = {show(each.first)} to {show(each.last)}{step}"
}

// The index's values from this one on, as if the loop had no end.
fn onward(each: Loop, from: Affine) -> Text {
  if each.step == integer(1) { return "every {each.index} >= {show(from)}" }
  "{each.index} = {[0, 1, 2].map(steps => show(each.advance(from, steps))).join(", ")}, ..."
}

fn coverage(nest: Nest, found: NestProof) -> Text {
  conditions = found.conditions.map(each => "{each}").join(" and ")
  sizes = letters.listed(nest.sizes)
  match (nest.sizes.size, found.conditions.size) {
    (0, 0) => "with no sizes and no conditions"
    (1, 0) => "for every integer {sizes}"
    (1, _) => "for every integer {conditions}"
    (_, 0) => "for all integers {sizes}"
    else => "for all integers {sizes} with {conditions}"
  }
}

fn induction(nest: Nest, found: NestProof, depth: Size) -> Text {
  (each, proof) = (nest.loops[depth], found.loops[depth])
  (j, before) = (each.index, each.advance(each.first, -1))
  previous = show(each.advance(Affine.of(j), -1))
  sum_to = if each.step.negative { "sum down to" } else { "sum up to" }
  pass = if nest.loops.get(depth + 1) is some(inner) {
    "Each pass adds the total of the loop over {inner.index},"
  } else {
    "Each pass adds"
  }

  """
    Loop {loop_title(each)}
      {pass}
        term({j}) = {proof.term}
      Proof by induction that S({j}) is the {sum_to} {j}, for {onward(each, before)}, where
        S({j}) = {proof.partial_sum}
      Base. The {sum_to} {show(before)} is empty, and
    {chain("S({show(before)})", [proof.base, "0"])}
      Step. For {onward(each, each.first)},
    {chain("S({j}) - S({previous})", [proof.difference, proof.term])}
      That is term({j}). So if S({previous}) is the {sum_to} {previous}, then S({j}) is the {sum_to} {j}.
    {landing(nest, found, depth)}{range(nest, found, depth)}
    {chain("S({show(each.stop(nest.loops[..depth]))})", [proof.whole_sum, found.total(depth)])}
    """
}

// Shows that the induction's steps land on the loop's stop. It's empty if they skip nothing.
fn landing(nest: Nest, found: NestProof, depth: Size) -> Text {
  proof = found.loops[depth].landing else return ""
  (each, outer) = (nest.loops[depth], nest.loops[..depth])
  var text = "  Stop. Let stop = {show(each.stop(outer))}. It hasn't passed the end, but one more step would."
  text.add("\n  Whenever this loop is reached,")
  for (at, moved) in proof.multiples {
    text.add(
      "\n    {moved} is a multiple of {outer[at].step.abs()} inside the loop {loop_title(outer[at])}"
    )
  }

  if not proof.multiples.is_empty() { text.add("\n  and so") }
  """
    {text}
    {chain(span_name(each), [proof.span, proof.addends])}
      is a multiple of {each.step.abs()}. So the stop is a whole number of steps from the start.

    """
}

fn stop_name(each: Loop) -> Str {
  if each.skips() { "stop" } else { "end" }
}

fn span_name(each: Loop) -> Text {
  if each.step.negative { "start - {stop_name(each)}" } else { "{stop_name(each)} - start" }
}

fn reason(nest: Nest, found: NestProof, source: Source) -> Text {
  match source {
    :condition(at) => "by the condition {found.conditions[at]}"
    :inside(depth) => "inside the loop {loop_title(nest.loops[depth])}"
  }
}

// Shows that the induction gets to the loop's stop.
fn range(nest: Nest, found: NestProof, depth: Size) -> Text {
  (each, reach) = (nest.loops[depth], found.loops[depth].reach)
  bound = reach.bound
  var text = "  Range. Whenever this loop is reached,"
  for at, weight in bound.weights {
    (fact, source) = reach.facts[at]
    if not weight.is_zero() { text.add("\n    {fact} >= 0 {reason(nest, found, source)}") }
  }

  if bound.scale.is_zero() {
    return """
      {text}
        But {reach.addends} = 0, so the loop is never reached. Any total will do, such as
      """
  }

  if bound.weights.any(weight => not weight.is_zero()) { text.add("\n  and so") }
  travel = "{span_name(each)} + {each.step.abs()}"
  scaled = if bound.scale == integer(1) { "{travel}" } else { "{bound.scale}*({travel})" }
  kind = if each.skips() { "a multiple of {each.step.abs()}" } else { "an integer" }
  rounding = if bound.rest.negative {
    "\n  But {travel} is {kind}, so it's at least 0."
  } else {
    ""
  }

  (stop, before) = (show(each.stop(nest.loops[..depth])), show(each.advance(each.first, -1)))
  side = if each.step.negative { "most" } else { "least" }
  """
    {text}
    {chain(scaled, [reach.scaled_travel, reach.addends])} >= {bound.rest}{rounding}
      So the {stop_name(each)}, {stop}, is at {side} {before}, and the loop's total is
    """
}
