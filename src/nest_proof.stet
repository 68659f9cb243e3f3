// A formula for nested loops with a proof for each, and the check that it has to pass before it's
// shown.
import scan { ParseError }
import ./affine { Affine }
import ./condition { Condition }
import ./expansion { expand }
import ./expression { Expression }
import ./for_loop { Loop }
import ./landing { Landing }
import ./multivariate { Multivariate }
import ./nest { Nest }
import ./notation
import ./parser
import ./reach { Reach }
import ./telescoping
import ./trouble { Trouble }

// These are the very texts that get printed. The proofs are in the loops' order, outermost first.
pub data NestProof { formula: Text, conditions: List<Condition>, loops: List<LoopProof> }

pub data LoopProof {
  landing: Landing? = none,
  reach: Reach,
  term: Text,         // what one pass adds
  partial_sum: Text,  // S(j), the sum up to j
  base: Text,         // S one step before the start, which is 0
  difference: Text,   // S(j) - S(j - step), which is the term
  whole_sum: Text,    // S at the stop, before it's tidied into the next loop's term or the formula
}

// What the loop at this depth adds up to.
pub fn NestProof.total(self, depth: Size) -> Str {
  if depth == 0 { @formula } else { @loops[depth - 1].term }
}

pub fn write(nest: Nest, conditions: [Affine]) -> NestProof {
  var total = nest.term, proofs = List<LoopProof>()

  // A sum is 0 where it has no terms, so a loop's travel is often a factor.
  var travels = List<Affine>()
  for depth, each in reverse nest.loops {
    outer = nest.loops[..depth]
    partial_sum = telescoping.partial_sum(total, each)
    so_far = each.distance(each.advance(each.first, -1), Affine.of(each.index))
    written = notation.write_multivariate(partial_sum, [so_far] + copy travels)
    uses = Uses.of(written, each, outer)
    proofs.insert(0, LoopProof {
      landing: landing.write(each, outer),
      reach: reach.write(each, outer, conditions),
      term: "{notation.write_multivariate(total, travels)}",
      partial_sum: "{written}",
      base: "{uses.base}",
      difference: "{uses.difference}",
      whole_sum: "{uses.whole_sum}",
    })

    total = telescoping.substitute(partial_sum, each.index, each.stop(outer))
    travels.push(each.travel(outer))
  }

  NestProof {
    formula: "{notation.write_multivariate(total, travels)}",
    conditions: conditions.map(condition.write),
    loops: proofs,
  }
}

// The three ways that a proof uses S, with nothing simplified.
type Uses { base: Expression, difference: Expression, whole_sum: Expression }

fn Uses.of(partial_sum: Expression, around: Loop, outer: [Loop]) -> Uses {
  index = "{around.index}"
  previous = notation.write_affine(around.advance(Affine.of(around.index), -1))
  Uses {
    base: partial_sum.with_value(index, notation.write_affine(around.advance(around.first, -1))),
    difference: :sum([partial_sum, :negative(partial_sum.with_value(index, previous))]),
    whole_sum: partial_sum.with_value(index, notation.write_affine(around.stop(outer))),
  }
}

// Reads the proof back, and tests each of its equations as an identity for all integers. It takes
// nothing from `telescoping`, and puts limits in place of an index before it multiplies out.
pub fn holds(nest: Nest, proof: NestProof) -> Bool {
  claim if succeeds and result {
    read_conditions(nest, proof.conditions) returns some(conditions) and suffice(nest, conditions)
  }

  all_hold(nest, proof) catch ParseError(_) | Trouble(_) { false }
}

fn all_hold(nest: Nest, proof: NestProof) -> Bool {
  if proof.loops.size != nest.loops.size { return false }
  conditions = read_conditions(nest, proof.conditions) else return false
  if not conditions_suffice(nest, conditions, proof.loops) { return false }
  var term = expand(nest.written)
  if proof.loops.last() is some(innermost) and read(innermost.term) != term { return false }
  for depth, each in reverse nest.loops {
    (outer, total) = (nest.loops[..depth], read(proof.total(depth)))
    if not landing.holds(each, outer, proof.loops[depth].landing) { return false }
    if not equations_hold(each, outer, proof.loops[depth], term, total) { return false }
    term = total
  }

  true
}

// Returns none unless each is like a limit, and uses only sizes.
fn read_conditions(nest: Nest, printed: [Condition]) -> List<Affine>? {
  conditions = printed
    .filter_map(each => each.to_affine())
    .filter(each => each.letters().all(letter => nest.sizes.has(letter)))
  if conditions.size == printed.size { conditions } else { none }
}

fn conditions_suffice(nest: Nest, conditions: [Affine], proofs: [LoopProof]) -> Bool {
  require proofs.size == nest.loops.size
  claim if succeeds and result { suffice(nest, conditions) }

  for depth, each in nest.loops {
    if not reach.holds(each, nest.loops[..depth], conditions, proofs[depth].reach) { return false }
  }

  true
}

spec fn suffice(nest: Nest, conditions: [Affine]) -> Bool {
  every depth in 0..nest.loops.size {
    reach.never_ends_too_early(nest.loops[depth], nest.loops[..depth], conditions)
  }
}

fn equations_hold(
  around: Loop,
  outer: [Loop],
  proof: LoopProof,
  term: Multivariate,
  total: Multivariate,
) -> Bool {
  uses = Uses.of(parser.parse(proof.partial_sum), around, outer)
  both_equal(uses.base, proof.base, Multivariate.zero())
    and both_equal(uses.difference, proof.difference, term)
    and both_equal(uses.whole_sum, proof.whole_sum, total)
}

// The two are usually the same expression, which is then multiplied out just once.
fn both_equal(meant: Expression, printed: Str, value: Multivariate) -> Bool {
  read_back = parser.parse(printed)
  expand(meant) == value and (read_back == meant or expand(read_back) == value)
}

fn read(text: Str) -> Multivariate { expand(parser.parse(text)) }
