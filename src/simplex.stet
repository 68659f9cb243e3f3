// Finds the best lower bound that some facts give, by the simplex method. Each fact is a value
// that isn't negative. The unknowns are the facts' weights, and each letter gives one equation.
import big { Integer }
import ./affine { Affine }
import ./bound { Bound }
import ./integers { integer }
import ./rational { Rational }

// Returns none if the target can be as low as you like.
pub fn lower_bound(target: Affine, facts: [Affine]) -> Bound? {
  used = Set.of(target.letters() + facts.flat_map(fact => fact.letters())).keys()
  var rows =
    used.map(letter => Row.new(facts.map(fact => fact.slope(letter)), target.slope(letter)))
  loop {
    // Always taking the first column and the first row that will do rules out a cycle.
    entering = first_improvement(rows, facts) else break
    leaving = first_to_reach_zero(rows, entering) else {
      // Nothing limits this weight, so the facts can add up to a negative number.
      var weights = solution(rows, facts.size, row => row.entries[entering].neg())
      weights[entering] = Rational.of(1)
      return in_integers(0, weights, target, facts)
    }

    pivot(edit rows, leaving, entering)
  }

  if rows.any(row => row.solves is none and not row.value.is_zero()) { return none }
  in_integers(1, solution(rows, facts.size, row => row.value), target, facts)
}

// Says whether some point meets all of the facts, if it's allowed fractions.
pub fn is_consistent(facts: [Affine]) -> Bool {
  lower_bound(Affine.constant(integer(0)), facts) is some(found) and not found.scale.is_zero()
}

// Leaves out each fact that follows from the rest, if they're allowed fractions.
pub fn without_implied(facts: [Affine]) -> List<Affine> {
  var kept = copy facts
  for at in reverse 0..kept.size {
    fact = kept.remove(at)
    is_implied = lower_bound(fact, kept) is some(bound) and not bound.rest.negative
    if not is_implied { kept.insert(at, fact) }
  }

  kept
}

// The entries times the weights should add up to `value`, which is never negative. A row that
// doesn't solve for a weight yet falls short by all of its value.
type Row { entries: List<Rational>, value: Rational, solves: Size? = none }

fn Row.new(entries: [Integer], value: Integer) -> Row {
  Row { entries: entries.map(Rational.whole), value: Rational.whole(value) }.scale(
    Rational.of(if value.negative { -1 } else { 1 })
  )
}

fn Row.scale(self, factor: Rational) -> Row {
  Row { ..self, entries: @entries.map(entry => entry.mul(factor)), value: @value.mul(factor) }
}

// Looks for a weight whose rise would cut the rows' shortfall, or keep it and raise the bound.
fn first_improvement(rows: [Row], facts: [Affine]) -> Size? {
  for column, fact in facts {
    var progress = Rational.of(0), cost = Rational.whole(fact.offset)
    for row in rows {
      if row.solves is some(other) {
        cost = cost.sub(row.entries[column].mul(Rational.whole(facts[other].offset)))
      } else {
        progress = progress.add(row.entries[column])
      }
    }

    if progress.numerator.sign() > 0 or progress.is_zero() and cost.numerator.negative {
      return column
    }
  }

  none
}

fn first_to_reach_zero(rows: [Row], column: Size) -> Size? {
  var first: (Size, Rational)? = none
  for at, row in rows {
    if row.entries[column].numerator.sign() <= 0 { continue }
    room = row.value.mul(row.entries[column].reciprocal())
    if first is some((best, least)) {
      is_earlier = (row.solves else -1) < (rows[best].solves else -1)
      if least.is_less(room) or least == room and not is_earlier { continue }
    }

    first = (at, room)
  }

  (try first).0
}

// Makes one row solve for the column's weight, and clears that weight from the others.
fn pivot(edit rows: List<Row>, at: Size, column: Size) {
  solved = Row { ..rows[at].scale(rows[at].entries[column].reciprocal()), solves: column }
  for edit row in rows {
    excess = solved.scale(row.entries[column])
    for other, edit entry in row.entries { entry = entry.sub(excess.entries[other]) }
    row.value = row.value.sub(excess.value)
  }

  rows[at] = solved
}

fn solution(rows: [Row], size: Size, weight: fn(Row) -> Rational) -> List<Rational> {
  var weights = List.filled(size, Rational.of(0))
  for row in rows {
    if row.solves is some(column) { weights[column] = weight(row) }
  }

  weights
}

fn in_integers(scale: Int, weights: [Rational], target: Affine, facts: [Affine]) -> Bound {
  multiple = rational.common_measure(weights + [Rational.of(1)]).denominator
  whole = weights.map(weight => weight.mul(Rational.whole(multiple)).numerator)
  var rest = target.offset.mul(multiple).mul_int(scale)
  for at, fact in facts { rest = rest.sub(whole[at].mul(fact.offset)) }
  Bound { scale: multiple.mul_int(scale), weights: whole, rest }
}
