// The range of a single sum, which --from and --to give.
import big { Integer }
import ./expression { Expression }
import ./hypergeometric { Scope }
import ./integers { Count, integer }
import ./notation
import ./polynomial { Polynomial }

// The index runs from `start` to `slope*length + offset`.
pub data Range { index: Text, start: Integer, length: Text, slope: Count, offset: Integer }
  where slope > 0 and index != length

pub fn Range.end(self) -> Expression {
  notation.write_polynomial(Polynomial.linear(integer(@slope), @offset), @length)
}

spec fn Range.end_at(self, length: Int) -> Int { @slope * length + @offset.value() }

// Returns the least length at which the range's end is at least `point`.
pub fn Range.length_reaching(self, point: Integer) -> Integer {
  claim @end_at(result.value() - 1) < point.value() <= @end_at(result.value())

  integers.floor_quotient(@offset.sub(point), integer(@slope)).neg()
}

// Where the term has to be defined. The length has no limit, so this has no end.
pub fn Range.term_scope(self) -> Scope { Scope { index: @index, start: @start, fixed: @length } }

// Where a sum up to the index has to be defined, which includes the empty sum.
pub fn Range.partial_scope(self) -> Scope { Scope { ..@term_scope(), start: @start.sub_int(1) } }

// Where the final formula has to be defined. That leaves out the empty sum if it has a negative
// length, which nobody needs and which can make a formula longer.
pub fn Range.formula_scope(self) -> Scope {
  // It covers every sum that has a term, and none that ends before the empty one does.
  claim @end_at(result.start.value() - 1) < @start.value() <= @end_at(result.start.value()) + 1

  empty = @length_reaching(@start.sub_int(1))
  Scope { index: @length, start: if empty.negative { @length_reaching(@start) } else { empty } }
}
