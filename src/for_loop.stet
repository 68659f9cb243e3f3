// The arithmetic of one loop: the values that its index takes, where it stops, and what's known
// inside it.
//
// A fact is a value that's known not to be negative. A condition is a fact about the sizes alone,
// which the formula assumes, so m - n + 1 stands for m >= n - 1.
import big { Integer }
import ./affine { Affine, Point }
import ./integers { integer }
import ./letters { Letter }
import ./multiples { is_multiple }
import ./stride

// The index starts at `first`, and moves by `step` for as long as it hasn't passed `last`. The
// limits use only sizes and outer indexes.
pub data Loop { index: Letter, first: Affine, last: Affine, step: Integer, typed: Text }
  where not step.is_zero()

pub spec fn Loop.includes(self, point: Point) -> Bool {
  (first, at, last) = (@first.value(point), point[Int(@index)].value(), @last.value(point))
  is_multiple(at - first, @step.value())
    and if @step.value() > 0 { first <= at <= last } else { first >= at >= last }
}

pub spec fn is_inside(loops: [Loop], point: Point) -> Bool {
  loops.all(each => each.includes(point))
}

// It's a whole number of steps from the start, and hasn't passed the end, but one more step would.
pub spec fn Loop.stops_at(self, stop: Int, point: Point) -> Bool {
  (step, last) = (@step.value(), @last.value(point))
  is_multiple(stop - @first.value(point), step)
    and if step > 0 { stop <= last < stop + step } else { stop >= last > stop + step }
}

// It ends at most one step before its start.
pub spec fn Loop.ends_in_time(self, point: Point) -> Bool {
  (last, before) = (@last.value(point), @first.value(point) - @step.value())
  if @step.value() > 0 { last >= before } else { last <= before }
}

pub fn Loop.skips(self) -> Bool { @step.abs() != integer(1) }

// Moves a value of the index by this many steps.
pub fn Loop.advance(self, from: Affine, steps: Int) -> Affine {
  from.add_multiple(integer(steps), Affine.constant(@step))
}

// It's positive if the index gets to `from` before `to`.
pub fn Loop.distance(self, from: Affine, to: Affine) -> Affine {
  if @step.negative { from.sub(to) } else { to.sub(from) }
}

pub fn Loop.moved(self) -> Affine {
  claim every point: Point {
    if @includes(point) {
      result.value(point) >= 0 and is_multiple(result.value(point), @step.value())
    }
  }

  @distance(@first, Affine.of(@index))
}

// The last value that the index takes, if the loop runs: i = 1 to 2n by 2 stops at 2n - 1. Returns
// none if no one formula gives it, as for i = 1 to n by 2.
pub fn Loop.find_stop(self, outer: [Loop]) -> Affine? {
  claim every point: Point {
    if result is some(stop) and is_inside(outer, point) { @stops_at(stop.value(point), point) }
  }

  if not @skips() { return @last }
  @last.sub(Affine.constant((try stride.divide(@last.sub(@first), @step, outer)).remainder))
}

pub fn Loop.stop(self, outer: [Loop]) -> Affine {
  claim every point: Point {
    if is_inside(outer, point) { @stops_at(result.value(point), point) }
  }

  // No pass that the loop makes is left out.
  claim every point: Point {
    if is_inside(outer, point) and @includes(point) {
      (at, stop) = (point[Int(@index)].value(), result.value(point))
      if @step.value() > 0 { at <= stop } else { at >= stop }
    }
  }

  @find_stop(outer) else panic("a loop with no stop was refused")
}

pub fn Loop.span(self, outer: [Loop]) -> Affine { @distance(@first, @stop(outer)) }

// How many times the loop runs, unless that's negative, times the size of its step.
pub fn Loop.travel(self, outer: [Loop]) -> Affine {
  // It's a whole number of steps, so it can't be just a little negative.
  claim every point: Point {
    if is_inside(outer, point) and result.value(point) > -@step.value().abs() {
      @ends_in_time(point)
    }
  } by {
    multiples.multiples_combine(
      @stop(outer).value(point) - @first.value(point),
      1,
      @step.value(),
      @step.value(),
    )
    multiples.none_is_near_zero(
      @stop(outer).value(point) - @first.value(point) + @step.value(),
      @step.value(),
    )
  }

  @distance(@advance(@first, -1), @stop(outer))
}

// What can't be negative inside the loop. The last adds what only holds for integers: inside
// j = 1 to 2i, i is at least 1 and not just 1/2.
pub fn Loop.own_facts(self, outer: [Loop]) -> List<Affine> {
  claim every point: Point {
    if @includes(point) and is_inside(outer, point) {
      every fact in result { fact.value(point) >= 0 }
    }
  }

  span = stride.round_down(@span(outer), outer).tightened()
  [@moved(), @distance(Affine.of(@index), @stop(outer)), span]
}

// Why a fact holds: it's one of the conditions, or it's true inside one of the loops.
pub type Source = condition(at: Size) | inside(depth: Size)

pub fn facts_with_sources(loops: [Loop], conditions: [Affine]) -> List<(Affine, Source)> {
  var facts = List<(Affine, Source)>()
  for at, condition in conditions { facts.push((condition, :condition(at))) }
  for depth, each in loops {
    for fact in each.own_facts(loops[..depth]) { facts.push((fact, :inside(depth))) }
  }

  facts
}

pub fn facts_inside(loops: [Loop], conditions: [Affine]) -> List<Affine> {
  claim every point: Point {
    if is_reached(loops, conditions, point) {
      every fact in result { fact.value(point) >= 0 }
    }
  }

  facts_with_sources(loops, conditions).map(((fact, _)) => fact)
}

pub spec fn is_reached(outer: [Loop], conditions: [Affine], point: Point) -> Bool {
  conditions.all(condition => condition.value(point) >= 0) and is_inside(outer, point)
}
