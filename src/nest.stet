// The nested loops that the user asked about.
import big { Integer }
import ./affine { Affine, Point }
import ./expansion
import ./expression { Expression }
import ./input
import ./integers { integer }
import ./letters { Letter }
import ./multiples { is_multiple }
import ./multivariate { Multivariate }
import ./parser
import ./problem { Problem }
import ./stride
import ./trouble { Trouble }

// The index starts at `first`, and moves by `step` for as long as it hasn't passed `last`. The
// limits use only sizes and outer indexes.
pub data Loop { index: Letter, first: Affine, last: Affine, step: Integer, typed: Text }
  where not step.is_zero()

pub spec fn Loop.includes(self, point: Point) -> Bool {
  (first, at, last) = (@first.value(point), point[Int(@index)].value(), @last.value(point))
  is_multiple(at - first, @step.value())
    and if @step.value() > 0 { first <= at <= last } else { first >= at >= last }
}

pub spec fn is_inside(loops: [Loop], point: Point) -> Bool {
  loops.all(each => each.includes(point))
}

// It's a whole number of steps from the start, and hasn't passed the end, but one more step would.
pub spec fn Loop.stops_at(self, stop: Int, point: Point) -> Bool {
  (step, last) = (@step.value(), @last.value(point))
  is_multiple(stop - @first.value(point), step)
    and if step > 0 { stop <= last < stop + step } else { stop >= last > stop + step }
}

// It ends at most one step before its start.
pub spec fn Loop.ends_in_time(self, point: Point) -> Bool {
  (last, before) = (@last.value(point), @first.value(point) - @step.value())
  if @step.value() > 0 { last >= before } else { last <= before }
}

pub fn Loop.skips(self) -> Bool { @step.abs() != integer(1) }

// Moves a value of the index by this many steps.
pub fn Loop.advance(self, from: Affine, steps: Int) -> Affine {
  from.add_multiple(integer(steps), Affine.constant(@step))
}

// It's positive if the index gets to `from` before `to`.
pub fn Loop.distance(self, from: Affine, to: Affine) -> Affine {
  if @step.negative { from.sub(to) } else { to.sub(from) }
}

pub fn Loop.moved(self) -> Affine {
  claim every point: Point {
    if @includes(point) {
      result.value(point) >= 0 and is_multiple(result.value(point), @step.value())
    }
  }

  @distance(@first, Affine.of(@index))
}

// The last value that the index takes, if the loop runs: i = 1 to 2n by 2 stops at 2n - 1. Returns
// none if no one formula gives it, as for i = 1 to n by 2.
fn Loop.find_stop(self, outer: [Loop]) -> Affine? {
  claim every point: Point {
    if result is some(stop) and is_inside(outer, point) { @stops_at(stop.value(point), point) }
  }

  if not @skips() { return @last }
  @last.sub(Affine.constant((try stride.divide(@last.sub(@first), @step, outer)).remainder))
}

pub fn Loop.stop(self, outer: [Loop]) -> Affine {
  claim every point: Point {
    if is_inside(outer, point) { @stops_at(result.value(point), point) }
  }

  // No pass that the loop makes is left out.
  claim every point: Point {
    if is_inside(outer, point) and @includes(point) {
      (at, stop) = (point[Int(@index)].value(), result.value(point))
      if @step.value() > 0 { at <= stop } else { at >= stop }
    }
  }

  @find_stop(outer) else panic("a loop with no stop was refused")
}

pub fn Loop.span(self, outer: [Loop]) -> Affine { @distance(@first, @stop(outer)) }

// How many times the loop runs, unless that's negative, times the size of its step.
pub fn Loop.travel(self, outer: [Loop]) -> Affine {
  // It's a whole number of steps, so it can't be just a little negative.
  claim every point: Point {
    if is_inside(outer, point) and result.value(point) > -@step.value().abs() {
      @ends_in_time(point)
    }
  } by {
    multiples.multiples_combine(
      @stop(outer).value(point) - @first.value(point),
      1,
      @step.value(),
      @step.value(),
    )
    multiples.none_is_near_zero(
      @stop(outer).value(point) - @first.value(point) + @step.value(),
      @step.value(),
    )
  }

  @distance(@advance(@first, -1), @stop(outer))
}

// What can't be negative inside the loop. The last adds what only holds for integers: inside
// j = 1 to 2i, i is at least 1 and not just 1/2.
pub fn Loop.margins(self, outer: [Loop]) -> List<Affine> {
  claim every point: Point {
    if @includes(point) and is_inside(outer, point) {
      every margin in result { margin.value(point) >= 0 }
    }
  }

  span = stride.round_down(@span(outer), outer).tightened()
  [@moved(), @distance(Affine.of(@index), @stop(outer)), span]
}

// The conditions, and then each loop's margins.
pub fn facts_inside(loops: [Loop], conditions: [Affine]) -> List<Affine> {
  claim every point: Point {
    if is_reached(loops, conditions, point) {
      every fact in result { fact.value(point) >= 0 }
    }
  }

  var facts = copy conditions
  for depth, each in loops { facts.append(each.margins(loops[..depth])) }
  facts
}

pub spec fn is_reached(outer: [Loop], conditions: [Affine], point: Point) -> Bool {
  conditions.all(margin => margin.value(point) >= 0) and is_inside(outer, point)
}

// Only `read` makes one, so the term is defined everywhere and each loop has a stop. The outermost
// loop comes first.
pub type Nest {
  pub readonly written: Expression,
  pub readonly term: Multivariate,
  pub readonly loops: List<Loop>,
  pub readonly sizes: List<Letter>,
}

pub type Refusal =
  | with_range
  | malformed(typed: Text)
  | repeated_index(Letter)
  | bad_limit(typed: Text, limit: Expression)
  | inner_index(typed: Text, Letter)
  | bad_step(typed: Text)
  | uneven(typed: Text, is_certain: Bool)

// Returns none unless there's one loop, and --from and --to could give its sum with its index.
pub fn read_as_range(term_text: Str, loop_texts: [Text]) -> Problem? {
  [only] = loop_texts else return none
  header = read_header(only)
  if header.step != integer(1) { return none }
  problem.read_with_index(term_text, "{header.index}", header.first, header.last)
}

pub fn read(term_text: Str, loop_texts: [Text]) -> Nest {
  written = input.parse("the term", term_text)
  headers = loop_texts.map(text => read_header(text))
  indexes = headers.map(header => header.index)
  for depth, index in indexes {
    if indexes[..depth].has(index) { fail Refusal.repeated_index(index) }
  }

  var loops = List<Loop>()
  for depth, header in headers {
    loops.push(Loop {
      index: header.index,
      first: read_limit(header.first, indexes[depth..], header.typed),
      last: read_limit(header.last, indexes[depth..], header.typed),
      step: header.step,
      typed: header.typed,
    })

    if loops[depth].find_stop(loops[..depth]) is none {
      // An outer loop of one pass could leave just one remainder, and `find_stop` wouldn't see
      // that.
      varying = loops[depth].last.sub(loops[depth].first).letters()
      fail Refusal.uneven(header.typed, is_certain: not varying.any(letter => indexes.has(letter)))
    }
  }

  limits = Expression.sum(headers.flat_map(header => [header.first, header.last]))
  input.refuse_functions(term_text, written, limits.names() + indexes.map(index => "{index}"))
  everything = Expression.sum([written, limits])
  sizes = letters.named_in(everything).filter(letter => not indexes.has(letter)).sorted()
  term = expansion.expand(written) catch Trouble(trouble) {
    fail input.BadTerm { trouble, range: none }
  }

  Nest { written, term, loops, sizes }
}

// A loop whose limits haven't been examined.
type Header { index: Letter, first: Expression, last: Expression, step: Integer, typed: Text }

fn read_header(text: Str) -> Header {
  typed = text.trim()
  (name, some(limits)) = typed.cut('=') else fail Refusal.malformed(typed)
  index = letters.of(name.trim()) else fail Refusal.malformed(typed)
  (first, rest) = cut_at_word(limits, "to") else fail Refusal.malformed(typed)
  (last, step) = cut_at_word(rest, "by") else (rest, "1")
  Header {
    index,
    first: input.parse("the start of the loop over {index}", first.trim()),
    last: input.parse("the end of the loop over {index}", last.trim()),
    step: read_step(step) else fail Refusal.bad_step(typed),
    typed,
  }
}

fn read_step(text: Str) -> Integer? {
  written = parser.parse(text) catch _ { return none }
  step = try expansion.to_integer(written)
  if step.is_zero() { none } else { step }
}

// The word has to stand on its own, so that `1 too` isn't read as `1 to o`.
fn cut_at_word(text: Str, word: Str) -> (Str, Str)? {
  (before, rest) = text.cut_text(word)
  after = try rest
  if [before.last_bytes(1), after.first_bytes(1)].any(next => letters.of(next) is not none) {
    return none
  }

  (before, after)
}

// `unset` are the indexes that have no value yet when the limit is worked out.
fn read_limit(limit: Expression, unset: [Letter], typed: Str) -> Affine {
  if letters.named_in(limit).first_where(letter => unset.has(letter)) is some(index) {
    fail Refusal.inner_index(typed, index)
  }

  expansion.to_affine(limit) else fail Refusal.bad_limit(typed, limit)
}
