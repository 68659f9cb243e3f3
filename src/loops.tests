// Runs loops one pass at a time, as a program would, from the texts that were typed. It also draws
// loops and terms at random.
import random
import ./model { Exact }
import ./parser

pub data Typed { index: Text, first: Text, last: Text, step: Int = 1 }

pub fn Typed.text(self) -> Text {
  "{@index} = {@first} to {@last}" + if @step == 1 { "" } else { " by {@step}" }
}

// `least_count` is the fewest passes of any loop that was reached. It's negative if one ended more
// than a step before its start.
pub data Run { total: Exact, least_count: Int }

pub fn value(text: Str, point: Map<Text, Int>) -> Exact {
  model.value_at(parser.parse(text), point) else panic("{text} is undefined")
}

pub fn whole(text: Str, point: Map<Text, Int>) -> Int {
  value(text, point).whole() else panic("{text} isn't an integer")
}

pub fn run(term: Str, loops: [Typed], take point: Map<Text, Int>) -> Run {
  outer = loops.first() else return Run { total: value(term, point), least_count: Int.max_value() }
  (first, last) = (whole(outer.first, point), whole(outer.last, point))
  var done = Run { total: model.exact(0), least_count: (last - first).floor_div(outer.step) + 1 }
  var index = first
  while if outer.step > 0 { index <= last } else { index >= last } {
    point[outer.index] = index
    inner = run(term, loops[1..], point)
    done.total = done.total.plus(inner.total)
    done.least_count = min(done.least_count, inner.least_count)
    index += outer.step
  }

  done
}

// The sizes that are drawn are m and n. This gives each pair from `low` to `high`.
pub fn points(low: Int, high: Int) -> List<Map<Text, Int>> {
  var all = List<Map<Text, Int>>()
  for m in low..=high {
    for n in low..=high { all.push(Map.of_pairs([("m", m), ("n", n)])) }
  }

  all
}

const names: List<Text> = ["m", "n", "i", "j", "k"]

pub fn draw(edit rng: random.Rng) -> List<Typed> {
  List.filled_by(1 + rng.below(3), depth => Typed {
    index: names[depth + 2],
    first: draw_limit(edit rng, names[2..depth + 2], names[..2]),
    last: draw_limit(edit rng, names[..2], names[..depth + 2]),
  })
}

// Each loop has a stop. Its ends are a multiple of its step apart, plus a number, though that may
// rest on how far an outer index has moved.
pub fn draw_with_steps(edit rng: random.Rng) -> List<Typed> {
  var typed = List<Typed>()
  for plain in draw(edit rng) {
    step = [1, -1, 2, -2, 3, -4][rng.below(6)]
    first = if step > 0 { plain.first } else { plain.last }
    var last =
      "{first} + {step}*({plain.last} - ({plain.first})) + {step.sign() * rng.below(step.abs())}"
    if rng.below(2) == 0
        and rng.choice(typed.filter(each => each.step % step == 0)) is some(outer) {
      last.add(" + {outer.index} - ({outer.first})")
    }

    typed.push(Typed { index: plain.index, first, last, step })
  }

  typed
}

// Most limits are like those of real loops, so that few are refused.
fn draw_limit(edit rng: random.Rng, usual: [Text], rare: [Text]) -> Text {
  var text = "{rng.below(4) - 1}"
  if rng.below(4) > 0 and rng.choice(usual) is some(name) { text.add(" + {name}") }
  if rng.below(3) == 0 and rng.choice(rare) is some(name) {
    text.add(" + {rng.below(5) - 2}*{name}")
  }

  text
}

// The term uses the sizes, and the indexes of the first `loop_count` loops.
pub fn draw_term(edit rng: random.Rng, loop_count: Size, depth: Int = 2) -> Text {
  in_scope = names[..loop_count + 2]
  linear = draw_limit(edit rng, in_scope, in_scope)
  base = ["2", "2", "3", "(-1)", "(-2/3)", "0.5"][rng.below(6)]
  if depth == 0 {
    return if rng.below(3) == 0 { "{base}^({linear})" } else { "({linear})" }
  }

  (a, b) = (draw_term(edit rng, loop_count, depth - 1), draw_term(edit rng, loop_count, depth - 1))
  ["({a} + {b})", "({a} - {b})", "{a}*{b}", "{a}/{base}^({linear})", a][rng.below(5)]
}
