// The nested loops that the user asked about.
import ./affine { Affine }
import ./expansion
import ./expression { Expression }
import ./for_loop { Loop }
import ./input
import ./integers { integer }
import ./letters { Letter }
import ./loop_header
import ./multivariate { Multivariate }
import ./problem { Problem }
import ./trouble { Trouble }

// Only `read` makes one, so the term is defined everywhere and each loop has a stop. The outermost
// loop comes first.
pub type Nest {
  pub readonly written: Expression,
  pub readonly term: Multivariate,
  pub readonly loops: List<Loop>,
  pub readonly sizes: List<Letter>,
}

pub type Refusal =
  | with_range
  | repeated_index(Letter)
  | bad_limit(typed: Text, limit: Expression)
  | inner_index(typed: Text, Letter)
  | uneven(typed: Text, is_certain: Bool)

// Returns none unless there's one loop, and --from and --to could give its sum with its index.
pub fn read_as_range(term_text: Str, loop_texts: [Text]) -> Problem? {
  [only] = loop_texts else return none
  header = loop_header.read(only)
  if header.step != integer(1) { return none }
  problem.read_with_index(term_text, "{header.index}", header.first, header.last)
}

pub fn read(term_text: Str, loop_texts: [Text]) -> Nest {
  written = input.parse("the term", term_text)
  headers = loop_texts.map(text => loop_header.read(text))
  indexes = headers.map(header => header.index)
  for depth, index in indexes {
    if indexes[..depth].has(index) { fail Refusal.repeated_index(index) }
  }

  var loops = List<Loop>()
  for depth, header in headers {
    loops.push(Loop {
      index: header.index,
      first: read_limit(header.first, indexes[depth..], header.typed),
      last: read_limit(header.last, indexes[depth..], header.typed),
      step: header.step,
      typed: header.typed,
    })

    if loops[depth].find_stop(loops[..depth]) is none {
      // An outer loop of one pass could leave just one remainder, and `find_stop` wouldn't see
      // that.
      varying = loops[depth].last.sub(loops[depth].first).letters()
      fail Refusal.uneven(header.typed, is_certain: not varying.any(letter => indexes.has(letter)))
    }
  }

  limits = Expression.sum(headers.flat_map(header => [header.first, header.last]))
  input.refuse_functions(term_text, written, limits.names() + indexes.map(index => "{index}"))
  everything = Expression.sum([written, limits])
  sizes = letters.named_in(everything).filter(letter => not indexes.has(letter)).sorted()
  term = expansion.expand(written) catch Trouble(trouble) {
    fail input.BadTerm { trouble, range: none }
  }

  Nest { written, term, loops, sizes }
}

// `unset` are the indexes that have no value yet when the limit is worked out.
fn read_limit(limit: Expression, unset: [Letter], typed: Str) -> Affine {
  if letters.named_in(limit).first_where(letter => unset.has(letter)) is some(index) {
    fail Refusal.inner_index(typed, index)
  }

  expansion.to_affine(limit) else fail Refusal.bad_limit(typed, limit)
}
