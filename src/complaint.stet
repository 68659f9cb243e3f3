// Words the reasons that a sum gets neither a formula nor a verdict.
import ./coverage { TooNarrow }
import ./evaluation
import ./expression { Expression }
import ./input
import ./integers { integer }
import ./letters
import ./loop_header
import ./nest
import ./problem
import ./range { Range }
import ./trouble { Undefined, Unsupported }

pub const too_large = "an exponent, a factorial or a gap between factors is too large to compute"

const limit_shape = "an integer plus integer multiples of letters, such as 2*n - i + 1"
const base_rule = "If an exponent has a variable, its base has to be a number other than 0"
const no_verdict = "This says nothing about whether the sum has a formula."

pub fn about_input(refusal: input.Refusal) -> Text {
  match refusal {
    :unreadable(what, typed, error) => """
      can't read {what}: {error.message}
        {typed.lines().get(error.line - 1) else ""}
        {" ".repeat(error.column - 1)}^
      """
    :function(name) =>
      "can't handle {name}(...). There are no functions, and a product needs *, as in {name}*(...)"
  }
}

pub fn about_range(refusal: problem.Refusal) -> Text {
  match refusal {
    :bad_start => "--from has to be an integer"
    :bad_end => "--to has to be like n, n - 1 or 2*n + 1: a positive whole multiple of one variable, plus an integer"
    :two_indexes(one, another) => "the term uses both {one} and {another}, but it may only use one index and the variable in --to"
  }
}

pub fn about_sizes(refusal: evaluation.Refusal) -> Text {
  match refusal {
    :malformed(item) =>
      "--at has to give each size an integer, as in 'n = 10, m = 4', but it has '{item}'"
    :repeated(size) => "--at gives {size} more than once"
    :unknown(name, []) => "--at gives {name}, but the sum has no sizes"
    :unknown(name, sizes) =>
      "--at gives {name}, which isn't a size. It takes {letters.listed(sizes)}"
    :missing(size) => "--at gives no value for {size}"
    :outside(condition) => "the values in --at don't meet the formula's condition {condition}"
  }
}

pub fn about_header(refusal: loop_header.Refusal) -> Text {
  match refusal {
    :malformed(typed) => "--for has to be like 'i = 1 to n', but it's '{typed}'"
    :bad_step(typed) => "can't handle the step of the loop {typed}. A step has to be an integer other than 0, with no letters"
  }
}

pub fn about_loops(refusal: nest.Refusal) -> Text {
  match refusal {
    :with_range => "--for can't be used with --from or --to"
    :repeated_index(index) => "{index} is the index of more than one loop"
    :bad_limit(typed, limit) =>
      "can't handle the limit {limit} in the loop {typed}. It has to be {limit_shape}"
    :inner_index(typed, index) =>
      "a limit of the loop {typed} uses {index}, which is neither a size nor an outer index"
    :uneven(typed, is_certain) => uneven(typed, is_certain)
  }
}

fn uneven(typed: Str, is_certain: Bool) -> Text {
  reason = if is_certain {
    "would need rounding, since its step doesn't always leave"
  } else {
    "may need rounding, since the command can't tell that its step always leaves"
  }

  """
    can't handle the loop {typed}. Its last value {reason} the same remainder of end - start. With a step of 2, for example, try 2n or 2n + 1 in place of n.
    {no_verdict}
    """
}

pub fn too_narrow(found: TooNarrow) -> Text {
  room = if found.step == integer(1) { "one below" } else { "one step before" }
  reason = if found.is_certain {
    "this one would leave only small sizes, or none"
  } else {
    "the command found no conditions that ensure that and let this loop be reached at large sizes. It can't tell that none exist"
  }

  """
    can't handle the loop {found.typed}. A formula needs each loop to end at most {room} its start, and {reason}.
    {no_verdict}
    """
}

pub fn about_term(term: input.BadTerm) -> Text {
  match term.trouble {
    :undefined(found) => undefined(found, term.range)
    :unsupported(found) => {
      rule = if term.range is some(range) {
        rule_in_range(found, range)
      } else {
        rule_in_loops(found)
      }

      "can't handle {rule}.\n{no_verdict}"
    }
  }
}

fn undefined(found: Undefined, range: Range?) -> Text {
  cause = match found.cause {
    :zero_divisor => "it divides by {found.part}, which is 0"
    :negative_factorial => "it takes the factorial of {found.part}, which is negative"
  }

  (some(at), some(sum)) =
    (found.at, range) else return "the term is undefined, since {cause}. No formula is given."

  warning = if found.may_be_late {
    "\nThe term may be undefined earlier too, because of a part that can't be handled."
  } else {
    ""
  }

  """
    the term is undefined at {sum.index} = {at}, where {cause}.
    So the sum has no value for any {sum.length} >= {sum.length_reaching(at)}, and no formula is given.{warning}
    """
}

fn rule_in_range(found: Unsupported, range: Range) -> Text {
  (k, n, part) = (range.index, range.length, found.part)
  match found.rule {
    :name => "the variable {part}, which is neither {k} nor {n}"
    :divisor => "dividing by {part}. A divisor has to simplify to one product of polynomials in {k}, powers and factorials"
    :fixed_divisor => "dividing by {part}, as {n} is the limit and {k} is the index. Divide the whole sum by it instead"
    :exponent => "the exponent {part}. It has to be a*{k} + b*{n} + c, for integers a, b and c"
    :base => "{part}. {base_rule}"
    :factorial => "the factorial of {part}. It has to be a*{k} + b, for integers a and b"
  }
}

fn rule_in_loops(found: Unsupported) -> Text {
  part = found.part
  match found.rule {
    :name => panic("in loops, every letter is an index or a size")
    :divisor | :fixed_divisor => "dividing by {part}. In these loops, a divisor has to be a product of numbers and powers such as 2^j"
    :exponent => "the exponent {part}. It has to be {limit_shape}"
    :base => "{part}. {base_rule}"
    :factorial => "the factorial of {part}, in {Expression.factorial(part)}. In these loops, a factorial has to be of an integer, with no letters"
  }
}
