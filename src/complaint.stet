// Words the reasons that a sum gets neither a formula nor a verdict.
import ./evaluation
import ./problem { Range, Refusal }
import ./simplify { Undefined, Unsupported }

pub const too_large = "an exponent, a factorial or a gap between factors is too large to compute"

pub fn text(refusal: Refusal) -> Text {
  match refusal {
    :unreadable(what, typed, error) => """
      can't read {what}: {error.message}
        {typed.lines().get(error.line - 1) else ""}
        {" ".repeat(error.column - 1)}^
      """
    :bad_start => "--from has to be an integer"
    :bad_end => "--to has to be like n, n - 1 or 2*n + 1: a positive whole multiple of one variable, plus an integer"
    :two_indexes(one, another) => "the term uses both {one} and {another}, but it may only use one index and the variable in --to"
    :unsupported(found, range) => unsupported(found, range)
    :undefined(found, range) => undefined(found, range)
  }
}

pub fn about_point(refusal: evaluation.Refusal) -> Text {
  match refusal {
    :malformed(item) =>
      "--at has to give each size an integer, as in 'n = 10, m = 4', but it has '{item}'"
    :repeated(size) => "--at gives {size} more than once"
    :unknown(name, []) => "--at gives {name}, but the sum has no sizes"
    :unknown(name, sizes) =>
      "--at gives {name}, which isn't a size. It takes {sizes.map(size => "{size}").join(", ")}"
    :missing(size) => "--at gives no value for {size}"
    :outside(condition) => "the values in --at don't meet the formula's condition {condition}"
  }
}

fn undefined(found: Undefined, range: Range) -> Text {
  cause = match found.cause {
    :zero_divisor => "it divides by {found.part}, which is 0"
    :negative_factorial => "it takes the factorial of {found.part}, which is negative"
  }

  """
    the term is undefined at {range.index} = {found.at}, where {cause}.
    So the sum has no value for any {range.length} >= {range.length_reaching(found.at)}, and no formula is given.
    """
}

fn unsupported(found: Unsupported, range: Range) -> Text {
  (k, n, part) = (range.index, range.length, found.part)
  rule = match found.reason {
    :name => "the variable {part}, which is neither {k} nor {n}"
    :divisor => "dividing by {part}. A divisor has to simplify to one product of polynomials in {k}, powers and factorials"
    :fixed_divisor => "dividing by {part}, as {n} is the limit and {k} is the index. Divide the whole sum by it instead"
    :exponent => "the exponent {part}. It has to be a*{k} + b*{n} + c, for integers a, b and c"
    :base => "{part}. If an exponent has a variable, its base has to be a number other than 0"
    :factorial => "the factorial of {part}. It has to be a*{k} + b, for integers a and b"
  }

  "can't handle {rule}.\nThis says nothing about whether the sum has a formula."
}
