// What can be wrong with a part of a term, in a single sum or in loops.
import big { Integer }
import ./expression { Expression }

pub type Trouble = unsupported(Unsupported) | undefined(Undefined)

// The command can't handle `part`, because of its rule for parts of that kind.
pub data Unsupported { part: Expression, rule: Rule }
pub type Rule = name | divisor | fixed_divisor | exponent | base | factorial

// `part` is a divisor that's 0, or the negative argument of a factorial.
pub data Undefined {
  part: Expression,
  cause: Cause,
  at: Integer? = none,        // a single sum's index. In loops, the part is undefined everywhere
  may_be_late: Bool = false,  // whether an earlier point may be undefined too
}

pub type Cause = zero_divisor | negative_factorial

pub fn unsupported(part: Expression, rule: Rule) -> Trouble {
  :unsupported(Unsupported { part, rule })
}

pub fn undefined_everywhere(part: Expression, cause: Cause) -> Trouble {
  :undefined(Undefined { part, cause })
}
