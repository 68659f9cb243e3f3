// A condition on the sizes, as it's printed.
import ./affine { Affine }
import ./expansion
import ./integers { integer }
import ./notation

pub data Condition { greater: Text, lesser: Text }

pub Condition is Shown {
  fn text(self) -> Text { "{@greater} >= {@lesser}" }
}

// Says that the value isn't negative, with the sizes that raise it on the left.
pub fn write(condition: Affine) -> Condition {
  var greater = Affine.constant(integer(0))
  for size in condition.letters().filter(each => not condition.slope(each).negative) {
    greater = greater.add_multiple(condition.slope(size), Affine.of(size))
  }

  Condition {
    greater: "{notation.write_affine(greater)}",
    lesser: "{notation.write_affine(greater.sub(condition))}",
  }
}

// Reads the condition back, as a value that mustn't be negative.
pub fn Condition.to_affine(self) -> Affine? {
  (try expansion.parse_affine(@greater)).sub(try expansion.parse_affine(@lesser))
}

expect "{write(Affine.of('m').sub(Affine.of('n')).add_int(1))}" == "m >= n - 1"
