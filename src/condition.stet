// A condition on the sizes, as it's printed.

pub data Condition { greater: Text, lesser: Text }

pub Condition is Shown {
  fn text(self) -> Text { "{@greater} >= {@lesser}" }
}
