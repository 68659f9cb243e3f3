// The variables of a sum over loops.
import ./expression { Expression }

pub type Letter = Char where it is 'a'..='z' | 'A'..='Z'

// Returns none unless the text is just one letter.
pub fn of(name: Str) -> Letter? {
  [only] = name.char_list() else return none
  Letter.of(only)
}

pub fn named_in(written: Expression) -> List<Letter> {
  written.names().map(name => of(name) else panic("the parser's variables are single letters"))
}

// Writes `a, b and c`.
pub fn listed(all: [Letter]) -> Text {
  names = all.map(letter => "{letter}")
  if names.size < 2 { return names.join("") }
  "{names[..names.size - 1].join(", ")} and {names[names.size - 1]}"
}

expect listed(['n']) == "n" and listed(['a', 'b', 'c']) == "a, b and c"
expect of("n") == 'n' and ["", "nn", "2", "é"].all(name => of(name) is none)
