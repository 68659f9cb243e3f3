// The terms, ranges and loops that the command can't handle, which get exit code 2.
import server/scenarios { run_command }
import ../main { expect_refused, over, pairs, with_tool }

type Use = called | called_after_spaces | multiplied | squared | last

fn Use.typed(self, letter: Str) -> Text {
  match self {
    :called => "{letter}(2)"
    :called_after_spaces => "3{letter} \t(1 + 2)"
    :multiplied => "{letter}*(2)"
    :squared => "{letter}^2(3)"
    :last => "(2){letter}"
  }
}

// The words `to` and `by` use none of their letters.
table Place | options: Str               | known: Str {
  plain     | ""                         | "n"
  range     | "--from 0 --to 2b"         | "b"
  one_loop  | "--for 'k = 1 to n'"       | "kn"
  stepping  | "--for 'i = n to 1 by -1'" | "in"
  nested    | "--for 'i = b - b to n' --for 'k = i to T + n by 1'" | "biknT"
}

type TermLetter = b | i | k | n | t | capital

test "what can't be handled is refused, with no verdict" with scenarios {
  with_tool(() => {
    expect_refused(
      "'k +* 2'",
      "can't read the term: expected a number, a variable or (\n  k +* 2\n     ^\n",
    )
    expect_refused("1/2k", "it isn't clear whether this is part of the divisor")
    expect_refused("k^k", "can't handle k^k. If an exponent has a variable")
    expect_refused("k^k", "This says nothing about whether the sum has a formula.")
    expect_refused("'1/(2^k + 1)'", "can't handle dividing by 2^k + 1")
    expect_refused("1/n", "as n is the limit and k is the index")
    expect_refused("2^k^2", "can't handle the exponent k^2")
    expect_refused("'(n - k)!'", "can't handle the factorial of n - k")
    expect_refused("x^k", "the term uses both x and k")
    expect_refused("k --from 1/2", "--from has to be an integer")
    expect_refused("k --to 100", "--to has to be like n")
    expect_refused("k^10^10", "too large to compute")
    expect_refused("'1/k - 1/(k + 10^10)'", "too large to compute")
    expect_refused("", "TERM")
  })
}

test "scientific notation isn't taken for a variable named e" with scenarios {
  with_tool(() => {
    expect_refused("'2.5e-9*n^2'", "can't read the term")
    expect_refused("k --to 1e+6", "can't read --to")
  })
}

test "a gap that's too large to check is refused" with scenarios {
  with_tool(() => {
    expect_refused("'n*(k + 10^10)! + k!'", "too large to compute")
  })
}

test "a function isn't summed as a product" with scenarios {
  with_tool(() => {
    quicksort = over("T(i - 1) + T(n - i)", ["i = 1 to n"])
    expect_refused(quicksort, "can't handle T(...). There are no functions, and a product needs *")
    expect_refused("'f(n)' --at 'n = 4'", "can't handle f(...). There are no functions")
    expect_refused(over("c(j - i)", pairs), "as in c*(...)")
  })
}

test "just the letters that could only be functions are refused as functions" (
  parts: List<(TermLetter, Use)>,
  place: Place,
) with scenarios {
  uses = parts.first_items(4)
    .map(((letter, use)) => (if letter is :capital { "T" } else { letter.name }, use))
  term = uses.map(((letter, use)) => use.typed(letter) + " + ").join("") + "1"
  function = uses.first_where(((letter, _)) => {
    not place.known.contains(letter)
      and uses.all(((other, use)) => other != letter or use is :called | :called_after_spaces)
  })

  with_tool(() => {
    arguments = "'{term}' {place.options}"
    if function is some((letter, _)) {
      expect_refused(arguments, "can't handle {letter}(...). There are no functions")
    } else {
      expect not run_command(arguments).stderr.contains("function")
    }
  })
}

test "a term that loops can't have is refused and named, and gets no verdict" with scenarios {
  with_tool(() => {
    expect_refused(over("(j^2 - i^2)/(j - i)", ["i = 1 to n", "j = i to n"]), "dividing by j - i.")
    expect_refused(over("1/j", pairs), "This says nothing about whether the sum has a formula.")
    expect_refused(over("c/k", ["k = 1 to n"]), "dividing by k.")
    expect_refused(over("j*j!", pairs), "the factorial of j, in j!.")
    expect_refused(over("2^(i*j)", pairs), "the exponent i*j.")
    expect_refused(over("x^j", pairs), "can't handle x^j.")
  })
}

test "loops that can't be handled are refused and named" with scenarios {
  with_tool(() => {
    expect_refused(over("1", ["i = 1 to n", "j = 2i to n"]), "the loop j = 2i to n.")
    expect_refused(over("1", ["i = 1 to n", "j = i + 2 to n"]), "the loop j = i + 2 to n.")
    expect_refused(
      over("1", ["i = 1 to n", "j = 1 to i^2"]),
      "the limit i^2 in the loop j = 1 to i^2",
    )
    expect_refused(over("1", ["i = 1 to j", "j = 1 to n"]), "the loop i = 1 to j uses j")
    expect_refused(over("1", ["i = 1 to n", "i = 1 to m"]), "i is the index of more than one loop")
    expect_refused(over("1", ["i in 1..n"]), "--for has to be like 'i = 1 to n'")
    expect_refused(over("1", ["i = 1 to n +"]), "can't read the end of the loop over i")
    expect_refused(
      over("k", ["k = 1 to n"]) + " --from 1",
      "--for can't be used with --from or --to",
    )
    expect_refused(over("1", pairs) + " --to n", "--for can't be used with --from or --to")
  })
}

test "loops that work for some large sizes aren't said to leave only small ones" with scenarios {
  with_tool(() => {
    // No loop ends too early here, but only because of what's odd and what's even.
    last = "a = 2j + 3 to 0 by -1"
    subtle = ["i = -1 to -1", "j = 3i to i + 3 by 2", "k = 2i + 4j + 11 to -1 by -2", last]
    expect_refused(over("1", subtle), "can't handle the loop {last}. ")
    expect_refused(over("1", subtle), "found no conditions")

    // Here the last loop would only end too early between two values of j.
    between = [
      "i = 1 to 1",
      "j = -2i - 3 to 4 by 2",
      "k = -1 to 2i - 2j + 2",
      "l = 6 to 2i - 2j + 5",
    ]
    expect_refused(over("1", between), "found no conditions")

    // This loop really does leave only small sizes.
    expect_refused(
      over("1", ["i = 1 to n", "j = 2i to n"]),
      "would leave only small sizes, or none",
    )
  })
}

test "a bad step is refused, and a loop with a step follows the rules for nested loops"
    with scenarios {
  with_tool(() => {
    for typed in ["i = 1 to n by 0", "i = 0 to n by m", "i = 0 to n by 1/2"] {
      expect_refused(
        over("i", [typed]),
        "the loop {typed}. A step has to be an integer other than 0, with no letters",
      )
    }

    expect_refused(
      over("i", ["i = 1 to n by -1"]),
      "the loop i = 1 to n by -1. A formula needs each loop to end at most one step before its start",
    )
    expect_refused(over("k*k!", ["k = n to 1 by -1"]), "the factorial of k, in k!.")
  })
}

test "a loop whose last value needs rounding is refused and named" with scenarios {
  with_tool(() => {
    expect_refused(over("i", ["i = 1 to n by 2"]), "the loop i = 1 to n by 2. Its last value would")
  })
}

test "a loop isn't said to need rounding if an outer loop's limits may spare it that"
    with scenarios {
  with_tool(() => {
    outer = each("i = 1 to 1", "i = 2n to 2n", "i = 1 to n")
    expect_refused(
      over("1", [outer, "j = 1 to i by 2"]),
      "the loop j = 1 to i by 2. Its last value may need rounding",
    )
    expect_refused(
      over("1", [outer, "j = 1 to m by 2"]),
      "the loop j = 1 to m by 2. Its last value would need rounding",
    )
  })
}
