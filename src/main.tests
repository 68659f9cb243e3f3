// Runs the real main on a simulated machine. The tests in end_to_end/ share these helpers.
import server/scenarios { run_command }

pub fn with_tool(scene: fn()) { scenarios.run(main, autostart: false, scene) }

pub fn expect_refused(arguments: Str, message: Str) {
  outcome = run_command(arguments)
  expect outcome.exit_code == 2 and outcome.stdout == ""
  expect outcome.stderr.contains(message)
}

// Quotes the term, and gives each loop its --for.
pub fn over(term: Str, loops: [Str]) -> Text {
  "'{term}'" + loops.map(typed => " --for '{typed}'").join("")
}

pub const pairs: List<Str> = ["i = 1 to n", "j = i + 1 to n"]

test "--help gives the usage, and an example of a step" with scenarios {
  with_tool(() => {
    expect run_command("--help").stdout.contains("usage: closed-form")
    expect run_command("--help").stdout.contains(" by 2'")
  })
}
