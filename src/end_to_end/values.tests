// The values that --at gives, and the sizes that it refuses.
import server/scenarios { CommandResult, run_command }
import ../main { expect_refused, over, with_tool }

// Every value comes with the sum as its report shows it, and with the report's remark, if any.
fn expect_value(arguments: Str, value: Str) {
  report = run_command(arguments.cut_text(" --at").0).stdout.lines()
  sum = report[0].strip_suffix(" is") else panic("a report begins with its sum")
  remark = report[4].cut('.').1 else panic("a report gives the sizes after the formula")
  expect run_command(arguments) == CommandResult { stdout: "{value}\n", stderr: "{sum}.{remark}\n" }
}

test "--at prints the exact value" with scenarios {
  with_tool(() => {
    expect_value("'k*k!' --at 'n = 20'", "51090942171709439999")
    expect_value("'-k/2' --from 3 --to 2m --at m=2", "-7/2")
    expect_value("'1/(k(k + 1))' --at 'n = 10^20'", "100000000000000000000/100000000000000000001")
    expect_value("'(-1)^k' --at 'n = 10^20 + 1'", "-1")
    expect_value("k --from -5 --at 'n = -4'", "-9")
    expect_value("k --at 'n = 0'", "0")
    expect_value("'j*2^(h - j)' --from 0 --to h --at 'h = 10'", "2036")
    expect_value("'3^2(k + 1)' --at 'n = 2'", "45")
    expect_value("k --for 'i = 1 to k' --at 'k = 3'", "9")
    expect_value("n --for 'i = 1 to n' --at 'n = 3'", "9")
  })
}

test "--at gives the value of nested loops" with scenarios {
  with_tool(() => {
    expect_value(
      over("1", ["i = 1 to n", "j = i + 1 to n", "k = j + 1 to n"]) + " --at 'n = 1000000000'",
      "166666666166666667000000000",
    )
    expect_value(
      over("1", ["l = 2 to n", "i = 1 to n - l + 1", "k = i to i + l - 2"]) + " --at 'n = 10'",
      "165",
    )
    expect_value(
      over("c*(i - k) + 2", ["k = 1 to n", "j = k to n", "i = k to m"])
        + " --at 'n = 4, m = 9, c = -3'",
      "-695",
    )
    expect_value(over("(j - i)/2^j", ["i = 0 to n", "j = i to 2n"]) + " --at 'n = 3'", "107/32")
    expect_value(over("i", ["i = 1 to 10"]) + " --at ''", "55")
  })
}

test "--at gives the value of loops that count down" with scenarios {
  with_tool(() => {
    insertion = over("1", ["i = 1 to n - 1", "j = i - 1 to 0 by -1"])
    expect_value("{insertion} --at 'n = 100'", "4950")
    substitution = over("2", ["i = n to 1 by -1", "j = i + 1 to n"])
    expect_value("{substitution} --at 'n = 50'", "2450")
  })
}

test "--at gives the value of loops with any step" with scenarios {
  with_tool(() => {
    odd = over("i", ["i = 1 to 2n - 1 by 2"])
    expect_value("{odd} --at 'n = 10'", "100")
    expect_refused("{odd} --at 'n = -1'", "condition n >= 0")
    expect_value(over("j/2^i", ["i = 3n to 0 by -3", "j = 1 to i"]) + " --at 'n = 2'", "69/64")
    expect_value(
      over("i*j", ["i = 0 to m", "j = i to i + 4n by 4"]) + " --at 'm = 3, n = 2'",
      "114",
    )
    expect_value(over("10^i", ["i = 10 to 1 by -3"]) + " --at ''", "10010010010")
    expect_value(over("i", ["i = 1 to 10^30*n by 10^30"]) + " --at 'n = 2'", "1{"0".repeat(29)}2")
    expect_value(over("k*k!", ["k = 1 to n by 1"]) + " --at 'n = 5'", "719")
  })
}

test "a value shows how its sum was read" with scenarios {
  with_tool(() => {
    stderr = "The sum of n^2 for k = 1 to n. The terms are all the same, since n is the limit and k is the index.\n"
    expect run_command("n^2 --at 'n = 3'") == CommandResult { stdout: "27\n", stderr }
    expect run_command("c*n --at 'n = 3'")
      == CommandResult { stdout: "18\n", stderr: "The sum of c*n for c = 1 to n.\n" }
    expect run_command("'j*2^(h - j)' --from 0 --to h --at 'h = 10'").stderr
      == "The sum of j*2^(h - j) for j = 0 to h.\n"

    mixed = over("i(n - j) + n(j + 1) + c*(j - i)", ["i = 1 to n", "j = i to n"])
    expect run_command("{mixed} --at 'n = 4, c = 5'") == CommandResult {
      stdout: "225\n",
      stderr: "The sum of i*(n - j) + n*(j + 1) + c*(j - i) for i = 1 to n, for j = i to n.\n",
    }
  })
}

test "--at takes one integer for each size, inside the conditions" with scenarios {
  with_tool(() => {
    expect_refused("k --at ''", "no value for n")
    expect_refused("k --at 'n = 1, n = 1'", "gives n more than once")
    expect_refused("k --at 'n = 1' --at 'n = 2'", "gives n more than once")
    expect_refused("k --at 'n = 1, k = 2'", "gives k, which isn't a size. It takes n")
    expect_refused("k --from 5 --at 'n = 3'", "condition n >= 4")
    expect_refused("2^k --at 'n = 10^10'", "too large to compute")
    for item in ["10", "n =", "n = 1.5", "n = 1/0", "n = n - n", "nn = 1", "n = 1,000", "n = 1,"] {
      expect_refused("k --at '{item}'", "--at has to give each size an integer")
    }
  })
}

test "--at needs every size, and has to meet every condition" with scenarios {
  with_tool(() => {
    sum = over("1", ["k = 1 to n", "i = k to m"])
    expect_value("{sum} --at 'n = 5, m = 4'", "10")
    expect_refused("{sum} --at 'n = 5, m = 2'", "condition m >= n - 1")
    expect_refused("{sum} --at 'n = 5, m = 3'", "condition m >= n - 1")
    expect_refused("{sum} --at 'n = -1, m = 3'", "condition n >= 0")
    expect_refused("{sum} --at 'n = 5'", "no value for m")
    expect_refused(
      "{sum} --at 'n = 5, m = 9, k = 1'",
      "gives k, which isn't a size. It takes m and n",
    )
  })
}

test "loops that only work at equal sizes get a value just at those" with scenarios {
  with_tool(() => {
    square = over("1", ["i = 1 to n", "j = n + 2 to i + m", "k = 3 to i"])
    expect_value("{square} --at 'm = 100, n = 100'", "323400")
    expect_refused("{square} --at 'm = 101, n = 100'", "condition n >= m")
  })
}

test "--at changes nothing for a sum with no formula" with scenarios {
  with_tool(() => {
    term = each("1/k", "n/k", "'(k - 5)/(k - 5)'", "k^k")
    expect run_command("{term} --at 'n = 3'") == run_command(term)
  })
}
