// The planned report, and the refusal when no package suits everyone.
import server/scenarios { CommandResult, run_command, start_command }
import ../inputs { Input, example, example_report }
import ../main { refusal, run, with_tool }
import ../model { Model }
import ../samples
import ../street { Street }

// Returns the exit code.
fn expect_the_models_answer(input: Street) -> Int {
  expected = Model(input)
  answer = run("--subgroups", samples.file_for(input))
  if expected.refusal() is some(message) {
    expect answer == refusal(1, ([message] + expected.unneeded_section()).join("\n"))
  } else {
    lines = expected.report() + expected.subgroups_section()
    expect answer == CommandResult { stdout: lines.join("\n") + "\n" }
  }

  answer.exit_code
}

fn who_would_pay_less(input: Input) -> List<Text> {
  output = run("", input).stdout
  (_, section) = output.cut_text("WHO WOULD PAY LESS ALONE\n")
  (section else panic("the report has that section")).lines().map(line => "{line.trim()}")
}

test "the example's report, from a file or from standard input" with scenarios {
  with_tool(() => {
    expected = CommandResult { stdout: example_report }
    expect run_command("street.json") == expected
    expect run("", example) == expected
  })
}

test "--subgroups adds every subgroup's package, the smallest groups first" with scenarios {
  with_tool(() => {
    output = run_command("--subgroups street.json").stdout
    added = output.strip_prefix(example_report) else panic("the report comes first")
    lines = added.lines()
    expect lines.size == 2 + 2 * 15
    expect lines[8] == "  Dev would pay 3,580.00:"
    expect lines[9] == "    hatchback 1,800.00 + standard insurance 700.00 + 9,000 miles 1,080.00"
    expect lines[30] == "  Ann, Ben, Cleo and Dev would pay 11,030.20:"
  })
}

test "a drawn street's file gets the model's report, or its refusal" with scenarios {
  with_tool(() => {
    codes = List.filled_by(60, seed => expect_the_models_answer(samples.busy_street(seed)))
    expect codes.has(0) and codes.has(1)
  })
}

test "the report says so when nobody would pay less alone" with scenarios {
  with_tool(() => {
    expect who_would_pay_less(inputs.four_alike("0.08"))
      == ["Nobody. No subgroup has a package that costs less than its bills."]
  })
}

test "a saving that only comes from leftover cents is marked" with scenarios {
  with_tool(() => {
    expect who_would_pay_less(inputs.four_alike("0.10")) == [
      "A and B would pay 0.05 instead of 0.06, and save 0.01, only because of leftover cents:",
      "car 0.00 + pair insurance 0.05 + 2 miles 0.00",
    ]
  })
}

test "needs that no package meets are traced to the neighbors who have them" with scenarios {
  with_tool(() => {
    expect run("", example.replacing(`"risk": 2`, `"risk": 3`))
      == refusal(1, "no package meets the needs of Cleo: 1,510 miles, risk level 3")
    expect run("", example.replacing(`["minivan"]`, `["hatchback"]`))
      == refusal(1, "no package meets the needs of Ann and Ben: 5,020 miles, 7 seats, tow bar")
  })
}

test "a second child seat with a name of its own is bought too" with scenarios {
  with_tool(() => {
    input = inputs.example_where_dev_needs(`["child seat", "tow bar", "second child seat"]`)
    expect run("", input).stdout.lines()[..8] == [
      "THE CHEAPEST PACKAGE FOR EVERYONE",
      "  Car        minivan                3,900.00",
      "  Add-on     tow bar                  250.00",
      "  Add-on     child seat               120.00",
      "  Add-on     second child seat        120.00",
      "  Insurance  new driver             1,600.00",
      "  Mileage    15,530 miles at 0.34   5,280.20",
      "  Total                            11,270.20",
    ]
  })
}

test "a reader that goes away ends the tool with 141" with scenarios {
  with_tool(() => {
    process = start_command("street.json")
    process.close_output()
    expect process.wait_for_exit(1m) == 141
  })
}
