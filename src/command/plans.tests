// The planned report, and the refusal when no package suits everyone.
import server/scenarios { CommandResult, run_command, start_command }
import ../inputs { Input, example, example_report }
import ../main { refusal, run, with_tool }
import ../model { Model }
import ../samples
import ../street { Street }

fn expect_report(input: Input, report: Str) {
  with_tool(() => {
    expect run("", input) == CommandResult { stdout: "{report}\n" }
  })
}

// Returns the exit code.
fn expect_the_models_answer(input: Street) -> Int {
  expected = Model(input)
  answer = run("--subgroups", samples.file_for(input))
  if expected.refusal() is some(message) {
    expect answer == refusal(1, ([message] + expected.unneeded_section()).join("\n"))
  } else {
    lines = expected.report() + expected.subgroups_section()
    expect answer == CommandResult { stdout: lines.join("\n") + "\n" }
  }

  answer.exit_code
}

fn who_would_pay_less(input: Input) -> List<Text> {
  output = run("", input).stdout
  (_, section) = output.cut_text("WHO WOULD PAY LESS ALONE\n")
  (section else panic("the report has that section")).lines().map(line => "{line.trim()}")
}

test "the example's report, from a file or from standard input" with scenarios {
  with_tool(() => {
    expected = CommandResult { stdout: example_report }
    expect run_command("street.json") == expected
    expect run("", example) == expected
  })
}

test "--subgroups adds every subgroup's package, the smallest groups first" with scenarios {
  with_tool(() => {
    output = run_command("--subgroups street.json").stdout
    added = output.strip_prefix(example_report) else panic("the report comes first")
    lines = added.lines()
    expect lines.size == 2 + 2 * 15
    expect lines[8] == "  Dev would pay 3,580.00:"
    expect lines[9] == "    hatchback 1,800.00 + standard insurance 700.00 + 9,000 miles 1,080.00"
    expect lines[30] == "  Ann, Ben, Cleo and Dev would pay 11,030.20:"
  })
}

test "a drawn street's file gets the model's report, or its refusal" with scenarios {
  with_tool(() => {
    codes = List.filled_by(60, seed => expect_the_models_answer(samples.busy_street(seed)))
    expect codes.has(0) and codes.has(1)
  })
}

test "the report says so when nobody would pay less alone" with scenarios {
  with_tool(() => {
    expect who_would_pay_less(inputs.four_alike("0.08"))
      == ["Nobody. No subgroup has a package that costs less than its bills."]
  })
}

test "a saving that only comes from leftover cents is marked" with scenarios {
  with_tool(() => {
    expect who_would_pay_less(inputs.four_alike("0.10")) == [
      "A and B would pay 0.05 instead of 0.06, and save 0.01, only because of leftover cents:",
      "car 0.00 + pair insurance 0.05 + 2 miles 0.00",
    ]
  })
}

test "the two who get the leftover cents would save one of them alone" with scenarios {
  input = Input([
    (
      "neighbors",
      [
        `{"name": "Ann", "miles": 1000}`,
        `{"name": "Ben", "miles": 1000}`,
        `{"name": "Cleo", "miles": 1000}`,
        `{"name": "Dev", "miles": 1000}`,
      ],
    ),
    ("cars", [`{"name": "gift", "seats": 5, "price": 0}`]),
    (
      "insurance",
      [`{"name": "pair", "price": 200.01, "max_miles": 2000}`, `{"name": "full", "price": 400.02}`],
    ),
  ])

  expect_report(input, """
    THE CHEAPEST PACKAGE FOR EVERYONE
      Car        gift                0.00
      Insurance  full              400.02
      Mileage    4,000 miles at 0    0.00
      Total                        400.02

    BILLS
      Neighbor    Bill  Exact share
      Ann       100.01  100.00 + 1/2 cent, rounded up
      Ben       100.01  100.00 + 1/2 cent, rounded up
      Cleo      100.00  100.00 + 1/2 cent
      Dev       100.00  100.00 + 1/2 cent
      Total     400.02

      A share is what a neighbor adds to the cost, averaged over every order of joining.
      Shares are rounded down. Leftover cents go, one each, to the shares with the largest
      fractions of a cent, and a tie goes to the neighbor who is listed first.

    WHY THE BILLS DIFFER
      Neighbor   Car  Add-ons  Insurance  Mileage    Bill
      Ann       0.00     0.00     100.01     0.00  100.01
      Ben       0.00     0.00     100.01     0.00  100.01
      Cleo      0.00     0.00     100.00     0.00  100.00
      Dev       0.00     0.00     100.00     0.00  100.00

      Each part of the cost is averaged in the same way, and rounded so that each row adds up.

      Ann (1,000 miles)
        Pays about the same as in an equal split.
        Joining first adds 200.01: gift 0.00 + pair insurance 200.01 + 1,000 miles 0.00
        Joining last adds nothing.

      Ben (1,000 miles)
        Pays about the same as in an equal split.
        Joining first adds 200.01: gift 0.00 + pair insurance 200.01 + 1,000 miles 0.00
        Joining last adds nothing.

      Cleo (1,000 miles)
        Pays about the same as in an equal split.
        Joining first adds 200.01: gift 0.00 + pair insurance 200.01 + 1,000 miles 0.00
        Joining last adds nothing.

      Dev (1,000 miles)
        Pays about the same as in an equal split.
        Joining first adds 200.01: gift 0.00 + pair insurance 200.01 + 1,000 miles 0.00
        Joining last adds nothing.

    WHO WOULD PAY LESS ALONE
      Ann and Ben would pay 200.01 instead of 200.02, and save 0.01, only because of leftover cents:
        gift 0.00 + pair insurance 200.01 + 2,000 miles 0.00
    """)
}

test "a part that's negative gets a note" with scenarios {
  input = Input([
    (
      "neighbors",
      [
        `{"name": "Ann", "miles": 1000, "features": ["tow bar"]}`,
        `{"name": "Ben", "miles": 1000, "seats": 7}`,
      ],
    ),
    (
      "cars",
      [
        `{"name": "hatchback", "seats": 5, "price": 1800, "per_mile": 0.1}`,
        `{"name": "minivan", "seats": 7, "price": 3000, "per_mile": 0.2, "features": ["tow bar"]}`,
      ],
    ),
    ("add_ons", [`{"name": "tow bar", "price": 250}`]),
    ("insurance", [`{"name": "standard", "price": 400}`]),
  ])

  expect_report(input, """
    THE CHEAPEST PACKAGE FOR EVERYONE
      Car        minivan             3,000.00
      Insurance  standard              400.00
      Mileage    2,000 miles at 0.2    400.00
      Total                          3,800.00

    BILLS
      Neighbor      Bill  Exact share
      Ann       1,375.00  1,375.00
      Ben       2,425.00  2,425.00
      Total     3,800.00

      A share is what a neighbor adds to the cost, averaged over every order of joining.
      Shares are rounded down. Leftover cents go, one each, to the shares with the largest
      fractions of a cent, and a tie goes to the neighbor who is listed first.

    WHY THE BILLS DIFFER
      Neighbor       Car  Add-ons  Insurance  Mileage      Bill
      Ann         900.00   125.00     200.00   150.00  1,375.00
      Ben       2,100.00  -125.00     200.00   250.00  2,425.00

      Each part of the cost is averaged in the same way, and rounded so that each row adds up.
      A part is negative if a neighbor's joining leads to packages that spend less on it.

      Ann (1,000 miles, tow bar)
        Pays about 525.00 less than in an equal split, above all for the car.
        Joining first adds 2,550.00: hatchback 1,800.00 + tow bar 250.00 + standard insurance 400.00 + 1,000 miles 100.00
        Joining last adds 200.00: mileage +200.00

      Ben (1,000 miles, 7 seats)
        Pays about 525.00 more than in an equal split, above all for the car.
        Joining first adds 3,600.00: minivan 3,000.00 + standard insurance 400.00 + 1,000 miles 200.00
        Joining last adds 1,250.00: minivan instead of hatchback +1,200.00, tow bar built in -250.00, mileage +300.00

    WHO WOULD PAY LESS ALONE
      Nobody. No subgroup has a package that costs less than its bills.
    """)
}

test "half a cent of mileage rounds up, and the first of the cheapest cars and bands is chosen"
    with scenarios {
  input = Input([
    ("neighbors", [`{"name": "Ann", "miles": 1}`]),
    (
      "cars",
      [
        `{"name": "red car", "seats": 5, "price": 1800, "per_mile": 0.125}`,
        `{"name": "blue car", "seats": 5, "price": 1800, "per_mile": 0.125}`,
      ],
    ),
    (
      "insurance",
      [
        `{"name": "standard", "price": 450}`,
        `{"name": "standard", "price": 400}`,
        `{"name": "budget", "price": 400}`,
      ],
    ),
  ])

  expect_report(input, """
    THE CHEAPEST PACKAGE FOR EVERYONE
      Car        red car          1,800.00
      Insurance  standard           400.00
      Mileage    1 mile at 0.125      0.13
      Total                       2,200.13

    BILLS
      Neighbor      Bill  Exact share
      Ann       2,200.13  2,200.13
      Total     2,200.13

      A share is what a neighbor adds to the cost, averaged over every order of joining.
      Shares are rounded down. Leftover cents go, one each, to the shares with the largest
      fractions of a cent, and a tie goes to the neighbor who is listed first.

    WHY THE BILLS DIFFER
      Neighbor       Car  Add-ons  Insurance  Mileage      Bill
      Ann       1,800.00     0.00     400.00     0.13  2,200.13

      Each part of the cost is averaged in the same way, and rounded so that each row adds up.

      Ann (1 mile)
        Pays about the same as in an equal split.
        Joining first adds 2,200.13: red car 1,800.00 + standard insurance 400.00 + 1 mile 0.13

    WHO WOULD PAY LESS ALONE
      Nobody. No subgroup has a package that costs less than its bills.
    """)
}

test "needs that no package meets are traced to the neighbors who have them" with scenarios {
  with_tool(() => {
    expect run("", example.replacing(`"risk": 2`, `"risk": 3`))
      == refusal(1, "no package meets the needs of Cleo: 1,510 miles, risk level 3")
    expect run("", example.replacing(`["minivan"]`, `["hatchback"]`))
      == refusal(1, "no package meets the needs of Ann and Ben: 5,020 miles, 7 seats, tow bar")
  })
}

test "a second child seat with a name of its own is bought too" with scenarios {
  with_tool(() => {
    input = inputs.example_where_dev_needs(`["child seat", "tow bar", "second child seat"]`)
    expect run("", input).stdout.lines()[..8] == [
      "THE CHEAPEST PACKAGE FOR EVERYONE",
      "  Car        minivan                3,900.00",
      "  Add-on     tow bar                  250.00",
      "  Add-on     child seat               120.00",
      "  Add-on     second child seat        120.00",
      "  Insurance  new driver             1,600.00",
      "  Mileage    15,530 miles at 0.34   5,280.20",
      "  Total                            11,270.20",
    ]
  })
}

test "a reader that goes away ends the tool with 141" with scenarios {
  with_tool(() => {
    process = start_command("street.json")
    process.close_output()
    expect process.wait_for_exit(1m) == 141
  })
}
