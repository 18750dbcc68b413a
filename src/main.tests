// These tests run the real main on a simulated machine.
import random
import tasks
import server/scenarios { CommandResult, run_command, start_command }
import ./catalog { AddOn, Band, Car, Catalog }
import ./inputs { Input, example, example_report, example_with_built_in, year, year_report }
import ./ledger { Receipt }
import ./model { Model }
import ./samples

fn with_tool(scene: fn()) {
  scenarios.run(main, autostart: false, files: [("street.json", example.text)], scene)
}

fn run(command: Str, input: Input) -> CommandResult { run_command(command, input: input.text) }

fn refusal(exit_code: u8, message: Str) -> CommandResult {
  CommandResult { exit_code, stderr: "fair-shares: {message}\n" }
}

test "the example's report, from a file or from standard input" with scenarios {
  with_tool(() => {
    expected = CommandResult { stdout: example_report }
    expect run_command("street.json") == expected
    expect run("", example) == expected
  })
}

test "--subgroups adds every subgroup's package, the smallest groups first" with scenarios {
  with_tool(() => {
    output = run_command("--subgroups street.json").stdout
    added = output.strip_prefix(example_report) else panic("the report comes first")
    lines = added.lines()
    expect lines.size == 2 + 2 * 15
    expect lines[8] == "  Dev would pay 3,580.00:"
    expect lines[9] == "    hatchback 1,800.00 + standard insurance 700.00 + 9,000 miles 1,080.00"
    expect lines[30] == "  Ann, Ben, Cleo and Dev would pay 11,030.20:"
  })
}

// Returns the exit code.
fn expect_the_models_answer(input: Street) -> Int {
  expected = Model(input)
  answer = run("--subgroups", samples.file_for(input))
  if expected.refusal() is some(message) {
    expect answer == refusal(1, ([message] + expected.unneeded_section()).join("\n"))
  } else {
    lines = expected.report() + expected.subgroups_section()
    expect answer == CommandResult { stdout: lines.join("\n") + "\n" }
  }

  answer.exit_code
}

test "a drawn street's file gets the model's report, or its refusal" with scenarios {
  with_tool(() => {
    codes = List.filled_by(60, seed => expect_the_models_answer(samples.busy_street(seed)))
    expect codes.has(0) and codes.has(1)
  })
}

fn who_would_pay_less(input: Input) -> List<Text> {
  output = run("", input).stdout
  (_, section) = output.cut_text("WHO WOULD PAY LESS ALONE\n")
  (section else panic("the report has that section")).lines().map(line => "{line.trim()}")
}

test "the report says so when nobody would pay less alone" with scenarios {
  with_tool(() => {
    expect who_would_pay_less(inputs.four_alike("0.08"))
      == ["Nobody. No subgroup has a package that costs less than its bills."]
  })
}

test "a saving that only comes from leftover cents is marked" with scenarios {
  with_tool(() => {
    expect who_would_pay_less(inputs.four_alike("0.10")) == [
      "A and B would pay 0.05 instead of 0.06, and save 0.01, only because of leftover cents:",
      "car 0.00 + pair insurance 0.05 + 2 miles 0.00",
    ]
  })
}

test "needs that no package meets are traced to the neighbors who have them" with scenarios {
  with_tool(() => {
    expect run("", example.replacing(`"risk": 2`, `"risk": 3`))
      == refusal(1, "no package meets the needs of Cleo: 1,510 miles, risk level 3")
    expect run("", example.replacing(`["minivan"]`, `["hatchback"]`))
      == refusal(1, "no package meets the needs of Ann and Ben: 5,020 miles, 7 seats, tow bar")
  })
}

fn nobody_needs(features: [Str]) -> Text {
  "FEATURES THAT NOBODY NEEDS\n  {features.join("\n  ")}\n"
    + "  If one of these is meant to meet a need, give both the same name and run this again.\n"
}

test "a slip in a feature is pointed out, after the report for a car without it" with scenarios {
  with_tool(() => {
    without = run("", example_with_built_in("[]")).stdout
    expect without.contains("Ann        3,017.87") and without.contains("Ben        2,934.67")
    for slip in ["tow bra", "tow bars", "tow_bar", "t\u{43e}w bar"] {
      expect run("", example_with_built_in("[\"{slip}\"]")) == CommandResult {
        stdout: without + "\n" + nobody_needs(["\"{slip}\": built into estate"]),
      }
    }
  })
}

test "each feature that nobody needs has one line, before the list of subgroups" with scenarios {
  with_tool(() => {
    expect run("--subgroups", inputs.extras) == CommandResult { stdout: inputs.extras_report }
  })
}

test "a feature that's pointed out has codes for what's hard to spot" with scenarios {
  with_tool(() => {
    answer = run("", example_with_built_in(`["t\u043ew bar", "sun\u00a0roof"]`))
    expect answer.stdout.ends_with(nobody_needs([
      "\"t\u{43e}w bar\": built into estate",
      `"sun<U+00A0>roof": built into estate`,
    ]))
  })
}

test "when no package suits everyone, a slip is pointed out below the message" with scenarios {
  with_tool(() => {
    message = "no package meets the needs of Ann and Ben: 5,020 miles, 7 seats, tow bar"
    stderr = "fair-shares: {message}\n" + nobody_needs([`"towhitch": sold as an add-on`])
    input = example.replacing(`"name": "tow bar"`, `"name": "towhitch"`)
    expect run("", input) == CommandResult { exit_code: 1, stderr }
  })
}

// Gives every car a sunroof, which is also sold for nothing.
fn with_sunroofs(input: Street) -> Street {
  cars = input.catalog.cars.map(car => Car { ..car, features: car.features + ["sunroof"] })
  add_ons = input.catalog.add_ons + [AddOn { name: "sunroof", price: 0 }]
  Street { ..input, catalog: Catalog(cars, add_ons, input.catalog.bands) }
}

fn without_unneeded_section(output: Str) -> Text {
  (above, some(rest)) = output.cut_text("FEATURES THAT NOBODY NEEDS\n") else return output
  (_, some(below)) = rest.cut_text("run this again.\n") else panic("the section has an end")
  "{above.trim_end()}\n{below}"
}

test "a feature that's pointed out changes no package, bill or exit code" with scenarios {
  with_tool(() => {
    for seed in 0..60 {
      input = samples.busy_street(seed)
      was = run("--subgroups", samples.file_for(input))
      now = run("--subgroups", samples.file_for(with_sunroofs(input)))
      expect now.exit_code == was.exit_code
      expect without_unneeded_section(now.stdout) == without_unneeded_section(was.stdout)
      expect without_unneeded_section(now.stderr) == without_unneeded_section(was.stderr)

      line = `"sunroof": built into coupe, estate and van; sold as an add-on`
      expect (now.stdout + now.stderr).count(line) == 1
    }
  })
}

test "a file that's refused has no feature pointed out" with scenarios {
  with_tool(() => {
    expect run("", example_with_built_in(`["towbar", "sunroof"]`))
      == refusal(2, `"tow bar" is also spelled "towbar", so choose one spelling`)
  })
}

test "a need that's listed twice is refused, with or without --settle" with scenarios {
  with_tool(() => {
    input = inputs.example_where_dev_needs(`["child seat", "tow bar", "child seat"]`)
    message =
      `Dev needs "child seat" twice, so list it once, or give the second one a name of its own`
    for command in ["", "--settle"] { expect run(command, input) == refusal(2, message) }
  })
}

test "a second child seat with a name of its own is bought too" with scenarios {
  with_tool(() => {
    input = inputs.example_where_dev_needs(`["child seat", "tow bar", "second child seat"]`)
    expect run("", input).stdout.lines()[..8] == [
      "THE CHEAPEST PACKAGE FOR EVERYONE",
      "  Car        minivan                3,900.00",
      "  Add-on     tow bar                  250.00",
      "  Add-on     child seat               120.00",
      "  Add-on     second child seat        120.00",
      "  Insurance  new driver             1,600.00",
      "  Mileage    15,530 miles at 0.34   5,280.20",
      "  Total                            11,270.20",
    ]
  })
}

test "--settle adds two sections to the worked year's report" with scenarios {
  with_tool(() => {
    expect run("--settle", year) == CommandResult { stdout: year_report }
  })
}

// The sections go between the usual report and the list of subgroups, and change neither.
fn expect_settled(input: Input, sections: Str) {
  with_tool(() => {
    usual = run("", input).stdout
    subgroups = run("--subgroups", input).stdout.replace(usual, "")
    expect run("--settle", input) == CommandResult { stdout: "{usual}\n{sections}\n" }
    expect run("--subgroups --settle", input)
      == CommandResult { stdout: "{usual}\n{sections}\n{subgroups}" }
  })
}

test "a year with every kind of receipt, and transfers both ways" with scenarios {
  input = Input([
    (
      "neighbors",
      [
        `{"name": "Ann", "miles": 3000, "seats": 7, "driven": 2140}`,
        `{"name": "Ben", "miles": 2020, "features": ["tow bar"]}`,
        `{"name": "Cleo", "miles": 1510, "risk": 2, "driven": 0}`,
        `{"name": "Dev", "miles": 9000, "driven": 12377}`,
      ],
    ),
    (
      "cars",
      [
        `{"name": "hatchback", "seats": 5, "price": 1800, "per_mile": 0.12}`,
        `{"name": "estate", "seats": 5, "price": 2600, "per_mile": 0.155, "features": ["tow bar"]}`,
        `{"name": "minivan", "seats": 7, "price": 3900, "per_mile": 0.34}`,
      ],
    ),
    ("add_ons", [`{"name": "tow bar", "price": 250, "cars": ["minivan"]}`]),
    (
      "insurance",
      [
        `{"name": "low mileage", "price": 450, "max_miles": 6000}`,
        `{"name": "standard", "price": 700}`,
        `{"name": "new driver", "price": 1600, "max_risk": 2}`,
      ],
    ),
    (
      "receipts",
      [
        `{"name": "lease", "amount": 3900, "paid_by": "Ann", "split": "package"}`,
        `{"name": "tow bar", "amount": 279.99, "paid_by": "Ben", "split": "package"}`,
        `{"name": "insurance", "amount": 1712.4, "paid_by": "Cleo", "split": "package"}`,
        `{"name": "fuel", "amount": 4800.17, "paid_by": "Ann", "split": "package"}`,
        `{"name": "fuel", "amount": 1033.5, "paid_by": "Ben", "split": "package"}`,
        `{"name": "clutch", "amount": 861.25, "paid_by": "Cleo", "split": "miles"}`,
        `{"name": "permit", "amount": 90.01, "paid_by": "Dev", "split": "equal"}`,
        `{"name": "ferry", "amount": 100, "paid_by": "Ben", "split": "equal", "among": ["Dev", "Ann", "Ben"]}`,
      ],
    ),
    (
      "transfers",
      [
        `{"from": "Dev", "to": "Ann", "amount": 600}`,
        `{"from": "Dev", "to": "Ann", "amount": 600}`,
        `{"from": "Ann", "to": "Cleo", "amount": 50}`,
      ],
    ),
  ])

  expect_settled(input, """
    SETTLING UP
      Receipts come to 12,777.32, of which 11,726.06 is for the package.
      At the miles driven, the cheapest package costs 11,372.58:
        minivan 3,900.00 + tow bar 250.00 + new driver insurance 1,600.00 + 16,537 miles 5,622.58

      Neighbor  Miles planned  Miles driven
      Ann               3,000         2,140
      Ben               2,020         2,020
      Cleo              1,510             0
      Dev               9,000        12,377
      No miles driven were given for Ben, so the planned miles are used.

      Neighbor   Package  By miles  Equally  Final bill      Paid       Owes
      Ann       4,659.48    111.45    55.84    4,826.77  7,550.17  -2,723.40
      Ben       1,711.23    105.20    55.84    1,872.27  1,413.49     458.78
      Cleo      1,636.84      0.00    22.50    1,659.34  2,523.65    -864.31
      Dev       3,718.50    644.60    55.84    4,418.94  1,290.01   3,128.93

    WHO PAYS WHOM
      Dev pays Ann 2,723.40
      Ben pays Cleo 458.78
      Dev pays Cleo 405.53
    """)
}

test "a free car that nobody drove is settled equally" with scenarios {
  input = Input([
    (
      "neighbors",
      [
        `{"name": "Ann", "miles": 0}`,
        `{"name": "Ben", "miles": 0}`,
        `{"name": "Cleo", "miles": 0}`,
      ],
    ),
    ("cars", [`{"name": "gift", "seats": 5, "price": 0, "features": ["sunroof"]}`]),
    ("insurance", [`{"name": "included", "price": 0}`]),
    (
      "receipts",
      [
        `{"name": "registration", "amount": 10, "paid_by": "Cleo", "split": "package"}`,
        `{"name": "oil", "amount": 10, "paid_by": "Cleo", "split": "miles"}`,
        `{"name": "wash", "amount": 10, "paid_by": "Cleo", "split": "equal"}`,
      ],
    ),
  ])

  expect_settled(input, """
    SETTLING UP
      Receipts come to 30.00, of which 10.00 is for the package.
      At the miles driven, the cheapest package costs 0.00:
        gift 0.00 + included insurance 0.00 + 0 miles 0.00

      Neighbor  Miles planned  Miles driven
      Ann                   0             0
      Ben                   0             0
      Cleo                  0             0
      No miles driven were given for Ann, Ben and Cleo, so the planned miles are used.

      Neighbor  Package  By miles  Equally  Final bill   Paid    Owes
      Ann          3.34      3.33     3.33       10.00   0.00   10.00
      Ben          3.34      3.33     3.33       10.00   0.00   10.00
      Cleo         3.34      3.33     3.33       10.00  30.00  -20.00

    WHO PAYS WHOM
      Ann pays Cleo 10.00
      Ben pays Cleo 10.00
    """)
}

test "transfers with no receipts are paid back" with scenarios {
  input = Input([
    (
      "neighbors",
      [
        `{"name": "Ann", "miles": 1000}`,
        `{"name": "Ben", "miles": 1000}`,
        `{"name": "Cleo", "miles": 1000}`,
        `{"name": "Dev", "miles": 1000}`,
        `{"name": "Eve", "miles": 1000}`,
      ],
    ),
    ("cars", [`{"name": "hatchback", "seats": 5, "price": 1800}`]),
    ("insurance", [`{"name": "standard", "price": 400}`]),
    (
      "transfers",
      [
        `{"from": "Ann", "to": "Cleo", "amount": 60}`,
        `{"from": "Ben", "to": "Cleo", "amount": 10}`,
        `{"from": "Ben", "to": "Dev", "amount": 50}`,
      ],
    ),
  ])

  expect_settled(input, """
    SETTLING UP
      Receipts come to 0.00, of which 0.00 is for the package.
      At the miles driven, the cheapest package costs 2,200.00:
        hatchback 1,800.00 + standard insurance 400.00 + 5,000 miles 0.00

      Neighbor  Miles planned  Miles driven
      Ann               1,000         1,000
      Ben               1,000         1,000
      Cleo              1,000         1,000
      Dev               1,000         1,000
      Eve               1,000         1,000
      No miles driven were given for Ann, Ben, Cleo, Dev and Eve, so the planned miles are used.

      Neighbor  Package  By miles  Equally  Final bill    Paid    Owes
      Ann          0.00      0.00     0.00        0.00   60.00  -60.00
      Ben          0.00      0.00     0.00        0.00   60.00  -60.00
      Cleo         0.00      0.00     0.00        0.00  -70.00   70.00
      Dev          0.00      0.00     0.00        0.00  -50.00   50.00
      Eve          0.00      0.00     0.00        0.00    0.00    0.00

    WHO PAYS WHOM
      Cleo pays Ann 60.00
      Dev pays Ben 50.00
      Cleo pays Ben 10.00
    """)
}

test "the package goes by exact shares, and not by rounded bills" with scenarios {
  input = Input([
    ("neighbors", [`{"name": "Ann", "miles": 100}`, `{"name": "Ben", "miles": 100}`]),
    ("cars", [`{"name": "gift", "seats": 5, "price": 1}`]),
    ("insurance", [`{"name": "token", "price": 0.01}`]),
    ("receipts", [`{"name": "insurance", "amount": 1010, "paid_by": "Ann", "split": "package"}`]),
    ("transfers", [`{"from": "Ben", "to": "Ann", "amount": 505}`]),
  ])

  expect_settled(input, """
    SETTLING UP
      Receipts come to 1,010.00, of which 1,010.00 is for the package.
      At the miles driven, the cheapest package costs 1.01:
        gift 1.00 + token insurance 0.01 + 200 miles 0.00

      Neighbor  Miles planned  Miles driven
      Ann                 100           100
      Ben                 100           100
      No miles driven were given for Ann and Ben, so the planned miles are used.

      Neighbor  Package  By miles  Equally  Final bill    Paid  Owes
      Ann        505.00      0.00     0.00      505.00  505.00  0.00
      Ben        505.00      0.00     0.00      505.00  505.00  0.00

    WHO PAYS WHOM
      Nobody owes anything.
    """)
}

test "a forgotten reading is pointed out, below the miles that are used" with scenarios {
  expect_settled(year.replacing(`, "driven": 6000`, ""), """
    SETTLING UP
      Receipts come to 5,560.00, of which 5,100.00 is for the package.
      At the miles driven, the cheapest package costs 4,600.00:
        minivan 3,000.00 + standard insurance 400.00 + 6,000 miles 1,200.00

      Neighbor  Miles planned  Miles driven
      Ann               3,000         2,000
      Ben               4,000         4,000
      No miles driven were given for Ben, so the planned miles are used.

      Neighbor   Package  By miles  Equally  Final bill      Paid    Owes
      Ann       3,215.22    133.33     0.00    3,348.55  3,260.00   88.55
      Ben       1,884.78    266.67    60.00    2,211.45  2,300.00  -88.55

    WHO PAYS WHOM
      Ann pays Ben 88.55
    """)
}

test "a reading of 0 or as planned was given, but one that's null wasn't" with scenarios {
  receipts = [
    `{"name": "the year", "amount": 10500, "paid_by": "Dev", "split": "package"}`,
    `{"name": "tire returned", "amount": -100, "paid_by": "Ann", "split": "miles"}`,
  ]

  input = example_with_built_in(`["tow bar", "tow bar"]`)
    .replacing(`"miles": 3000`, `"miles": 3000, "driven": 3000`)
    .replacing(`"miles": 2020`, `"miles": 2020, "driven": null`)
    .replacing(`"Cleo"`, `"Cleopatra Jones", "driven": 0`)
    .replacing(`"miles": 9000`, `"miles": 9000, "features": ["tow bar"]`)
    .replacing(`"insurance"`, "\"receipts\": [{receipts.join(", ")}], \"insurance\"")

  expect_settled(input, """
    SETTLING UP
      Receipts come to 10,400.00, of which 10,500.00 is for the package.
      That's after refunds of 100.00.
      At the miles driven, the cheapest package costs 10,516.80:
        minivan 3,900.00 + tow bar 250.00 + new driver insurance 1,600.00 + 14,020 miles 4,766.80

      Neighbor         Miles planned  Miles driven
      Ann                      3,000         3,000
      Ben                      2,020         2,020
      Cleopatra Jones          1,510             0
      Dev                      9,000         9,000
      No miles driven were given for Ben and Dev, so the planned miles are used.

      Neighbor          Package  By miles  Equally  Final bill       Paid       Owes
      Ann              4,328.26    -21.40     0.00    4,306.86    -100.00   4,406.86
      Ben              1,368.60    -14.41     0.00    1,354.19       0.00   1,354.19
      Cleopatra Jones  1,584.96      0.00     0.00    1,584.96       0.00   1,584.96
      Dev              3,218.18    -64.19     0.00    3,153.99  10,500.00  -7,346.01

    WHO PAYS WHOM
      Ann pays Dev 4,406.86
      Cleopatra Jones pays Dev 1,584.96
      Ben pays Dev 1,354.19
    """)
}

test "the settlement names its own package, which may not be the planned one" with scenarios {
  old_van = `{"name": "old van", "seats": 7, "price": 1800, "per_mile": 0.4}`
  input = year
    .replacing(`"miles": 3000`, `"miles": 7000`)
    .replacing(`"miles": 4000, "driven": 6000`, `"miles": 1000, "driven": 1000`)
    .replacing(`"per_mile": 0.2 }`, `"per_mile": 0.2 }, ` + old_van)

  with_tool(() => {
    expect run("", input).stdout.lines()[1].starts_with("  Car        minivan")
  })

  expect_settled(input, """
    SETTLING UP
      Receipts come to 5,560.00, of which 5,100.00 is for the package.
      At the miles driven, the cheapest package costs 3,400.00:
        old van 1,800.00 + standard insurance 400.00 + 3,000 miles 1,200.00

      Neighbor  Miles planned  Miles driven
      Ann               7,000         2,000
      Ben               1,000         1,000

      Neighbor   Package  By miles  Equally  Final bill      Paid    Owes
      Ann       3,075.00    266.67     0.00    3,341.67  3,260.00   81.67
      Ben       2,025.00    133.33    60.00    2,218.33  2,300.00  -81.67

    WHO PAYS WHOM
      Ann pays Ben 81.67
    """)
}

fn refusal_as_driven(needs: Str, total: Str) -> CommandResult {
  advice = "Add an insurance band that covers everyone for the {total} driven, and run this again."
  refusal(1, "at the miles driven, no package meets the needs of {needs}\n{advice}")
}

test "miles driven that no package suits only matter to --settle" with scenarios {
  with_tool(() => {
    input = year.replacing("6000", "6001")
    refused = refusal_as_driven("Ann and Ben: 8,001 miles, 7 seats", "8,001 miles")
    expect run("--settle", input) == refused

    expect run("", input) == CommandResult { stdout: inputs.year_report_as_planned() }

    stderr = refused.stderr + nobody_needs([`"sunroof": built into minivan`])
    expect run("--settle", input.replacing("0.2", `0.2, "features": ["sunroof"]`))
      == CommandResult { exit_code: 1, stderr }
  })
}

test "the band to add is for everyone's miles, even if fewer are blamed" with scenarios {
  with_tool(() => {
    expect run("--settle", year.replacing("6000", "8001"))
      == refusal_as_driven("Ben: 8,001 miles", "10,001 miles")
  })
}

test "the band to add can be for a single mile" with scenarios {
  input = Input([
    ("neighbors", [`{"name": "Ann", "miles": 0, "driven": 1}`]),
    ("cars", [`{"name": "gift", "seats": 5, "price": 0}`]),
    ("insurance", [`{"name": "parked", "price": 0, "max_miles": 0}`]),
  ])

  with_tool(() => {
    expect run("--settle", input) == refusal_as_driven("Ann: 1 mile", "1 mile")
  })
}

test "planned miles that no package suits get the usual answer from --settle" with scenarios {
  with_tool(() => {
    for driven in ["6000", "6001"] {
      expect run("--settle", year.replacing("4000", "5500").replacing("6000", driven))
        == refusal(1, "no package meets the needs of Ann and Ben: 8,500 miles, 7 seats")
    }
  })
}

test "a refund lowers the bills and its receiver's Paid, and gets a line" with scenarios {
  input = inputs.year_with_tire_returned()
  expect_settled(input, """
    SETTLING UP
      Receipts come to 5,460.00, of which 5,100.00 is for the package.
      That's after refunds of 100.00.
      At the miles driven, the cheapest package costs 5,000.00:
        minivan 3,000.00 + standard insurance 400.00 + 8,000 miles 1,600.00

      Neighbor  Miles planned  Miles driven
      Ann               3,000         2,000
      Ben               4,000         6,000

      Neighbor   Package  By miles  Equally  Final bill      Paid    Owes
      Ann       3,060.00     75.00     0.00    3,135.00  3,160.00  -25.00
      Ben       2,040.00    225.00    60.00    2,325.00  2,300.00   25.00

    WHO PAYS WHOM
      Ben pays Ann 25.00
    """)
}

test "a refund can come before the receipt that it cancels" with scenarios {
  input = year.with_first(
    "receipts",
    `{"name": "fine overturned", "amount": -60, "paid_by": "Ann", "split": "equal", "among": ["Ben"]}`,
  )

  expect_settled(input, """
    SETTLING UP
      Receipts come to 5,500.00, of which 5,100.00 is for the package.
      That's after refunds of 60.00.
      At the miles driven, the cheapest package costs 5,000.00:
        minivan 3,000.00 + standard insurance 400.00 + 8,000 miles 1,600.00

      Neighbor  Miles planned  Miles driven
      Ann               3,000         2,000
      Ben               4,000         6,000

      Neighbor   Package  By miles  Equally  Final bill      Paid    Owes
      Ann       3,060.00    100.00     0.00    3,160.00  3,200.00  -40.00
      Ben       2,040.00    300.00     0.00    2,340.00  2,300.00   40.00

    WHO PAYS WHOM
      Ben pays Ann 40.00
    """)
}

test "a late refund is settled in its own year, with the payments made as transfers"
    with scenarios {
  refund = `{"name": "premium returned", "amount": -120, "paid_by": "Ann", "split": "package"}`
  payment = `{"from": "Ben", "to": "Ann", "amount": 100}`
  input =
    year.with_last("receipts", refund).replacing(`"amount": 200 }`, `"amount": 200 }, ` + payment)
  expect_settled(input, """
    SETTLING UP
      Receipts come to 5,440.00, of which 4,980.00 is for the package.
      That's after refunds of 120.00.
      At the miles driven, the cheapest package costs 5,000.00:
        minivan 3,000.00 + standard insurance 400.00 + 8,000 miles 1,600.00

      Neighbor  Miles planned  Miles driven
      Ann               3,000         2,000
      Ben               4,000         6,000

      Neighbor   Package  By miles  Equally  Final bill      Paid    Owes
      Ann       2,988.00    100.00     0.00    3,088.00  3,040.00   48.00
      Ben       1,992.00    300.00    60.00    2,352.00  2,400.00  -48.00

    WHO PAYS WHOM
      Ann pays Ben 48.00
    """)
}

test "a receipt for 0 isn't a refund" with scenarios {
  with_tool(() => {
    for zero in ["0", "-0", "-0.00"] {
      wash = `{"name": "free wash", "amount": ` + zero + `, "paid_by": "Ben", "split": "equal"}`
      expect run("--settle", year.with_last("receipts", wash))
        == CommandResult { stdout: year_report }
    }
  })
}

test "without --settle, a refund changes nothing" with scenarios {
  with_tool(() => {
    expect run("", inputs.year_with_tire_returned())
      == CommandResult { stdout: inputs.year_report_as_planned() }
  })
}

test "a refund that matches no receipt makes a part negative" with scenarios {
  input = inputs.hatchback_year([
    `{"name": "lease, insurance and fuel", "amount": 2800, "paid_by": "Ann", "split": "package"}`,
    `{"name": "permit rebate", "amount": -100, "paid_by": "Cleo", "split": "equal"}`,
  ])

  expect_settled(input, """
    SETTLING UP
      Receipts come to 2,700.00, of which 2,800.00 is for the package.
      That's after refunds of 100.00.
      At the miles driven, the cheapest package costs 2,800.00:
        hatchback 1,800.00 + standard insurance 300.00 + 7,000 miles 700.00

      Neighbor  Miles planned  Miles driven
      Ann               1,000         1,000
      Ben               2,000         2,000
      Cleo              3,000         4,000
      No miles driven were given for Ann and Ben, so the planned miles are used.

      Neighbor   Package  By miles  Equally  Final bill      Paid       Owes
      Ann         800.00      0.00   -33.33      766.67  2,800.00  -2,033.33
      Ben         900.00      0.00   -33.33      866.67      0.00     866.67
      Cleo      1,100.00      0.00   -33.34    1,066.66   -100.00   1,166.66

    WHO PAYS WHOM
      Cleo pays Ann 1,166.66
      Ben pays Ann 866.67
    """)
}

test "the largest refund is counted, and the package's total can be negative" with scenarios {
  input = inputs.hatchback_year([
    `{"name": "repair", "amount": 1000000000, "paid_by": "Ben", "split": "equal"}`,
    `{"name": "premium returned", "amount": -50.01, "paid_by": "Ann", "split": "package"}`,
    `{"name": "repair", "amount": 900, "paid_by": "Ben", "split": "equal"}`,
    `{"name": "claim paid", "amount": -1000000000, "paid_by": "Cleo", "split": "equal"}`,
  ])

  expect_settled(input, """
    SETTLING UP
      Receipts come to 849.99, of which -50.01 is for the package.
      That's after refunds of 1,000,000,050.01.
      At the miles driven, the cheapest package costs 2,800.00:
        hatchback 1,800.00 + standard insurance 300.00 + 7,000 miles 700.00

      Neighbor  Miles planned  Miles driven
      Ann               1,000         1,000
      Ben               2,000         2,000
      Cleo              3,000         4,000
      No miles driven were given for Ann and Ben, so the planned miles are used.

      Neighbor  Package  By miles  Equally  Final bill               Paid               Owes
      Ann        -14.29      0.00   300.00      285.71             -50.01             335.72
      Ben        -16.07      0.00   300.00      283.93   1,000,000,900.00  -1,000,000,616.07
      Cleo       -19.65      0.00   300.00      280.35  -1,000,000,000.00   1,000,000,280.35

    WHO PAYS WHOM
      Cleo pays Ben 1,000,000,280.35
      Ann pays Ben 335.72
    """)
}

test "a refund past the limit is refused, and so is a negative transfer" with scenarios {
  too_large = inputs.hatchback_year([
    `{"name": "repair", "amount": 1000000000, "paid_by": "Ben", "split": "equal"}`,
    `{"name": "repair", "amount": 900, "paid_by": "Ben", "split": "equal"}`,
    `{"name": "claim paid", "amount": -1000000000.01, "paid_by": "Cleo", "split": "equal"}`,
  ])

  backward = inputs.year_with_tire_returned().replacing(`"amount": 200`, `"amount": -200`)
  with_tool(() => {
    expect run("--settle", too_large)
      == refusal(2, `"receipts[2].amount": must be -1000000000 to 1000000000`)
    expect run("--settle", backward) == refusal(2, `"transfers[0].amount": must be 0 to 1000000000`)
  })
}

test "a refund that would make a final bill negative only matters to --settle" with scenarios {
  with_tool(() => {
    input = year.with_first(
      "receipts",
      `{"name": "claim", "amount": -2425, "paid_by": "Ann", "split": "equal", "among": ["Ben"]}`,
    )

    message = "refunds would leave Ben with a final bill of -25.00, and no bill can be negative"
    expect run("--settle", input) == refusal(2, message)

    expect run("", input) == CommandResult { stdout: inputs.year_report_as_planned() }
  })
}

// Returns what's printed on standard error.
fn expect_the_models_settlement(input: Street) -> Text {
  planned = Model(input)
  driven = planned.at_miles_driven()
  answer = run("--settle --subgroups", samples.file_for(input))
  if (planned.refusal() else driven.refusal_as_driven()) is some(message) {
    expect answer == refusal(1, ([message] + planned.unneeded_section()).join("\n"))
  } else if driven.refusal_of_refunds() is some(message) {
    expect answer == refusal(2, message)
  } else {
    lines = planned.report() + driven.settling_sections(input) + planned.subgroups_section()
    expect answer == CommandResult { stdout: lines.join("\n") + "\n" }
  }

  answer.stderr
}

test "a drawn year's file gets the model's settlement, or its refusal" with scenarios {
  with_tool(() => {
    errors = List.filled_by(100, seed => {
      expect_the_models_settlement(samples.with_a_year(samples.busy_street(seed), seed))
    })

    expect errors.has("")
    expect errors.any(error => error.starts_with("fair-shares: no package"))
    expect errors.any(error => error.starts_with("fair-shares: at the miles driven, no package"))
  })
}

test "a drawn year's file with refunds gets the model's answer too" with scenarios {
  with_tool(() => {
    errors = List.filled_by(100, seed => {
      expect_the_models_settlement(samples.with_a_refunded_year(samples.busy_street(seed), seed))
    })

    expect errors.has("")
    expect errors.any(error => error.starts_with("fair-shares: refunds would leave"))
  })
}

fn run_settle(input: Street) -> CommandResult { run("--settle", samples.file_for(input)) }

// Adds a band for any driver, up to the miles that the message asks for.
fn following_advice(input: Street, message: Str) -> Street {
  (_, some(rest)) = message.cut_text("covers everyone for the ") else panic("there's advice")
  (number, _) = rest.cut(' ')
  max_miles = number.replace(",", "").to_int() else panic("it gives the miles")
  added = Band { name: "added", price: 1, max_risk: 2, max_miles }
  Catalog { cars, add_ons, bands, .. } = input.catalog
  Street { ..input, catalog: Catalog(cars, add_ons, bands + [added]) }
}

test "a year that's refused for its miles is settled once the advice is followed" with scenarios {
  with_tool(() => {
    var stuck = 0
    for seed in 0..300 {
      input = samples.with_a_year(samples.busy_street(seed), seed)
      message = run_settle(input).stderr
      if not message.contains("at the miles driven") { continue }
      stuck += 1
      expect run_settle(following_advice(input, message)).exit_code == 0
    }

    expect stuck >= 10
  })
}

fn without_refunds_line(answer: CommandResult) -> CommandResult {
  lines = answer.stdout.lines().filter(line => not line.starts_with("  That's after refunds of"))
  CommandResult { ..answer, stdout: lines.join("\n") }
}

test "a receipt that's refunded in full only changes the refunds' total" with scenarios {
  with_tool(() => {
    var rng = random.new(1)
    for seed in 0..100 {
      var input = samples.with_a_refunded_year(samples.served_busy_street(seed), seed)
      was = run_settle(input)
      receipt = samples.draw_receipt(edit rng, input.neighbors.size, 1 + rng.below(33_333_333_333))
      for entry in [receipt, Receipt { ..receipt, amount: -receipt.amount }] {
        input.receipts.insert(rng.below(input.receipts.size + 1), entry)
      }

      expect without_refunds_line(run_settle(input)) == without_refunds_line(was)
    }
  })
}

test "the order of the receipts changes neither a report nor a negative bill's refusal"
    with scenarios {
  with_tool(() => {
    var rng = random.new(1)
    for seed in 0..100 {
      var input = samples.with_a_refunded_year(samples.served_busy_street(seed), seed)
      was = run_settle(input)
      rng.shuffle(edit input.receipts)
      expect run_settle(input) == was
      input.receipts.sort_by(receipt => receipt.amount)  // The refunds come first.
      expect run_settle(input) == was
    }
  })
}

test "without --settle, a year's miles, receipts and transfers change nothing" with scenarios {
  with_tool(() => {
    for seed in 0..60 {
      input = samples.busy_street(seed)
      expect run("--subgroups", samples.file_for(samples.with_a_year(input, seed)))
        == run("--subgroups", samples.file_for(input))
    }
  })
}

test "a wrong receipt is refused with or without --settle" with scenarios {
  with_tool(() => {
    for command in ["", "--settle"] {
      expect run(command, year.replacing(`["Ben"]`, `["Benn"]`))
        == refusal(2, `"receipts[3].among" ("parking fine"): "Benn" isn't a neighbor's name`)
    }
  })
}

test "a name that only seems to be listed is refused with the one that is" with scenarios {
  with_tool(() => {
    place = `"receipts[0].paid_by" ("lease and insurance"): `
    expect run("--settle", year.replacing(`"name": "Ann"`, `"name": "Ann "`))
      == refusal(2, place + `"Ann" isn't a neighbor's name. Did you mean "Ann "?`)

    unlisted = `"tow bar" is for the car "minivan", which isn't listed`
    expect run("", example.replacing(`"name": "minivan"`, `"name": "minivan\u200b"`))
      == refusal(2, unlisted + `. Did you mean "minivan<U+200B>"?`)
  })
}

test "input that's missing or wrong exits with 2" with scenarios {
  with_tool(() => {
    expect run_command("x") == refusal(2, `"x": no such file or folder`)
    expect run("", example.replacing("Ben", "Ann")) == refusal(2, `two neighbors are named "Ann"`)
  })
}

test "a mistake in the command exits with 2" with scenarios {
  with_tool(() => {
    expect run_command("--all street.json") == refusal(2, "unknown option --all (see --help)")
    expect run_command("street.json street.json")
      == refusal(2, "too many arguments for [FILE]: expected at most 1 (see --help)")
  })
}

// Changes one byte of the example, or truncates it there.
test "damaged input is refused or reported on, and never hangs" (position: u16, new_byte: u8?) {
  var input = copy example.text.bytes
  index = Int(position) % input.size
  if new_byte is some(byte) { input[index] = byte } else { input.truncate(index) }
  _ = tasks.isolated(limits: tasks.Limits { cpu: :total(1s), memory: 1 << 28 }, () => {
    damaged = street.parse(input) catch _ { return }
    shared = split.split(damaged) catch _ { return }
    report.write(damaged, shared, _ => {})
  })
}

test "a reader that goes away ends the tool with 141" with scenarios {
  with_tool(() => {
    process = start_command("street.json")
    process.close_output()
    expect process.wait_for_exit(1m) == 141
  })
}
