// What --settle prints for a year, and its refusal when no package suits the miles driven.
import server/scenarios { CommandResult }
import ../catalog { Band, Catalog }
import ../inputs { Input, example_with_built_in, year, year_report }
import ../main {
  expect_settled, expect_the_models_settlement, nobody_needs, refusal, run, run_settle, with_tool,
}
import ../samples
import ../street { Street }

fn refusal_as_driven(needs: Str, total: Str) -> CommandResult {
  advice = "Add an insurance band that covers everyone for the {total} driven, and run this again."
  refusal(1, "at the miles driven, no package meets the needs of {needs}\n{advice}")
}

// Adds a band for any driver, up to the miles that the message asks for.
fn following_advice(input: Street, message: Str) -> Street {
  (_, some(rest)) = message.cut_text("covers everyone for the ") else panic("there's advice")
  (number, _) = rest.cut(' ')
  max_miles = number.replace(",", "").to_int() else panic("it gives the miles")
  added = Band { name: "added", price: 1, max_risk: 2, max_miles }
  Catalog { cars, add_ons, bands, .. } = input.catalog
  Street { ..input, catalog: Catalog(cars, add_ons, bands + [added]) }
}

test "--settle adds two sections to the worked year's report" with scenarios {
  with_tool(() => {
    expect run("--settle", year) == CommandResult { stdout: year_report }
  })
}

test "a year with every kind of receipt, and transfers both ways" with scenarios {
  input = Input([
    (
      "neighbors",
      [
        `{"name": "Ann", "miles": 3000, "seats": 7, "driven": 2140}`,
        `{"name": "Ben", "miles": 2020, "features": ["tow bar"]}`,
        `{"name": "Cleo", "miles": 1510, "risk": 2, "driven": 0}`,
        `{"name": "Dev", "miles": 9000, "driven": 12377}`,
      ],
    ),
    (
      "cars",
      [
        `{"name": "hatchback", "seats": 5, "price": 1800, "per_mile": 0.12}`,
        `{"name": "estate", "seats": 5, "price": 2600, "per_mile": 0.155, "features": ["tow bar"]}`,
        `{"name": "minivan", "seats": 7, "price": 3900, "per_mile": 0.34}`,
      ],
    ),
    ("add_ons", [`{"name": "tow bar", "price": 250, "cars": ["minivan"]}`]),
    (
      "insurance",
      [
        `{"name": "low mileage", "price": 450, "max_miles": 6000}`,
        `{"name": "standard", "price": 700}`,
        `{"name": "new driver", "price": 1600, "max_risk": 2}`,
      ],
    ),
    (
      "receipts",
      [
        `{"name": "lease", "amount": 3900, "paid_by": "Ann", "split": "package"}`,
        `{"name": "tow bar", "amount": 279.99, "paid_by": "Ben", "split": "package"}`,
        `{"name": "insurance", "amount": 1712.4, "paid_by": "Cleo", "split": "package"}`,
        `{"name": "fuel", "amount": 4800.17, "paid_by": "Ann", "split": "package"}`,
        `{"name": "fuel", "amount": 1033.5, "paid_by": "Ben", "split": "package"}`,
        `{"name": "clutch", "amount": 861.25, "paid_by": "Cleo", "split": "miles"}`,
        `{"name": "permit", "amount": 90.01, "paid_by": "Dev", "split": "equal"}`,
        `{"name": "ferry", "amount": 100, "paid_by": "Ben", "split": "equal", "among": ["Dev", "Ann", "Ben"]}`,
      ],
    ),
    (
      "transfers",
      [
        `{"from": "Dev", "to": "Ann", "amount": 600}`,
        `{"from": "Dev", "to": "Ann", "amount": 600}`,
        `{"from": "Ann", "to": "Cleo", "amount": 50}`,
      ],
    ),
  ])

  expect_settled(input, """
    SETTLING UP
      Receipts come to 12,777.32, of which 11,726.06 is for the package.
      At the miles driven, the cheapest package costs 11,372.58:
        minivan 3,900.00 + tow bar 250.00 + new driver insurance 1,600.00 + 16,537 miles 5,622.58

      Neighbor  Miles planned  Miles driven
      Ann               3,000         2,140
      Ben               2,020         2,020
      Cleo              1,510             0
      Dev               9,000        12,377
      No miles driven were given for Ben, so the planned miles are used.

      Neighbor   Package  By miles  Equally  Final bill      Paid       Owes
      Ann       4,659.48    111.45    55.84    4,826.77  7,550.17  -2,723.40
      Ben       1,711.23    105.20    55.84    1,872.27  1,413.49     458.78
      Cleo      1,636.84      0.00    22.50    1,659.34  2,523.65    -864.31
      Dev       3,718.50    644.60    55.84    4,418.94  1,290.01   3,128.93

    WHO PAYS WHOM
      Dev pays Ann 2,723.40
      Ben pays Cleo 458.78
      Dev pays Cleo 405.53
    """)
}

test "a free car that nobody drove is settled equally" with scenarios {
  input = Input([
    (
      "neighbors",
      [
        `{"name": "Ann", "miles": 0}`,
        `{"name": "Ben", "miles": 0}`,
        `{"name": "Cleo", "miles": 0}`,
      ],
    ),
    ("cars", [`{"name": "gift", "seats": 5, "price": 0, "features": ["sunroof"]}`]),
    ("insurance", [`{"name": "included", "price": 0}`]),
    (
      "receipts",
      [
        `{"name": "registration", "amount": 10, "paid_by": "Cleo", "split": "package"}`,
        `{"name": "oil", "amount": 10, "paid_by": "Cleo", "split": "miles"}`,
        `{"name": "wash", "amount": 10, "paid_by": "Cleo", "split": "equal"}`,
      ],
    ),
  ])

  expect_settled(input, """
    SETTLING UP
      Receipts come to 30.00, of which 10.00 is for the package.
      At the miles driven, the cheapest package costs 0.00:
        gift 0.00 + included insurance 0.00 + 0 miles 0.00

      Neighbor  Miles planned  Miles driven
      Ann                   0             0
      Ben                   0             0
      Cleo                  0             0
      No miles driven were given for Ann, Ben and Cleo, so the planned miles are used.

      Neighbor  Package  By miles  Equally  Final bill   Paid    Owes
      Ann          3.34      3.33     3.33       10.00   0.00   10.00
      Ben          3.34      3.33     3.33       10.00   0.00   10.00
      Cleo         3.34      3.33     3.33       10.00  30.00  -20.00

    WHO PAYS WHOM
      Ann pays Cleo 10.00
      Ben pays Cleo 10.00
    """)
}

test "transfers with no receipts are paid back" with scenarios {
  input = Input([
    (
      "neighbors",
      [
        `{"name": "Ann", "miles": 1000}`,
        `{"name": "Ben", "miles": 1000}`,
        `{"name": "Cleo", "miles": 1000}`,
        `{"name": "Dev", "miles": 1000}`,
        `{"name": "Eve", "miles": 1000}`,
      ],
    ),
    ("cars", [`{"name": "hatchback", "seats": 5, "price": 1800}`]),
    ("insurance", [`{"name": "standard", "price": 400}`]),
    (
      "transfers",
      [
        `{"from": "Ann", "to": "Cleo", "amount": 60}`,
        `{"from": "Ben", "to": "Cleo", "amount": 10}`,
        `{"from": "Ben", "to": "Dev", "amount": 50}`,
      ],
    ),
  ])

  expect_settled(input, """
    SETTLING UP
      Receipts come to 0.00, of which 0.00 is for the package.
      At the miles driven, the cheapest package costs 2,200.00:
        hatchback 1,800.00 + standard insurance 400.00 + 5,000 miles 0.00

      Neighbor  Miles planned  Miles driven
      Ann               1,000         1,000
      Ben               1,000         1,000
      Cleo              1,000         1,000
      Dev               1,000         1,000
      Eve               1,000         1,000
      No miles driven were given for Ann, Ben, Cleo, Dev and Eve, so the planned miles are used.

      Neighbor  Package  By miles  Equally  Final bill    Paid    Owes
      Ann          0.00      0.00     0.00        0.00   60.00  -60.00
      Ben          0.00      0.00     0.00        0.00   60.00  -60.00
      Cleo         0.00      0.00     0.00        0.00  -70.00   70.00
      Dev          0.00      0.00     0.00        0.00  -50.00   50.00
      Eve          0.00      0.00     0.00        0.00    0.00    0.00

    WHO PAYS WHOM
      Cleo pays Ann 60.00
      Dev pays Ben 50.00
      Cleo pays Ben 10.00
    """)
}

test "the package goes by exact shares, and not by rounded bills" with scenarios {
  input = Input([
    ("neighbors", [`{"name": "Ann", "miles": 100}`, `{"name": "Ben", "miles": 100}`]),
    ("cars", [`{"name": "gift", "seats": 5, "price": 1}`]),
    ("insurance", [`{"name": "token", "price": 0.01}`]),
    ("receipts", [`{"name": "insurance", "amount": 1010, "paid_by": "Ann", "split": "package"}`]),
    ("transfers", [`{"from": "Ben", "to": "Ann", "amount": 505}`]),
  ])

  expect_settled(input, """
    SETTLING UP
      Receipts come to 1,010.00, of which 1,010.00 is for the package.
      At the miles driven, the cheapest package costs 1.01:
        gift 1.00 + token insurance 0.01 + 200 miles 0.00

      Neighbor  Miles planned  Miles driven
      Ann                 100           100
      Ben                 100           100
      No miles driven were given for Ann and Ben, so the planned miles are used.

      Neighbor  Package  By miles  Equally  Final bill    Paid  Owes
      Ann        505.00      0.00     0.00      505.00  505.00  0.00
      Ben        505.00      0.00     0.00      505.00  505.00  0.00

    WHO PAYS WHOM
      Nobody owes anything.
    """)
}

test "a forgotten reading is pointed out, below the miles that are used" with scenarios {
  expect_settled(year.replacing(`, "driven": 6000`, ""), """
    SETTLING UP
      Receipts come to 5,560.00, of which 5,100.00 is for the package.
      At the miles driven, the cheapest package costs 4,600.00:
        minivan 3,000.00 + standard insurance 400.00 + 6,000 miles 1,200.00

      Neighbor  Miles planned  Miles driven
      Ann               3,000         2,000
      Ben               4,000         4,000
      No miles driven were given for Ben, so the planned miles are used.

      Neighbor   Package  By miles  Equally  Final bill      Paid    Owes
      Ann       3,215.22    133.33     0.00    3,348.55  3,260.00   88.55
      Ben       1,884.78    266.67    60.00    2,211.45  2,300.00  -88.55

    WHO PAYS WHOM
      Ann pays Ben 88.55
    """)
}

test "a reading of 0 or as planned was given, but one that's null wasn't" with scenarios {
  receipts = [
    `{"name": "the year", "amount": 10500, "paid_by": "Dev", "split": "package"}`,
    `{"name": "tire returned", "amount": -100, "paid_by": "Ann", "split": "miles"}`,
  ]

  input = example_with_built_in(`["tow bar", "tow bar"]`)
    .replacing(`"miles": 3000`, `"miles": 3000, "driven": 3000`)
    .replacing(`"miles": 2020`, `"miles": 2020, "driven": null`)
    .replacing(`"Cleo"`, `"Cleopatra Jones", "driven": 0`)
    .replacing(`"miles": 9000`, `"miles": 9000, "features": ["tow bar"]`)
    .replacing(`"insurance"`, "\"receipts\": [{receipts.join(", ")}], \"insurance\"")

  expect_settled(input, """
    SETTLING UP
      Receipts come to 10,400.00, of which 10,500.00 is for the package.
      That's after refunds of 100.00.
      At the miles driven, the cheapest package costs 10,516.80:
        minivan 3,900.00 + tow bar 250.00 + new driver insurance 1,600.00 + 14,020 miles 4,766.80

      Neighbor         Miles planned  Miles driven
      Ann                      3,000         3,000
      Ben                      2,020         2,020
      Cleopatra Jones          1,510             0
      Dev                      9,000         9,000
      No miles driven were given for Ben and Dev, so the planned miles are used.

      Neighbor          Package  By miles  Equally  Final bill       Paid       Owes
      Ann              4,328.26    -21.40     0.00    4,306.86    -100.00   4,406.86
      Ben              1,368.60    -14.41     0.00    1,354.19       0.00   1,354.19
      Cleopatra Jones  1,584.96      0.00     0.00    1,584.96       0.00   1,584.96
      Dev              3,218.18    -64.19     0.00    3,153.99  10,500.00  -7,346.01

    WHO PAYS WHOM
      Ann pays Dev 4,406.86
      Cleopatra Jones pays Dev 1,584.96
      Ben pays Dev 1,354.19
    """)
}

test "the settlement names its own package, which may not be the planned one" with scenarios {
  old_van = `{"name": "old van", "seats": 7, "price": 1800, "per_mile": 0.4}`
  input = year
    .replacing(`"miles": 3000`, `"miles": 7000`)
    .replacing(`"miles": 4000, "driven": 6000`, `"miles": 1000, "driven": 1000`)
    .replacing(`"per_mile": 0.2 }`, `"per_mile": 0.2 }, ` + old_van)

  with_tool(() => {
    expect run("", input).stdout.lines()[1].starts_with("  Car        minivan")
  })

  expect_settled(input, """
    SETTLING UP
      Receipts come to 5,560.00, of which 5,100.00 is for the package.
      At the miles driven, the cheapest package costs 3,400.00:
        old van 1,800.00 + standard insurance 400.00 + 3,000 miles 1,200.00

      Neighbor  Miles planned  Miles driven
      Ann               7,000         2,000
      Ben               1,000         1,000

      Neighbor   Package  By miles  Equally  Final bill      Paid    Owes
      Ann       3,075.00    266.67     0.00    3,341.67  3,260.00   81.67
      Ben       2,025.00    133.33    60.00    2,218.33  2,300.00  -81.67

    WHO PAYS WHOM
      Ann pays Ben 81.67
    """)
}

test "a receipt that's listed twice counts twice" with scenarios {
  tires = `{"name": "tires", "amount": 400, "paid_by": "Ben", "split": "miles"}`
  expect_settled(year.with_last("receipts", tires), """
    SETTLING UP
      Receipts come to 5,960.00, of which 5,100.00 is for the package.
      At the miles driven, the cheapest package costs 5,000.00:
        minivan 3,000.00 + standard insurance 400.00 + 8,000 miles 1,600.00

      Neighbor  Miles planned  Miles driven
      Ann               3,000         2,000
      Ben               4,000         6,000

      Neighbor   Package  By miles  Equally  Final bill      Paid  Owes
      Ann       3,060.00    200.00     0.00    3,260.00  3,260.00  0.00
      Ben       2,040.00    600.00    60.00    2,700.00  2,700.00  0.00

    WHO PAYS WHOM
      Nobody owes anything.
    """)
}

test "miles driven that no package suits only matter to --settle" with scenarios {
  with_tool(() => {
    input = year.replacing("6000", "6001")
    refused = refusal_as_driven("Ann and Ben: 8,001 miles, 7 seats", "8,001 miles")
    expect run("--settle", input) == refused

    expect run("", input) == CommandResult { stdout: inputs.year_report_as_planned() }

    stderr = refused.stderr + nobody_needs([`"sunroof": built into minivan`])
    expect run("--settle", input.replacing("0.2", `0.2, "features": ["sunroof"]`))
      == CommandResult { exit_code: 1, stderr }
  })
}

test "the band to add is for everyone's miles, even if fewer are blamed" with scenarios {
  with_tool(() => {
    expect run("--settle", year.replacing("6000", "8001"))
      == refusal_as_driven("Ben: 8,001 miles", "10,001 miles")
  })
}

test "the band to add can be for a single mile" with scenarios {
  input = Input([
    ("neighbors", [`{"name": "Ann", "miles": 0, "driven": 1}`]),
    ("cars", [`{"name": "gift", "seats": 5, "price": 0}`]),
    ("insurance", [`{"name": "parked", "max_miles": 0, "price": ` + each("0", "50") + "}"]),
  ])

  with_tool(() => {
    expect run("--settle", input) == refusal_as_driven("Ann: 1 mile", "1 mile")
  })
}

test "planned miles that no package suits get the usual answer from --settle" with scenarios {
  with_tool(() => {
    for driven in ["6000", "6001"] {
      expect run("--settle", year.replacing("4000", "5500").replacing("6000", driven))
        == refusal(1, "no package meets the needs of Ann and Ben: 8,500 miles, 7 seats")
    }
  })
}

test "a drawn year's file gets the model's settlement, or its refusal" with scenarios {
  with_tool(() => {
    errors = List.filled_by(100, seed => {
      expect_the_models_settlement(samples.with_a_year(samples.busy_street(seed), seed))
    })

    expect errors.has("")
    expect errors.any(error => error.starts_with("fair-shares: no package"))
    expect errors.any(error => error.starts_with("fair-shares: at the miles driven, no package"))
  })
}

test "a year that's refused for its miles is settled once the advice is followed" with scenarios {
  with_tool(() => {
    var stuck = 0
    for seed in 0..300 {
      input = samples.with_a_year(samples.busy_street(seed), seed)
      message = run_settle(input).stderr
      if not message.contains("at the miles driven") { continue }
      stuck += 1
      expect run_settle(following_advice(input, message)).exit_code == 0
    }

    expect stuck >= 10
  })
}

test "without --settle, a year's miles, receipts and transfers change nothing" with scenarios {
  with_tool(() => {
    for seed in 0..60 {
      input = samples.busy_street(seed)
      expect run("--subgroups", samples.file_for(samples.with_a_year(input, seed)))
        == run("--subgroups", samples.file_for(input))
    }
  })
}
