// Receipts with negative amounts, and the refusal when they'd make a final bill negative.
import random
import server/scenarios { CommandResult }
import ../inputs { year, year_report }
import ../ledger { Receipt }
import ../main { expect_settled, expect_the_models_settlement, refusal, run, run_settle, with_tool }
import ../samples

fn without_refunds_line(answer: CommandResult) -> CommandResult {
  lines = answer.stdout.lines().filter(line => not line.starts_with("  That's after refunds of"))
  CommandResult { ..answer, stdout: lines.join("\n") }
}

test "a refund lowers the bills and its receiver's Paid, and gets a line" with scenarios {
  input = inputs.year_with_tire_returned()
  expect_settled(input, """
    SETTLING UP
      Receipts come to 5,460.00, of which 5,100.00 is for the package.
      That's after refunds of 100.00.
      At the miles driven, the cheapest package costs 5,000.00:
        minivan 3,000.00 + standard insurance 400.00 + 8,000 miles 1,600.00

      Neighbor  Miles planned  Miles driven
      Ann               3,000         2,000
      Ben               4,000         6,000

      Neighbor   Package  By miles  Equally  Final bill      Paid    Owes
      Ann       3,060.00     75.00     0.00    3,135.00  3,160.00  -25.00
      Ben       2,040.00    225.00    60.00    2,325.00  2,300.00   25.00

    WHO PAYS WHOM
      Ben pays Ann 25.00
    """)
}

test "a refund can come before the receipt that it cancels" with scenarios {
  input = year.with_first(
    "receipts",
    `{"name": "fine overturned", "amount": -60, "paid_by": "Ann", "split": "equal", "among": ["Ben"]}`,
  )

  expect_settled(input, """
    SETTLING UP
      Receipts come to 5,500.00, of which 5,100.00 is for the package.
      That's after refunds of 60.00.
      At the miles driven, the cheapest package costs 5,000.00:
        minivan 3,000.00 + standard insurance 400.00 + 8,000 miles 1,600.00

      Neighbor  Miles planned  Miles driven
      Ann               3,000         2,000
      Ben               4,000         6,000

      Neighbor   Package  By miles  Equally  Final bill      Paid    Owes
      Ann       3,060.00    100.00     0.00    3,160.00  3,200.00  -40.00
      Ben       2,040.00    300.00     0.00    2,340.00  2,300.00   40.00

    WHO PAYS WHOM
      Ben pays Ann 40.00
    """)
}

test "a late refund is settled in its own year, with the payments made as transfers"
    with scenarios {
  refund = `{"name": "premium returned", "amount": -120, "paid_by": "Ann", "split": "package"}`
  payment = `{"from": "Ben", "to": "Ann", "amount": 100}`
  input =
    year.with_last("receipts", refund).replacing(`"amount": 200 }`, `"amount": 200 }, ` + payment)
  expect_settled(input, """
    SETTLING UP
      Receipts come to 5,440.00, of which 4,980.00 is for the package.
      That's after refunds of 120.00.
      At the miles driven, the cheapest package costs 5,000.00:
        minivan 3,000.00 + standard insurance 400.00 + 8,000 miles 1,600.00

      Neighbor  Miles planned  Miles driven
      Ann               3,000         2,000
      Ben               4,000         6,000

      Neighbor   Package  By miles  Equally  Final bill      Paid    Owes
      Ann       2,988.00    100.00     0.00    3,088.00  3,040.00   48.00
      Ben       1,992.00    300.00    60.00    2,352.00  2,400.00  -48.00

    WHO PAYS WHOM
      Ann pays Ben 48.00
    """)
}

test "a receipt for 0 isn't a refund" with scenarios {
  with_tool(() => {
    for zero in ["0", "-0", "-0.00"] {
      wash = `{"name": "free wash", "amount": ` + zero + `, "paid_by": "Ben", "split": "equal"}`
      expect run("--settle", year.with_last("receipts", wash))
        == CommandResult { stdout: year_report }
    }
  })
}

test "without --settle, a refund changes nothing" with scenarios {
  with_tool(() => {
    expect run("", inputs.year_with_tire_returned())
      == CommandResult { stdout: inputs.year_report_as_planned() }
  })
}

test "a refund that matches no receipt makes a part negative" with scenarios {
  input = inputs.hatchback_year([
    `{"name": "lease, insurance and fuel", "amount": 2800, "paid_by": "Ann", "split": "package"}`,
    `{"name": "permit rebate", "amount": -100, "paid_by": "Cleo", "split": "equal"}`,
  ])

  expect_settled(input, """
    SETTLING UP
      Receipts come to 2,700.00, of which 2,800.00 is for the package.
      That's after refunds of 100.00.
      At the miles driven, the cheapest package costs 2,800.00:
        hatchback 1,800.00 + standard insurance 300.00 + 7,000 miles 700.00

      Neighbor  Miles planned  Miles driven
      Ann               1,000         1,000
      Ben               2,000         2,000
      Cleo              3,000         4,000
      No miles driven were given for Ann and Ben, so the planned miles are used.

      Neighbor   Package  By miles  Equally  Final bill      Paid       Owes
      Ann         800.00      0.00   -33.33      766.67  2,800.00  -2,033.33
      Ben         900.00      0.00   -33.33      866.67      0.00     866.67
      Cleo      1,100.00      0.00   -33.34    1,066.66   -100.00   1,166.66

    WHO PAYS WHOM
      Cleo pays Ann 1,166.66
      Ben pays Ann 866.67
    """)
}

test "the largest refund is counted, and the package's total can be negative" with scenarios {
  input = inputs.hatchback_year([
    `{"name": "repair", "amount": 1000000000, "paid_by": "Ben", "split": "equal"}`,
    `{"name": "premium returned", "amount": -50.01, "paid_by": "Ann", "split": "package"}`,
    `{"name": "repair", "amount": 900, "paid_by": "Ben", "split": "equal"}`,
    `{"name": "claim paid", "amount": -1000000000, "paid_by": "Cleo", "split": "equal"}`,
  ])

  expect_settled(input, """
    SETTLING UP
      Receipts come to 849.99, of which -50.01 is for the package.
      That's after refunds of 1,000,000,050.01.
      At the miles driven, the cheapest package costs 2,800.00:
        hatchback 1,800.00 + standard insurance 300.00 + 7,000 miles 700.00

      Neighbor  Miles planned  Miles driven
      Ann               1,000         1,000
      Ben               2,000         2,000
      Cleo              3,000         4,000
      No miles driven were given for Ann and Ben, so the planned miles are used.

      Neighbor  Package  By miles  Equally  Final bill               Paid               Owes
      Ann        -14.29      0.00   300.00      285.71             -50.01             335.72
      Ben        -16.07      0.00   300.00      283.93   1,000,000,900.00  -1,000,000,616.07
      Cleo       -19.65      0.00   300.00      280.35  -1,000,000,000.00   1,000,000,280.35

    WHO PAYS WHOM
      Cleo pays Ben 1,000,000,280.35
      Ann pays Ben 335.72
    """)
}

test "a refund past the limit is refused, and so is a negative transfer" with scenarios {
  too_large = inputs.hatchback_year([
    `{"name": "repair", "amount": 1000000000, "paid_by": "Ben", "split": "equal"}`,
    `{"name": "repair", "amount": 900, "paid_by": "Ben", "split": "equal"}`,
    `{"name": "claim paid", "amount": -1000000000.01, "paid_by": "Cleo", "split": "equal"}`,
  ])

  backward = inputs.year_with_tire_returned().replacing(`"amount": 200`, `"amount": -200`)
  with_tool(() => {
    expect run("--settle", too_large)
      == refusal(2, `"receipts[2].amount": must be -1000000000 to 1000000000`)
    expect run("--settle", backward) == refusal(2, `"transfers[0].amount": must be 0 to 1000000000`)
  })
}

test "a refund that would make a final bill negative only matters to --settle" with scenarios {
  with_tool(() => {
    input = year.with_first(
      "receipts",
      `{"name": "claim", "amount": -2425, "paid_by": "Ann", "split": "equal", "among": ["Ben"]}`,
    )

    message = "refunds would leave Ben with a final bill of -25.00, and no bill can be negative"
    expect run("--settle", input) == refusal(2, message)

    expect run("", input) == CommandResult { stdout: inputs.year_report_as_planned() }
  })
}

test "a final bill of 0.00 is allowed, even if it takes a leftover cent" with scenarios {
  payout = `{"name": "payout", "paid_by": "Ann", "split": "equal", `
  input = year
    .with_last("receipts", payout + `"amount": -3160, "among": ["Ann"]}`)
    .with_last("receipts", payout + `"amount": -0.01}`)

  expect_settled(input, """
    SETTLING UP
      Receipts come to 2,399.99, of which 5,100.00 is for the package.
      That's after refunds of 3,160.01.
      At the miles driven, the cheapest package costs 5,000.00:
        minivan 3,000.00 + standard insurance 400.00 + 8,000 miles 1,600.00

      Neighbor  Miles planned  Miles driven
      Ann               3,000         2,000
      Ben               4,000         6,000

      Neighbor   Package  By miles    Equally  Final bill      Paid    Owes
      Ann       3,060.00    100.00  -3,160.00        0.00     99.99  -99.99
      Ben       2,040.00    300.00      59.99    2,399.99  2,300.00   99.99

    WHO PAYS WHOM
      Ben pays Ann 99.99
    """)
}

test "a final bill of -0.01 is refused" with scenarios {
  payout =
    `{"name": "payout", "amount": -2400.01, "paid_by": "Ann", "split": "equal", "among": ["Ben"]}`
  message = "refunds would leave Ben with a final bill of -0.01, and no bill can be negative"
  with_tool(() => {
    expect run("--settle", year.with_last("receipts", payout)) == refusal(2, message)
  })
}

test "a drawn year's file with refunds gets the model's answer too" with scenarios {
  with_tool(() => {
    errors = List.filled_by(100, seed => {
      expect_the_models_settlement(samples.with_a_refunded_year(samples.busy_street(seed), seed))
    })

    expect errors.has("")
    expect errors.any(error => error.starts_with("fair-shares: refunds would leave"))
  })
}

test "a receipt that's refunded in full only changes the refunds' total" with scenarios {
  with_tool(() => {
    var rng = random.new(1)
    for seed in 0..100 {
      var input = samples.served_refunded_year(seed)
      was = run_settle(input)
      receipt = samples.draw_receipt(edit rng, input.neighbors.size, 1 + rng.below(33_333_333_333))
      for entry in [receipt, Receipt { ..receipt, amount: -receipt.amount }] {
        input.receipts.insert(rng.below(input.receipts.size + 1), entry)
      }

      expect without_refunds_line(run_settle(input)) == without_refunds_line(was)
    }
  })
}

test "the order of the receipts changes neither a report nor a negative bill's refusal"
    with scenarios {
  with_tool(() => {
    var rng = random.new(1)
    for seed in 0..100 {
      var input = samples.served_refunded_year(seed)
      was = run_settle(input)
      rng.shuffle(edit input.receipts)
      expect run_settle(input) == was
      input.receipts.sort_by(receipt => receipt.amount)  // The refunds come first.
      expect run_settle(input) == was
    }
  })
}
