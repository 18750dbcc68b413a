import ./inputs

test "the receipts' totals are net of refunds" {
  expect totals([]) == Totals { net: 0, for_package: 0, refunded: 0 }
  expect totals(inputs.year_with_tire_returned().street().receipts)
    == Totals { net: 5460, for_package: 5100, refunded: 100 }
}
