import ./catalog { Money }
import ./groups
import ./ledger { Receipt }
import ./samples

const year: [u8] = embed "../examples/year.json"

test "the example's year is settled by the shares at the miles driven" {
  expect settle(street.parse(year)) == Settlement {
    package_cost: 500_000,
    parts: [[306_000, 10_000, 0], [204_000, 30_000, 6_000]],
    bills: [316_000, 240_000],
    paid: [326_000, 230_000],
    payments: [Payment { from: 1, to: 0, cents: 10_000 }],
  }
}

test "a year can't be settled if no package suits the miles driven" {
  expect settle(street.parse(year.replace("6000", "6001"))) fails split.NoPackage { group: 0b11 }
}

test "a year that goes as planned ends with the planned bills" (seed: u32) {
  var input = samples.served_busy_street(seed)
  planned = split.split(input).bills
  among = groups.everyone(planned.size)
  var left = planned.sum()
  while left > 0 {
    cents = min(left.ceil_div(3), 100_000_000_000)
    input.receipts.push(Receipt { amount: Money.units(cents), paid_by: 0, split: :package, among })
    left -= cents
  }

  expect settle(input).bills == planned
}
