import ./catalog { Catalog, Money }
import ./inputs { year }
import ./samples

test "the example's year is settled by the shares at the miles driven" {
  input = year.street()
  Catalog { cars, bands, .. } = input.catalog
  settled = settle(input)
  expect settled.package.cost() == 5000
  expect settled == Settlement {
    package: Package { car: cars[1], add_ons: [], band: bands[0], miles: 8000 },
    miles: [2000, 6000],
    parts: [[306_000, 10_000, 0], [204_000, 30_000, 6_000]],
    bills: [316_000, 240_000],
    paid: [326_000, 230_000],
    payments: [Payment { from: 1, to: 0, cents: 10_000 }],
  }
}

test "a year can't be settled if no package suits the miles driven" {
  input = year.replacing("6000", "6001").street()
  expect settle(input) fails UncoveredMiles { group: 0b11, total_miles: 8001, .. }
}

// Without the refund, the final bills are 3,160.00 and 2,400.00.
fn year_with_equal_refund(amount: Money, among: groups.Group) -> Street {
  var input = year.street()
  input.receipts.push(Receipt { amount: -amount, paid_by: 0, sharing: :equal, among })
  input
}

test "a refund can take a final bill to zero, but not below" {
  expect settle(year_with_equal_refund(2400, 0b10)).bills == [316_000, 0]
  expect settle(year_with_equal_refund(2400.01, 0b10)) fails NegativeBill { person: 1, cents: -1 }
}

test "of several negative bills, the first listed is named" {
  expect settle(year_with_equal_refund(8000, 0b11)) fails NegativeBill { person: 0, cents: -84_000 }
}

test "half a cent below zero is allowed if the leftover cent makes it up" {
  half_a_cent_each = Receipt { amount: -0.01, paid_by: 0, sharing: :equal, among: 0b11 }
  var first = year_with_equal_refund(3160, 0b01), second = year_with_equal_refund(2400, 0b10)
  first.receipts.push(half_a_cent_each)
  second.receipts.push(half_a_cent_each)
  expect settle(first).bills == [0, 239_999]
  expect settle(second) fails NegativeBill { person: 1, cents: -1 }
}

test "a year that goes as planned ends with the planned bills" (seed: u32) {
  var input = samples.served_busy_street(seed)
  planned = pricing.allocate(input).bills
  among = groups.everyone(planned.size)
  var left = planned.sum()
  while left > 0 {
    cents = min(left.ceil_div(3), 100_000_000_000)
    input.receipts.push(Receipt {
      amount: Money.units(cents),
      paid_by: 0,
      sharing: :package,
      among,
    })

    left -= cents
  }

  expect settle(input).bills == planned
}
