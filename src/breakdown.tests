import ./samples { DrawnStreet }

test "a neighbor's parts add up to their share, and when rounded, to their bill" (
  drawn: DrawnStreet,
) {
  allocation = pricing.allocate(drawn.served_street())
  for person, row in of(allocation) {
    expect row.shares.sum() == allocation.shares[person]
    expect row.cents.sum() == allocation.bills[person]
  }
}

test "a neighbor whose car has a feature built in saves the add-on that another needs" {
  costs: List<Itemized> = [
    Itemized {},
    Itemized { car: 100, add_ons: 20, insurance: 10, mileage: 4 },
    Itemized { car: 200, insurance: 10, mileage: 8 },
    Itemized { car: 200, insurance: 10, mileage: 16 },
  ]

  rows = of(Allocation(costs, 2))
  expect rows[0].cents == [50, 10, 5, 6]
  expect rows[1].cents == [150, -10, 5, 10]
}
