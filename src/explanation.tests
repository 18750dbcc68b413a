import ./catalog { AddOn, Band, Car, Catalog }
import ./street { Neighbor }

fn explained(neighbors: [Neighbor], person: Person) -> List<Text> {
  catalog = Catalog(
    cars: [
      Car { name: "small", seats: 4, price: 100, per_mile: 0.5 },
      Car { name: "van", seats: 7, price: 300, per_mile: 0.25, features: ["rack"] },
    ],
    add_ons: [
      AddOn { name: "rack", price: 20 },
      AddOn { name: "tow bar", price: 30, cars: ["small"] },
      AddOn { name: "tow bar", price: 40, cars: ["van"] },
    ],
    bands: [Band { name: "basic", price: 50 }, Band { name: "full", price: 90, max_risk: 1 }],
  )

  street = Street { neighbors: copy neighbors, catalog }
  allocation = pricing.allocate(street)
  of(street, allocation, person, breakdown.of(allocation)[person])
}

test "joining last lists each change, including those that save money" {
  neighbors = [
    Neighbor { name: "Ann", miles: 40, features: ["rack", "tow bar"] },
    Neighbor { name: "Ben", miles: 0, seats: 7, risk: 1 },
  ]

  expect explained(neighbors, 1) == [
    "Ben (0 miles, 7 seats, risk level 1)",
    "  Pays about 85.00 more than in an equal split, above all for the car.",
    "  Joining first adds 390.00: van 300.00 + full insurance 90.00 + 0 miles 0.00",
    "  Joining last adds 220.00: van instead of small +200.00, tow bar +10.00, "
      + "rack built in -20.00, full insurance +40.00, mileage -10.00",
  ]
}

test "a neighbor may add nothing by joining last" {
  neighbors = [Neighbor { name: "Ann", miles: 0 }, Neighbor { name: "Ben", miles: 10 }]
  lines = explained(neighbors, 0)
  expect lines[1] == "  Pays about 2.50 less than in an equal split, above all for mileage."
  expect lines[3] == "  Joining last adds nothing."
}

test "a lone neighbor only joins first" {
  expect explained([Neighbor { name: "Ann", miles: 2 }], 0) == [
    "Ann (2 miles)",
    "  Pays about the same as in an equal split.",
    "  Joining first adds 151.00: small 100.00 + basic insurance 50.00 + 2 miles 1.00",
  ]
}
