import ./catalog { AddOn, Band, Car }
import ./samples { DrawnStreet }

fn picked<T: Copy>(items: [T], bits: Int) -> List<T> {
  var found = List<T>()
  for at, item in items {
    if (bits / 2.pow(at)) % 2 == 1 { found.push(item) }
  }

  found
}

fn suits_everyone(car: Car, add_ons: [AddOn], band: Band, members: [Neighbor]) -> Bool {
  equipment = car.features + add_ons.map(add_on => add_on.name)
  if band.cars is some(names) and not names.has(car.name) { return false }
  if add_ons.any(add_on => add_on.cars is some(names) and not names.has(car.name)) { return false }
  if band.max_miles is some(limit) and members.sum(member => member.miles) > limit { return false }
  members.all(member => {
    member.seats <= car.seats
      and member.risk <= band.max_risk
      and member.features.all(feature => equipment.has(feature))
  })
}

// Tries every car with every band and every set of add-ons.
fn cheapest_by_trying_all(street: Street, group: Int) -> Int? {
  members = picked(street.neighbors, group)
  if members.is_empty() { return 0 }
  var costs = List<Int>()
  for car in street.catalog.cars {
    hundredths = car.per_mile.units * members.sum(member => member.miles)
    mileage = hundredths / 100 + Int(hundredths % 100 >= 50)
    for band in street.catalog.bands {
      for choice in 0..2.pow(street.catalog.add_ons.size) {
        add_ons = picked(street.catalog.add_ons, choice)
        if not suits_everyone(car, add_ons, band, members) { continue }
        extras = add_ons.sum(add_on => add_on.price.units)
        costs.push(car.price.units + extras + band.price.units + mileage)
      }
    }
  }

  costs.min()
}

test "every group costs what trying every package finds" (drawn: DrawnStreet) {
  street = drawn.street()
  expected = List.filled_by(2.pow(street.neighbors.size), at => cheapest_by_trying_all(street, at))
  if expected.find(none) is some(unserved) {
    expect allocate(street) fails NoPackage { group: unserved }
  } else {
    expect allocate(street).costs.map(cost => cost.total()) == expected.filter_map(cost => cost)
  }
}

test "the bills add up, and none is negative" (drawn: DrawnStreet) {
  street = drawn.served_street()
  bills = allocate(street).bills
  expect bills.sum() == cheapest_by_trying_all(street, 2.pow(bills.size) - 1)
  expect bills.all(bill => bill >= 0)
}

test "neighbors with identical needs have identical shares" (drawn: DrawnStreet) {
  var street = drawn.served_street()
  first = street.neighbors[0]
  street.neighbors.push(Neighbor { ..first, name: "twin", features: first.features.reversed() })
  shares = allocate(street).shares
  expect shares.first() == shares.last()
}
