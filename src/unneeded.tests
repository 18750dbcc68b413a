import ./catalog { AddOn, Car, Catalog }
import ./street { Neighbor }

fn car_with(name: Name, features: List<Name>) -> Car { Car { name, seats: 2, price: 0, features } }

// Only Ben needs a feature, and none of the cars has enough seats for anyone.
fn found_among(cars: List<Car>, add_ons: List<AddOn>) -> List<(Name, List<Name>, Bool)> {
  neighbors: List<Neighbor> = [
    Neighbor { name: "Ann", miles: 0, seats: 7 },
    Neighbor { name: "Ben", miles: 0, seats: 7, features: ["tow bar"] },
  ]

  found = find(Street { neighbors, catalog: Catalog(cars, add_ons, []) })
  found.map((feature, sources) => (feature, sources.cars.keys(), sources.is_add_on))
}

test "a feature that one neighbor needs isn't found, whether or not it's on offer" {
  expect found_among([], []) == []
  expect found_among([car_with("van", ["tow bar"])], [AddOn { name: "tow bar", price: 0 }]) == []
}

test "features and their cars are found once each, in order of first mention" {
  cars: List<Car> = [
    car_with("van", ["sunroof", "tow bar", "sunroof"]),
    car_with("coupe", ["alloy wheels", "sunroof"]),
  ]

  rack = AddOn { name: "rack", price: 0, cars: [] }
  expect found_among(cars, [rack, AddOn { name: "sunroof", price: 0 }, rack])
    == [("sunroof", ["van", "coupe"], true), ("alloy wheels", ["coupe"], false), ("rack", [], true)]
}
