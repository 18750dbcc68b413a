fn showroom() -> Catalog {
  Catalog(
    cars: [
      Car { name: "hatchback", seats: 5, price: 2000, per_mile: 0.20 },
      Car { name: "hybrid", seats: 5, price: 3000, per_mile: 0.10 },
      Car { name: "van", seats: 7, price: 4000, per_mile: 0.30, features: ["roof rack"] },
    ],
    add_ons: [
      AddOn { name: "tow bar", price: 300 },
      AddOn { name: "tow bar", price: 200, cars: ["van"] },
      AddOn { name: "roof rack", price: 100, cars: ["hybrid"] },
    ],
    bands: [
      Band { name: "standard", price: 600 },
      Band { name: "low mileage", price: 400, max_miles: 5000 },
      Band { name: "young driver", price: 1500, max_risk: 2, cars: ["hybrid"] },
    ],
  )
}

fn quote(seats: Seats = 1, miles: Miles = 0, risk: Risk = 0, features: List<Name> = []) -> Text {
  package = cheapest(showroom(), Needs { seats, miles, risk, features }) else return "nothing"
  "{package.car.name}, {package.band.name}: {package.cost()}"
}

test "the car has enough seats" {
  expect quote(seats: 5) == "hatchback, low mileage: 2400.00"
  expect quote(seats: 6) == "van, low mileage: 4400.00"
  expect quote(seats: 8) == "nothing"
}

test "mileage can change the band and the car, and a tie goes to the first car" {
  expect quote(miles: 5000) == "hatchback, low mileage: 3400.00"
  expect quote(miles: 5001) == "hatchback, standard: 3600.20"
  expect quote(miles: 10_000) == "hatchback, standard: 4600.00"
  expect quote(miles: 10_001) == "hybrid, standard: 4600.10"
}

test "a feature is built in, or is bought once from the add-ons that fit" {
  expect quote(features: ["tow bar", "tow bar"]) == "hatchback, low mileage: 2700.00"
  expect quote(features: ["roof rack"]) == "hybrid, low mileage: 3500.00"
  expect quote(seats: 7, features: ["roof rack", "tow bar"]) == "van, low mileage: 4600.00"
  expect quote(features: ["wings"]) == "nothing"
}

test "the band covers both the driver and the car" {
  expect quote(risk: 2) == "hybrid, young driver: 4500.00"
  expect quote(risk: 3) == "nothing"
  expect quote(seats: 7, risk: 1) == "nothing"
}

test "mileage is charged to the nearest cent, and half a cent rounds up" {
  car = Car { name: "any", seats: 1, price: 0, per_mile: 0.0001 }
  expect car.mileage_cost(49) == 0
  expect car.mileage_cost(50) == 0.01
  expect car.mileage_cost(149) == 0.01
}
