// Small generated streets, with so few distinct values that needs overlap and prices tie.
import json
import random { Rng }
import ./catalog { AddOn, Band, Car, Catalog, Money, Name, Rate }
import ./inputs { Input }
import ./ledger { Receipt, Sharing, Transfer }
import ./street { Neighbor, Street }

pub type Level = Int where 0 <= it <= 2
pub type Cents = Int where 0 <= it <= 500
pub type Feature = tow_bar | roof_rack

pub data DrawnNeighbor { seats: Level, miles: Level, risk: Level, features: Few<Feature> }
pub data DrawnCar { seats: Level, price: Cents, rate: Cents, features: Few<Feature> }
pub data DrawnAddOn { feature: Feature, price: Cents, car: Level? }
pub data DrawnBand { price: Cents, max_risk: Level, max_miles: Cents?, car: Level? }
pub type Few<T> = List<T> where it.size <= 3

pub data DrawnStreet {
  first: DrawnNeighbor,
  others: Few<DrawnNeighbor>,
  cars: Few<DrawnCar>,
  add_ons: Few<DrawnAddOn>,
  bands: Few<DrawnBand>,
  fallback_price: Cents?,  // The price of a car and a band that suit anyone, if there are such.
}

fn names(features: [Feature]) -> List<Name> { features.map(feature => Name("{feature.name}")) }

fn only(car: Level?) -> List<Text>? {
  number = try car
  ["car {number}"]
}

pub fn DrawnStreet.street(self) -> Street {
  var neighbors = List<Neighbor>(), cars = List<Car>()
  for at, drawn in [@first] + @others {
    neighbors.push(Neighbor {
      name: "neighbor {at}",
      miles: drawn.miles * 75,
      seats: drawn.seats + 1,
      risk: drawn.risk,
      features: names(drawn.features),
    })
  }

  for at, drawn in @cars {
    cars.push(Car {
      name: "car {at}",
      seats: drawn.seats + 1,
      price: Money.units(drawn.price),
      per_mile: Rate.units(drawn.rate),
      features: names(drawn.features),
    })
  }

  add_ons = @add_ons.map(drawn => AddOn {
    name: "{drawn.feature.name}",
    price: Money.units(drawn.price),
    cars: only(drawn.car),
  })

  var bands = @bands.map(drawn => Band {
    name: "band",
    price: Money.units(drawn.price),
    max_risk: drawn.max_risk,
    max_miles: drawn.max_miles,
    cars: only(drawn.car),
  })

  if @fallback_price is some(cents) {
    price = Money.units(cents) + 5
    cars.push(Car { name: "bus", seats: 3, price, features: names(Feature.all) })
    bands.push(Band { name: "any driver", price, max_risk: 2 })
  }

  Street { neighbors, catalog: Catalog(cars, add_ons, bands) }
}

// A street for which there's always a package.
pub fn DrawnStreet.served_street(self) -> Street {
  DrawnStreet { ..self, fallback_price: @fallback_price else 0 }.street()
}

const busy_features: List<Name> = ["tow bar", "roof rack", "child seat"]
const busy_cars: List<Text> = ["coupe", "estate", "van"]

fn draw_features(edit rng: Rng, most: Int) -> List<Name> {
  rng.sample(busy_features, rng.below(most + 1))
}

fn draw_cars(edit rng: Rng) -> List<Text>? {
  if rng.chance(0.25) { rng.sample(busy_cars, rng.below(3)) } else { none }
}

// A DrawnStreet seldom buys several add-ons, or has a subgroup that's better off. These often do.
// Each has its own steps of price and mileage, so amounts of every size both occur and tie.
pub fn busy_street(seed: Int) -> Street {
  var rng = random.new(seed)
  (cents, miles, rate) = [
    (1, 1, 50),
    (1, 0, 0),
    (25_001, 1_501, 125),
    (10_000_000_000, 3_333_333, 100_000),
  ][rng.below(4)]

  neighbors = List.filled_by(1 + rng.below(6), at => Neighbor {
    name: ["Ann", "Bartholomew", "Cleo", "Dev", "Eve", "Flo"][at],
    miles: miles * rng.below(4),
    seats: 1 + rng.below(5) / 2,
    risk: rng.below(5) / 2,
    features: draw_features(edit rng, 2),
  })

  cars = busy_cars.map(name => {
    seats = 1 + rng.below(3)
    price = Money.units(cents * rng.below(seats * seats + 1))
    per_mile = Rate.units(rate * rng.below(seats * 2))
    Car { name, seats, price, per_mile, features: draw_features(edit rng, 1) }
  })

  add_ons = (busy_features + draw_features(edit rng, 3)).map(name => {
    AddOn { name, price: Money.units(cents * rng.below(4)), cars: draw_cars(edit rng) }
  })

  bands = List.filled_by(4, _ => Band {
    name: ["basic", "plus", "full"][rng.below(3)],
    price: Money.units(cents * rng.below(4)),
    max_risk: rng.below(3),
    max_miles: if rng.chance(0.5) { miles * rng.below(8) } else { none },
    cars: draw_cars(edit rng),
  })

  Street { neighbors, catalog: Catalog(cars, add_ons, bands) }
}

// A busy street that also has a costly car, add-ons and band that together suit anyone.
pub fn served_busy_street(seed: Int) -> Street {
  Street { neighbors, catalog, .. } = busy_street(seed)
  price = catalog.cars.map(car => car.price).max() else panic("there are cars")
  per_mile = catalog.cars.sum(car => car.per_mile)
  cars = catalog.cars + [Car { name: "bus", seats: 3, price, per_mile }]
  add_ons = catalog.add_ons + busy_features.map(name => AddOn { name, price, cars: ["bus"] })
  bands = catalog.bands + [Band { name: "any driver", price, max_risk: 2 }]
  Street { neighbors, catalog: Catalog(cars, add_ons, bands) }
}

// Its amount is from 0 to 3 times `cents`.
pub fn draw_receipt(edit rng: Rng, people: Int, cents: Int) -> Receipt {
  sharing = Sharing.all[rng.below(3)]
  everyone = 2.pow(people) - 1
  among = if sharing is :equal and rng.chance(0.7) { 1 + rng.below(everyone) } else { everyone }
  amount = Money.units(cents * rng.below(4))
  Receipt { amount, paid_by: rng.below(people), sharing, among }
}

// Adds miles driven, receipts and transfers. Their steps are drawn as a busy street's are.
pub fn with_a_year(take street: Street, seed: Int) -> Street {
  var rng = random.new(-seed - 1)
  people = street.neighbors.size
  miles = [0, 1, 1_501, 3_333_333][rng.below(4)]
  cents = [1, 25_001, 33_333_333_333][rng.below(3)]
  for edit neighbor in street.neighbors {
    if rng.chance(0.7) { neighbor.driven = miles * rng.below(4) }
  }

  for _ in 0..rng.below(9) { street.receipts.push(draw_receipt(edit rng, people, cents)) }
  for _ in 0..rng.below(5) {
    (from, to) = (rng.below(people), rng.below(people))
    amount = Money.units(cents * rng.below(4))
    if from != to { street.transfers.push(Transfer { from, to, amount }) }
  }

  street
}

// Adds a year in which about a quarter of the receipts are refunds.
pub fn with_a_refunded_year(take street: Street, seed: Int) -> Street {
  var rng = random.new(seed), year = with_a_year(street, seed)
  for edit receipt in year.receipts {
    if rng.chance(0.25) { receipt.amount = -receipt.amount }
  }

  year
}

pub fn served_year(seed: Int) -> Street { with_a_year(served_busy_street(seed), seed) }

pub fn served_refunded_year(seed: Int) -> Street {
  with_a_refunded_year(served_busy_street(seed), seed)
}

fn field(name: Str, value: Str) -> Text { "\"{name}\": {value}" }

// Each field is its name, its value and the default that README.md gives, if it has one.
fn entry(name: Str, fields: [(Str, Text, Str)]) -> Text {
  var written: List<Text> = [field("name", json.quote(name))]
  for (key, value, default) in fields {
    if value[..] != default { written.push(field(key, value)) }
  }

  `{` + written.join(", ") + `}`
}

fn year_lists(street: Street) -> List<(Str, List<Text>)> {
  people = street.neighbors.map(neighbor => json.quote(neighbor.name))
  receipts = street.receipts.map(receipt => {
    var among = List<Text>()  // These go backward, since their order shouldn't matter.
    for at, name in reverse people {
      if (receipt.among / 2.pow(at)) % 2 == 1 { among.push(name) }
    }

    entry("receipt", [
      ("amount", "{receipt.amount}", ""),
      ("paid_by", people[receipt.paid_by], ""),
      ("split", json.quote(receipt.sharing.name), ""),
      ("among", if among.size == people.size { "" } else { "[{among.join(", ")}]" }, ""),
    ])
  })

  transfers = street.transfers.map(transfer => {
    (from, to) = (field("from", people[transfer.from]), field("to", people[transfer.to]))
    `{` + "{from}, {to}, " + field("amount", "{transfer.amount}") + `}`
  })

  [("receipts", receipts), ("transfers", transfers)]
}

// Writes a street as README.md says to, leaving out each default. The fields are spelled out here,
// because json.encode would follow a change to their names or defaults.
pub fn file_for(street: Street) -> Input {
  neighbors = street.neighbors.map(neighbor => entry(neighbor.name, [
    ("miles", "{neighbor.miles}", ""),
    ("seats", "{neighbor.seats}", "1"),
    ("risk", "{neighbor.risk}", "0"),
    ("features", json.encode(neighbor.features), "[]"),
    ("driven", json.encode(neighbor.driven), "null"),
  ]))

  cars = street.catalog.cars.map(car => entry(car.name, [
    ("seats", "{car.seats}", ""),
    ("price", "{car.price}", ""),
    ("per_mile", "{car.per_mile}", "0.0000"),
    ("features", json.encode(car.features), "[]"),
  ]))

  add_ons = street.catalog.add_ons.map(add_on => entry(add_on.name, [
    ("price", "{add_on.price}", ""),
    ("cars", json.encode(add_on.cars), "null"),
  ]))

  bands = street.catalog.bands.map(band => entry(band.name, [
    ("price", "{band.price}", ""),
    ("max_risk", "{band.max_risk}", "0"),
    ("max_miles", json.encode(band.max_miles), "null"),
    ("cars", json.encode(band.cars), "null"),
  ]))

  var lists: List<(Str, List<Text>)> = [
    ("neighbors", neighbors),
    ("cars", cars),
    ("add_ons", add_ons),
    ("insurance", bands),
  ]
  lists += year_lists(street).filter(((_, entries)) => not entries.is_empty())
  Input(lists)
}
