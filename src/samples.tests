// Small generated streets, with so few distinct values that needs overlap and prices tie.
import ./catalog { AddOn, Band, Car, Catalog, Money, Name, Rate }
import ./street { Neighbor, Street }

pub type Level = Int where 0 <= it <= 2
pub type Cents = Int where 0 <= it <= 500
pub type Feature = tow_bar | roof_rack

pub data DrawnNeighbor { seats: Level, miles: Level, risk: Level, features: Few<Feature> }
pub data DrawnCar { seats: Level, price: Cents, rate: Cents, features: Few<Feature> }
pub data DrawnAddOn { feature: Feature, price: Cents, car: Level? }
pub data DrawnBand { price: Cents, max_risk: Level, max_miles: Cents?, car: Level? }
pub type Few<T> = List<T> where it.size <= 3

pub data DrawnStreet {
  first: DrawnNeighbor,
  others: Few<DrawnNeighbor>,
  cars: Few<DrawnCar>,
  add_ons: Few<DrawnAddOn>,
  bands: Few<DrawnBand>,
  fallback_price: Cents?,  // The price of a car and a band that suit anyone, if there are such.
}

fn names(features: [Feature]) -> List<Name> { features.map(feature => Name("{feature.name}")) }

fn only(car: Level?) -> List<Text>? {
  number = try car
  ["car {number}"]
}

pub fn DrawnStreet.street(self) -> Street {
  var neighbors = List<Neighbor>(), cars = List<Car>()
  for at, drawn in [@first] + @others {
    neighbors.push(Neighbor {
      name: "neighbor {at}",
      miles: drawn.miles * 75,
      seats: drawn.seats + 1,
      risk: drawn.risk,
      features: names(drawn.features),
    })
  }

  for at, drawn in @cars {
    cars.push(Car {
      name: "car {at}",
      seats: drawn.seats + 1,
      price: Money.units(drawn.price),
      per_mile: Rate.units(drawn.rate),
      features: names(drawn.features),
    })
  }

  add_ons = @add_ons.map(drawn => AddOn {
    name: "{drawn.feature.name}",
    price: Money.units(drawn.price),
    cars: only(drawn.car),
  })

  var bands = @bands.map(drawn => Band {
    name: "band",
    price: Money.units(drawn.price),
    max_risk: drawn.max_risk,
    max_miles: drawn.max_miles,
    cars: only(drawn.car),
  })

  if @fallback_price is some(cents) {
    price = Money.units(cents) + 5
    cars.push(Car { name: "bus", seats: 3, price, features: names(Feature.all) })
    bands.push(Band { name: "any driver", price, max_risk: 2 })
  }

  Street { neighbors, catalog: Catalog { cars, add_ons, bands } }
}

// A street for which there's always a package.
pub fn DrawnStreet.served_street(self) -> Street {
  DrawnStreet { ..self, fallback_price: @fallback_price else 0 }.street()
}
