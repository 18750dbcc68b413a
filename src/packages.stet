// Finds the cheapest package that meets a set of needs.
import ./catalog { AddOn, Band, Car, Catalog, Miles, Money, Name, Risk, Seats }

// What one neighbor needs, or several together.
pub data Needs { seats: Seats, miles: Miles, risk: Risk, features: List<Name> }

// One car with its add-ons and its insurance, driven for some miles.
pub data Package { car: Car, add_ons: List<AddOn>, band: Band, miles: Miles }

// A package's cost, part by part, in cents.
pub data Itemized { car: Int = 0, add_ons: Int = 0, insurance: Int = 0, mileage: Int = 0 }

pub fn Itemized.total(self) -> Int { @car + @add_ons + @insurance + @mileage }

pub fn Package.itemized(self) -> Itemized {
  Itemized {
    car: @car.price.units,
    add_ons: @add_ons.sum(add_on => add_on.price.units),
    insurance: @band.price.units,
    mileage: @car.mileage_cost(@miles).units,
  }
}

pub fn Package.cost(self) -> Money { Money.units(@itemized().total()) }

// Returns none if no package meets the needs. A tie goes to the car that's listed first.
pub fn cheapest(catalog: Catalog, needs: Needs) -> Package? {
  var best: Package? = none
  for car in catalog.cars {
    package = cheapest_with(car, catalog, needs) else continue
    if best is some(rival) and rival.cost() <= package.cost() { continue }
    best = package
  }

  best
}

// Once the car is chosen, the band and each add-on can be chosen without regard to the others.
fn cheapest_with(car: Car, catalog: Catalog, needs: Needs) -> Package? {
  if car.seats < needs.seats { return none }
  band = try cheapest_band(car, catalog.bands, needs)
  add_ons = try cheapest_add_ons(car, catalog.add_ons, needs.features)
  Package { car, add_ons, band, miles: needs.miles }
}

fn cheapest_band(car: Car, bands: [Band], needs: Needs) -> Band? {
  bands
    .filter(band => band.allows(needs.risk, needs.miles) and band.insures(car))
    .min_by(band => band.price)
}

fn cheapest_add_ons(car: Car, on_offer: [AddOn], features: [Name]) -> List<AddOn>? {
  var chosen = List<AddOn>()
  for feature in features {
    if car.features.has(feature) or chosen.any(add_on => add_on.name == feature) { continue }
    chosen.push(try cheapest_add_on(car, on_offer, feature))
  }

  chosen
}

fn cheapest_add_on(car: Car, on_offer: [AddOn], feature: Name) -> AddOn? {
  on_offer
    .filter(add_on => add_on.name == feature and add_on.fits(car))
    .min_by(add_on => add_on.price)
}
