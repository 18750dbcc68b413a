// Finds the cheapest package that meets a set of needs.
part proofs/packages

import ./catalog { AddOn, Band, Car, Catalog, Miles, Money, Name, Offer, Risk, Seats, is_for }

// What one neighbor needs, or several together.
pub data Needs { seats: Seats, miles: Miles, risk: Risk, features: List<Name> }

// One car with its add-ons and its insurance, driven for some miles. It borrows them from the
// catalog, since one is made for every car for every subgroup.
pub data Package { car: read Car, add_ons: List<read AddOn>, band: read Band, miles: Miles }

// A package's cost, part by part, in cents.
pub data Itemized { car: Int = 0, add_ons: Int = 0, insurance: Int = 0, mileage: Int = 0 }

pub fn Itemized.total(self) -> Int { @car + @add_ons + @insurance + @mileage }

pub fn Package.itemized(self) -> Itemized {
  claim result.car + result.add_ons + result.insurance + result.mileage == price(self)
  claim itemizes(result, self)

  Itemized {
    car: @car.price.units,
    add_ons: @add_ons.sum(add_on => add_on.price.units),
    insurance: @band.price.units,
    mileage: @car.mileage_cost(@miles).units,
  }
}

pub fn Package.cost(self) -> Money {
  claim result.units == price(self)

  Money.units(@itemized().total())
}

// The spec functions below say what the search has to find, and share no code with it.
pub spec fn is_adequate(package: Package, catalog: Catalog, needs: Needs) -> Bool {
  catalog.cars.has(package.car)
    and package.car.seats >= needs.seats
    and package.miles == needs.miles
    and band_suits(package.band, package.car, catalog.bands, needs)
    and add_ons_suit(package.add_ons, package.car, catalog.add_ons, needs.features)
}

spec fn band_suits(band: Band, car: Car, on_offer: [Band], needs: Needs) -> Bool {
  on_offer.has(band)
    and is_for(band.cars, car)
    and band.max_risk >= needs.risk
    and not (band.max_miles is some(limit) and needs.miles > limit)
}

spec fn add_ons_suit(add_ons: [AddOn], car: Car, on_offer: [AddOn], features: [Name]) -> Bool {
  (every add_on in add_ons { on_offer.has(add_on) and is_for(add_on.cars, car) })
    and every feature in features {
      car.features.has(feature) or any add_on in add_ons { add_on.name == feature }
    }
}

pub spec fn price(package: Package) -> Int {
  mileage = mileage_price(package)
  package.car.price.units + add_ons_price(package.add_ons) + package.band.price.units + mileage
}

// Each of the package's prices is under its own heading.
pub spec fn itemizes(cost: Itemized, package: Package) -> Bool {
  cost.car == package.car.price.units
    and cost.add_ons == add_ons_price(package.add_ons)
    and cost.insurance == package.band.price.units
    and cost.mileage == mileage_price(package)
}

pub spec fn mileage_price(package: Package) -> Int {
  (2 * package.car.per_mile.units * package.miles + 100) / 200
}

spec fn add_ons_price(add_ons: [AddOn]) -> Int { add_ons.sum(add_on => add_on.price.units) }

// Returns none if no package meets the needs. A tie goes to the car that's listed first.
pub fn cheapest(catalog: Catalog, needs: Needs) -> Package? {
  from catalog
  claim if result is some(found) { is_adequate(found, catalog, needs) }
  claim every other: Package {
    if is_adequate(other, catalog, needs) { result is some(found) and price(found) <= price(other) }
  }

  var best: Package? = none
  for offer in catalog.offers {
    package = cheapest_with(offer, catalog, needs) else continue
    if best is some(rival) and rival.cost() <= package.cost() { continue }
    best = package
  }

  best
}

// Once the car is chosen, the band and each add-on can be chosen without regard to the others.
fn cheapest_with(offer: Offer, catalog: Catalog, needs: Needs) -> Package? {
  from offer
  proved require catalog.offers.has(offer)
  claim if result is some(found) { is_adequate(found, catalog, needs) }
  claim every other: Package {
    if is_adequate(other, catalog, needs) and other.car == offer.car {
      result is some(found) and price(found) <= price(other)
    }
  }

  car = offer.car
  if car.seats < needs.seats { return none }
  band = try cheapest_band(car, offer.bands, needs)
  add_ons = try cheapest_add_ons(car, offer.add_ons, needs.features)
  Package { car, add_ons, band, miles: needs.miles }
}

fn cheapest_band(car: Car, bands: [Band], needs: Needs) -> read Band? {
  from bands
  proved require every band in bands { is_for(band.cars, car) }
  claim if result is some(found) { band_suits(found, car, bands, needs) }
  claim every other in bands {
    if band_suits(other, car, bands, needs) { result is some(found) and found.price <= other.price }
  }

  var best: read Band? = none
  for band in bands {
    if best is some(rival) and rival.price <= band.price { continue }
    if band.allows(needs.risk, needs.miles) { best = band }
  }

  best
}

fn cheapest_add_ons(car: Car, on_offer: [AddOn], features: [Name]) -> List<read AddOn>? {
  from on_offer
  proved require every add_on in on_offer { is_for(add_on.cars, car) }
  claim if result is some(found) { add_ons_suit(found, car, on_offer, features) }
  claim every other: List<AddOn> {
    if add_ons_suit(other, car, on_offer, features) {
      result is some(found) and add_ons_price(found) <= add_ons_price(other)
    }
  }

  var chosen = List<read AddOn>()
  for feature in features {
    invariant every add_on in chosen {
      features.has(add_on.name)
        and not car.features.has(add_on.name)
        and is_best_offer(add_on, car, on_offer)
    }

    if car.features.has(feature) or chosen.any(add_on => add_on.name == feature) { continue }
    chosen.push(try cheapest_add_on(car, on_offer, feature))
  }

  prove every other: List<AddOn> {
    if add_ons_suit(other, car, on_offer, features) {
      add_ons_price(chosen) <= add_ons_price(other)
    }
  } by {
    if add_ons_suit(other, car, on_offer, features) { each_cheaper_is_cheaper(chosen, other) }
  }

  chosen
}

fn cheapest_add_on(car: Car, on_offer: [AddOn], feature: Name) -> read AddOn? {
  from on_offer
  proved require every add_on in on_offer { is_for(add_on.cars, car) }
  claim if result is some(found) {
    on_offer.has(found)
      and found.name == feature
      and is_for(found.cars, car)
      and is_best_offer(found, car, on_offer)
  } else {
    every other in on_offer { not (other.name == feature and is_for(other.cars, car)) }
  }

  var best: read AddOn? = none
  for add_on in on_offer {
    if best is some(rival) and rival.price <= add_on.price { continue }
    if add_on.name == feature { best = add_on }
  }

  best
}
