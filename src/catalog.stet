// What's for sale: cars, add-ons and insurance bands. Every price is for the same period.
import ./spelling

// Names are printed as they are, so one can't be allowed to break a line or control the terminal.
pub type Name = Text where is_name(it), "must be a name on one line"

fn is_name(text: Str) -> Bool {
  not spelling.looks_blank(text) and not text.char_list().any(c => c.is_unsafe_to_print())
}

pub type Money = Decimal(2)
pub type Rate = Decimal(4)

// These limits are far above any real price, and keep a package's cost within a Money.
pub type Price = Money where 0 <= it <= 1_000_000_000
pub type MileagePrice = Rate where 0 <= it <= 1_000_000

pub type Seats = Int where it >= 1
pub type Miles = Int where it >= 0

// How costly a driver is to insure. Only the order of the levels matters.
pub type Risk = Int where it >= 0

pub data Car {
  name: Name,
  seats: Seats,
  price: Price,
  per_mile: MileagePrice = 0,
  features: List<Name> = [],
}

// An add-on supplies the feature that it's named after.
pub data AddOn {
  name: Name,
  price: Price,
  cars: List<Text>? = none,  // The cars that it fits, or none if it fits them all.
}

pub data Band {
  name: Name,
  price: Price,
  max_risk: Risk = 0,
  max_miles: Miles? = none,
  cars: List<Text>? = none,  // The cars that it insures, or none if it insures them all.
}

// A car, and what's sold for it.
pub data Offer { car: Car, add_ons: List<AddOn>, bands: List<Band> }

pub type Catalog {
  pub readonly cars: List<Car>,
  pub readonly add_ons: List<AddOn>,
  pub readonly bands: List<Band>,
  // The same, arranged by car just once, since up to a million subgroups look through it.
  pub readonly offers: List<Offer>,
}
  claim @offers.size == @cars.size
  claim every at, car in @cars { @offers[at].car == car }
  claim every offer in @offers { is_offer_from(offer, @add_ons, @bands) }

// The offer has all that's sold for its car, and nothing else.
pub spec fn is_offer_from(offer: Offer, add_ons: [AddOn], bands: [Band]) -> Bool {
  (every add_on: AddOn {
    offer.add_ons.has(add_on) == (add_ons.has(add_on) and is_for(add_on.cars, offer.car))
  })
    and every band: Band {
      offer.bands.has(band) == (bands.has(band) and is_for(band.cars, offer.car))
    }
}

pub spec fn is_for(cars: List<Text>?, car: Car) -> Bool {
  not (cars is some(names) and not names.has(car.name))
}

pub fn Catalog.new(
  take cars: List<Car>,
  take add_ons: List<AddOn>,
  take bands: List<Band>,
) -> Catalog {
  claim result.cars == old cars and result.add_ons == old add_ons and result.bands == old bands

  offers = cars.map(car => offer_for(car, add_ons, bands))
  Catalog { cars, add_ons, bands, offers }
}

fn offer_for(car: Car, add_ons: [AddOn], bands: [Band]) -> Offer {
  claim result.car == car and is_offer_from(result, add_ons, bands)

  Offer {
    car,
    add_ons: add_ons.filter(add_on => is_sold_for(add_on.cars, car)),
    bands: bands.filter(band => is_sold_for(band.cars, car)),
  }
}

// The claims check this against `is_for`, so neither may call the other.
fn is_sold_for(cars: List<Text>?, car: Car) -> Bool {
  if cars is some(names) { names.has(car.name) } else { true }
}

pub fn Band.allows(self, risk: Risk, miles: Miles) -> Bool {
  risk <= @max_risk and if @max_miles is some(limit) { miles <= limit } else { true }
}

// Rounds to the nearest cent, and half a cent up.
pub fn Car.mileage_cost(self, miles: Miles) -> Money {
  Money.units((@per_mile.units * miles + 50) / 100)
}
