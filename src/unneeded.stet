// Finds the features on offer that no neighbor needs. Each is a real extra, or a slip in a name.
import ./catalog { AddOn, Car, Catalog, Name }
import ./street { Street }

// Where a feature can be had.
pub data Sources {
  cars: Set<Name> = Set(),  // The cars that have it built in, in the file's order.
  is_add_on: Bool = false,
}

spec fn is_on_offer(feature: Name, cars: [Car], add_ons: [AddOn]) -> Bool {
  (any car in cars { car.features.has(feature) })
    or any add_on in add_ons { add_on.name == feature }
}

pub spec fn is_unneeded(feature: Name, street: Street) -> Bool {
  is_on_offer(feature, street.catalog.cars, street.catalog.add_ons)
    and every neighbor in street.neighbors { not neighbor.features.has(feature) }
}

// Whoever looks for a slip is sent to each place that has the feature, and to no other.
pub spec fn are_sources_of(sources: Sources, feature: Name, cars: [Car], add_ons: [AddOn]) -> Bool {
  sources.is_add_on == (any add_on in add_ons { add_on.name == feature }) and every name: Name {
    sources.cars.has(name) == any car in cars { car.name == name and car.features.has(feature) }
  }
}

spec fn indexes(found: Map<Name, Sources>, cars: [Car], add_ons: [AddOn]) -> Bool {
  (every feature: Name { found.has(feature) == is_on_offer(feature, cars, add_ons) })
    and every feature, sources in found { are_sources_of(sources, feature, cars, add_ons) }
}

// The features are in order of first mention, reading the cars and then the add-ons.
pub fn find(street: Street) -> Map<Name, Sources> {
  claim every feature: Name { result.has(feature) == is_unneeded(feature, street) }
  claim every feature, sources in result {
    are_sources_of(sources, feature, street.catalog.cars, street.catalog.add_ons)
  }

  var needed = Set<Name>()
  for neighbor in street.neighbors { needed.extend(neighbor.features) }

  var found = on_offer(street.catalog)
  found.retain((feature, _) => not needed.has(feature))
  found
}

fn on_offer(catalog: Catalog) -> Map<Name, Sources> {
  claim indexes(result, catalog.cars, catalog.add_ons)

  var found = Map<Name, Sources>()
  for at, car in catalog.cars {
    invariant indexes(found, catalog.cars[..at], [])

    add_car(edit found, car)
  }

  for at, add_on in catalog.add_ons {
    invariant indexes(found, catalog.cars, catalog.add_ons[..at])

    found.get_or_insert(add_on.name, Sources {}).is_add_on = true
  }

  found
}

fn add_car(edit found: Map<Name, Sources>, car: Car) {
  claim every feature: Name {
    found.has(feature) == ((old found).has(feature) or car.features.has(feature))
  }

  claim every feature, sources in found {
    was = (old found).get(feature) else Sources {}
    sources.is_add_on == was.is_add_on and every name: Name {
      is_added = name == car.name and car.features.has(feature)
      sources.cars.has(name) == (was.cars.has(name) or is_added)
    }
  }

  for feature in car.features { found.get_or_insert(feature, Sources {}).cars.add(car.name) }
}
