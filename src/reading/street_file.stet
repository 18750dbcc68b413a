// Reads the input file, and refuses it at its first mistake.
import json { Json }
import ../catalog { AddOn, Band, Car, Catalog, Name }
import ../spelling { quoted }
import ../street { Neighbor, Neighbors, Street }
import ./ledger_entries { ReceiptEntry, TransferEntry }
import ./mistakes { Mistake }

data StreetFile {
  neighbors: Neighbors,
  cars: List<Car>,
  add_ons: List<AddOn> = [],
  insurance: List<Band>,
  receipts: List<ReceiptEntry> = [],
  transfers: List<TransferEntry> = [],
}

StreetFile is Json

spec fn are_distinct(features: [Name]) -> Bool {
  every at, feature in features { not features[..at].has(feature) }
}

// The order of these steps decides which of several mistakes is reported.
pub fn parse(source: [u8]) -> Street {
  // A package has one of each feature, so this is what gives each of a neighbor's needs its own.
  claim if succeeds {
    every neighbor in result.neighbors { are_distinct(neighbor.features) }
  }

  file = json.decode_strict<StreetFile>(source) catch e { fail Mistake { message: "{e}" } }
  check_names(file)
  street = file.street()

  // This stays last, since any other mistake is to be reported first.
  for neighbor in street.neighbors { check_needs_are_distinct(neighbor) }

  street
}

// Fails for a mistake in a receipt, or else in a transfer.
fn StreetFile.street(take self) -> Street {
  names = @neighbors.map(neighbor => neighbor.name)
  receipts = ledger_entries.read_receipts(@receipts, names)
  transfers = ledger_entries.read_transfers(@transfers, names)
  catalog = Catalog(@cars, @add_ons, @insurance)
  Street { neighbors: @neighbors, catalog, receipts, transfers }
}

// Each name of a neighbor, a car or a feature has to stand for just one of them.
fn check_names(file: StreetFile) {
  cars = file.cars.map(car => car.name)
  check_unique("neighbors", file.neighbors.map(neighbor => neighbor.name))
  check_unique("cars", cars)
  for add_on in file.add_ons { check_cars_are_listed(add_on.name, add_on.cars, cars) }
  for band in file.insurance { check_cars_are_listed(band.name, band.cars, cars) }
  check_spelling(file.features())
}

fn StreetFile.features(self) -> List<Name> {
  @neighbors.flat_map(neighbor => neighbor.features)
    + @cars.flat_map(car => car.features)
    + @add_ons.map(add_on => add_on.name)
}

fn check_unique(kind: Str, names: [Name]) {
  var seen = Set<Text>()
  for name in names {
    if not seen.add(spelling.name_key(name)) {
      fail Mistake { message: "two {kind} are named {quoted(name)}" }
    }
  }
}

fn check_cars_are_listed(item: Str, wanted: List<Text>?, cars: [Name]) {
  names = wanted else return
  for name in names {
    _ = mistakes.look_up(name, cars, () => {
      "{quoted(item)} is for the car {quoted(name)}, which isn't listed"
    })
  }
}

// Features are matched exactly, so a car with a "Tow bar" would quietly be sold a "tow bar" too.
fn check_spelling(features: [Name]) {
  var spellings = Map<Text, Text>()
  for feature in features {
    first = spellings.get_or_insert(spelling.feature_key(feature), feature)
    if first != feature {
      fail Mistake {
        message: "{quoted(first)} is also spelled {quoted(feature)}, so choose one spelling",
      }
    }
  }
}

fn check_needs_are_distinct(neighbor: Neighbor) {
  claim succeeds == are_distinct(neighbor.features)

  var seen = Set<Name>()
  for feature in neighbor.features {
    if not seen.add(feature) {
      advice = "list it once, or give the second one a name of its own"
      fail Mistake { message: "{neighbor.name} needs {quoted(feature)} twice, so {advice}" }
    }
  }
}
