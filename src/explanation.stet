// Says in words why one neighbor's bill differs from the others'.
import ./breakdown { Breakdown, Part }
import ./groups { Person }
import ./packages { Package }
import ./pricing { Allocation }
import ./shapley
import ./street { Street }
import ./wording { cents, money }

// Joining first and joining last are only two of the orders, but they show what the needs cost.
pub fn of(street: Street, allocation: Allocation, person: Person, parts: Breakdown) -> List<Text> {
  alone = groups.only(person)
  everyone = groups.everyone(street.neighbors.size)
  own = pricing.known_package(street, alone)
  needs = wording.needs(pricing.needs_of(street.neighbors, alone))
  var lines: List<Text> = [
    "{street.neighbors[person].name} ({needs})",
    "  {against_equal_split(allocation, parts)}",
    "  Joining first adds {money(own.cost())}: {wording.package(own)}",
  ]

  if alone != everyone {
    before = pricing.known_package(street, everyone - alone)
    lines.push("  Joining last adds {change(before, pricing.known_package(street, everyone))}")
  }

  lines
}

fn against_equal_split(allocation: Allocation, parts: Breakdown) -> Text {
  people = allocation.bills.size
  whole = allocation.costs[groups.everyone(people)]

  // An equal split gives everyone the whole cost in the orders in which they come first.
  orders_as_first = shapley.order_count(people - 1)
  gaps = Part.all.map(part => parts.shares[Int(part)] - i128(part.of(whole)) * orders_as_first)
  gap = gaps.sum().div_round(shapley.order_count(people), :half_up) else panic("there's an order")
  if gap == 0 { return "Pays about the same as in an equal split." }
  largest = Part.all.max_by(part => gaps[Int(part)] * gap.sign()) else panic("there are four parts")
  direction = if gap > 0 { "more" } else { "less" }
  "Pays about {cents(Int(gap.abs()))} {direction} than in an equal split, above all for {largest.in_sentence}."
}

// Describes the step from one package to another, with what each change adds or saves.
fn change(before: Package, after: Package) -> Text {
  was = before.itemized()
  now = after.itemized()
  var changes = List<Text>()
  if before.car.name != after.car.name {
    changes.push("{after.car.name} instead of {before.car.name} {signed(now.car - was.car)}")
  }

  for add_on in after.add_ons {
    added = add_on.price.units - (price_of(before, add_on.name) else 0)
    if added != 0 { changes.push("{add_on.name} {signed(added)}") }
  }

  for add_on in before.add_ons {
    if price_of(after, add_on.name) is none {
      changes.push("{add_on.name} built in {signed(-add_on.price.units)}")
    }
  }

  if before.band.name != after.band.name or was.insurance != now.insurance {
    changes.push("{after.band.name} insurance {signed(now.insurance - was.insurance)}")
  }

  if was.mileage != now.mileage { changes.push("mileage {signed(now.mileage - was.mileage)}") }
  if changes.is_empty() { return "nothing." }
  "{cents(now.total() - was.total())}: {changes.join(", ")}"
}

fn price_of(package: Package, feature: Str) -> Int? {
  package.add_ons.first_where(add_on => add_on.name[..] == feature)?.price.units
}

fn signed(amount: Int) -> Text {
  if amount < 0 { cents(amount) } else { "+{cents(amount)}" }
}
