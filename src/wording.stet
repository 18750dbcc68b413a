// Amounts, groups and needs as the report and the error messages write them.
import ./catalog { Money }
import ./groups { Group }
import ./packages { Needs, Package }
import ./street { Neighbor }

pub fn money(amount: Money) -> Text { amount.text().with_commas() }

pub fn cents(amount: Int) -> Text { money(Money.units(amount)) }

// Writes `numerator / denominator` cents without rounding.
pub fn exact_cents(numerator: i128, denominator: Int) -> Text {
  whole = cents(Int(numerator.floor_div(denominator)))
  rest = Int(numerator.floor_mod(denominator))
  if rest == 0 { return whole }
  common = rest.gcd(denominator)
  "{whole} + {rest / common}/{denominator / common} cent"
}

pub fn miles(count: Int) -> Text { count.with_noun("mile", "miles").with_commas() }

pub fn listed(items: [Text]) -> Text {
  if items.size < 2 { return items.join("") }
  "{items[..items.size - 1].join(", ")} and {items[items.size - 1]}"
}

pub fn names(neighbors: [Neighbor], group: Group) -> Text {
  listed(groups.members(group, neighbors.size).map(person => Text(neighbors[person].name)))
}

pub fn needs(wanted: Needs) -> Text {
  var items: List<Text> = [miles(wanted.miles)]
  if wanted.seats > 1 { items.push("{wanted.seats} seats") }
  items.extend(wanted.features)
  if wanted.risk > 0 { items.push("risk level {wanted.risk}") }
  items.join(", ")
}

// Lists what's in a package, each with its price.
pub fn package(chosen: Package) -> Text {
  claim result == priced_items(chosen).join(" + ")

  priced_items(chosen).join(" + ")
}

// There's one item for each amount that `packages.price` adds up, and no other.
fn priced_items(chosen: Package) -> List<Text> {
  claim result.size == chosen.add_ons.size + 3
  claim result[0] == "{chosen.car.name} {money(chosen.car.price)}"
  claim every at, add_on in chosen.add_ons {
    result[at + 1] == "{add_on.name} {money(add_on.price)}"
  }

  claim result[result.size - 2] == "{chosen.band.name} insurance {money(chosen.band.price)}"
  claim result[result.size - 1] == "{miles(chosen.miles)} {cents(packages.mileage_price(chosen))}"

  var items: List<Text> = ["{chosen.car.name} {money(chosen.car.price)}"]
  for add_on in chosen.add_ons { items.push("{add_on.name} {money(add_on.price)}") }
  items.push("{chosen.band.name} insurance {money(chosen.band.price)}")
  items.push("{miles(chosen.miles)} {money(chosen.car.mileage_cost(chosen.miles))}")
  items
}

expect exact_cents(600_000, 6) == "1,000.00"
expect exact_cents(604, 6) == "1.00 + 2/3 cent"
expect listed(["a"]) == "a"
expect listed(["a", "b", "c"]) == "a, b and c"
expect miles(1) == "1 mile"
