// The sections on the plan: its package, the bills, why they differ, and the subgroups.
import ../breakaways { Breakaway, owed_by }
import ../breakdown { Breakdown, Part }
import ../explanation
import ../groups
import ../packages { Package, price }
import ../pricing { Allocation, is_allocation_of, serves }
import ../shapley
import ../street { Street }
import ../wording { cents, money }
import ./layout { begin_section, write_table }

// If any package at all would suit a group for less than its bills, that group has been told.
spec fn has_shown_every_saving(street: Street, allocation: Allocation) -> Bool {
  every group in 1..allocation.costs.size {
    every package: Package {
      if serves(package, street, group) and price(package) < owed_by(group, allocation.bills) {
        any write_breakaway(_, _, shown, _, _) returned _ { shown.group == group }
      }
    }
  }
}

pub fn write<E>(street: Street, allocation: Allocation, print: fn(Str) fails E) {
  proved require is_allocation_of(allocation, street)

  // The package that's shown suits everyone, and costs just what they're billed.
  claim before write_package(package, _) {
    serves(package, street, allocation.costs.size - 1) and price(package) == allocation.bills.sum()
  }

  // Nobody is told to leave for a package that doesn't suit them, or for the wrong saving.
  claim before write_breakaway(_, _, breakaway, own, _) {
    serves(own, street, breakaway.group)
      and pricing.is_lowest_cost(price(own), street, breakaway.group)
      and breakaway.saving == owed_by(breakaway.group, allocation.bills) - price(own)
      and breakaway.saving > 0
  }

  claim if succeeds {
    write_package returned _
      and write_bills(street, allocation, _) returned _
      and has_shown_every_saving(street, allocation)
  }

  write_package(pricing.known_package(street, groups.everyone(street.neighbors.size)), print)
  write_bills(street, allocation, print)
  breakdowns = breakdown.of(allocation)
  write_breakdown(street, allocation, breakdowns, print)
  for person, parts in breakdowns {
    print("")
    for line in explanation.of(street, allocation, person, parts) { print("  {line}") }
  }

  write_breakaways(street, allocation, print)
}

// Lists the prices that the shares come from, so that a doubtful neighbor can check them.
pub fn write_subgroups<E>(street: Street, print: fn(Str) fails E) {
  people = street.neighbors.size
  var listed = List.filled_by(groups.everyone(people), at => at + 1)
  listed.sort_by_int(group => groups.members(group, people).size)
  begin_section("THE CHEAPEST PACKAGE FOR EACH SUBGROUP", print)
  for group in listed {
    package = pricing.known_package(street, group)
    print("  {wording.names(street.neighbors, group)} would pay {money(package.cost())}:")
    print("    {wording.package(package)}")
  }
}

fn write_package<E>(package: Package, print: fn(Str) fails E) {
  claim if succeeds { write_table(package_rows(package), _, _) returned _ }

  print("THE CHEAPEST PACKAGE FOR EVERYONE")
  write_table(package_rows(package), [:left, :left, :right], print)
}

// There's one row for each amount that `packages.price` adds up, and then one for that total.
fn package_rows(package: Package) -> List<List<Text>> {
  claim result.size == package.add_ons.size + 4 and every row in result { row.size == 3 }
  claim lists(result[0], package.car.name, money(package.car.price))
  claim every at, add_on in package.add_ons {
    lists(result[at + 1], add_on.name, money(add_on.price))
  }

  claim lists(result[result.size - 3], package.band.name, money(package.band.price))
  claim result[result.size - 2][2] == cents(packages.mileage_price(package))
  claim result[result.size - 1][2] == cents(price(package))

  car = package.car
  var rows: List<List<Text>> = [["Car", car.name, money(car.price)]]
  for add_on in package.add_ons { rows.push(["Add-on", add_on.name, money(add_on.price)]) }
  rows.push(["Insurance", package.band.name, money(package.band.price)])
  rows.push([
    "Mileage",
    "{wording.miles(package.miles)} at {car.per_mile.text().without_trailing_zeros()}",
    money(car.mileage_cost(package.miles)),
  ])

  rows.push(["Total", "", money(package.cost())])
  rows
}

spec fn lists(row: [Text], name: Str, amount: Str) -> Bool {
  row.size == 3 and row[1] == name and row[2] == amount
}

fn write_bills<E>(street: Street, allocation: Allocation, print: fn(Str) fails E) {
  claim if succeeds { write_table(bill_rows(street, allocation), _, _) returned _ }

  begin_section("BILLS", print)
  write_table(bill_rows(street, allocation), [:left, :right], print)
  print("")
  print("  A share is what a neighbor adds to the cost, averaged over every order of joining.")
  print("  Shares are rounded down. Leftover cents go, one each, to the shares with the largest")
  print("  fractions of a cent, and a tie goes to the neighbor who is listed first.")
}

// Below the heading, each neighbor has a row with their own bill and their own share.
fn bill_rows(street: Street, allocation: Allocation) -> List<List<Text>> {
  claim result.size == street.neighbors.size + 2
  claim every person, neighbor in street.neighbors {
    row = result[person + 1]
    orders = shapley.order_count(street.neighbors.size)
    exact = wording.exact_cents(allocation.shares[person], orders)
    pays_more = allocation.bills[person] * orders > allocation.shares[person]
    row.size == 3
      and row[0] == neighbor.name
      and row[1] == cents(allocation.bills[person])
      and row[2] == if pays_more { "{exact}, rounded up" } else { exact }
  }

  claim result[result.size - 1].get(1) == cents(allocation.costs[allocation.costs.size - 1].total())

  orders = shapley.order_count(street.neighbors.size)
  var rows: List<List<Text>> = [["Neighbor", "Bill", "Exact share"]]
  for person, neighbor in street.neighbors {
    bill = allocation.bills[person]
    share = allocation.shares[person]
    note = if i128(bill) * orders > share { ", rounded up" } else { "" }
    rows.push([neighbor.name, cents(bill), wording.exact_cents(share, orders) + note])
  }

  rows.push(["Total", cents(allocation.bills.sum())])
  rows
}

fn write_breakdown<E>(
  street: Street,
  allocation: Allocation,
  breakdowns: [Breakdown],
  print: fn(Str) fails E,
) {
  var rows: List<List<Text>> = [["Neighbor"] + Part.all.map(part => "{part.heading}") + ["Bill"]]
  for person, neighbor in street.neighbors {
    parts = breakdowns[person].cents.map(amount => cents(amount))
    rows.push([Text(neighbor.name)] + parts + [cents(allocation.bills[person])])
  }

  begin_section("WHY THE BILLS DIFFER", print)
  write_table(rows, [:left, :right, :right, :right, :right, :right], print)
  print("")
  print(
    "  Each part of the cost is averaged in the same way, and rounded so that each row adds up."
  )
  if breakdowns.any(row => row.cents.any(amount => amount < 0)) {
    print("  A part is negative if a neighbor's joining leads to packages that spend less on it.")
  }
}

fn write_breakaways<E>(street: Street, allocation: Allocation, print: fn(Str) fails E) {
  proved require is_allocation_of(allocation, street)
  claim if succeeds { has_shown_every_saving(street, allocation) }

  found = breakaways.find(allocation)
  begin_section("WHO WOULD PAY LESS ALONE", print)
  if found.is_empty() {
    print("  Nobody. No subgroup has a package that costs less than its bills.")
  }

  for breakaway in found {
    write_breakaway(
      street,
      allocation,
      breakaway,
      pricing.known_package(street, breakaway.group),
      print,
    )
  }
}

fn write_breakaway<E>(
  street: Street,
  allocation: Allocation,
  breakaway: Breakaway,
  own: Package,
  print: fn(Str) fails E,
) {
  print("  {breakaway_headline(street, allocation, breakaway, own)}")
  print("    {wording.package(own)}")
}

fn breakaway_headline(
  street: Street,
  allocation: Allocation,
  breakaway: Breakaway,
  own: Package,
) -> Text {
  who = wording.names(street.neighbors, breakaway.group)
  billed = cents(breakaways.billed(allocation.bills, breakaway.group))
  cause = if breakaway.is_from_rounding(allocation) {
    ", only because of leftover cents"
  } else {
    ""
  }

  "{who} would pay {money(own.cost())} instead of {billed}, and save {cents(breakaway.saving)}{cause}:"
}
