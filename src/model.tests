// A slow, plain version of the report, written from README.md and NOTES.md. It tries every package
// and walks through every order of joining. It uses the program's input types but none of its
// functions, not even to write an amount, so that one slip can't change both.
import big { Integer }
import ./catalog { AddOn, Band, Car, Name }
import ./ledger { Receipt }
import ./street { Neighbor, Street }

// `parts` has what the car, the add-ons, the insurance and the mileage cost, in cents.
data Quote { car: Car, add_ons: List<AddOn>, band: Band, miles: Int, parts: List<Int> }

pub type Model {
  street: Street,
  quotes: List<Quote?>,    // By group. Neighbor p adds 2 to the power of p to a group's number.
  orders: Int,             // The number of joining orders.
  added: List<List<Int>>,  // What each neighbor adds to each part, totaled over those orders.
}

fn picked<T: Copy>(items: [T], group: Int) -> List<T> {
  var found = List<T>()
  for at, item in items {
    if (group / 2.pow(at)) % 2 == 1 { found.push(item) }
  }

  found
}

fn features_of(members: [Neighbor]) -> List<Name> {
  Set.of(members.flat_map(member => member.features)).keys()
}

fn is_sold_for(cars: List<Text>?, car: Car) -> Bool {
  names = cars else return true
  names.has(car.name)
}

// Every way to buy one add-on for each feature that the car lacks.
fn ways_to_equip(car: Car, features: [Name], on_offer: [AddOn]) -> List<List<AddOn>> {
  var ways: List<List<AddOn>> = [[]]
  for feature in features.filter(wanted => not car.features.has(wanted)) {
    choices = on_offer.filter(add_on => add_on.name == feature and is_sold_for(add_on.cars, car))
    ways = ways.flat_map(way => choices.map(choice => way + [choice]))
  }

  ways
}

// Of the packages that cost the least, this returns the one whose items are listed first.
fn best_quote(street: Street, members: [Neighbor]) -> Quote? {
  if members.is_empty() { return none }
  miles = members.sum(member => member.miles)
  var quotes = List<Quote>()
  for car in street.catalog.cars {
    hundredths = car.per_mile.units * miles
    mileage = hundredths / 100 + Int(hundredths % 100 >= 50)
    for band in street.catalog.bands {
      if members.any(member => member.seats > car.seats or member.risk > band.max_risk) { continue }
      if miles > (band.max_miles else miles) or not is_sold_for(band.cars, car) { continue }
      for add_ons in ways_to_equip(car, features_of(members), street.catalog.add_ons) {
        extras = add_ons.sum(add_on => add_on.price.units)
        parts: List<Int> = [car.price.units, extras, band.price.units, mileage]
        quotes.push(Quote { car, add_ons, band, miles, parts })
      }
    }
  }

  quotes.min_by(quote => quote.parts.sum())
}

fn joining_orders(people: Int) -> List<List<Int>> {
  var orders: List<List<Int>> = [[]]
  for person in 0..people {
    orders = orders.flat_map(order => {
      List.filled_by(person + 1, at => order[..at] + [person] + order[at..])
    })
  }

  orders
}

pub fn Model.new(street: Street) -> Model {
  people = street.neighbors.size
  quotes = List.filled_by(2.pow(people), at => best_quote(street, picked(street.neighbors, at)))
  spent = quotes.map(quote => quote?.parts else List.filled(4, 0))
  orders = joining_orders(people)
  var added = List.filled(people, List.filled(4, 0))
  for order in orders {
    var before = 0
    for person in order {
      after = before + 2.pow(person)
      for part in 0..4 {
        added[person][part] += spent[after][part] - spent[before][part]
      }

      before = after
    }
  }

  Model { street, quotes, orders: orders.size, added }
}

fn Model.everyone(self) -> Int { @quotes.size - 1 }

fn Model.quote(self, group: Int) -> Quote { @quotes[group] else panic("the group has a package") }

fn Model.cost(self, group: Int) -> Int { @quote(group).parts.sum() }

fn Model.shares(self) -> List<Int> { @added.map(parts => parts.sum()) }

fn Model.bills(self) -> List<Int> { @rounded(@shares(), @cost(@everyone())) }

fn Model.rounded(self, shares: [Int], total: Int) -> List<Int> {
  var cents = shares.map(share => share.floor_div(@orders))
  queue = List.filled_by(shares.size, at => (-shares[at].floor_mod(@orders), at)).sorted()
  for (_, at) in queue[..total - cents.sum()] { cents[at] += 1 }
  cents
}

fn thousands(number: Int) -> Text {
  if number < 1000 {
    "{number}"
  } else {
    "{thousands(number / 1000)},{(number % 1000).zero_pad(3)}"
  }
}

fn amount(cents: Int) -> Text {
  if cents < 0 { return "-{amount(-cents)}" }
  "{thousands(cents / 100)}.{(cents % 100).zero_pad(2)}"
}

fn distance(miles: Int) -> Text {
  if miles == 1 { "1 mile" } else { "{thousands(miles)} miles" }
}

fn rate(car: Car) -> Text {
  var text = "{car.per_mile.units / 10_000}.{(car.per_mile.units % 10_000).zero_pad(4)}"
  while text.ends_with("0") { _ = text.pop() }
  text.trim_suffix(".")
}

// `sides` has an l or an r for each column. The cells have to be ASCII.
fn aligned(rows: [List<Text>], sides: Str) -> List<Text> {
  rows.map(row => {
    var line = ""
    for column, cell in row {
      width = rows.map(other => other[column].size).max() else panic("there's a row")
      line += "  " + if sides[column] == 'r' { cell.pad_start(width) } else { cell.pad_end(width) }
    }

    "{line.trim_end()}"
  })
}

fn Model.names(self, group: Int) -> Text {
  var names = picked(@street.neighbors, group).map(member => "{member.name}")
  last = names.pop() else panic("the group has a member")
  if names.is_empty() { last } else { "{names.join(", ")} and {last}" }
}

fn Quote.contents(self) -> Text {
  add_ons = @add_ons.map(add_on => " + {add_on.name} {amount(add_on.price.units)}").join("")
  "{@car.name} {amount(@parts[0])}{add_ons} + {@band.name} insurance {amount(@parts[2])}"
    + " + {distance(@miles)} {amount(@parts[3])}"
}

fn Model.package_section(self) -> List<Text> {
  Quote { car, add_ons, band, miles, parts } = @quote(@everyone())
  var rows: List<List<Text>> = [["Car", car.name, amount(parts[0])]]
  for add_on in add_ons {
    rows.push(["Add-on", add_on.name, amount(add_on.price.units)])
  }

  rows.push(["Insurance", band.name, amount(parts[2])])
  rows.push(["Mileage", "{distance(miles)} at {rate(car)}", amount(parts[3])])
  rows.push(["Total", "", amount(parts.sum())])
  ["THE CHEAPEST PACKAGE FOR EVERYONE"] + aligned(rows, "llr")
}

fn Model.exact(self, share: Int) -> Text {
  rest = share % @orders
  var denominator = 1
  while (rest * denominator) % @orders != 0 { denominator += 1 }
  fraction = if rest == 0 { "" } else { " + {rest * denominator / @orders}/{denominator} cent" }
  amount(share / @orders) + fraction
}

fn Model.bills_section(self) -> List<Text> {
  var rows: List<List<Text>> = [["Neighbor", "Bill", "Exact share"]]
  for person, bill in @bills() {
    share = @shares()[person]
    note = if bill == share / @orders { "" } else { ", rounded up" }
    rows.push([@street.neighbors[person].name, amount(bill), @exact(share) + note])
  }

  rows.push(["Total", amount(@cost(@everyone())), ""])
  ["BILLS"] + aligned(rows, "lrl") + [
    "",
    "  A share is what a neighbor adds to the cost, averaged over every order of joining.",
    "  Shares are rounded down. Leftover cents go, one each, to the shares with the largest",
    "  fractions of a cent, and a tie goes to the neighbor who is listed first.",
  ]
}

fn Model.parts_section(self) -> List<Text> {
  var rows: List<List<Text>> = [["Neighbor", "Car", "Add-ons", "Insurance", "Mileage", "Bill"]]
  var notes: List<Text> = [
    "  Each part of the cost is averaged in the same way, and rounded so that each row adds up.",
  ]

  for person, bill in @bills() {
    parts = @rounded(@added[person], bill)
    rows.push(["{@street.neighbors[person].name}"] + (parts + [bill]).map(amount))
    if parts.any(part => part < 0) {
      notes.push_unique(
        "  A part is negative if a neighbor's joining leads to packages that spend less on it."
      )
    }
  }

  ["WHY THE BILLS DIFFER"] + aligned(rows, "lrrrrr") + [""] + notes
}

fn Model.needs(self, group: Int) -> Text {
  members = picked(@street.neighbors, group)
  seats = members.map(member => member.seats).max() else panic("the group has a member")
  risk = members.map(member => member.risk).max() else panic("the group has a member")
  var text = distance(members.sum(member => member.miles))
  if seats != 1 { text += ", {seats} seats" }
  for feature in features_of(members) { text += ", {feature}" }
  if risk != 0 { text += ", risk level {risk}" }
  text
}

fn Model.against_equal_split(self, person: Int) -> Text {
  whole = @quote(@everyone()).parts
  gaps = List.filled_by(4, at => @added[person][at] - whole[at] * @orders / @added.size)
  gap = (2 * gaps.sum().abs() + @orders) / (2 * @orders)
  if gap == 0 { return "Pays about the same as in an equal split." }
  (direction, extreme) = if gaps.sum() > 0 { ("more", gaps.max()) } else { ("less", gaps.min()) }
  part = gaps.find_where(other => other == extreme) else panic("there are four parts")
  cause = ["the car", "add-ons", "insurance", "mileage"][part]
  "Pays about {amount(gap)} {direction} than in an equal split, above all for {cause}."
}

fn Quote.spent_on(self, feature: Str) -> Int {
  @add_ons.filter(add_on => add_on.name[..] == feature).sum(add_on => add_on.price.units)
}

fn changes(was: Quote, now: Quote) -> Text {
  var found = List<(Text, Int)>()
  added = List.filled_by(4, at => now.parts[at] - was.parts[at])
  if was.car != now.car {
    found.push(("{now.car.name} instead of {was.car.name}", added[0]))
  }

  for add_on in now.add_ons {
    extra = now.spent_on(add_on.name) - was.spent_on(add_on.name)
    if extra != 0 { found.push((add_on.name, extra)) }
  }

  for add_on in was.add_ons.filter(bought => now.car.features.has(bought.name)) {
    found.push(("{add_on.name} built in", -add_on.price.units))
  }

  if was.band.name != now.band.name or added[2] != 0 {
    found.push(("{now.band.name} insurance", added[2]))
  }

  if added[3] != 0 { found.push(("mileage", added[3])) }
  if found.is_empty() { return "nothing." }

  // The total is that of the changes listed, so the program's has to be accounted for in full.
  listed = found.map(((what, cents)) => "{what} +{amount(cents)}".replace("+-", "-"))
  "{amount(found.sum(change => change.1))}: {listed.join(", ")}"
}

fn Model.explanation(self, person: Int) -> List<Text> {
  alone = 2.pow(person)
  var lines: List<Text> = [
    "  {@names(alone)} ({@needs(alone)})",
    "    {@against_equal_split(person)}",
    "    Joining first adds {amount(@cost(alone))}: {@quote(alone).contents()}",
  ]

  if @quotes[@everyone() - alone] is some(others) {
    lines.push("    Joining last adds {changes(others, @quote(@everyone()))}")
  }

  lines
}

fn Model.subgroups(self) -> List<Int> { List.filled_by(@everyone(), at => at + 1) }

fn Model.breakaways_section(self) -> List<Text> {
  bills = @bills()
  var lines: List<Text> = ["WHO WOULD PAY LESS ALONE"]
  for group in @subgroups().sorted_by(group => @cost(group) - picked(bills, group).sum()) {
    (cost, billed) = (@cost(group), picked(bills, group).sum())
    if cost >= billed { continue }
    is_real = picked(@shares(), group).sum() > cost * @orders
    cause = if is_real { "" } else { ", only because of leftover cents" }
    offer = "{@names(group)} would pay {amount(cost)} instead of {amount(billed)}"
    lines.push("  {offer}, and save {amount(billed - cost)}{cause}:")
    lines.push("    {@quote(group).contents()}")
  }

  if lines.size == 1 {
    lines.push("  Nobody. No subgroup has a package that costs less than its bills.")
  }

  lines
}

// The features have to be ASCII.
pub fn Model.unneeded_section(self) -> List<Text> {
  (cars, add_ons) = (@street.catalog.cars, @street.catalog.add_ons.map(add_on => add_on.name))
  var lines = List<Text>()
  for feature in cars.flat_map(car => car.features) + add_ons {
    if features_of(@street.neighbors).has(feature) { continue }
    having = cars.filter(car => car.features.has(feature))
    var line = "  \"{feature}\":"
    for at, car in having {
      line += if at == 0 { " built into" } else if at == having.size - 1 { " and" } else { "," }
      line += " {car.name}"
    }

    if add_ons.has(feature) {
      line += if having.is_empty() { " sold as an add-on" } else { "; sold as an add-on" }
    }

    lines.push_unique(line)
  }

  if lines.is_empty() { return [] }
  ["FEATURES THAT NOBODY NEEDS"]
    + lines
    + ["  If one of these is meant to meet a need, give both the same name and run this again."]
}

// Why there's no report, if there's none.
pub fn Model.refusal(self) -> Text? {
  if @quotes[@everyone()] is not none { return none }
  group = @subgroups().first_where(group => @quotes[group] is none) else panic("everyone is one")
  "no package meets the needs of {@names(group)}: {@needs(group)}"
}

pub fn Model.report(self) -> List<Text> {
  var lines = @package_section() + [""] + @bills_section() + [""] + @parts_section()
  for person in 0..@street.neighbors.size { lines += [""] + @explanation(person) }
  lines += [""] + @breakaways_section()
  if @unneeded_section().is_empty() { lines } else { lines + [""] + @unneeded_section() }
}

// What --subgroups adds to the report.
pub fn Model.subgroups_section(self) -> List<Text> {
  var lines: List<Text> = ["", "THE CHEAPEST PACKAGE FOR EACH SUBGROUP"]
  for group in @subgroups().sorted_by(group => picked(@street.neighbors, group).size) {
    lines.push("  {@names(group)} would pay {amount(@cost(group))}:")
    lines.push("    {@quote(group).contents()}")
  }

  lines
}

// A number of cents. It's never reduced, so its terms grow with each sum.
data Fraction { top: Integer, bottom: Integer }

fn part_of(cents: Int, part: Int, whole: Int) -> Fraction {
  Fraction { top: Integer.from_int(cents).mul_int(part), bottom: Integer.from_int(whole) }
}

fn sum_of(fractions: [Fraction]) -> Fraction {
  var sum = part_of(0, 0, 1)
  for next in fractions {
    top = sum.top.mul(next.bottom).add(next.top.mul(sum.bottom))
    sum = Fraction { top, bottom: sum.bottom.mul(next.bottom) }
  }

  sum
}

fn Fraction.floor(self) -> Int {
  @top.div_rem_floor(@bottom)?.quotient.to_int() else panic("it's an amount of money")
}

fn in_cents(exact: [Fraction], total: Int) -> List<Int> {
  rests = exact.map(own => sum_of([own, part_of(-own.floor(), 1, 1)]))
  leftover = total - exact.sum(own => own.floor())
  List.filled_by(exact.size, at => {
    var ahead = 0
    for other_at, other in rests {
      order = other.top.mul(rests[at].bottom).compare(rests[at].top.mul(other.bottom))
      if order > 0 or (order == 0 and other_at < at) { ahead += 1 }
    }

    exact[at].floor() + Int(ahead < leftover)
  })
}

pub fn Model.at_miles_driven(self) -> Model {
  var street = @street
  for edit neighbor in street.neighbors {
    if neighbor.driven is some(miles) { neighbor.miles = miles }
  }

  Model(street)
}

fn Model.portion(self, receipt: Receipt, person: Int) -> Fraction {
  cents = receipt.amount.units
  miles = @street.neighbors.map(neighbor => Int(neighbor.miles))
  among = picked(List.filled_by(miles.size, at => at), receipt.among)
  match receipt.sharing {
    :package if @shares().any(share => share != 0) =>
      part_of(cents, @shares()[person], @shares().sum())
    :miles if miles.any(own => own != 0) => part_of(cents, miles[person], miles.sum())
    :package | :miles => part_of(cents, 1, miles.size)
    :equal => part_of(cents, Int(among.has(person)), among.size)
  }
}

fn Model.paid(self, person: Int) -> Int {
  Street { receipts, transfers, .. } = @street
  receipts.filter(receipt => receipt.paid_by == person).sum(receipt => receipt.amount.units)
    + transfers.filter(given => given.from == person).sum(given => given.amount.units)
    - transfers.filter(taken => taken.to == person).sum(taken => taken.amount.units)
}

fn Model.payments_section(self, take owes: List<Int>) -> List<Text> {
  var lines: List<Text> = ["WHO PAYS WHOM"]
  while owes.any(cents => cents != 0) {
    (_, from) = List.filled_by(owes.size, at => (-owes[at], at)).sorted()[0]
    (_, to) = List.filled_by(owes.size, at => (owes[at], at)).sorted()[0]
    cents = min(owes[from].abs(), owes[to].abs())
    lines.push("  {@names(2.pow(from))} pays {@names(2.pow(to))} {amount(cents)}")
    owes[from] -= cents
    owes[to] += cents
  }

  if lines.size == 1 { lines.push("  Nobody owes anything.") }
  lines
}

fn Model.final_bills(self) -> List<Int> {
  exact = List.filled_by(@street.neighbors.size, person => {
    sum_of(@street.receipts.map(receipt => @portion(receipt, person)))
  })

  in_cents(exact, @street.receipts.sum(receipt => receipt.amount.units))
}

// Why no package suits, and what to do, from the model at the miles driven.
pub fn Model.refusal_as_driven(self) -> Text? {
  why = try @refusal()
  total = distance(@street.neighbors.sum(neighbor => neighbor.miles))
  "at the miles driven, {why}\n"
    + "Add an insurance band that covers everyone for the {total} driven, and run this again."
}

// Why the refunds can't be counted, if they can't, from the model at the miles driven.
pub fn Model.refusal_of_refunds(self) -> Text? {
  for person, bill in @final_bills() {
    if bill < 0 {
      return "refunds would leave {@names(2.pow(person))} with a final bill of {amount(bill)}"
        + ", and no bill can be negative"
    }
  }

  none
}

// The last column has the very miles that this model shares the receipts by.
fn Model.miles_table(self, planned: Street) -> List<Text> {
  var rows: List<List<Text>> = [["Neighbor", "Miles planned", "Miles driven"]], forgetful = 0
  for person, neighbor in planned.neighbors {
    used = @street.neighbors[person].miles
    rows.push([neighbor.name, thousands(neighbor.miles), thousands(used)])
    if neighbor.driven is none { forgetful += 2.pow(person) }
  }

  if forgetful == 0 { return aligned(rows, "lrr") }
  aligned(rows, "lrr")
    + ["  No miles driven were given for {@names(forgetful)}, so the planned miles are used."]
}

// What --settle adds to the report, from the model at the miles driven.
pub fn Model.settling_sections(self, planned: Street) -> List<Text> {
  receipts = @street.receipts
  kinds = [
    receipts.filter(receipt => receipt.sharing is :package),
    receipts.filter(receipt => receipt.sharing is :miles),
    receipts.filter(receipt => receipt.sharing is :equal),
  ]

  total = receipts.sum(receipt => receipt.amount.units)
  var owes = List<Int>()
  var rows: List<List<Text>> = [
    ["Neighbor", "Package", "By miles", "Equally", "Final bill", "Paid", "Owes"],
  ]

  for person, bill in @final_bills() {
    parts = kinds.map(kind => sum_of(kind.map(receipt => @portion(receipt, person))))
    owes.push(bill - @paid(person))
    amounts = in_cents(parts, bill) + [bill, @paid(person), owes[person]]
    rows.push([@names(2.pow(person))] + amounts.map(amount))
  }

  for_package = amount(kinds[0].sum(receipt => receipt.amount.units))
  refunds = receipts.map(receipt => -receipt.amount.units).filter(cents => cents > 0)
  var lines: List<Text> = [
    "",
    "SETTLING UP",
    "  Receipts come to {amount(total)}, of which {for_package} is for the package.",
  ]

  if not refunds.is_empty() {
    lines.push("  That's after refunds of {amount(refunds.sum())}.")
  }

  lines.push("  At the miles driven, the cheapest package costs {amount(@cost(@everyone()))}:")
  lines.push("    {@quote(@everyone()).contents()}")
  lines += [""] + @miles_table(planned)
  lines + [""] + aligned(rows, "lrrrrrr") + [""] + @payments_section(owes)
}
