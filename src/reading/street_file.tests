import random
import unicode
import ../inputs { example, example_with_built_in }
import ../samples

test "the example is read, and what it leaves out has a default" {
  street = parse(example.text)
  expect street.neighbors[3] == Neighbor { name: "Dev", miles: 9000, seats: 1, risk: 0 }
  expect street.catalog.cars[1].per_mile == 0.155
  expect street.catalog.add_ons == [AddOn { name: "tow bar", price: 250, cars: ["minivan"] }]
  expect street.catalog.bands[1] == Band { name: "standard", price: 700, max_risk: 0 }
}

test "a bad value is refused with its place" {
  expect example.mistake_after("3000", "-1") == `"neighbors[0].miles": must be 0 to 10000000`
  expect example.mistake_after("1800", "1800.005")
    == `"cars[0].price": must have at most 2 digits after the point`
  expect example.mistake_after("1800", "-1") == `"cars[0].price": must be 0 to 1000000000`
  expect example.mistake_after(`"risk"`, `"rsik"`)
    == `"neighbors[2]": line 5: rsik isn't allowed here. Did you mean risk?`
  expect example.mistake_after(`, "miles": 9000`, "") == `"neighbors[3].miles": is needed`
  expect example.mistake_after("Ann", " ") == `"neighbors[0].name": must be a name on one line`
  expect example.mistake_after("Ann", `A\nn`) == `"neighbors[0].name": must be a name on one line`
  expect example.mistake_after("9000 }", "9000 },")
    == "must be JSON, but has a syntax error at line 7, column 3"
}

test "each limit is accepted, and the next value is refused" {
  // What to replace, the last value that's allowed, the first that isn't, and the message.
  limits = [
    ("3000", "10000000", "10000001", `"neighbors[0].miles": must be 0 to 10000000`),
    ("7 }", "1 }", "0 }", `"neighbors[0].seats": must be at least 1`),
    (`"risk": 2`, `"risk": 0`, `"risk": -1`, `"neighbors[2].risk": must be at least 0`),
    ("1800", "1000000000", "1000000000.01", `"cars[0].price": must be 0 to 1000000000`),
    ("0.12", "1000000", "1000000.0001", `"cars[0].per_mile": must be 0 to 1000000`),
    ("0.12", "0", "-0.0001", `"cars[0].per_mile": must be 0 to 1000000`),
    ("0.12", "0.0001", "0.00001", `"cars[0].per_mile": must have at most 4 digits after the point`),
    ("250", "0", "-0.01", `"add_ons[0].price": must be 0 to 1000000000`),
    ("450", "0", "-0.01", `"insurance[0].price": must be 0 to 1000000000`),
    ("6000", "0", "-1", `"insurance[0].max_miles": must be at least 0`),
  ]

  for (from, allowed, refused, message) in limits {
    expect example.mistake_after(from, allowed) == "nothing"
    expect example.mistake_after(from, refused) == message
  }
}

test "no name that's printed can be blank, break a line or control the terminal" {
  (name, place) = each(
    ("Ann", "neighbors[0].name"),
    ("tow bar", "neighbors[1].features[0]"),
    ("hatchback", "cars[0].name"),
    ("standard", "insurance[1].name"),
  )

  expect example.mistake_after(
    name,
    each("", `\u00a0`, `a\rb`, `a\u2028b`, `\u001b[2J`, `a\u202eb`),
  ) == "\"{place}\": must be a name on one line"
}

test "a name that's only a zero-width space is blank" {
  expect example.mistake_after("Ann", "\u{200b}")
    == `"neighbors[0].name": must be a name on one line`
}

test "a feature that's spelled two ways is refused wherever the second is" {
  expect example.mistake_after(`2020, "features": ["tow`, `2020, "features": ["Tow`)
    == `"Tow bar" is also spelled "tow bar", so choose one spelling`
  expect example.mistake_after(`0.155, "features": ["tow`, `0.155, "features": ["Tow`)
    == `"tow bar" is also spelled "Tow bar", so choose one spelling`
}

// Returns what's wrong with the example if the estate's built-in tow bar has this name.
fn mistake_with_built_in(feature: Str) -> Text {
  example_with_built_in("[{json.quote(feature)}]").mistake()
}

test "a second spelling is refused even if it only differs in spacing, or can't be seen" {
  (typed, shown) = each(
    ("tow\u{a0}bar", "tow<U+00A0>bar"),
    ("tow bar\u{200b}", "tow bar<U+200B>"),
    ("tow  bar", "tow  bar"),
    ("tow-bar", "tow-bar"),
    ("towbar", "towbar"),
  )

  expect mistake_with_built_in(typed)
    == "\"tow bar\" is also spelled \"{shown}\", so choose one spelling"
}

test "two neighbors can't have names that only differ by an invisible character" {
  expect example.mistake_after("Ben", "Ann\u{200b}") == `two neighbors are named "Ann<U+200B>"`
}

// Every character that has a Unicode property, but only the first few of a long run.
fn chars_with(property: Str) -> List<Char> {
  ranges = unicode.property_ranges(property) else panic("Unicode has that property")
  var found = List<Char>()
  for run in ranges.chunks(2) {
    for code in run[0]..=min(run[1], run[0] + 15) {
      found.push(Char.of(u32(code)) else panic("it's a character"))
    }
  }

  found
}

fn printable_chars_with(property: Str) -> List<Char> {
  chars_with(property).filter(c => not c.is_unsafe_to_print())
}

test "a name needs a character that can be seen, and then may have any that can't" {
  blanks = printable_chars_with("White_Space")
    + printable_chars_with("Default_Ignorable_Code_Point")
    + ['\u{2800}']  // The Braille cell with no dots.
  for blank in blanks {
    expect ["{blank}", "{blank} {blank}", "\u{200b}{blank}"].all(text => Name.of(text) is none)
    expect ["{blank}A", "李{blank}", "👩{blank}👧"].all(text => Name.of(text) is not none)
  }
}

// Ways to type or paste two words that a reader would take for "{first} {second}".
fn retypings(first: Str, second: Str) -> List<Text> {
  plain = "{first} {second}"
  var found: List<Text> = [unicode.upper(plain), unicode.lower(plain), unicode.nfd(plain)]
  for space in printable_chars_with("White_Space") {
    found += ["{first}{space}{second}", "{first} {space}{second}", "{space}{plain}{space}"]
  }

  letters = unicode.nfd(plain)
  for hidden in printable_chars_with("Default_Ignorable_Code_Point") {
    found += ["{plain} {hidden}", "{first} {hidden} {second}"]
    for (at, _) in unicode.char_indices(letters) {
      found.push("{letters[..at]}{hidden}{letters[at..]}")
    }
  }

  found.filter(typed => typed != plain)
}

test "no retyping of a feature, wherever it's named, is taken for another feature" {
  (first, second) = each(("tow", "bar"), ("porte", "vélos"))
  place = each(`2020, "features": [`, `0.155, "features": [`, `{ "name": `)
  plain = json.quote("{first} {second}")
  file = example.replacing(`"tow bar"`, plain)
  expect parse(file.text) succeeds

  joined = printable_chars_with("Dash_Punctuation").map(dash => "{first}{dash}{second}")
  for typed in retypings(first, second) + joined + ["{first}{second}"] {
    expect parse(file.replacing(place + plain, place + json.quote(typed)).text) fails Mistake {
      message,
    } and message.ends_with(", so choose one spelling")
  }
}

test "no retyping of a neighbor's or a car's name is taken for another name" {
  (one, other, kind) = each(("Ann", "Ben", "neighbors"), ("hatchback", "estate", "cars"))
  file = example.replacing(one, "Zoé Two")
  for typed in retypings("Zoé", "Two") {
    expect parse(file.replacing(other, typed).text) fails Mistake { message }
      and message.starts_with("two {kind} are named ")
  }
}

// A file that has the first name for a neighbor and a car, and the second where `field` names one.
fn file_naming(listed: Str, wanted: Str, field: Str) -> Text {
  var file = """
    \{
      "neighbors": [\{"name": "Ann", "miles": 1}, \{"name": LISTED, "miles": 1}],
      "cars": [\{"name": "Ann", "seats": 1, "price": 1}, \{"name": LISTED, "seats": 1, "price": 1}],
      "add_ons": [\{"name": "rack", "price": 1, "cars": ["Ann", FITS]}],
      "insurance": [\{"name": "basic", "price": 1, "cars": [INSURES]}],
      "receipts": [\{"name": "a", "amount": 1, "paid_by": PAYER, "split": "equal", "among": [AMONG]}],
      "transfers": [\{"from": FROM, "to": "Ann", "amount": 1}, \{"from": "Ann", "to": TO, "amount": 1}]
    }
    """

  for slot in ["LISTED", "FITS", "INSURES", "PAYER", "AMONG", "FROM", "TO"] {
    file = file.replace(slot, json.quote(if slot == field { wanted } else { listed }))
  }

  file
}

test "wherever a name is looked up, a retyping on either side is refused with the listed name" {
  field = each("FITS", "INSURES", "PAYER", "AMONG", "FROM", "TO")
  plain = "Zoé Two"
  for typed in retypings("Zoé", "Two") {
    for (listed, wanted) in [(plain, typed[..]), (typed[..], plain)] {
      expect parse(file_naming(listed, wanted, field)) fails Mistake { message }
        and message.contains(quoted(wanted))
        and message.ends_with(". Did you mean {quoted(listed)}?")
    }
  }
}

test "a name that a reader can tell from the listed ones is refused with no suggestion" {
  field = each("FITS", "INSURES", "PAYER", "AMONG", "FROM", "TO")
  (listed, wanted) = each(("Jo Ann", "Joann"), ("José", "Jose"), ("1-2", "12"), ("Ben", "\u{200b}"))
  expect parse(file_naming(listed, listed, field)) succeeds
  expect parse(file_naming(listed, wanted, field)) fails Mistake { message }
    and (message.ends_with("isn't listed") or message.ends_with("isn't a neighbor's name"))
}

test "a neighbor's name isn't suggested for a car, nor a car's for a neighbor" {
  expect example.mistake_after(`["minivan"]`, `["ann"]`)
    == `"tow bar" is for the car "ann", which isn't listed`
  transfer = `"transfers": [{"from": "Estate", "to": "Ann", "amount": 1}], `
  expect example.mistake_after(`"insurance"`, transfer + `"insurance"`)
    == `"transfers[0].from": "Estate" isn't a neighbor's name`
}

test "names that a reader can tell apart are accepted" {
  (one, other) = each(("Jo Ann", "Joann"), ("José", "Jose"), ("1-2", "12"), ("李明", "李朋"))
  expect parse(example.replacing("Ann", one).replacing("Ben", other).text) succeeds
  expect mistake_with_built_in(each("tow bars", "tow bar+", "tow bär", "bar tow")) == "nothing"
}

test "names have to be told apart, and have to match" {
  expect example.mistake_after("Ben", "ann") == `two neighbors are named "ann"`
  expect example.mistake_after("estate", "minivan") == `two cars are named "minivan"`
  expect example.mistake_after(`["minivan"]`, `["van"]`)
    == `"tow bar" is for the car "van", which isn't listed`
  expect example.mistake_after(`["minivan"]`, `["minivan", "Estate"]`)
    == `"tow bar" is for the car "Estate", which isn't listed. Did you mean "estate"?`
  expect example.mistake_after("700", `700, "cars": ["van"]`)
    == `"standard" is for the car "van", which isn't listed`
  expect example.mistake_after(`"tow bar", "price"`, `"Tow bar", "price"`)
    == `"tow bar" is also spelled "Tow bar", so choose one spelling`
}

// What's wrong with these neighbors' needs, found by comparing every entry with those before it.
fn first_repeated_need(neighbors: [Neighbor]) -> Text? {
  for neighbor in neighbors {
    for at, feature in neighbor.features {
      if neighbor.features[..at].has(feature) {
        return "{neighbor.name} needs \"{feature}\" twice, so list it once, "
          + "or give the second one a name of its own"
      }
    }
  }

  none
}

test "a file is refused for its first repeated need, but not for a shared need or a car's repeat" {
  var rng = random.new(1), refused = 0
  features: List<Name> = ["tow bar", "roof rack", "child seat", "dog guard"]
  for seed in 0..300 {
    Street { neighbors, catalog, .. } = samples.busy_street(seed)
    cars = catalog.cars.map(car => Car { ..car, features: car.features + car.features })
    var input = Street { neighbors, catalog: Catalog(cars, catalog.add_ons, catalog.bands) }
    for edit neighbor in input.neighbors {
      neighbor.features = List.filled_by(rng.below(5), _ => features[rng.below(4)])
    }

    if first_repeated_need(input.neighbors) is some(expected) {
      expect parse(samples.file_for(input).text) fails Mistake { message } and message == expected
      refused += 1
    } else {
      expect parse(samples.file_for(input).text).neighbors == input.neighbors
    }
  }

  expect 50 <= refused <= 250
}

test "a repeated need is quoted as usual, and any other mistake comes before it" {
  repeating = example.replacing(`"seats": 7 }`, `"features": ["ski\u00a0rack", "ski\u00a0rack"] }`)
  expect parse(repeating.text) fails Mistake { message }
    and message.starts_with(`Ann needs "ski<U+00A0>rack" twice`)

  receipt = `{"name": "fuel", "amount": 1, "paid_by": "Eve", "split": "miles"}`
  transfer = `{"from": "Dev", "to": "Dev", "amount": 1}`
  (from, to) = each(
    ("9000", "-1"),
    ("Dev", "Cleo"),
    ("estate", "minivan"),
    (`["minivan"]`, `["van"]`),
    ("700", `700, "cars": ["van"]`),
    (`"tow bar", "price"`, `"Tow bar", "price"`),
    (`"insurance"`, `"receipts": [` + receipt + `], "insurance"`),
    (`"insurance"`, `"transfers": [` + transfer + `], "insurance"`),
  )

  expect parse(repeating.replacing(from, to).text) fails Mistake { message }
    and message == example.mistake_after(from, to)
}

fn street_of(people: Int) -> Text {
  neighbors = List.filled_by(people, at => `{"miles": 0, "name": "` + "n{at}" + `"}`)
  `{"cars": [], "insurance": [], "neighbors": [` + neighbors.join(",") + "]}"
}

test "a street has 1 to 20 neighbors" {
  expect parse(street_of(1)).neighbors.size == 1
  expect parse(street_of(20)).neighbors.size == 20
  expect parse(street_of(each(0, 21))) fails Mistake {
    message: `"neighbors": must list 1 to 20 neighbors`,
  }
}
