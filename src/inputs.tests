// The input files that tests start from, and the ways to build or change one. Drawn streets are in
// samples.tests.
import ./reading/street_file
import ./street { Street }

pub data Input { text: Text }

const example_files = embed "../examples/"

fn example_file(name: Str) -> Text {
  (_, bytes) = example_files.first_where(file => file.0 == name) else panic("it's in examples/")
  bytes.utf8_lossy()
}

pub const example = Input { text: example_file("street.json") }
pub const example_report = example_file("street.txt")

// The add-ons come first in this file. The coupe suits nobody, and the rack fits no car.
pub const extras = Input { text: example_file("extras.json") }
pub const extras_report = example_file("extras.txt")

pub const year = Input { text: example_file("year.json") }
pub const year_report = example_file("year.txt")

// What the year prints without --settle.
pub fn year_report_as_planned() -> Text { year_report.cut_text("\nSETTLING UP").0 }

// Each list is its name and its entries.
pub fn Input.new(lists: [(Str, List<Text>)]) -> Input {
  fields = lists.map(((name, entries)) => "\"{name}\": [{entries.join(", ")}]")
  Input { text: `{` + fields.join(", ") + `}` }
}

// Every edit goes through this, so that a test can't pass on a file that was never changed.
pub fn Input.replacing(self, from: Str, to: Str) -> Input {
  expect @text.contains(from)
  Input { text: @text.replace(from, to) }
}

pub fn Input.with_first(self, list: Str, entry: Str) -> Input {
  @replacing("\"{list}\": [", "\"{list}\": [{entry},")
}

// The list has to be laid out as the examples' are.
pub fn Input.with_last(self, list: Str, entry: Str) -> Input {
  (_, some(rest)) = @text.cut_text("\n  \"{list}\": [") else panic("the file has that list")
  (entries, some(_)) = rest.cut_text("\n  ]") else panic("the list ends on a line of its own")
  @replacing(entries, "{entries}, {entry}")
}

pub fn Input.street(self) -> Street { street_file.parse(@text) }

// Returns what's wrong with the file, which may be "nothing".
pub fn Input.mistake(self) -> Text {
  _ = @street() catch mistake { return mistake.message }
  "nothing"
}

pub fn Input.mistake_after(self, from: Str, to: Str) -> Text { @replacing(from, to).mistake() }

// The example, with other features in place of the estate's built-in tow bar.
pub fn example_with_built_in(features: Str) -> Input {
  example.replacing(`0.155, "features": ["tow bar"]`, `0.155, "features": ` + features)
}

// The example, with a "child seat" and a "second child seat" on offer.
pub fn example_where_dev_needs(features: Str) -> Input {
  example.replacing(`"miles": 9000`, `"miles": 9000, "features": ` + features)
    .with_first("add_ons", `{"name": "second child seat", "price": 120}`)
    .with_first("add_ons", `{"name": "child seat", "price": 120}`)
}

pub fn year_with_tire_returned() -> Input {
  refund = `{"name": "tire returned", "amount": -100, "paid_by": "Ann", "split": "miles"}`
  year.with_last("receipts", refund)
}

// Four neighbors with identical needs, any two of whom could be insured for five cents.
pub fn four_alike(price_for_all: Str) -> Input {
  pair = `{"name": "pair", "price": 0.05, "max_miles": 2}`
  Input([
    ("neighbors", ["A", "B", "C", "D"].map(name => `{"miles": 1, "name": "` + name + `"}`)),
    ("cars", [`{"name": "car", "seats": 4, "price": 0}`]),
    ("insurance", [pair, `{"name": "all", "price": ` + price_for_all + "}"]),
  ])
}

pub fn hatchback_year(receipts: List<Text>) -> Input {
  neighbors: List<Text> = [
    `{"name": "Ann", "miles": 1000}`,
    `{"name": "Ben", "miles": 2000}`,
    `{"name": "Cleo", "miles": 3000, "driven": 4000}`,
  ]

  Input([
    ("neighbors", neighbors),
    ("cars", [`{"name": "hatchback", "seats": 5, "price": 1800, "per_mile": 0.1}`]),
    ("insurance", [`{"name": "standard", "price": 300}`]),
    ("receipts", receipts),
  ])
}
