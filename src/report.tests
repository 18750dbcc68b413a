import ./model { Model }
import ./samples { DrawnStreet }

fn printed(street: Street) -> List<Text> {
  var lines = List<Text>()
  write(street, pricing.allocate(street), with_subgroups: true, line => lines.push(line))
  lines
}

fn expect_the_models_report(street: Street) {
  expected = Model(street)
  expect printed(street) == expected.report() + expected.subgroups_section()
}

test "a small street's report is the model's" (drawn: DrawnStreet) {
  expect_the_models_report(drawn.served_street())
}

test "a busy street's report is the model's" (seed: u32) {
  expect_the_models_report(samples.served_busy_street(seed))
}

test "the report is the model's on streets that reach each of its rare cases" {
  var reports = ""
  for seed in 0..400 {
    street = samples.served_busy_street(seed)
    expect_the_models_report(street)
    reports += printed(street).join("\n") + "\n"
  }

  rare = [
    ", rounded up",
    "Nobody.",
    "only because of leftover cents",
    " 1 mile ",
    ",000,000.",
    "A part is negative",
    "about the same",
    "adds nothing",
    "built in -",
    "insurance +0.00",
    "above all for add-ons",
    "above all for insurance",
    ": sold as an add-on",
    ": built into coupe and van; sold as an add-on",
  ]
  expect rare.filter(words => not reports.contains(words)) == []

  // Three add-ons are bought by a whole street, and by a subgroup that's better off.
  lines = reports.lines()
  expect any at in 2..lines.size { lines[at - 2..=at].all(line => line.starts_with("  Add-on")) }
  expect any at in 1..lines.size {
    lines[at - 1].contains("and save") and lines[at].count("+") == 5
  }
}
