import ../model { Model }
import ../samples

// Returns the printed lines, of which there are none if the year is refused.
fn expect_the_models_settlement(street: Street) -> List<Text> {
  expected = Model(street).at_miles_driven()
  if expected.refusal_of_refunds() is not none {
    expect street.receipts.any(receipt => receipt.amount < 0)
    expect settlement.settle(street) fails settlement.NegativeBill { .. }
    return []
  }

  var lines = List<Text>()
  write(street, settlement.settle(street), line => lines.push(line))
  expect lines == expected.settling_sections(street)
  lines
}

test "a drawn year is settled as the model settles it" (seed: u32) {
  _ = expect_the_models_settlement(samples.served_year(seed))
}

test "years are settled as the model settles them, with every number of payments" {
  years = List.filled_by(300, seed => expect_the_models_settlement(samples.served_year(seed)))
  counts = years.map(lines => lines.count(line => line.contains(" pays ")))
  expect Set.of(counts) == Set.of([0, 1, 2, 3, 4, 5])
  expect years.any(
    lines => lines[3].ends_with("costs 0.00:") and not lines[2].contains("which 0.00")
  )

  // Some years have every reading, and in others three or more are missing.
  notes = years.map(lines => lines.first_where(line => line.contains("No miles driven")))
  expect notes.has(none) and notes.any(note => note is some(line) and line.count(",") >= 2)
}

test "a drawn year with refunds is settled or refused as the model says" (seed: u32) {
  _ = expect_the_models_settlement(samples.served_refunded_year(seed))
}

test "refunds are counted as the model counts them, in years that reach each rare case" {
  years = List.filled_by(
    300,
    seed => expect_the_models_settlement(samples.served_refunded_year(seed)).join("\n"),
  )
  expect years.has("")
  rare = [
    "after refunds of 0.01.",
    "of which -",
    "come to 0.00, of which 0.00 is for the package.\n  That's",
  ]
  expect rare.filter(words => not years.any(year => year.contains(words))) == []
}
