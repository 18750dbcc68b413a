import json
import ../inputs { year }

test "the example's miles driven, receipts and transfers are read" {
  input = year.street()
  expect input.neighbors.map(neighbor => neighbor.driven) == [2000, 6000]
  expect input.receipts == [
    Receipt { amount: 3400, paid_by: 0, sharing: :package, among: 0b11 },
    Receipt { amount: 1700, paid_by: 1, sharing: :package, among: 0b11 },
    Receipt { amount: 400, paid_by: 1, sharing: :miles, among: 0b11 },
    Receipt { amount: 60, paid_by: 0, sharing: :equal, among: 0b10 },
  ]

  expect input.transfers == [Transfer { from: 1, to: 0, amount: 200 }]
}

test "a receipt's name may repeat, but can't be blank" {
  expect year.mistake_after("tires", "fuel") == "nothing"
  expect year.mistake_after("tires", " ") == `"receipts[2].name": must be a name on one line`
}

test "a name has to be exactly a neighbor's" {
  (typed, shown, suggestion) = each(
    ("Benn", "Benn", ""),
    ("ben", "ben", `. Did you mean "Ben"?`),
    ("Ben ", "Ben ", `. Did you mean "Ben"?`),
    ("", "", ""),
    ("Ben\u{200b}", "Ben<U+200B>", `. Did you mean "Ben"?`),
  )

  (before, place) = each(
    (`"paid_by": `, `"receipts[1].paid_by" ("fuel")`),
    (`"among": [`, `"receipts[3].among" ("parking fine")`),
    (`"from": `, `"transfers[0].from"`),
  )

  problem = "\"{shown}\" isn't a neighbor's name{suggestion}"
  expect year.mistake_after(before + `"Ben"`, before + json.quote(typed)) == "{place}: {problem}"
  expect year.mistake_after(`"to": "Ann"`, `"to": ` + json.quote(typed))
    == "\"transfers[0].to\": {problem}"
}

test "any other split is refused" {
  split = each(`"mileage"`, `"Miles"`, `""`)
  expect year.mistake_after(`"split": "miles"`, `"split": ` + split)
    == `"receipts[2].split" ("tires"): ` + split + ` isn't "package", "miles" or "equal"`
}

test "among can't be empty, repeat a name, or be on a receipt that isn't equal" {
  place = `"receipts[3].among" ("parking fine"): `
  expect year.mistake_after(`["Ben"]`, `["Ben", "Ann"]`) == "nothing"
  expect year.mistake_after(`["Ben"]`, "[]") == place + "can't be empty"
  expect year.mistake_after(`["Ben"]`, `["Ben", "Ann", "Ben"]`) == place + `repeats "Ben"`
  expect year.mistake_after(`"equal"`, each(`"package"`, `"miles"`))
    == place + `is only for a receipt whose split is "equal"`
}

test "a transfer to oneself is refused" {
  expect year.mistake_after(`"to": "Ann"`, `"to": "Ben"`)
    == `"transfers[0].to": "Ben" can't transfer money to themselves`
}

test "every field but among is needed" {
  (field, place) = each(
    (`"name": "fuel", `, "receipts[1].name"),
    (`"amount": 1700, `, "receipts[1].amount"),
    (`"paid_by": "Ben", `, "receipts[1].paid_by"),
    (`, "split": "miles"`, "receipts[2].split"),
    (`"from": "Ben", `, "transfers[0].from"),
    (`"to": "Ann", `, "transfers[0].to"),
    (`, "amount": 200`, "transfers[0].amount"),
  )

  expect year.mistake_after(field, "") == "\"{place}\": is needed"
}

test "a receipt's amount can be as far below zero as above" {
  (amount, place) = (`"amount": 1700`, "receipts[1]")
  signed = `"amount": ` + each("", "-")
  for allowed in ["0", "0.01", "1000000000"] {
    expect year.mistake_after(amount, signed + allowed) == "nothing"
  }

  expect year.mistake_after(amount, signed + "1000000000.01")
    == "\"{place}.amount\": must be -1000000000 to 1000000000"
  expect year.mistake_after(amount, signed + "0.001")
    == "\"{place}.amount\": must have at most 2 digits after the point"
}

test "a transfer's amount has the limits of prices" {
  (amount, place) = (`"amount": 200`, "transfers[0]")
  for allowed in ["0", "0.01", "1000000000"] {
    expect year.mistake_after(amount, `"amount": ` + allowed) == "nothing"
  }

  for refused in ["-0.01", "1000000000.01"] {
    expect year.mistake_after(amount, `"amount": ` + refused)
      == "\"{place}.amount\": must be 0 to 1000000000"
  }

  expect year.mistake_after(amount, `"amount": 0.001`)
    == "\"{place}.amount\": must have at most 2 digits after the point"
}

test "driven has the limits of miles" {
  expect year.mistake_after("6000", each("0", "10000000")) == "nothing"
  expect year.mistake_after("6000", each("-1", "10000001"))
    == `"neighbors[1].driven": must be 0 to 10000000`
}
