// The two sections that --settle adds.
import unicode { Align }
import ../ledger { Sharing, Totals }
import ../payments { Payment }
import ../pricing { serves }
import ../settlement { Settlement }
import ../street { Street }
import ../wording { cents, money }
import ./layout { begin_section, write_table }

pub fn write<E>(street: Street, settled: Settlement, print: fn(Str) fails E) {
  proved require settlement.is_settlement_of(settled, street)

  // The package that's shown suits everyone at the miles driven, and is the settlement's own.
  claim before wording.package(shown) {
    serves(shown, street.as_driven(), (1 << street.neighbors.size) - 1) and shown == settled.package
  }

  claim if succeeds {
    wording.package returned _ and write_table(miles_rows(street, settled), _, _) returned _
  }

  Totals { net, for_package, refunded } = ledger.totals(street.receipts)
  begin_section("SETTLING UP", print)
  print("  Receipts come to {money(net)}, of which {money(for_package)} is for the package.")
  if refunded > 0 { print("  That's after refunds of {money(refunded)}.") }
  print("  At the miles driven, the cheapest package costs {money(settled.package.cost())}:")
  print("    {wording.package(settled.package)}")
  print("")
  write_miles(street, settled, print)
  print("")
  write_table(settlement_rows(street, settled), [Align.left] + List.filled(6, Align.right), print)
  begin_section("WHO PAYS WHOM", print)
  if settled.payments.is_empty() { print("  Nobody owes anything.") }
  for payment in settled.payments { print(payment_line(street, payment)) }
}

fn write_miles<E>(street: Street, settled: Settlement, print: fn(Str) fails E) {
  proved require settlement.is_settlement_of(settled, street)

  write_table(miles_rows(street, settled), [:left, :right, :right], print)
  without_reading = street.neighbors.filter(neighbor => neighbor.driven is none)
  if not without_reading.is_empty() {
    who = wording.listed(without_reading.map(neighbor => Text(neighbor.name)))
    print("  No miles driven were given for {who}, so the planned miles are used.")
  }
}

// Below the heading, each neighbor has a row that ends with the miles that the final bills go by.
fn miles_rows(street: Street, settled: Settlement) -> List<List<Text>> {
  proved require settlement.is_settlement_of(settled, street)
  claim result.size == street.neighbors.size + 1
  claim every person, planned in street.neighbors {
    row = result[person + 1]
    row.size == 3
      and row[0] == planned.name
      and row[1] == planned.miles.with_commas()
      and row[2] == street.as_driven().neighbors[person].miles.with_commas()
  }

  var rows: List<List<Text>> = [["Neighbor", "Miles planned", "Miles driven"]]
  for person, planned in street.neighbors {
    rows.push([planned.name, planned.miles.with_commas(), settled.miles[person].with_commas()])
  }

  rows
}

fn settlement_rows(street: Street, settled: Settlement) -> List<List<Text>> {
  headings = Sharing.all.map(sharing => "{sharing.heading}")
  var rows: List<List<Text>> = [["Neighbor"] + headings + ["Final bill", "Paid", "Owes"]]
  for person, neighbor in street.neighbors {
    (bill, paid) = (settled.bills[person], settled.paid[person])
    amounts = settled.parts[person] + [bill, paid, bill - paid]
    rows.push([Text(neighbor.name)] + amounts.map(amount => cents(amount)))
  }

  rows
}

fn payment_line(street: Street, payment: Payment) -> Text {
  (from, to) = (street.neighbors[payment.from], street.neighbors[payment.to])
  "  {from.name} pays {to.name} {cents(payment.cents)}"
}
