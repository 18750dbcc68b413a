// Receipts and transfers as the file has them, with the neighbors given by name.
import ../catalog { Name, Price }
import ../groups { Group, Person }
import ../ledger { Receipt, ReceiptAmount, Sharing, Transfer }
import ../spelling { quoted }
import ./mistakes { Mistake }

pub data ReceiptEntry {
  name: Name,
  amount: ReceiptAmount,
  paid_by: Text,
  split: Text,
  among: List<Text>? = none,
}

pub data TransferEntry { from: Text, to: Text, amount: Price }

data BadField { field: Text, problem: Text }

pub fn read_receipts(entries: [ReceiptEntry], neighbors: [Name]) -> List<Receipt> {
  var receipts = List<Receipt>()
  for at, entry in entries {
    receipt = entry.receipt(neighbors) catch e {
      fail Mistake { message: "\"receipts[{at}].{e.field}\" ({quoted(entry.name)}): {e.problem}" }
    }

    receipts.push(receipt)
  }

  receipts
}

pub fn read_transfers(entries: [TransferEntry], neighbors: [Name]) -> List<Transfer> {
  var transfers = List<Transfer>()
  for at, entry in entries {
    transfer = entry.transfer(neighbors) catch e {
      fail Mistake { message: "\"transfers[{at}].{e.field}\": {e.problem}" }
    }

    transfers.push(transfer)
  }

  transfers
}

fn ReceiptEntry.receipt(self, neighbors: [Name]) -> Receipt {
  paid_by = person_named(@paid_by, "paid_by", neighbors)
  sharing = Sharing.from_name(@split) else fail BadField {
    field: "split",
    problem: quoted(@split) + ` isn't "package", "miles" or "equal"`,
  }

  if @among is not none and sharing is not :equal {
    fail BadField { field: "among", problem: `is only for a receipt whose split is "equal"` }
  }

  Receipt { amount: @amount, paid_by, sharing, among: @sharers(neighbors) }
}

fn ReceiptEntry.sharers(self, neighbors: [Name]) -> Group {
  names = @among else return groups.everyone(neighbors.size)
  if names.is_empty() { fail BadField { field: "among", problem: "can't be empty" } }
  var group: Group = 0
  for name in names {
    person = person_named(name, "among", neighbors)
    if groups.has(group, person) {
      fail BadField { field: "among", problem: "repeats {quoted(name)}" }
    }

    group |= groups.only(person)
  }

  group
}

fn TransferEntry.transfer(self, neighbors: [Name]) -> Transfer {
  from = person_named(@from, "from", neighbors)
  to = person_named(@to, "to", neighbors)
  if from == to {
    fail BadField { field: "to", problem: "{quoted(@to)} can't transfer money to themselves" }
  }

  Transfer { from, to, amount: @amount }
}

fn person_named(name: Str, field: Str, neighbors: [Name]) -> Person {
  mistakes.look_up(name, neighbors, () => "{quoted(name)} isn't a neighbor's name") catch e {
    fail BadField { field, problem: e.message }
  }
}
