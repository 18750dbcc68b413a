// What was really paid during the year: receipts, and money handed from one neighbor to another.
import json { Json }
import ./catalog { Money, Name, Price }
import ./groups { Group, Person }
import ./spelling { quoted }
import ./street { Mistake, Neighbors }

// How a receipt is shared. The file uses the names of these cases.
pub table Sharing | heading: Str {
  package         | "Package"
  miles           | "By miles"
  equal           | "Equally"
}

// A negative amount is a refund.
pub type ReceiptAmount = Money where -1_000_000_000 <= it <= 1_000_000_000

pub data Receipt {
  amount: ReceiptAmount,
  paid_by: Person,  // For a refund, whoever got the money.
  split: Sharing,
  among: Group,  // Everyone, unless an equal receipt lists fewer.
}

pub spec fn has_no_refund(receipts: [Receipt]) -> Bool {
  every receipt in receipts { receipt.amount.units >= 0 }
}

pub spec fn is_full_refund(refund: Receipt, receipt: Receipt) -> Bool {
  refund.amount.units == -receipt.amount.units
    and refund.paid_by == receipt.paid_by
    and refund.split == receipt.split
    and refund.among == receipt.among
}

// In any order, `a` has `b` and `extra`, which is nothing, or a receipt and its full refund.
pub spec fn come_to_the_same(a: [Receipt], b: [Receipt], extra: [Receipt]) -> Bool {
  is_permutation(a, b + extra)
    and (extra.size == 0 or (extra.size == 2 and is_full_refund(extra[1], extra[0])))
}

pub data Transfer { from: Person, to: Person, amount: Price }

// The same, as the file has them.
pub data ReceiptEntry {
  name: Name,
  amount: ReceiptAmount,
  paid_by: Text,
  split: Text,
  among: List<Text>? = none,
}

pub data TransferEntry { from: Text, to: Text, amount: Price }

ReceiptEntry is Json
TransferEntry is Json

data BadField { field: Text, problem: Text }

pub fn read_receipts(entries: [ReceiptEntry], neighbors: Neighbors) -> List<Receipt> {
  var receipts = List<Receipt>()
  for at, entry in entries {
    receipt = entry.receipt(neighbors) catch e {
      fail Mistake { message: "\"receipts[{at}].{e.field}\" ({quoted(entry.name)}): {e.problem}" }
    }

    receipts.push(receipt)
  }

  receipts
}

pub fn read_transfers(entries: [TransferEntry], neighbors: Neighbors) -> List<Transfer> {
  var transfers = List<Transfer>()
  for at, entry in entries {
    transfer = entry.transfer(neighbors) catch e {
      fail Mistake { message: "\"transfers[{at}].{e.field}\": {e.problem}" }
    }

    transfers.push(transfer)
  }

  transfers
}

fn ReceiptEntry.receipt(self, neighbors: Neighbors) -> Receipt {
  paid_by = person_named(@paid_by, "paid_by", neighbors)
  split = Sharing.from_name(@split) else fail BadField {
    field: "split",
    problem: quoted(@split) + ` isn't "package", "miles" or "equal"`,
  }

  if @among is not none and split is not :equal {
    fail BadField { field: "among", problem: `is only for a receipt whose split is "equal"` }
  }

  Receipt { amount: @amount, paid_by, split, among: @sharers(neighbors) }
}

fn ReceiptEntry.sharers(self, neighbors: Neighbors) -> Group {
  names = @among else return groups.everyone(neighbors.size)
  if names.is_empty() { fail BadField { field: "among", problem: "can't be empty" } }
  var group: Group = 0
  for name in names {
    person = person_named(name, "among", neighbors)
    if groups.has(group, person) {
      fail BadField { field: "among", problem: "repeats {quoted(name)}" }
    }

    group |= groups.only(person)
  }

  group
}

fn TransferEntry.transfer(self, neighbors: Neighbors) -> Transfer {
  from = person_named(@from, "from", neighbors)
  to = person_named(@to, "to", neighbors)
  if from == to {
    fail BadField { field: "to", problem: "{quoted(@to)} can't transfer money to themselves" }
  }

  Transfer { from, to, amount: @amount }
}

fn person_named(name: Str, field: Str, neighbors: Neighbors) -> Person {
  neighbors.find_where(neighbor => neighbor.name[..] == name) else {
    suggestion = spelling.suggestion(name, neighbors.map(neighbor => neighbor.name))
    fail BadField { field, problem: "{quoted(name)} isn't a neighbor's name{suggestion}" }
  }
}
