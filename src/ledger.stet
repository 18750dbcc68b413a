// What was really paid during the year: receipts, and money handed from one neighbor to another.
part proofs/ledger

import ./catalog { Money, Price }
import ./groups { Group, Person }

// How a receipt is shared. In the file, its `split` is the name of one of these cases.
pub table Sharing | heading: Str {
  package         | "Package"
  miles           | "By miles"
  equal           | "Equally"
}

// A negative amount is a refund.
pub type ReceiptAmount = Money where -1_000_000_000 <= it <= 1_000_000_000

pub data Receipt {
  amount: ReceiptAmount,
  paid_by: Person,  // For a refund, whoever got the money.
  sharing: Sharing,
  among: Group,  // Everyone, unless an equal receipt lists fewer.
}

pub spec fn has_no_refund(receipts: [Receipt]) -> Bool {
  every receipt in receipts { receipt.amount.units >= 0 }
}

pub data Transfer { from: Person, to: Person, amount: Price }
