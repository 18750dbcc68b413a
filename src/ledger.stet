// What was really paid during the year: receipts, and money handed from one neighbor to another.
part proofs/ledger

import ./catalog { Money, Price }
import ./groups { Group, Person }

// How a receipt is shared. In the file, its `split` is the name of one of these cases.
pub table Sharing | heading: Str {
  package         | "Package"
  miles           | "By miles"
  equal           | "Equally"
}

// A negative amount is a refund.
pub type ReceiptAmount = Money where -1_000_000_000 <= it <= 1_000_000_000

pub data Receipt {
  amount: ReceiptAmount,
  paid_by: Person,  // For a refund, whoever got the money.
  sharing: Sharing,
  among: Group,  // Everyone, unless an equal receipt lists fewer.
}

pub data Transfer { from: Person, to: Person, amount: Price }

pub spec fn has_no_refund(receipts: [Receipt]) -> Bool {
  every receipt in receipts { receipt.amount.units >= 0 }
}

pub data Totals {
  net: Money,
  for_package: Money,  // Net of refunds too.
  refunded: Money,     // As a positive amount.
}

pub fn totals(receipts: [Receipt]) -> Totals {
  Totals {
    net: receipts.sum(receipt => receipt.amount),
    for_package: receipts
      .filter(receipt => receipt.sharing is :package)
      .sum(receipt => receipt.amount),
    refunded: receipts.filter(receipt => receipt.amount < 0).sum(refund => -refund.amount),
  }
}
