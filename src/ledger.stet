// What was really paid during the year: receipts, and money handed from one neighbor to another.
import ./catalog { Money, Price }
import ./groups { Group, Person }

// How a receipt is shared. The file uses the names of these cases.
pub table Sharing | heading: Str {
  package         | "Package"
  miles           | "By miles"
  equal           | "Equally"
}

// A negative amount is a refund.
pub type ReceiptAmount = Money where -1_000_000_000 <= it <= 1_000_000_000

pub data Receipt {
  amount: ReceiptAmount,
  paid_by: Person,  // For a refund, whoever got the money.
  split: Sharing,
  among: Group,  // Everyone, unless an equal receipt lists fewer.
}

pub spec fn has_no_refund(receipts: [Receipt]) -> Bool {
  every receipt in receipts { receipt.amount.units >= 0 }
}

pub spec fn is_full_refund(refund: Receipt, receipt: Receipt) -> Bool {
  refund.amount.units == -receipt.amount.units
    and refund.paid_by == receipt.paid_by
    and refund.split == receipt.split
    and refund.among == receipt.among
}

// In any order, `a` has `b` and `extra`, which is nothing, or a receipt and its full refund.
pub spec fn come_to_the_same(a: [Receipt], b: [Receipt], extra: [Receipt]) -> Bool {
  is_permutation(a, b + extra)
    and (extra.size == 0 or (extra.size == 2 and is_full_refund(extra[1], extra[0])))
}

pub data Transfer { from: Person, to: Person, amount: Price }
