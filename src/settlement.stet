// Settles the year: final bills from the receipts, against what each neighbor has paid so far.
import ./payments { Payment }
import ./portions
import ./split
import ./street { Street }

// Amounts are in cents, and each list but the last has an item for each neighbor.
pub data Settlement {
  package_cost: Int,       // Of the cheapest package, at the miles driven.
  parts: List<List<Int>>,  // In the order of `Sharing.all`.
  bills: List<Int>,
  paid: List<Int>,
  payments: List<Payment>,
}

// Fails if no package suits the miles driven.
pub fn settle(street: Street) -> Settlement {
  driven = street.as_driven()
  shared = split.split(driven)
  portions.FinalBills { bills, parts } = portions.final_bills(driven, shared.shares)
  paid = paid_so_far(street)
  owes = List.filled_by(bills.size, person => bills[person] - paid[person])
  Settlement {
    package_cost: shared.bills.sum(),
    parts,
    bills,
    paid,
    payments: payments.square_up(owes),
  }
}

fn paid_so_far(street: Street) -> List<Int> {
  var paid = List.filled(street.neighbors.size, 0)
  for receipt in street.receipts { paid[receipt.paid_by] += receipt.amount.units }
  for transfer in street.transfers {
    paid[transfer.from] += transfer.amount.units
    paid[transfer.to] -= transfer.amount.units
  }

  paid
}
