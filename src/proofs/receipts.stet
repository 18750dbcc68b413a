// Changes to the list of receipts that make no difference.
part of settlement

pub proof fn a_full_refund_cancels_its_receipt(
  listed: Street,
  without: Street,
  receipt: Receipt,
  refund: Receipt,
) {
  require only_differ_in_receipts(listed, without), ledger.is_full_refund(refund, receipt)
  require is_permutation(listed.receipts, without.receipts + [receipt, refund])
  claim if settle(listed) succeeds { not settle(without) fails }
  claim if settle(without) succeeds { not settle(listed) fails }
  claim if settle(listed) returns first and settle(without) returns second { first == second }

  are_settled_alike(listed, without, [receipt, refund])
}

pub proof fn the_order_of_receipts_is_ignored(a: Street, b: Street) {
  require only_differ_in_receipts(a, b), is_permutation(a.receipts, b.receipts)
  claim if settle(a) succeeds { not settle(b) fails }
  claim if settle(b) succeeds { not settle(a) fails }
  claim if settle(a) returns first and settle(b) returns second { first == second }

  are_settled_alike(a, b, [])
}

spec fn only_differ_in_receipts(a: Street, b: Street) -> Bool {
  identical(a, Street { ..b, receipts: a.receipts })
}

proof fn are_settled_alike(a: Street, b: Street, extra: [Receipt]) {
  require only_differ_in_receipts(a, b), ledger.come_to_the_same(a.receipts, b.receipts, extra)
  claim if settle(a) succeeds { not settle(b) fails }
  claim if settle(b) succeeds { not settle(a) fails }
  claim if settle(a) returns first and settle(b) returns second { first == second }

  prove a.as_driven().neighbors == b.as_driven().neighbors
  prove only_differ_in_receipts(a.as_driven(), b.as_driven())
  prove every person in 0..a.neighbors.size { paid_by(person, a) == paid_by(person, b) }

  // The same bills are due in both years, so if one has a negative bill, the other does too.
  prove every allocation: Allocation {
    every due: FinalBills {
      every other_allocation: Allocation {
        every other: FinalBills {
          if are_due(due, allocation, a.as_driven())
              and are_due(other, other_allocation, b.as_driven()) {
            due == other and allocation.bills.sum() == other_allocation.bills.sum()
          }
        }
      }
    }
  } by {
    the_same_is_due(a.as_driven(), b.as_driven(), extra, allocation, due, other_allocation, other)
  }

  prove if settle(a) succeeds { not settle(b) fails UncoveredMiles { .. } }
  prove if settle(b) succeeds { not settle(a) fails UncoveredMiles { .. } }
  prove if settle(a) returns first and settle(b) returns second {
    first.bills == second.bills
      and first.parts == second.parts
      and first.paid == second.paid
      and first.miles == second.miles
      and first.package == second.package
  }

  prove if settle(a) returns first and settle(b) returns second {
    first.payments == second.payments
  }
}

proof fn the_same_is_due(
  a: Street,
  b: Street,
  extra: [Receipt],
  allocation: Allocation,
  due: FinalBills,
  other_allocation: Allocation,
  other: FinalBills,
) {
  require only_differ_in_receipts(a, b), ledger.come_to_the_same(a.receipts, b.receipts, extra)
  require are_due(due, allocation, a), are_due(other, other_allocation, b)
  claim due == other and allocation.bills.sum() == other_allocation.bills.sum()

  prove pricing.is_allocation_of(other_allocation, a)

  has_one_allocation(a, allocation, other_allocation)
  permutation_sum(a.receipts, b.receipts + extra, receipt => receipt.amount.units)
  portions.are_shared_alike(a, b, extra, allocation.shares, due, other)
}
