// Settles the year: final bills from the receipts, against what each neighbor has paid so far.
part proofs/receipts, proofs/settlement

import ./groups { Group, Person }
import ./ledger { Receipt }
import ./packages { Needs, Package, price }
import ./payments { Payment }
import ./portions { FinalBills }
import ./pricing { Allocation, NoPackage }
import ./shapley
import ./street { OwnMiles, Street }

// Amounts are in cents, and each list but the last has an item for each neighbor.
pub data Settlement {
  package: Package,        // The cheapest for everyone, at the miles driven.
  miles: List<OwnMiles>,   // As driven, or as planned for a neighbor who gave no reading.
  parts: List<List<Int>>,  // In the order of `Sharing.all`.
  bills: List<Int>,
  paid: List<Int>,
  payments: List<Payment>,
}

// At the miles driven, no package meets this group's needs. `total_miles` counts everyone's.
pub data UncoveredMiles { group: Group, needs: Needs, total_miles: Int }

// Refunds would leave this neighbor with a final bill of `cents`, which is below zero.
pub data NegativeBill { person: Person, cents: Int }

// Receipts paid, plus transfers given, less transfers received.
spec fn paid_by(person: Int, street: Street) -> Int {
  street.receipts.sum(receipt => if receipt.paid_by == person { receipt.amount.units } else { 0 })
    + street.transfers.sum(given => if given.from == person { given.amount.units } else { 0 })
    - street.transfers.sum(taken => if taken.to == person { taken.amount.units } else { 0 })
}

// The bills that the receipts come to by this allocation, whether or not one is negative.
spec fn are_due(due: FinalBills, allocation: Allocation, driven: Street) -> Bool {
  opaque

  pricing.is_allocation_of(allocation, driven)
    and due.bills.sum() == driven.receipts.sum(receipt => receipt.amount.units)
    and portions.are_rounded_once(due.bills, due.parts, driven, allocation.shares)
}

// The receipts are shared by this allocation, and the package and the miles are those behind it.
spec fn goes_by(settled: Settlement, allocation: Allocation, driven: Street) -> Bool {
  are_due(FinalBills { bills: settled.bills, parts: settled.parts }, allocation, driven)
    and pricing.serves(settled.package, driven, (1 << driven.neighbors.size) - 1)
    and price(settled.package) == allocation.bills.sum()
    and settled.miles == driven.neighbors.map(neighbor => neighbor.miles)
}

pub spec fn is_settlement_of(settled: Settlement, street: Street) -> Bool {
  any allocation: Allocation { goes_by(settled, allocation, street.as_driven()) }
}

// Everyone drove as planned, and the receipts are all for the package and add up to its cost.
spec fn went_as_planned(street: Street, planned: Allocation) -> Bool {
  pricing.is_allocation_of(planned, street)
    and (every neighbor in street.neighbors {
      neighbor.driven is none or neighbor.driven == neighbor.miles
    })
    and (every receipt in street.receipts { receipt.sharing is :package })
    and street.receipts.sum(receipt => receipt.amount.units) == planned.bills.sum()
}

// Fails if no package suits the miles driven, or if someone would be paid to use the car.
pub fn settle(street: Street) -> Settlement {
  spec people = street.neighbors.size
  claim every package: Package {
    if pricing.serves(package, street.as_driven(), (1 << people) - 1) {
      succeeds or (fails NegativeBill { .. } and not ledger.has_no_refund(street.receipts))
    }
  }

  // Refunds are only refused for a bill that really would be negative.
  claim if fails NegativeBill { person, cents } {
    cents < 0 and any allocation: Allocation {
      any due: FinalBills {
        are_due(due, allocation, street.as_driven()) and due.bills.get(person) == cents
      }
    }
  }

  claim if succeeds { is_settlement_of(result, street) }
  claim if succeeds {
    result.bills.sum() == street.receipts.sum(receipt => receipt.amount.units)
      and every bill in result.bills { bill >= 0 }
  }

  claim every planned: Allocation {
    if went_as_planned(street, planned) { succeeds and result.bills == planned.bills }
  }

  // After the payments, each neighbor has paid exactly their final bill.
  claim if succeeds {
    result.bills.size == people and result.paid.size == people and every person in 0..people {
      result.paid[person] == paid_by(person, street)
        and paid_by(person, street) + payments.handed_over(result.payments, person)
          == result.bills[person]
    }
  }

  claim if succeeds {
    payments.go_one_way(result.payments, people) and result.payments.size < people
  }

  driven = street.as_driven()
  miles = driven.neighbors.map(neighbor => neighbor.miles)
  allocation = pricing.allocate(driven) catch NoPackage { group } {
    needs = pricing.needs_of(driven.neighbors, group)
    fail UncoveredMiles { group, needs, total_miles: miles.sum() }
  }

  FinalBills { bills, parts } = portions.final_bills(driven, allocation.shares)
  prove every planned: Allocation {
    if went_as_planned(street, planned) { bills == planned.bills }
  } by {
    if went_as_planned(street, planned) {
      prove driven.neighbors == street.neighbors
      the_plan_stands(street, planned, allocation, bills, parts)
    }
  }

  if bills.find_where(bill => bill < 0) is some(person) {
    fail NegativeBill { person, cents: bills[person] }
  }

  paid = paid_so_far(street)
  owes = List.filled_by(bills.size, person => bills[person] - paid[person])
  package = package_as_driven(street, driven)
  Settlement { package, miles, parts, bills, paid, payments: payments.square_up(owes) }
}

// The package borrows from `street`'s catalog, so that a Settlement can outlive `driven`.
fn package_as_driven(street: Street, driven: Street) -> Package {
  from street
  proved require identical(driven.catalog, street.catalog)

  spec everyone = (1 << driven.neighbors.size) - 1
  claim pricing.serves(result, driven, everyone)
  claim pricing.is_lowest_cost(price(result), driven, everyone)

  needs = pricing.needs_of(driven.neighbors, groups.everyone(driven.neighbors.size))
  packages.cheapest(street.catalog, needs) else panic("every group has been priced")
}

fn paid_so_far(street: Street) -> List<Int> {
  claim result.size == street.neighbors.size
  claim every person, cents in result { cents == paid_by(person, street) }
  claim result.sum() == street.receipts.sum(receipt => receipt.amount.units)

  var paid = List.filled(street.neighbors.size, 0)
  for receipt in street.receipts { paid[receipt.paid_by] += receipt.amount.units }
  for transfer in street.transfers {
    paid[transfer.from] += transfer.amount.units
    paid[transfer.to] -= transfer.amount.units
  }

  paid
}
