part of settlement

proof fn has_one_allocation(street: Street, allocation: Allocation, other: Allocation) {
  require pricing.is_allocation_of(allocation, street), pricing.is_allocation_of(other, street)
  claim allocation.shares == other.shares and allocation.bills.sum() == other.bills.sum()

  prove every group, cost in pricing.totals(other.costs) {
    pricing.totals(allocation.costs)[group] == cost
  }
}

proof fn the_plan_stands(
  street: Street,
  planned: Allocation,
  allocation: Allocation,
  bills: [Int],
  parts: [List<Int>],
) {
  require went_as_planned(street, planned), pricing.is_allocation_of(allocation, street)
  require portions.are_shares_for(allocation.shares, street)
  require portions.are_rounded_once(bills, parts, street, allocation.shares)

  require bills.sum() == planned.bills.sum()
  claim bills == planned.bills

  spec people = street.neighbors.size
  spec costs = pricing.totals(planned.costs)

  has_one_allocation(street, allocation, planned)
  shapley.shares_add_up(costs, people, planned.shares)
  portions.share_as_billed(
    bills,
    parts,
    street,
    allocation.shares,
    planned.bills,
    shapley.factorial(people),
  )
}
