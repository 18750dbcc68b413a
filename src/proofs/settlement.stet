part of settlement

proof fn the_plan_stands(
  street: Street,
  planned: Split,
  shared: Split,
  bills: [Int],
  parts: [List<Int>],
) {
  require went_as_planned(street, planned), split.is_split_of(shared, street)
  require portions.are_shares_for(shared.shares, street)
  require portions.are_rounded_once(bills, parts, street, shared.shares)

  require bills.sum() == planned.bills.sum()
  claim bills == planned.bills

  spec people = street.neighbors.size
  spec costs = split.totals(planned.costs)

  // A street has just one split.
  prove every group, cost in costs { split.totals(shared.costs)[group] == cost }
  prove shared.shares == planned.shares

  shapley.shares_add_up(costs, people, planned.shares)
  prove rounding.follows_rule(planned.shares, shapley.factorial(people), planned.bills)
  prove shared.shares.sum() == planned.bills.sum() * shapley.factorial(people)
  portions.share_as_billed(
    bills,
    parts,
    street,
    shared.shares,
    planned.bills,
    shapley.factorial(people),
  )
}
