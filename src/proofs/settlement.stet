part of settlement

proof fn has_one_split(street: Street, shared: Split, other: Split) {
  require split.is_split_of(shared, street), split.is_split_of(other, street)
  claim shared.shares == other.shares and shared.bills.sum() == other.bills.sum()

  prove every group, cost in split.totals(other.costs) { split.totals(shared.costs)[group] == cost }
}

proof fn the_plan_stands(
  street: Street,
  planned: Split,
  shared: Split,
  bills: [Int],
  parts: [List<Int>],
) {
  require went_as_planned(street, planned), split.is_split_of(shared, street)
  require portions.are_shares_for(shared.shares, street)
  require portions.are_rounded_once(bills, parts, street, shared.shares)

  require bills.sum() == planned.bills.sum()
  claim bills == planned.bills

  spec people = street.neighbors.size
  spec costs = split.totals(planned.costs)

  has_one_split(street, shared, planned)
  shapley.shares_add_up(costs, people, planned.shares)
  portions.share_as_billed(
    bills,
    parts,
    street,
    shared.shares,
    planned.bills,
    shapley.factorial(people),
  )
}
