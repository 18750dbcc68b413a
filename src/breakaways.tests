import ./packages { Itemized }
import ./samples { DrawnStreet }

test "just the groups whose own package costs less than their bills are found" (
  drawn: DrawnStreet,
) {
  street = drawn.served_street()
  allocation = pricing.allocate(street)
  var expected = List<Breakaway>()
  for group in 1..2.pow(street.neighbors.size) {
    var saving = -pricing.package_for(street, group).cost().units
    for person, bill in allocation.bills { saving += bill * ((group / 2.pow(person)) % 2) }
    if saving > 0 { expected.push(Breakaway { group, saving }) }
  }

  expect find(allocation) == expected.sorted_by(breakaway => -breakaway.saving)
}

test "a group that would pay the same alone isn't found" {
  costs = [0, 5, 7, 12].map(car => Itemized { car })
  expect find(Allocation(costs, 2)) == []
}
