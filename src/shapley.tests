// Walks through every order in which the people who aren't in `joined` could follow, and adds up
// what each of them adds to the cost. Returns the number of those orders.
fn walk_orders(costs: [Int], joined: Int, edit totals: List<i128>) -> Int {
  if joined == costs.size - 1 { return 1 }
  var orders = 0
  for person in 0..totals.size {
    after = joined | (1 << person)
    if after == joined { continue }
    endings = walk_orders(costs, after, edit totals)
    totals[person] += (i128(costs[after]) - costs[joined]) * endings
    orders += endings
  }

  orders
}

type FewPeople = Int where 1 <= it <= 5

test "the totals are those of walking through every order" (people: FewPeople, drawn: [Int; 32]) {
  costs = drawn[..1 << people]
  var totals = List.filled(people, i128(0))
  expect walk_orders(costs, 0, edit totals) == order_count(people)
  expect added_costs(costs, people) == totals
}

// Littlechild and Owen's airport: each stretch of runway is split among the planes that use it.
test "planes that need runways of 6, 12 and 18 pay 2, 5 and 11" {
  expect added_costs([0, 6, 12, 12, 18, 18, 18, 18], 3) == [2 * 6, 5 * 6, 11 * 6]
}

expect order_count(groups.max_people) == 2_432_902_008_176_640_000
