// Shapley shares: what each person adds to the cost, averaged over every order of joining.
import ./groups { Headcount }

// The number of orders in which some people can join, which is their factorial.
pub fn order_count(people: Int) -> Int {
  require 0 <= people <= groups.max_people

  var count = 1
  for factor in 1..=people { count *= factor }
  count
}

// Returns what each person adds to the cost, totaled over all joining orders. Dividing that by
// `order_count(people)` gives the share, so shares stay exact. `costs` has every group's cost.
//
// There are too many orders to walk through, so this visits each group once instead. The group's
// cost counts toward a member for each order in which that member completes the group, and against
// an outsider for each order in which that outsider is the next to join it.
pub fn added_costs(costs: [Int], people: Headcount) -> List<i128> {
  require costs.size == 1 << people

  var totals = List.filled(people, i128(0))
  for group, cost in costs {
    size = groups.members(group, people).size
    for_member = i128(cost) * orders_joining_after(size - 1, people)
    for_outsider = -i128(cost) * orders_joining_after(size, people)
    for person in 0..people {
      totals[person] += if groups.has(group, person) { for_member } else { for_outsider }
    }
  }

  totals
}

// The number of orders in which a given person joins right after a given group of `size` others.
fn orders_joining_after(size: Int, people: Headcount) -> Int {
  if 0 <= size < people { order_count(size) * order_count(people - 1 - size) } else { 0 }
}
