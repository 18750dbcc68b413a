// Shapley shares: what each person adds to the cost, averaged over every order of joining.
part proofs/fairness, proofs/orders, proofs/shapley

import ./groups { Group, Headcount, Person, includes, is_member, joined_by, size_of }

pub spec fn factorial(n: Int) -> Int {
  claim result >= 1

  if n <= 0 { 1 } else { n * factorial(n - 1) }
}

// The definition of a share, before it's divided by the number of orders. `joined` have joined
// already, and `waiting` people, including `person`, are still to come. This totals what `person`
// adds to the cost over every order in which they could.
pub spec fn added_in_all_orders(
  costs: [Int],
  people: Int,
  person: Int,
  joined: Group,
  waiting: Int,
) -> Int {
  decreases waiting

  if waiting <= 0 { return 0 }
  range_list(0, people).sum(next => {
    if is_member(joined, next) {
      0
    } else if next == person {
      // However the others follow, the person has added the same amount.
      (cost_of(costs, joined_by(joined, next)) - cost_of(costs, joined)) * factorial(waiting - 1)
    } else {
      added_in_all_orders(costs, people, person, joined_by(joined, next), waiting - 1)
    }
  })
}

pub spec fn cost_of(costs: [Int], group: Int) -> Int { costs.get(group) else 0 }

// Whichever of the two joins a group that has neither, the cost is the same.
pub spec fn are_interchangeable(costs: [Int], a: Int, b: Int) -> Bool {
  every group: Group {
    if group < costs.size and not is_member(group, a) and not is_member(group, b) {
      cost_of(costs, joined_by(group, a)) == cost_of(costs, joined_by(group, b))
    }
  }
}

pub spec fn never_lowers_cost(costs: [Int], person: Int) -> Bool {
  every group: Group {
    if group < costs.size {
      cost_of(costs, group) <= cost_of(costs, joined_by(group, person))
    }
  }
}

spec fn orders_after(size: Int, people: Int) -> Int {
  if 0 <= size < people { factorial(size) * factorial(people - 1 - size) } else { 0 }
}

// How many times a group's cost counts toward a person, over all joining orders.
spec fn weight(group: Int, person: Int, people: Int) -> Int {
  size = size_of(group, people)
  if is_member(group, person) {
    orders_after(size - 1, people)
  } else {
    -orders_after(size, people)
  }
}

spec fn term(costs: [Int], group: Int, person: Int, people: Int) -> Int {
  cost_of(costs, group) * weight(group, person, people)
}

spec fn terms(costs: [Int], done: Int, person: Int, people: Int) -> Int {
  range_list(0, done).sum(group => term(costs, group, person, people))
}

// Shapley's formula, times the number of joining orders.
pub spec fn added_cost(costs: [Int], person: Int, people: Int) -> Int {
  terms(costs, costs.size, person, people)
}

// The number of orders in which some people can join, which is their factorial.
pub fn order_count(people: Int) -> Int {
  require 0 <= people <= groups.max_people
  claim result == factorial(people)

  var count = 1
  for factor in 1..=people { count *= factor }
  count
}

// Returns what each person adds to the cost, totaled over all joining orders. Dividing that by
// `order_count(people)` gives the share, so shares stay exact. `costs` has every group's cost.
//
// There are too many orders to walk through, so this visits each group once instead. The group's
// cost counts toward a member for each order in which that member completes the group, and against
// an outsider for each order in which that outsider is the next to join it.
pub fn added_costs(costs: [Int], people: Headcount) -> List<i128> {
  require costs.size == 1 << people
  claim result.size == people
  claim every person, total in result { total == added_cost(costs, person, people) }
  claim every person, total in result {
    total == added_in_all_orders(costs, people, person, 0, people)
  } by {
    formula_covers_all_orders(costs, people, person)
  }

  var totals = List.filled(people, i128(0))
  for group, cost in costs {
    invariant every at, total in totals { total == terms(costs, group, at, people) }

    size = groups.members(group, people).size
    for_member = i128(cost) * orders_joining_after(size - 1, people)
    for_outsider = -i128(cost) * orders_joining_after(size, people)
    for person in 0..people {
      totals[person] += if groups.has(group, person) { for_member } else { for_outsider }
    }
  }

  totals
}

// The number of orders in which a given person joins right after a given group of `size` others.
fn orders_joining_after(size: Int, people: Headcount) -> Int {
  claim result == orders_after(size, people)

  if 0 <= size < people { order_count(size) * order_count(people - 1 - size) } else { 0 }
}
