// Finds the subgroups that would pay less on their own.
import ./groups { Group, is_member }
import ./pricing { Allocation }
import ./shapley

pub data Breakaway {
  group: Group,
  saving: Int,  // Its members' bills less the cost of its own cheapest package, in cents.
}

pub spec fn owed_by(group: Int, bills: [Int]) -> Int {
  range_list(0, bills.size).sum(person => if is_member(group, person) { bills[person] } else { 0 })
}

spec fn saving_of(group: Int, allocation: Allocation) -> Int {
  owed_by(group, allocation.bills) - shapley.cost_of(pricing.totals(allocation.costs), group)
}

spec fn comes_before(a: Breakaway, b: Breakaway) -> Bool {
  a.saving > b.saving or (a.saving == b.saving and a.group < b.group)
}

// What the group would save if it paid its exact shares, in the same unit as those.
spec fn exact_saving_of(group: Int, allocation: Allocation) -> Int {
  people = allocation.shares.size
  members = range_list(0, people).filter(person => is_member(group, person))
  members.sum(person => allocation.shares[person])
    - shapley.cost_of(pricing.totals(allocation.costs), group) * shapley.factorial(people)
}

// The largest saving comes first.
pub fn find(allocation: Allocation) -> List<Breakaway> {
  claim every breakaway in result {
    0 < breakaway.group < allocation.costs.size
      and breakaway.saving == saving_of(breakaway.group, allocation)
      and breakaway.saving > 0
  }

  claim every group in 1..allocation.costs.size {
    if saving_of(group, allocation) > 0 {
      any breakaway in result { breakaway.group == group }
    }
  }

  // Ties stay in the order of the groups' numbers, so no group is listed twice.
  claim every later in 0..result.size {
    every earlier in 0..later { comes_before(result[earlier], result[later]) }
  }

  var found = List<Breakaway>()
  for group in 1..allocation.costs.size {
    invariant every breakaway in found { breakaway.group < group }
    invariant every later in 0..found.size {
      every earlier in 0..later { found[earlier].group < found[later].group }
    }

    saving = billed(allocation.bills, group) - allocation.costs[group].total()
    if saving > 0 { found.push(Breakaway { group, saving }) }
  }

  found.sort_by_int(breakaway => -breakaway.saving)
  found
}

pub fn billed(bills: [Int], group: Group) -> Int {
  claim result == owed_by(group, bills)

  var total = 0
  for person, bill in bills {
    if groups.has(group, person) { total += bill }
  }

  total
}

// Returns true if the group would save nothing if it paid its exact shares.
pub fn Breakaway.is_from_rounding(self, allocation: Allocation) -> Bool {
  claim result == (exact_saving_of(@group, allocation) <= 0)

  people = allocation.shares.size
  exact = groups.members(@group, people).sum(person => allocation.shares[person])
  exact <= i128(allocation.costs[@group].total()) * shapley.order_count(people)
}
