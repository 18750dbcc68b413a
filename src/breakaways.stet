// Finds the subgroups that would pay less on their own.
import ./groups { Group }
import ./shapley
import ./split { Split }

pub data Breakaway {
  group: Group,
  saving: Int,  // Its members' bills less the cost of its own cheapest package, in cents.
}

// The largest saving comes first.
pub fn find(shared: Split) -> List<Breakaway> {
  var found = List<Breakaway>()
  for group in 1..shared.costs.size {
    saving = billed(shared.bills, group) - shared.costs[group].total()
    if saving > 0 { found.push(Breakaway { group, saving }) }
  }

  found.sort_by_int(breakaway => -breakaway.saving)
  found
}

pub fn billed(bills: [Int], group: Group) -> Int {
  groups.members(group, bills.size).sum(person => bills[person])
}

// Returns true if the group would save nothing if it paid its exact shares.
pub fn Breakaway.is_from_rounding(self, shared: Split) -> Bool {
  people = shared.shares.size
  exact = groups.members(@group, people).sum(person => shared.shares[person])
  exact <= i128(shared.costs[@group].total()) * shapley.order_count(people)
}
