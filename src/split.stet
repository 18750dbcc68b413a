// Prices every subgroup of a street, and splits the whole street's cost.
import ./groups { Group, Headcount }
import ./packages { Itemized, Needs, Package }
import ./rounding
import ./shapley
import ./street { Neighbor, Street }

pub type Split {
  // What each group's cheapest package costs.
  pub readonly costs: List<Itemized>,
  // Each neighbor's exact share, in cents times the number of joining orders.
  pub readonly shares: List<i128>,
  // What each neighbor pays, in cents.
  pub readonly bills: List<Int>,
}
  claim 1 <= @bills.size <= groups.max_people
  claim @shares.size == @bills.size and @costs.size == 1 << @bills.size
  claim every person, share in @shares {
    share == shapley.added_cost(totals(@costs), person, @bills.size)
  }

  // A share is what its neighbor adds, over every order of joining.
  claim every person, share in @shares {
    share == shapley.added_in_all_orders(totals(@costs), @bills.size, person, 0, @bills.size)
  }

  // The bills add up to what the whole street's package costs.
  claim @bills.sum() == totals(@costs)[@costs.size - 1]
  claim rounding.follows_rule(@shares, shapley.factorial(@bills.size), @bills)

pub spec fn totals(costs: [Itemized]) -> [Int] {
  costs.map(cost => cost.car + cost.add_ons + cost.insurance + cost.mileage)
}

pub fn Split.new(take costs: List<Itemized>, people: Headcount) -> Split {
  require costs.size == 1 << people, costs[0] == Itemized {}
  claim result.costs == old costs and result.bills.size == people

  cents = costs.map(cost => cost.total())
  prove cents == totals(costs)
  shares = shapley.added_costs(cents, people)
  proof shapley.shares_add_up(cents, people, shares)
  total = cents[groups.everyone(people)]
  bills = rounding.round_to_total(shares, shapley.order_count(people), total)
  Split { costs, shares, bills }
}

// No package suits this group, though one suits it without any one of its members.
pub data NoPackage { group: Group }

// A group takes turns with the car, so only its miles add up.
pub fn needs_of(neighbors: [Neighbor], group: Group) -> Needs {
  var needs = Needs { seats: 1, miles: 0, risk: 0, features: [] }
  for person, neighbor in neighbors {
    if not groups.has(group, person) { continue }
    needs.seats = max(needs.seats, neighbor.seats)
    needs.miles += neighbor.miles
    needs.risk = max(needs.risk, neighbor.risk)
    for feature in neighbor.features { needs.features.push_unique(feature) }
  }

  needs
}

pub fn package_for(street: Street, group: Group) -> Package {
  require group != 0

  packages.cheapest(street.catalog, needs_of(street.neighbors, group)) else fail NoPackage { group }
}

// A group's own subgroups have lower numbers, so a failure names no more people than it has to.
fn price_groups(street: Street) -> List<Itemized> {
  var costs: List<Itemized> = [Itemized {}]  // With nobody in the group, there's no car.
  for group in 1..1 << street.neighbors.size { costs.push(package_for(street, group).itemized()) }
  costs
}

pub fn split(street: Street) -> Split { Split(price_groups(street), street.neighbors.size) }
