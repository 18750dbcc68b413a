// Prices every subgroup of a street, and splits the whole street's cost.
import ./groups { Group }
import ./packages { Itemized, Needs, Package }
import ./rounding
import ./shapley
import ./street { Neighbor, Street }

pub data Split {
  costs: List<Itemized>,  // What each group's cheapest package costs.
  shares: List<i128>,  // Each neighbor's exact share, in cents times the number of joining orders.
  bills: List<Int>,  // What each neighbor pays, in cents.
}

// No package suits this group, though one suits it without any one of its members.
pub data NoPackage { group: Group }

// A group takes turns with the car, so only its miles add up.
pub fn needs_of(neighbors: [Neighbor], group: Group) -> Needs {
  var needs = Needs { seats: 1, miles: 0, risk: 0, features: [] }
  for person, neighbor in neighbors {
    if not groups.has(group, person) { continue }
    needs.seats = max(needs.seats, neighbor.seats)
    needs.miles += neighbor.miles
    needs.risk = max(needs.risk, neighbor.risk)
    for feature in neighbor.features { needs.features.push_unique(feature) }
  }

  needs
}

pub fn package_for(street: Street, group: Group) -> Package {
  require group != 0

  packages.cheapest(street.catalog, needs_of(street.neighbors, group)) else fail NoPackage { group }
}

// A group's own subgroups have lower numbers, so a failure names no more people than it has to.
fn price_groups(street: Street) -> List<Itemized> {
  var costs: List<Itemized> = [Itemized {}]  // With nobody in the group, there's no car.
  for group in 1..1 << street.neighbors.size { costs.push(package_for(street, group).itemized()) }
  costs
}

pub fn split(street: Street) -> Split {
  people = street.neighbors.size
  costs = price_groups(street)
  shares = shapley.added_costs(costs.map(cost => cost.total()), people)
  total = costs[groups.everyone(people)].total()
  bills = rounding.round_to_total(shares, shapley.order_count(people), total)
  Split { costs, shares, bills }
}
