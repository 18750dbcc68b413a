// Prices every subgroup of a street, and allocates the whole street's cost by Shapley shares.
part proofs/pricing

import ./catalog { Name }
import ./groups { Group, Headcount, Person, is_member, joined_by }
import ./packages { Itemized, Needs, Package, is_adequate, itemizes, price }
import ./rounding
import ./shapley
import ./street { Neighbor, Street }

pub type Allocation {
  // What each group's cheapest package costs.
  pub readonly costs: List<Itemized>,
  // Each neighbor's exact share, in cents times the number of joining orders.
  pub readonly shares: List<i128>,
  // What each neighbor pays, in cents.
  pub readonly bills: List<Int>,
}
  claim 1 <= @bills.size <= groups.max_people
  claim @shares.size == @bills.size and @costs.size == 1 << @bills.size
  claim every person, share in @shares {
    share == shapley.added_cost(totals(@costs), person, @bills.size)
  }

  // A share is what its neighbor adds, over every order of joining.
  claim every person, share in @shares {
    share == shapley.added_in_all_orders(totals(@costs), @bills.size, person, 0, @bills.size)
  }

  // The bills add up to what the whole street's package costs.
  claim @bills.sum() == totals(@costs)[@costs.size - 1]
  claim rounding.follows_rule(@shares, shapley.factorial(@bills.size), @bills)

pub spec fn totals(costs: [Itemized]) -> [Int] {
  costs.map(cost => cost.car + cost.add_ons + cost.insurance + cost.mileage)
}

pub fn Allocation.new(take costs: List<Itemized>, people: Headcount) -> Allocation {
  require costs.size == 1 << people, costs[0] == Itemized {}
  claim result.costs == old costs and result.bills.size == people

  cents = costs.map(cost => cost.total())
  prove cents == totals(costs)
  shares = shapley.added_costs(cents, people)
  proof shapley.shares_add_up(cents, people, shares)
  total = cents[groups.everyone(people)]
  bills = rounding.round_shares(shares, shapley.order_count(people), total)
  Allocation { costs, shares, bills }
}

// No package suits this group, though one suits it without any one of its members.
pub data NoPackage { group: Group }

spec fn miles_of(neighbors: [Neighbor], group: Int) -> Int {
  claim result >= 0

  last = neighbors.last() else return 0
  earlier = neighbors[..neighbors.size - 1]
  miles_of(earlier, group) + if is_member(group, earlier.size) { last.miles } else { 0 }
}

// The package covers the group's miles, and suits each member.
pub spec fn serves(package: Package, street: Street, group: Int) -> Bool {
  package.miles == miles_of(street.neighbors, group)
    and every person, neighbor in street.neighbors {
      if is_member(group, person) {
        Neighbor { seats, risk, features, .. } = neighbor
        is_adequate(package, street.catalog, Needs { seats, miles: package.miles, risk, features })
      }
    }
}

pub spec fn is_lowest_cost(cost: Int, street: Street, group: Int) -> Bool {
  (any package: Package { serves(package, street, group) and price(package) == cost })
    and every package: Package {
      if serves(package, street, group) { cost <= price(package) }
    }
}

pub spec fn prices_every_group(costs: [Int], street: Street) -> Bool {
  costs.size == 1 << street.neighbors.size
    and costs[0] == 0
    and every group in 1..costs.size { is_lowest_cost(costs[group], street, group) }
}

pub spec fn is_allocation_of(allocation: Allocation, street: Street) -> Bool {
  allocation.bills.size == street.neighbors.size
    and prices_every_group(totals(allocation.costs), street)
}

// The parts of each group's cost are those of one package that serves it.
spec fn itemizes_every_group(costs: [Itemized], street: Street) -> Bool {
  every group in 1..costs.size {
    any package: Package {
      serves(package, street, group) and itemizes(costs[group], package)
    }
  }
}

// Features may be listed in any order.
pub spec fn have_identical_needs(a: Neighbor, b: Neighbor) -> Bool {
  a.seats == b.seats
    and a.miles == b.miles
    and a.risk == b.risk
    and (every feature in a.features { b.features.has(feature) })
    and every feature in b.features { a.features.has(feature) }
}

spec fn has_unserved_group(street: Street) -> Bool {
  any group in 1..1 << street.neighbors.size {
    every package: Package { not serves(package, street, group) }
  }
}

// No package serves the group, but there's one for each smaller group of its members.
spec fn is_smallest_unserved(group: Group, street: Street) -> Bool {
  0 < group < 1 << street.neighbors.size
    and (every package: Package { not serves(package, street, group) })
    and every part: Group {
      if 0 < part < group and groups.includes(group, part) {
        any package: Package { serves(package, street, part) }
      }
    }
}

// The least that meets the needs of each member among `neighbors`.
spec fn is_combined(needs: Needs, neighbors: [Neighbor], group: Group) -> Bool {
  needs.miles == miles_of(neighbors, group)
    and every person, neighbor in neighbors {
      if is_member(group, person) {
        neighbor.seats <= needs.seats
          and neighbor.risk <= needs.risk
          and every feature in neighbor.features { needs.features.has(feature) }
      }
    }
    and (needs.seats == 1 or any person, neighbor in neighbors {
      is_member(group, person) and neighbor.seats == needs.seats
    })
    and (needs.risk == 0 or any person, neighbor in neighbors {
      is_member(group, person) and neighbor.risk == needs.risk
    })
    and every feature in needs.features {
      any person, neighbor in neighbors {
        is_member(group, person) and neighbor.features.has(feature)
      }
    }
}

// A group takes turns with the car, so only its miles add up.
pub fn needs_of(neighbors: [Neighbor], group: Group) -> Needs {
  claim is_combined(result, neighbors, group)

  var needs = Needs { seats: 1, miles: 0, risk: 0, features: [] }
  for person, neighbor in neighbors {
    invariant is_combined(needs, neighbors[..person], group)

    if not groups.has(group, person) { continue }
    needs.seats = max(needs.seats, neighbor.seats)
    needs.miles += neighbor.miles
    needs.risk = max(needs.risk, neighbor.risk)
    spec before = needs.features
    for at, feature in neighbor.features {
      invariant every name: Name {
        needs.features.has(name) == (before.has(name) or neighbor.features[..at].has(name))
      }

      needs.features.push_unique(feature)
    }
  }

  needs
}

pub fn package_for(street: Street, group: Group) -> Package {
  require 0 < group < 1 << street.neighbors.size
  claim if succeeds { serves(result, street, group) }
  claim every other: Package {
    if serves(other, street, group) { succeeds and price(result) <= price(other) }
  }

  needs = needs_of(street.neighbors, group)
  proof groups.has_a_member(group, street.neighbors.size)

  // Meeting the combined needs is the same as suiting each member.
  prove every package: Package {
    serves(package, street, group) == is_adequate(package, street.catalog, needs)
  }

  packages.cheapest(street.catalog, needs) else fail NoPackage { group }
}

// For a street whose cost has been allocated already, which shows that every group has a package.
pub fn known_package(street: Street, group: Group) -> Package {
  claim serves(result, street, group) and is_lowest_cost(price(result), street, group)

  package_for(street, group) catch _ { panic("every group has been priced") }
}

// A group's own subgroups have lower numbers, so a failure names no more people than it has to.
fn price_groups(street: Street) -> List<Itemized> {
  claim if succeeds {
    prices_every_group(totals(result), street)
  } else {
    has_unserved_group(street)
  }

  claim if succeeds { itemizes_every_group(result, street) }
  claim if fails NoPackage { group } { is_smallest_unserved(group, street) }

  var costs: List<Itemized> = [Itemized {}]  // With nobody in the group, there's no car.
  for group in 1..1 << street.neighbors.size { costs.push(package_for(street, group).itemized()) }

  costs
}

pub fn allocate(street: Street) -> Allocation {
  claim if succeeds {
    prices_every_group(totals(result.costs), street)
  } else {
    has_unserved_group(street)
  }

  claim if fails NoPackage { group } { is_smallest_unserved(group, street) }

  // Neighbors who could all share one package are never turned away.
  claim every package: Package {
    if serves(package, street, (1 << street.neighbors.size) - 1) { succeeds }
  } by {
    one_for_all_serves_every_group(street, package)
  }

  claim if succeeds { itemizes_every_group(result.costs, street) }
  claim if succeeds { result.bills.size == street.neighbors.size }
  claim if succeeds {
    every bill in result.bills { bill >= 0 }
  }

  claim if succeeds {
    every share in result.shares { share >= 0 }
  }

  claim if succeeds {
    every a, first in street.neighbors {
      every b, second in street.neighbors {
        if have_identical_needs(first, second) { result.shares[a] == result.shares[b] }
      }
    }
  }

  allocation = Allocation(price_groups(street), street.neighbors.size)
  proof shares_are_fair(street, totals(allocation.costs))
  allocation
}
