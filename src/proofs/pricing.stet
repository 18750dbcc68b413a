part of pricing

proof fn shares_are_fair(street: Street, costs: [Int]) {
  require prices_every_group(costs, street)

  spec people = street.neighbors.size
  claim every person in 0..people {
    shapley.added_in_all_orders(costs, people, person, 0, people) >= 0
  } by {
    prove every group: Group {
      if group < costs.size {
        costs[group] <= shapley.cost_of(costs, joined_by(group, person))
      }
    } by {
      if group < costs.size { joining_costs_no_less(street, costs, group, person) }
    }

    shapley.adds_at_least_nothing(costs, people, person, 0, people)
  }

  claim every a in 0..people {
    every b in 0..people {
      if have_identical_needs(street.neighbors[a], street.neighbors[b]) {
        shapley.added_in_all_orders(costs, people, a, 0, people)
          == shapley.added_in_all_orders(costs, people, b, 0, people)
      }
    }
  } by {
    if a != b and have_identical_needs(street.neighbors[a], street.neighbors[b]) {
      twins_add_the_same(street, costs, a, b)
    }
  }
}

proof fn twins_add_the_same(street: Street, costs: [Int], a: Person, b: Person) {
  spec people = street.neighbors.size

  require prices_every_group(costs, street), a < people, b < people, a != b
  require have_identical_needs(street.neighbors[a], street.neighbors[b])

  claim shapley.added_in_all_orders(costs, people, a, 0, people)
    == shapley.added_in_all_orders(costs, people, b, 0, people)

  prove every group: Group {
    if group < costs.size and not is_member(group, a) and not is_member(group, b) {
      shapley.cost_of(costs, joined_by(group, a)) == shapley.cost_of(costs, joined_by(group, b))
    }
  } by {
    if group < costs.size and not is_member(group, a) and not is_member(group, b) {
      // Neither costs more than the other.
      a_twin_costs_no_more(street, costs, group, a, b)
      a_twin_costs_no_more(street, costs, group, b, a)
    }
  }

  shapley.equals_add_the_same(costs, people, a, b, 0, people)
}

// Any package that serves the group with `a` also serves it with `b`.
proof fn a_twin_costs_no_more(street: Street, costs: [Int], group: Group, a: Person, b: Person) {
  require prices_every_group(costs, street), a < street.neighbors.size, b < street.neighbors.size
  require have_identical_needs(street.neighbors[a], street.neighbors[b])
  require group < costs.size, not is_member(group, a), not is_member(group, b)

  spec with_a = joined_by(group, a)
  spec with_b = joined_by(group, b)
  claim shapley.cost_of(costs, with_b) <= shapley.cost_of(costs, with_a)

  prove 0 < with_a < costs.size and 0 < with_b < costs.size

  // Both add the same miles.
  joining_adds_miles(street.neighbors, group, a)
  joining_adds_miles(street.neighbors, group, b)

  prove every package: Package {
    if serves(package, street, with_a) { serves(package, street, with_b) }
  }
}

// The larger group's package would also serve the smaller one, driven for no more miles.
proof fn joining_costs_no_less(street: Street, costs: [Int], group: Group, person: Person) {
  require prices_every_group(costs, street), person < street.neighbors.size, group < costs.size

  spec larger = joined_by(group, person)
  claim costs[group] <= shapley.cost_of(costs, larger)

  prove 0 < larger < costs.size
  if group > 0 and not is_member(group, person) {
    joining_adds_miles(street.neighbors, group, person)  // So the smaller group drives no further.

    prove every package: Package {
      if serves(package, street, larger) { costs[group] <= price(package) }
    } by {
      if serves(package, street, larger) {
        spec driven_less = Package { ..package, miles: miles_of(street.neighbors, group) }
        prove serves(driven_less, street, group)
        prove price(driven_less) <= price(package)  // Only the mileage differs.
      }
    }
  }
}

proof fn joining_adds_miles(neighbors: [Neighbor], group: Group, person: Person) {
  require not is_member(group, person)
  claim miles_of(neighbors, joined_by(group, person))
    == miles_of(neighbors, group)
      + if person < neighbors.size { neighbors[person].miles } else { 0 }

  if neighbors.size > 0 {
    joining_adds_miles(neighbors[..neighbors.size - 1], group, person)
  }
}

// The whole street's package would serve any smaller group, driven for no more miles.
proof fn one_for_all_serves_every_group(street: Street, package: Package) {
  spec everyone = (1 << street.neighbors.size) - 1
  claim if serves(package, street, everyone) { not has_unserved_group(street) }

  if serves(package, street, everyone) {
    prove every group in 1..1 << street.neighbors.size {
      any other: Package { serves(other, street, group) }
    } by {
      fewer_drive_no_further(street.neighbors, group, everyone)
      spec driven_less = Package { ..package, miles: miles_of(street.neighbors, group) }
      prove serves(driven_less, street, group)
    }
  }
}

proof fn fewer_drive_no_further(neighbors: [Neighbor], group: Int, everyone: Int) {
  require every person in 0..neighbors.size { is_member(everyone, person) }
  claim miles_of(neighbors, group) <= miles_of(neighbors, everyone)

  if neighbors.size > 0 {
    fewer_drive_no_further(neighbors[..neighbors.size - 1], group, everyone)
  }
}
