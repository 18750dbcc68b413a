// Shows that the formula over groups gives the same totals as walking through every order.
part of shapley

pub proof fn formula_covers_all_orders(costs: [Int], people: Headcount, person: Person) {
  require costs.size == 1 << people, person < people
  claim added_cost(costs, person, people) == added_in_all_orders(costs, people, person, 0, people)

  formula_covers_the_rest(costs, people, person, 0, people)
  sum_same(
    range_list(0, costs.size),
    group => term(costs, group, person, people),
    group => cost_of(costs, group) * weight_from(0, group, person, people),
  )
}

// As `weight`, for the orders in which the rest follow `joined`.
spec fn weight_from(joined: Group, group: Int, person: Int, people: Int) -> Int {
  if not (0 <= group < 1 << groups.max_people and includes(group, joined)) { return 0 }
  ahead = size_of(group, people) - size_of(joined, people) - Int(is_member(group, person))
  behind = people - size_of(group, people) - Int(not is_member(group, person))
  if ahead < 0 or behind < 0 { return 0 }
  orders = factorial(ahead) * factorial(behind)
  if is_member(group, person) { orders } else { -orders }
}

spec fn formula_from(costs: [Int], joined: Group, person: Int, people: Int) -> Int {
  range_list(0, costs.size)
    .sum(group => cost_of(costs, group) * weight_from(joined, group, person, people))
}

// The part of `weight_from` that comes from the orders in which `next` is the next to join.
spec fn weight_via(joined: Group, next: Int, group: Int, person: Int, people: Int) -> Int {
  if is_member(joined, next) { return 0 }
  if next != person {
    return weight_from(joined_by(joined, next), group, person, people)
  }

  endings = factorial(people - size_of(joined, people) - 1)
  if group == joined_by(joined, person) { endings } else if group == joined { -endings } else { 0 }
}

spec fn formula_via(costs: [Int], joined: Group, next: Int, person: Int, people: Int) -> Int {
  range_list(0, costs.size)
    .sum(group => cost_of(costs, group) * weight_via(joined, next, group, person, people))
}

proof fn formula_covers_the_rest(
  costs: [Int],
  people: Headcount,
  person: Person,
  joined: Group,
  waiting: Int,
) {
  require costs.size == 1 << people, person < people, joined < costs.size
  require not is_member(joined, person), waiting == people - size_of(joined, people)
  decreases waiting
  claim formula_from(costs, joined, person, people)
    == added_in_all_orders(costs, people, person, joined, waiting)

  groups.joining_adds_one(joined, person, people)
  prove waiting > 0
  prove every next in 0..people {
    if not is_member(joined, next) and next != person {
      formula_via(costs, joined, next, person, people)
        == added_in_all_orders(costs, people, person, joined_by(joined, next), waiting - 1)
    }
  } by {
    if not is_member(joined, next) and next != person {
      groups.joining_adds_one(joined, next, people)
      formula_covers_the_rest(costs, people, person, joined_by(joined, next), waiting - 1)
    }
  }

  prove every next in 0..people {
    if is_member(joined, next) { formula_via(costs, joined, next, person, people) == 0 }
  }

  when_person_is_next(costs, people, person, joined, costs.size)
  prove formula_via(costs, joined, person, person, people)
    == (cost_of(costs, joined_by(joined, person)) - cost_of(costs, joined)) * factorial(waiting - 1)
  formula_by_next(costs, people, person, joined)
}

proof fn when_person_is_next(
  costs: [Int],
  people: Headcount,
  person: Person,
  joined: Group,
  done: Int,
) {
  require not is_member(joined, person), done >= 0

  spec after = joined_by(joined, person)
  spec endings = factorial(people - size_of(joined, people) - 1)
  claim range_list(0, done)
      .sum(group => cost_of(costs, group) * weight_via(joined, person, group, person, people))
    == (if after < done { cost_of(costs, after) * endings } else { 0 })
      - (if joined < done { cost_of(costs, joined) * endings } else { 0 })

  prove after != joined
  if done > 0 { when_person_is_next(costs, people, person, joined, done - 1) }
}

proof fn formula_by_next(costs: [Int], people: Headcount, person: Person, joined: Group) {
  require costs.size == 1 << people,
    person < people,
    joined < costs.size,
    not is_member(joined, person)
  claim formula_from(costs, joined, person, people)
    == range_list(0, people).sum(next => formula_via(costs, joined, next, person, people))

  prove every group in 0..costs.size {
    cost_of(costs, group) * weight_from(joined, group, person, people) == range_list(0, people)
      .sum(next => cost_of(costs, group) * weight_via(joined, next, group, person, people))
  } by {
    weight_by_next(people, person, joined, group)
    sum_scaled(
      range_list(0, people),
      cost_of(costs, group),
      next => weight_via(joined, next, group, person, people),
      next => cost_of(costs, group) * weight_via(joined, next, group, person, people),
    )
  }

  sum_by_rows_or_columns(
    range_list(0, costs.size),
    range_list(0, people),
    (group, next) => cost_of(costs, group) * weight_via(joined, next, group, person, people),
    group => cost_of(costs, group) * weight_from(joined, group, person, people),
    next => formula_via(costs, joined, next, person, people),
  )
}

// Anyone who is ahead of the person may be next, and (ahead - 1)! for each of them makes ahead!.
proof fn weight_by_next(people: Headcount, person: Person, joined: Group, group: Group) {
  require person < people, joined < 1 << people, group < 1 << people, not is_member(joined, person)
  claim weight_from(joined, group, person, people)
    == range_list(0, people).sum(next => weight_via(joined, next, group, person, people))

  spec after = joined_by(joined, person)
  if includes(group, joined) {
    spec ahead = size_of(group, people) - size_of(joined, people) - Int(is_member(group, person))
    spec behind = people - size_of(group, people) - Int(not is_member(group, person))
    spec sign = if is_member(group, person) { 1 } else { -1 }
    spec step = sign * factorial(ahead - 1) * factorial(behind)
    spec base = if is_member(group, person) { after } else { joined }
    groups.joining_adds_one(joined, person, people)
    prove includes(group, base) and base < 1 << people
    groups.a_part_is_smaller(group, base, people)
    prove ahead >= 0 and (ahead == 0) == (group == base)

    prove every next in 0..people {
      if next != person {
        weight_via(joined, next, group, person, people)
          == if is_member(group, next) and not is_member(joined, next) { step } else { 0 }
      }
    } by {
      if next != person and not is_member(joined, next) {
        prove includes(group, joined_by(joined, next)) == is_member(group, next)
      }
    }

    steps_so_far(people, person, joined, group, step, people)
  } else {
    prove every next in 0..people { not includes(group, joined_by(joined, next)) }
    prove every next in 0..people { weight_via(joined, next, group, person, people) == 0 }
  }
}

proof fn steps_so_far(
  people: Headcount,
  person: Person,
  joined: Group,
  group: Group,
  step: Int,
  done: Int,
) {
  require 0 <= done <= people, includes(group, joined), not is_member(joined, person)
  require every next in 0..people {
    if next != person {
      weight_via(joined, next, group, person, people)
        == if is_member(group, next) and not is_member(joined, next) { step } else { 0 }
    }
  }

  spec ahead =
    size_of(group, done) - size_of(joined, done) - Int(person < done and is_member(group, person))
  claim range_list(0, done).sum(next => weight_via(joined, next, group, person, people))
    == ahead * step
      + if person < done { weight_via(joined, person, group, person, people) } else { 0 }

  if done > 0 { steps_so_far(people, person, joined, group, step, done - 1) }
}
