// What follows from averaging over orders, each by induction on the people who are still to join.
part of shapley

// The part of `added_in_all_orders` that comes from the orders in which `next` is the next to join.
spec fn added_via(
  costs: [Int],
  people: Int,
  person: Int,
  joined: Group,
  waiting: Int,
  next: Int,
) -> Int {
  if is_member(joined, next) {
    0
  } else if next == person {
    (cost_of(costs, joined_by(joined, next)) - cost_of(costs, joined)) * factorial(waiting - 1)
  } else {
    added_in_all_orders(costs, people, person, joined_by(joined, next), waiting - 1)
  }
}

pub proof fn adds_at_least_nothing(
  costs: [Int],
  people: Headcount,
  person: Person,
  joined: Group,
  waiting: Int,
) {
  require costs.size == 1 << people,
    person < people,
    joined < costs.size,
    never_lowers_cost(costs, person)
  decreases waiting
  claim added_in_all_orders(costs, people, person, joined, waiting) >= 0

  if waiting > 0 {
    prove every next in 0..people {
      added_via(costs, people, person, joined, waiting, next) >= 0
    } by {
      adds_at_least_nothing(costs, people, person, joined_by(joined, next), waiting - 1)
    }
  }
}

pub proof fn equals_add_the_same(
  costs: [Int],
  people: Headcount,
  a: Person,
  b: Person,
  joined: Group,
  waiting: Int,
) {
  require costs.size == 1 << people, a < people, b < people, a != b, joined < costs.size
  require are_interchangeable(costs, a, b), not is_member(joined, a), not is_member(joined, b)
  decreases waiting
  claim added_in_all_orders(costs, people, a, joined, waiting)
    == added_in_all_orders(costs, people, b, joined, waiting)

  if waiting > 0 {
    prove every next in 0..people {
      if next != a and next != b {
        added_via(costs, people, a, joined, waiting, next)
          == added_via(costs, people, b, joined, waiting, next)
      }
    } by {
      if next != a and next != b {
        equals_add_the_same(costs, people, a, b, joined_by(joined, next), waiting - 1)
      }
    }

    equals_follow_each_other(costs, people, a, b, joined, waiting - 1)
    sum_with_two_swapped(
      people,
      a,
      b,
      next => added_via(costs, people, a, joined, waiting, next),
      next => added_via(costs, people, b, joined, waiting, next),
    )
  }
}

// What `a` adds once `b` has joined is what `b` adds once `a` has.
proof fn equals_follow_each_other(
  costs: [Int],
  people: Headcount,
  a: Person,
  b: Person,
  joined: Group,
  waiting: Int,
) {
  require costs.size == 1 << people, a < people, b < people, a != b, joined < costs.size
  require are_interchangeable(costs, a, b), not is_member(joined, a), not is_member(joined, b)
  decreases waiting

  spec with_a = joined_by(joined, a)
  spec with_b = joined_by(joined, b)
  claim added_in_all_orders(costs, people, a, with_b, waiting)
    == added_in_all_orders(costs, people, b, with_a, waiting)

  if waiting > 0 {
    prove every next in 0..people {
      if next != a and next != b {
        added_via(costs, people, a, with_b, waiting, next)
          == added_via(costs, people, b, with_a, waiting, next)
      }
    } by {
      if next != a and next != b {
        prove joined_by(with_a, next) == joined_by(joined_by(joined, next), a)
        prove joined_by(with_b, next) == joined_by(joined_by(joined, next), b)
        prove is_member(with_a, next) == is_member(with_b, next)
        equals_follow_each_other(costs, people, a, b, joined_by(joined, next), waiting - 1)
      }
    }

    prove joined_by(with_a, b) == joined_by(with_b, a)
    sum_with_two_swapped(
      people,
      a,
      b,
      next => added_via(costs, people, a, with_b, waiting, next),
      next => added_via(costs, people, b, with_a, waiting, next),
    )
  }
}

proof fn sum_with_two_swapped(count: Int, a: Int, b: Int, f: fn(Int) -> Int, g: fn(Int) -> Int) {
  require count >= 0, a >= 0, b >= 0, a != b
  require every at in 0..count { at == a or at == b or f(at) == g(at) }
  claim range_list(0, count).sum(f) - range_list(0, count).sum(g)
    == (if a < count { f(a) - g(a) } else { 0 }) + (if b < count { f(b) - g(b) } else { 0 })

  if count > 0 { sum_with_two_swapped(count - 1, a, b, f, g) }
}
