part of shapley

// The shares add up to what the whole group costs.
pub proof fn shares_add_up(costs: [Int], people: Headcount, totals: [i128]) {
  require costs.size == 1 << people, costs[0] == 0, totals.size == people
  require every person, total in totals { total == added_cost(costs, person, people) }
  claim totals.sum() == costs[costs.size - 1] * factorial(people)

  spec all_groups = range_list(0, costs.size)
  spec everyone = costs.size - 1
  spec whole = costs[everyone] * factorial(people)
  prove every group in all_groups {
    range_list(0, people).sum(person => term(costs, group, person, people))
      == if group == everyone { whole } else { 0 }
  } by {
    terms_cancel(costs, group, people)
  }

  sum_by_rows_or_columns(
    all_groups,
    range_list(0, people),
    (group, person) => term(costs, group, person, people),
    group => if group == everyone { whole } else { 0 },
    person => added_cost(costs, person, people),
  )
  prove all_groups.sum(group => if group == everyone { whole } else { 0 }) == whole
}

// What a group's members are charged for it, the outsiders are credited, unless there are none.
proof fn terms_cancel(costs: [Int], group: Group, people: Headcount) {
  require costs.size == 1 << people, costs[0] == 0, group < costs.size
  claim range_list(0, people).sum(person => term(costs, group, person, people))
    == if group == costs.size - 1 { costs[group] * factorial(people) } else { 0 }

  spec size = size_of(group, people)
  groups.sizes_at_the_ends(group, people)
  prove (group & ((1 << people) - 1)) == group
  weights_so_far(group, people, people)
  prove size * orders_after(size - 1, people) - (people - size) * orders_after(size, people)
    == (if size == people { factorial(people) } else if size == 0 { -factorial(people) } else { 0 })
  sum_scaled(
    range_list(0, people),
    costs[group],
    person => weight(group, person, people),
    person => term(costs, group, person, people),
  )
}

proof fn weights_so_far(group: Group, people: Headcount, done: Int) {
  require 0 <= done <= people

  spec size = size_of(group, people)
  spec members = size_of(group, done)
  claim range_list(0, done).sum(person => weight(group, person, people))
    == members * orders_after(size - 1, people) - (done - members) * orders_after(size, people)

  if done > 0 { weights_so_far(group, people, done - 1) }
}

// If each cost has four parts, a person's shares of those add up to their share of the whole.
pub proof fn parts_add_up(
  whole: [Int],
  a: [Int],
  b: [Int],
  c: [Int],
  d: [Int],
  person: Int,
  people: Int,
  done: Int,
) {
  require [a.size, b.size, c.size, d.size].all(size => size == whole.size), 0 <= done <= whole.size
  require every group, cost in whole { cost == a[group] + b[group] + c[group] + d[group] }
  claim terms(whole, done, person, people)
    == terms(a, done, person, people)
      + terms(b, done, person, people)
      + terms(c, done, person, people)
      + terms(d, done, person, people)

  if done > 0 { parts_add_up(whole, a, b, c, d, person, people, done - 1) }
}
