// Splits each bill into what's paid for the car, the add-ons, the insurance and the mileage.
//
// A Shapley share of a sum is the sum of the shares of its parts. So each part is averaged over the
// joining orders as the whole cost is, and a neighbor's parts add up to their exact share.
import ./packages { Itemized }
import ./pricing { Allocation }
import ./rounding
import ./shapley

pub table Part | heading: Str | in_sentence: Str {
  car          | "Car"        | "the car"
  add_ons      | "Add-ons"    | "add-ons"
  insurance    | "Insurance"  | "insurance"
  mileage      | "Mileage"    | "mileage"
}

pub fn Part.of(self, cost: Itemized) -> Int {
  match self {
    :car => cost.car
    :add_ons => cost.add_ons
    :insurance => cost.insurance
    :mileage => cost.mileage
  }
}

fn Part.of_each(self, costs: [Itemized]) -> List<Int> {
  claim result == spent_on(self, costs)

  costs.map(cost => @of(cost))
}

// One neighbor's parts, in the order of `Part.all`.
pub data Breakdown {
  shares: List<i128>,  // Exact, in the same unit as an Allocation's shares.
  cents: List<Int>,    // Rounded so that they add up to the bill.
}

// What every group's package spends on one part. This doesn't call `Part.of`, which it checks.
spec fn spent_on(part: Part, costs: [Itemized]) -> [Int] {
  match part {
    :car => costs.map(cost => cost.car)
    :add_ons => costs.map(cost => cost.add_ons)
    :insurance => costs.map(cost => cost.insurance)
    :mileage => costs.map(cost => cost.mileage)
  }
}

// What a neighbor adds to one part of the cost, totaled over every order of joining.
spec fn added_to(part: Part, allocation: Allocation, person: Int) -> Int {
  people = allocation.bills.size
  shapley.added_in_all_orders(spent_on(part, allocation.costs), people, person, 0, people)
}

// Each exact part is that part's average over the orders, and rounding moves it by under a cent.
pub spec fn has_average_parts(row: Breakdown, allocation: Allocation, person: Int) -> Bool {
  orders = shapley.factorial(allocation.bills.size)
  row.shares.size == Part.all.size and row.cents.size == Part.all.size and every part: Part {
    row.shares[Int(part)] == added_to(part, allocation, person)
      and -orders < row.cents[Int(part)] * orders - added_to(part, allocation, person) < orders
  }
}

pub fn of(allocation: Allocation) -> List<Breakdown> {
  claim result.size == allocation.bills.size
  claim every person, row in result { row.cents.sum() == allocation.bills[person] }
  claim every person, row in result { has_average_parts(row, allocation, person) }
  claim every row in result {
    rounding.follows_rule(row.shares, shapley.factorial(allocation.bills.size), row.cents)
  }

  people = allocation.bills.size
  by_part = Part.all.map(part => shapley.added_costs(part.of_each(allocation.costs), people))
  var rows = List<Breakdown>()
  for person, bill in allocation.bills {
    shares = by_part.map(column => column[person])
    proof shapley.parts_add_up(
      pricing.totals(allocation.costs),
      Part.car.of_each(allocation.costs),
      Part.add_ons.of_each(allocation.costs),
      Part.insurance.of_each(allocation.costs),
      Part.mileage.of_each(allocation.costs),
      person,
      people,
      allocation.costs.size,
    )
    prove shares.sum() == shares[0] + shares[1] + shares[2] + shares[3]
    prove shares.sum() == allocation.shares[person]
    cents = rounding.round_shares(shares, shapley.order_count(people), bill)
    rows.push(Breakdown { shares, cents })
  }

  rows
}
