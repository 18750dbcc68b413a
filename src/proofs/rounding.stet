part of rounding

pub proof fn keeps_signs(numerators: [Int], denominator: Int, cents: [Int]) {
  require follows_rule(numerators, denominator, cents), every share in numerators { share >= 0 }
  claim every rounded in cents { rounded >= 0 }
}

// The rule leaves no choice, and doesn't depend on the terms that the fractions are written in.
pub proof fn has_one_answer(
  numerators: [Int],
  denominator: Int,
  cents: [Int],
  factor: Int,
  scaled: [Int],
  others: [Int],
) {
  require factor > 0, scaled.size == numerators.size
  require every at, numerator in numerators { scaled[at] == factor * numerator }
  require follows_rule(numerators, denominator, cents)
  require follows_rule(scaled, factor * denominator, others), others.sum() == cents.sum()
  claim others == cents

  prove every up in 0..cents.size {
    every down in 0..cents.size { not (others[up] > cents[up] and others[down] < cents[down]) }
  } by {
    if others[up] > cents[up] and others[down] < cents[down] {
      differ_by_one(numerators[up], denominator, factor, cents[up], others[up])
      differ_by_one(numerators[down], denominator, factor, cents[down], others[down])
      spec kept = numerators[up] - cents[up] * denominator
      spec raised = numerators[down] - others[down] * denominator
      prove has_priority(raised, down, kept, up)
      prove has_priority(factor * kept, up, factor * raised, down)
    }
  }

  if every at in 0..cents.size { others[at] <= cents[at] } {
    none_is_less(others, cents)
  } else {
    none_is_less(cents, others)
  }
}

// Two roundings of one share can only be its floor and its ceiling.
proof fn differ_by_one(share: Int, denominator: Int, factor: Int, cents: Int, other: Int) {
  require factor > 0, -denominator < cents * denominator - share < denominator
  require -(factor * denominator)
    < other * (factor * denominator) - factor * share
    < factor * denominator
  claim if other > cents {
    other == cents + 1
      and cents * denominator < share
      and other * (factor * denominator) > factor * share
  }

  claim if other < cents {
    other == cents - 1
      and cents * denominator > share
      and other * (factor * denominator) < factor * share
  }

  prove -denominator < other * denominator - share < denominator
}

proof fn none_is_less(low: [Int], high: [Int]) {
  require low.size == high.size, every at in 0..low.size { low[at] <= high[at] }
  claim low.sum() < high.sum() or low == high

  if low.size > 0 { none_is_less(low[1..], high[1..]) }
}
