// Turns exact shares into whole cents that add up.
part proofs/rounding

import big { Integer }

// No share moves by as much as a cent, and one is only rounded up ahead of another by the rule.
pub spec fn follows_rule(numerators: [Int], denominator: Int, cents: [Int]) -> Bool {
  denominator > 0
    and cents.size == numerators.size
    and every at, share in numerators {
      -denominator < cents[at] * denominator - share < denominator
    }
    and every up, raised in numerators {
      every down, lowered in numerators {
        if cents[up] * denominator > raised and cents[down] * denominator <= lowered {
          raised_fraction = raised - (cents[up] - 1) * denominator
          has_priority(raised_fraction, up, lowered - cents[down] * denominator, down)
        }
      }
    }
}

spec fn has_priority(fraction: Int, at: Int, other_fraction: Int, other_at: Int) -> Bool {
  fraction > other_fraction or (fraction == other_fraction and at < other_at)
}

pub spec fn values(numbers: [Integer]) -> [Int] { numbers.map(number => number.value()) }

// Each share is `numerators[i] / denominator` cents, and `total` is within a cent of their sum.
//
// Every share is rounded down. The leftover cents then go, one each, to the shares that lost the
// most by that, and a tie goes to the share that's listed first.
pub fn round_to_total(numerators: [Integer], denominator: Integer, total: Int) -> List<Int> {
  proved require -denominator.value()
    < total * denominator.value() - values(numerators).sum()
    < denominator.value()
  claim result.sum() == total
  claim follows_rule(values(numerators), denominator.value(), result)

  var cents = List<Int>(), lost = List<Integer>()
  for done, numerator in numerators {
    invariant cents.size == done and lost.size == done
    invariant every at in 0..done {
      numerators[at].value() == cents[at] * denominator.value() + lost[at].value()
        and 0 <= lost[at].value() < denominator.value()
    }

    division = numerator.div_rem_floor(denominator) else panic("the denominator is positive")
    cents.push(division.quotient.to_int() else panic("a share's cents fit in an Int"))
    lost.push(division.remainder)
  }

  spec floors = cents
  spec fractions = values(lost)
  proof floors_and_fractions_add_up(values(numerators), denominator.value(), floors, fractions)
  leftover = total - cents.sum()
  for given in 0..leftover {
    invariant cents.sum() == floors.sum() + given
    invariant values(lost).sum() == fractions.sum() - given * denominator.value()
    invariant every at in 0..numerators.size {
      (cents[at] == floors[at] and lost[at].value() == fractions[at])
        or (cents[at] == floors[at] + 1
          and lost[at].value() == fractions[at] - denominator.value()
          and fractions[at] > 0)
    }

    // Each share that has had a cent ranks ahead of every share that hasn't.
    invariant every up in 0..numerators.size {
      every down in 0..numerators.size {
        if lost[up].value() < 0 and lost[down].value() >= 0 {
          has_priority(fractions[up], up, fractions[down], down)
        }
      }
    }

    prove values(lost).sum() > 0
    next = first_largest(lost)
    prove lost[next].value() > 0  // So no share gets a second cent, and an exact one gets none.
    cents[next] += 1
    lost[next] = lost[next].sub(denominator)
  }

  cents
}

// `round_to_total`, for Shapley shares, which are kept in cents times the number of joining orders.
pub fn round_shares(shares: [i128], orders: Int, total: Int) -> List<Int> {
  require orders > 0
  proved require -orders < total * orders - shares.sum() < orders
  claim result.sum() == total
  claim follows_rule(shares, orders, result)

  numerators = shares.map(share => Integer.from_i128(share))
  round_to_total(numerators, Integer.from_int(orders), total)
}

fn first_largest(numbers: [Integer]) -> Int {
  require not numbers.is_empty()
  claim 0 <= result < numbers.size
  claim every at, number in numbers {
    at == result or has_priority(numbers[result].value(), result, number.value(), at)
  }

  var largest = 0
  for at, number in numbers {
    if number.compare(numbers[largest]) > 0 { largest = at }
  }

  largest
}
