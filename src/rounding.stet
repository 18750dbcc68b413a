// Turns exact shares into whole cents that add up.

// No share moves by as much as a cent, and one is only rounded up ahead of another by the rule.
pub spec fn follows_rule(numerators: [i128], denominator: Int, cents: [Int]) -> Bool {
  denominator > 0
    and cents.size == numerators.size
    and every at, share in numerators {
      -denominator < cents[at] * denominator - share < denominator
    }
    and every up, raised in numerators {
      every down, lowered in numerators {
        if cents[up] * denominator > raised and cents[down] * denominator <= lowered {
          raised_fraction = raised - (cents[up] - 1) * denominator
          has_priority(raised_fraction, up, lowered - cents[down] * denominator, down)
        }
      }
    }
}

spec fn has_priority(fraction: Int, at: Int, other_fraction: Int, other_at: Int) -> Bool {
  fraction > other_fraction or (fraction == other_fraction and at < other_at)
}

// Each share is `numerators[i] / denominator` cents, and `total` is within a cent of their sum.
//
// Every share is rounded down. The leftover cents then go, one each, to the shares that lost the
// most by that, and a tie goes to the share that's listed first.
pub fn round_to_total(numerators: [i128], denominator: Int, total: Int) -> List<Int> {
  require denominator > 0
  proved require -denominator < total * denominator - numerators.sum() < denominator
  claim result.sum() == total
  claim follows_rule(numerators, denominator, result)

  var cents = numerators.map(numerator => Int(numerator.floor_div(denominator)))
  var lost = numerators.map(numerator => Int(numerator.floor_mod(denominator)))
  proof parts_add_up(numerators, denominator, cents, lost)
  spec floors = cents
  spec fractions = lost
  leftover = total - cents.sum()
  for given in 0..leftover {
    invariant cents.sum() == floors.sum() + given
    invariant lost.sum() == fractions.sum() - given * denominator
    invariant every at in 0..numerators.size {
      (cents[at] == floors[at] and lost[at] == fractions[at])
        or (cents[at] == floors[at] + 1
          and lost[at] == fractions[at] - denominator
          and fractions[at] > 0)
    }

    // Each share that has had a cent ranks ahead of every share that hasn't.
    invariant every up in 0..numerators.size {
      every down in 0..numerators.size {
        if lost[up] < 0 and lost[down] >= 0 {
          has_priority(fractions[up], up, fractions[down], down)
        }
      }
    }

    prove lost.sum() > 0
    next = lost.find_max_by(amount => amount) else panic("a cent is left over, so there's a share")
    prove lost[next] > 0  // So no share gets a second cent, and an exact one gets none.
    cents[next] += 1
    lost[next] -= denominator
  }

  cents
}

proof fn parts_add_up(numerators: [i128], denominator: Int, cents: [Int], lost: [Int]) {
  require cents.size == numerators.size, lost.size == numerators.size
  require every at, numerator in numerators { numerator == cents[at] * denominator + lost[at] }
  claim numerators.sum() == cents.sum() * denominator + lost.sum()

  if numerators.size > 0 {
    parts_add_up(numerators[1..], denominator, cents[1..], lost[1..])
  }
}
