// Shares out the receipts, and rounds each neighbor's portions into a final bill.
//
// `shares` are the exact shares at the miles driven. One of those can nearly fill an i128 by
// itself, so portions are big integers, over one common denominator.
part proofs/portions

import big { Integer }
import ./groups { Group, is_member }
import ./ledger { Receipt, Sharing, has_no_refund }
import ./rounding { values }
import ./street { Street }

// The least number that every headcount from 1 to `groups.max_people` divides, so that any group
// can share a receipt equally. If that limit outgrows this, `a_headcount_divides` won't prove.
const multiple_of_headcounts = 232_792_560

pub data FinalBills {
  bills: List<Int>,        // In cents.
  parts: List<List<Int>>,  // Each neighbor's, in the order of `Sharing.all`.
}

pub spec fn are_shares_for(shares: [Int], driven: Street) -> Bool {
  shares.size == driven.neighbors.size and every share in shares { share >= 0 }
}

// The rule for sharing: a receipt is shared in proportion to these.
spec fn stakes(sharing: Sharing, among: Group, driven: Street, shares: [Int]) -> [Int] {
  people = range_list(0, driven.neighbors.size)
  wanted = match sharing {
    :package => shares
    :miles => driven.neighbors.map(neighbor => Int(neighbor.miles))
    :equal => people.map(person => Int(is_member(among, person)))
  }

  if wanted.sum() == 0 { people.map(_ => 1) } else { wanted }
}

// A neighbor's portion of a receipt, in cents times `denominator`.
spec fn portion(
  receipt: Receipt,
  person: Int,
  driven: Street,
  shares: [Int],
  denominator: Int,
) -> Int {
  opaque

  all = stakes(receipt.sharing, receipt.among, driven, shares)
  if all.sum() <= 0 { return 0 }
  receipt.amount.units * (denominator / all.sum()) * (all.get(person) else 0)
}

// With this denominator, `portion` divides with nothing left over.
spec fn is_fine_enough(denominator: Int, driven: Street, shares: [Int]) -> Bool {
  denominator > 0 and every receipt in driven.receipts {
    divides(stakes(receipt.sharing, receipt.among, driven, shares).sum(), denominator)
  }
}

spec fn divides(divisor: Int, number: Int) -> Bool { divisor > 0 and number % divisor == 0 }

// The denominator that's used. It doesn't depend on the receipts, so two years can be compared.
spec fn denominator_of(driven: Street, shares: [Int]) -> Int {
  opaque

  // Only an equal receipt can be among fewer than everyone.
  everyone = (1 << driven.neighbors.size) - 1
  stakes(:package, everyone, driven, shares).sum() * stakes(:miles, everyone, driven, shares).sum()
    * multiple_of_headcounts
}

// A neighbor's portions of all the receipts that are shared in one way.
spec fn exact_part(
  sharing: Sharing,
  person: Int,
  driven: Street,
  shares: [Int],
  denominator: Int,
) -> Int {
  driven.receipts.sum(receipt => {
    if receipt.sharing == sharing {
      portion(receipt, person, driven, shares, denominator)
    } else {
      0
    }
  })
}

spec fn exact_parts(person: Int, driven: Street, shares: [Int], denominator: Int) -> [Int] {
  [
    exact_part(:package, person, driven, shares, denominator),
    exact_part(:miles, person, driven, shares, denominator),
    exact_part(:equal, person, driven, shares, denominator),
  ]
}

spec fn exact_bill(person: Int, driven: Street, shares: [Int], denominator: Int) -> Int {
  driven.receipts.sum(receipt => portion(receipt, person, driven, shares, denominator))
}

spec fn exact_bills(driven: Street, shares: [Int], denominator: Int) -> [Int] {
  range_list(0, driven.neighbors.size)
    .map(person => exact_bill(person, driven, shares, denominator))
}

// The bills, and each one's parts, are exact sums that are rounded by the rule for leftover cents.
pub spec fn are_rounded_once(
  bills: [Int],
  parts: [List<Int>],
  driven: Street,
  shares: [Int],
) -> Bool {
  denominator = denominator_of(driven, shares)
  is_fine_enough(denominator, driven, shares)
    and rounding.follows_rule(exact_bills(driven, shares, denominator), denominator, bills)
    and parts.size == bills.size
    and every person, own in parts {
      own.sum() == bills[person]
        and rounding.follows_rule(
          exact_parts(person, driven, shares, denominator),
          denominator,
          own,
        )
    }
}

fn weights(sharing: Sharing, among: Group, driven: Street, shares: [i128]) -> List<i128> {
  claim result == stakes(sharing, among, driven, shares)

  people = driven.neighbors.size
  wanted: List<i128> = match sharing {
    :package => shares
    :miles => driven.neighbors.map(neighbor => i128(neighbor.miles))
    :equal => List.filled_by(people, person => i128(Int(groups.has(among, person))))
  }

  if wanted.sum() == 0 { List.filled(people, i128(1)) } else { wanted }
}

// A multiple of the total of any receipt's weights, so that no portion has to be rounded.
fn find_denominator(driven: Street, shares: [i128]) -> Integer {
  proved require are_shares_for(shares, driven)
  claim result.value() == denominator_of(driven, shares)
  claim is_fine_enough(result.value(), driven, shares)

  everyone = groups.everyone(driven.neighbors.size)
  for_package = Integer.from_i128(weights(:package, everyone, driven, shares).sum())
  for_miles = Integer.from_i128(weights(:miles, everyone, driven, shares).sum())
  proof product_is_fine_enough(driven, shares, everyone, for_package.value(), for_miles.value())
  for_package.mul(for_miles).mul_int(multiple_of_headcounts)
}

fn portions_of(
  receipt: Receipt,
  driven: Street,
  shares: [i128],
  denominator: Integer,
) -> List<Integer> {
  proved require are_shares_for(shares, driven), denominator.value() > 0
  proved require divides(
    stakes(receipt.sharing, receipt.among, driven, shares).sum(),
    denominator.value(),
  )
  claim result.size == driven.neighbors.size
  claim every person, own in result {
    own.value() == portion(receipt, person, driven, shares, denominator.value())
  }

  claim if receipt.amount.units >= 0 {
    every own in result { own.value() >= 0 }
  }

  claim values(result).sum() == receipt.amount.units * denominator.value()

  by = weights(receipt.sharing, receipt.among, driven, shares)
  division =
    denominator.div_rem_floor(Integer.from_i128(by.sum())) else panic("someone has a weight")
  proof big.division_is_unique(
    denominator.value(),
    by.sum(),
    division.quotient.value(),
    division.remainder.value(),
  )
  per_weight = division.quotient.mul_int(receipt.amount.units)
  portions = by.map(weight => per_weight.mul(Integer.from_i128(weight)))
  proof scaling_scales_the_sum(by, per_weight.value(), values(portions))
  portions
}

spec fn spent_on(sharing: Sharing, receipts: [Receipt]) -> Int {
  receipts.sum(receipt => if receipt.sharing == sharing { receipt.amount.units } else { 0 })
}

// Each neighbor's portions of all the receipts that are shared in one way.
fn column(sharing: Sharing, driven: Street, shares: [i128], denominator: Integer) -> List<Integer> {
  proved require are_shares_for(shares, driven), is_fine_enough(denominator.value(), driven, shares)
  claim result.size == driven.neighbors.size
  claim every person, own in result {
    own.value() == exact_part(sharing, person, driven, shares, denominator.value())
  }

  claim if has_no_refund(driven.receipts) {
    every own in result { own.value() >= 0 }
  }

  claim values(result).sum() == spent_on(sharing, driven.receipts) * denominator.value()

  var totals = List.filled(driven.neighbors.size, Integer.from_int(0))
  for done, receipt in driven.receipts {
    invariant totals.size == driven.neighbors.size
    invariant values(totals).sum()
      == spent_on(sharing, driven.receipts[..done]) * denominator.value()
    invariant if has_no_refund(driven.receipts) {
      every own in totals { own.value() >= 0 }
    }

    invariant every person, own in totals {
      own.value() == driven.receipts[..done].sum(earlier => {
        if earlier.sharing == sharing {
          portion(earlier, person, driven, shares, denominator.value())
        } else {
          0
        }
      })
    }

    if receipt.sharing == sharing {
      totals = added(totals, portions_of(receipt, driven, shares, denominator))
    }
  }

  totals
}

fn added(left: [Integer], right: [Integer]) -> List<Integer> {
  require left.size == right.size
  claim result.size == left.size
  claim every at, sum in result { sum.value() == left[at].value() + right[at].value() }
  claim values(result).sum() == values(left).sum() + values(right).sum()

  List.filled_by(left.size, at => left[at].add(right[at]))
}

pub fn final_bills(driven: Street, shares: [i128]) -> FinalBills {
  proved require are_shares_for(shares, driven)
  claim result.bills.size == driven.neighbors.size
  claim result.bills.sum() == driven.receipts.sum(receipt => receipt.amount.units)
  claim if has_no_refund(driven.receipts) {
    every bill in result.bills { bill >= 0 }
  }

  claim are_rounded_once(result.bills, result.parts, driven, shares)

  denominator = find_denominator(driven, shares)
  for_package = column(:package, driven, shares, denominator)
  by_miles = column(:miles, driven, shares, denominator)
  equally = column(:equal, driven, shares, denominator)
  exact = added(added(for_package, by_miles), equally)
  proof are_the_exact_bills(values(exact), driven, shares, denominator.value())
  total = driven.receipts.sum(receipt => receipt.amount.units)
  proof three_kinds_add_up(driven.receipts, receipt => receipt.amount.units)
  bills = rounding.round_to_total(exact, denominator, total)
  proof rounding.keeps_signs(values(exact), denominator.value(), bills)
  var parts = List<List<Int>>()
  for person, bill in bills {
    invariant parts.size == person
    invariant every earlier, rounded in parts {
      rounded.sum() == bills[earlier]
        and rounding.follows_rule(
          exact_parts(earlier, driven, shares, denominator.value()),
          denominator.value(),
          rounded,
        )
    }

    own = [for_package[person], by_miles[person], equally[person]]
    prove values(own) == exact_parts(person, driven, shares, denominator.value())
    prove values(own).sum() == values(exact)[person]
    parts.push(rounding.round_to_total(own, denominator, bill))
  }

  FinalBills { bills, parts }
}
