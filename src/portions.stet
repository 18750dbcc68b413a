// Shares out the receipts, and rounds each neighbor's portions into a final bill.
//
// Every `street` here is at the miles driven, and `shares` are its exact shares. One of those can
// nearly fill an i128 by itself, so portions are big integers, over one common denominator.
import big { Integer }
import ./groups { Group }
import ./ledger { Receipt, Sharing }
import ./rounding { values }
import ./street { Street }

// The least number that every headcount from 1 to 20 divides.
const multiple_of_headcounts = 232_792_560

pub data FinalBills {
  bills: List<Int>,        // In cents.
  parts: List<List<Int>>,  // Each neighbor's, in the order of `Sharing.all`.
}

// A receipt is shared in proportion to these.
fn weights(split: Sharing, among: Group, street: Street, shares: [i128]) -> List<i128> {
  people = street.neighbors.size
  stakes: List<i128> = match split {
    :package => shares
    :miles => street.neighbors.map(neighbor => i128(neighbor.miles))
    :equal => List.filled_by(people, person => i128(Int(groups.has(among, person))))
  }

  if stakes.sum() == 0 { List.filled(people, i128(1)) } else { stakes }
}

// A multiple of the total of any receipt's weights, so that no portion has to be rounded.
fn common_denominator(street: Street, shares: [i128]) -> Integer {
  everyone = groups.everyone(street.neighbors.size)
  for_package = Integer.from_i128(weights(:package, everyone, street, shares).sum())
  for_miles = Integer.from_i128(weights(:miles, everyone, street, shares).sum())
  for_package.mul(for_miles).mul_int(multiple_of_headcounts)
}

fn portions_of(receipt: Receipt, street: Street, shares: [i128], cent: Integer) -> List<Integer> {
  by = weights(receipt.split, receipt.among, street, shares)
  division = cent.div_rem_floor(Integer.from_i128(by.sum())) else panic("someone has a weight")
  per_weight = division.quotient.mul_int(receipt.amount.units)
  by.map(weight => per_weight.mul(Integer.from_i128(weight)))
}

// Each neighbor's portions of all the receipts that are shared in one way.
fn column(split: Sharing, street: Street, shares: [i128], cent: Integer) -> List<Integer> {
  var totals = List.filled(street.neighbors.size, Integer.from_int(0))
  for receipt in street.receipts {
    if receipt.split == split {
      totals = added(totals, portions_of(receipt, street, shares, cent))
    }
  }

  totals
}

fn added(left: [Integer], right: [Integer]) -> List<Integer> {
  require left.size == right.size

  List.filled_by(left.size, at => left[at].add(right[at]))
}

pub fn final_bills(street: Street, shares: [i128]) -> FinalBills {
  cent = common_denominator(street, shares)
  for_package = column(:package, street, shares, cent)
  by_miles = column(:miles, street, shares, cent)
  equally = column(:equal, street, shares, cent)
  exact = added(added(for_package, by_miles), equally)
  total = street.receipts.sum(receipt => receipt.amount.units)
  bills = rounding.round_big_to_total(exact, cent, total)
  var parts = List<List<Int>>()
  for person, bill in bills {
    own = [for_package[person], by_miles[person], equally[person]]
    parts.push(rounding.round_big_to_total(own, cent, bill))
  }

  FinalBills { bills, parts }
}
