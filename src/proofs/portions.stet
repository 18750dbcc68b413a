part of portions

proof fn scaling_scales_the_sum(numbers: [Int], factor: Int, scaled: [Int]) {
  require scaled.size == numbers.size, every at, number in numbers { scaled[at] == factor * number }
  claim scaled.sum() == factor * numbers.sum()

  if numbers.size > 0 { scaling_scales_the_sum(numbers[1..], factor, scaled[1..]) }
}

proof fn a_factor_divides(factor: Int, rest: Int, product: Int) {
  require factor > 0, rest > 0, product == rest * factor
  claim divides(factor, product)
}

proof fn a_headcount_divides(people: Int, rest: Int) {
  require 1 <= people <= groups.max_people, rest > 0
  claim divides(people, rest * multiple_of_headcounts)
}

proof fn product_is_fine_enough(
  driven: Street,
  shares: [Int],
  everyone: Group,
  for_package: Int,
  for_miles: Int,
) {
  require are_shares_for(shares, driven)
  require for_package == stakes(:package, everyone, driven, shares).sum()
  require for_miles == stakes(:miles, everyone, driven, shares).sum()

  spec denominator = for_package * for_miles * multiple_of_headcounts
  claim is_fine_enough(denominator, driven, shares)

  // The package's stakes and the miles' each add up to one of the factors.
  a_factor_divides(for_package, for_miles * multiple_of_headcounts, denominator)
  a_factor_divides(for_miles, for_package * multiple_of_headcounts, denominator)
  prove every receipt in driven.receipts {
    divides(stakes(receipt.sharing, receipt.among, driven, shares).sum(), denominator)
  } by {
    a_headcount_divides(
      stakes(:equal, receipt.among, driven, shares).sum(),
      for_package * for_miles,
    )
  }
}

proof fn three_kinds_add_up(receipts: [Receipt], of: fn(Receipt) -> Int) {
  claim receipts.sum(of)
    == receipts.sum(receipt => if receipt.sharing == :package { of(receipt) } else { 0 })
      + receipts.sum(receipt => if receipt.sharing == :miles { of(receipt) } else { 0 })
      + receipts.sum(receipt => if receipt.sharing == :equal { of(receipt) } else { 0 })

  if receipts.size > 0 { three_kinds_add_up(receipts[1..], of) }
}

proof fn are_the_exact_bills(sums: [Int], driven: Street, shares: [Int], denominator: Int) {
  require sums.size == driven.neighbors.size
  require every person, sum in sums {
    sum
      == exact_part(:package, person, driven, shares, denominator)
        + exact_part(:miles, person, driven, shares, denominator)
        + exact_part(:equal, person, driven, shares, denominator)
  }

  claim sums == exact_bills(driven, shares, denominator)

  // Each receipt counts toward just one of the three parts.
  prove every person, sum in sums { sum == exact_bill(person, driven, shares, denominator) }
}

// Receipts that are all for the package, and come to its cost, are shared as that cost is.
pub proof fn share_as_billed(
  bills: [Int],
  parts: [List<Int>],
  driven: Street,
  shares: [Int],
  planned: [Int],
  orders: Int,
) {
  spec cost = planned.sum()
  spec denominator = denominator_of(driven, shares)

  require are_shares_for(shares, driven), are_rounded_once(bills, parts, driven, shares)
  require rounding.follows_rule(shares, orders, planned), shares.sum() == cost * orders
  require every receipt in driven.receipts { receipt.sharing is :package }
  require driven.receipts.sum(receipt => receipt.amount.units) == cost, bills.sum() == cost

  claim bills == planned

  // If the package is free, every bill is zero. Otherwise the exact bills are the shares, scaled.
  if cost == 0 {
    prove every person, _ in shares { exact_bill(person, driven, shares, denominator) == 0 } by {
      sum_scaled(
        driven.receipts,
        denominator / shares.size,
        receipt => receipt.amount.units,
        receipt => portion(receipt, person, driven, shares, denominator),
      )
    }
  } else {
    spec first = driven.receipts[0]
    prove divides(stakes(first.sharing, first.among, driven, shares).sum(), denominator)
    spec per_share = denominator / shares.sum()
    prove every person, share in shares {
      exact_bill(person, driven, shares, denominator) == (cost * per_share) * share
    } by {
      sum_scaled(
        driven.receipts,
        per_share * share,
        receipt => receipt.amount.units,
        receipt => portion(receipt, person, driven, shares, denominator),
      )
    }

    rounding.has_one_answer(
      shares,
      orders,
      planned,
      cost * per_share,
      exact_bills(driven, shares, denominator),
      bills,
    )
  }
}

proof fn portions_cancel(
  a: Street,
  b: Street,
  extra: [Receipt],
  shares: [Int],
  denominator: Int,
  person: Int,
) {
  require a.neighbors == b.neighbors, ledger.come_to_the_same(a.receipts, b.receipts, extra)
  claim exact_bill(person, a, shares, denominator) == exact_bill(person, b, shares, denominator)
  claim exact_parts(person, a, shares, denominator) == exact_parts(person, b, shares, denominator)

  prove if extra.size == 2 {
    portion(extra[1], person, a, shares, denominator)
      == -portion(extra[0], person, a, shares, denominator)
  }

  permutation_sum(
    a.receipts,
    b.receipts + extra,
    receipt => portion(receipt, person, a, shares, denominator),
  )
  prove every sharing: Sharing {
    exact_part(sharing, person, a, shares, denominator)
      == exact_part(sharing, person, b, shares, denominator)
  } by {
    permutation_sum(a.receipts, b.receipts + extra, receipt => {
      if receipt.sharing == sharing { portion(receipt, person, a, shares, denominator) } else { 0 }
    })
  }
}

pub proof fn are_shared_alike(
  a: Street,
  b: Street,
  extra: [Receipt],
  shares: [Int],
  due: FinalBills,
  other: FinalBills,
) {
  require a.neighbors == b.neighbors, ledger.come_to_the_same(a.receipts, b.receipts, extra)
  require are_rounded_once(due.bills, due.parts, a, shares)
  require are_rounded_once(other.bills, other.parts, b, shares),
    due.bills.sum() == other.bills.sum()
  claim due == other

  spec denominator = denominator_of(a, shares)
  prove every person in 0..a.neighbors.size {
    exact_bill(person, a, shares, denominator) == exact_bill(person, b, shares, denominator)
  } by {
    portions_cancel(a, b, extra, shares, denominator, person)
  }

  rounding.has_one_answer(
    exact_bills(a, shares, denominator),
    denominator,
    due.bills,
    1,
    exact_bills(b, shares, denominator),
    other.bills,
  )
  prove every person, own in due.parts { own == other.parts[person] } by {
    portions_cancel(a, b, extra, shares, denominator, person)
    spec exact = exact_parts(person, a, shares, denominator)
    rounding.has_one_answer(exact, denominator, own, 1, exact, other.parts[person])
  }
}
