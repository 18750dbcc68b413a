part of portions

proof fn scaling_scales_the_sum(numbers: [Int], factor: Int, scaled: [Int]) {
  require scaled.size == numbers.size, every at, number in numbers { scaled[at] == factor * number }
  claim scaled.sum() == factor * numbers.sum()

  if numbers.size > 0 { scaling_scales_the_sum(numbers[1..], factor, scaled[1..]) }
}

pub proof fn adding_adds_the_sums(left: [Int], right: [Int], sums: [Int]) {
  require left.size == sums.size, right.size == sums.size
  require every at, sum in sums { sum == left[at] + right[at] }
  claim sums.sum() == left.sum() + right.sum()

  if sums.size > 0 { adding_adds_the_sums(left[1..], right[1..], sums[1..]) }
}

proof fn a_factor_divides(factor: Int, rest: Int, product: Int) {
  require factor > 0, rest > 0, product == rest * factor
  claim divides(factor, product)

  big.division_is_unique(product, factor, rest, 0)
}

proof fn a_headcount_divides(people: Int, rest: Int) {
  require 1 <= people <= groups.max_people, rest > 0
  claim divides(people, rest * multiple_of_headcounts) by { cases people }
}

proof fn product_is_fine_enough(
  street: Street,
  shares: [Int],
  everyone: Group,
  for_package: Int,
  for_miles: Int,
) {
  require are_shares_for(shares, street)
  require for_package == stakes(:package, everyone, street, shares).sum()
  require for_miles == stakes(:miles, everyone, street, shares).sum()

  spec cent = for_package * for_miles * multiple_of_headcounts
  claim is_fine_enough(cent, street, shares)

  prove for_package > 0 and for_miles > 0
  a_factor_divides(for_package, for_miles * multiple_of_headcounts, cent)
  a_factor_divides(for_miles, for_package * multiple_of_headcounts, cent)
  prove every receipt in street.receipts {
    divides(stakes(receipt.split, receipt.among, street, shares).sum(), cent)
  } by {
    a_headcount_divides(
      stakes(:equal, receipt.among, street, shares).sum(),
      for_package * for_miles,
    )
    cases receipt.split
  }
}

proof fn three_kinds_add_up(receipts: [Receipt], of: fn(Receipt) -> Int) {
  claim receipts.sum(of)
    == receipts.sum(receipt => if receipt.split == :package { of(receipt) } else { 0 })
      + receipts.sum(receipt => if receipt.split == :miles { of(receipt) } else { 0 })
      + receipts.sum(receipt => if receipt.split == :equal { of(receipt) } else { 0 })

  if receipts.size > 0 { three_kinds_add_up(receipts[1..], of) }
}

proof fn are_the_exact_bills(sums: [Int], street: Street, shares: [Int], cent: Int) {
  require sums.size == street.neighbors.size
  require every person, sum in sums {
    sum
      == exact_part(:package, person, street, shares, cent)
        + exact_part(:miles, person, street, shares, cent)
        + exact_part(:equal, person, street, shares, cent)
  }

  claim sums == exact_bills(street, shares, cent)

  prove every person, sum in sums { sum == exact_bill(person, street, shares, cent) } by {
    three_kinds_add_up(street.receipts, receipt => portion(receipt, person, street, shares, cent))
  }
}
