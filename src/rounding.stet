// Turns exact shares into whole cents that add up.

// Each share is `numerators[i] / denominator` cents, and `total` is within a cent of their sum.
//
// Every share is rounded down. The leftover cents then go, one each, to the shares that lost the
// most by that, and a tie goes to the share that's listed first.
pub fn round_to_total(numerators: [i128], denominator: Int, total: Int) -> List<Int> {
  require denominator > 0

  var cents = numerators.map(numerator => Int(numerator.floor_div(denominator)))
  var lost = numerators.map(numerator => Int(numerator.floor_mod(denominator)))
  leftover = total - cents.sum()
  for _ in 0..leftover {
    next = lost.find_max_by(amount => amount) else panic("a cent is left over, so there's a share")
    cents[next] += 1
    lost[next] -= denominator
  }

  cents
}
