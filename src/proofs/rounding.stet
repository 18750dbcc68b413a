part of rounding

proof fn floors_and_fractions_add_up(
  numerators: [Int],
  denominator: Int,
  floors: [Int],
  fractions: [Int],
) {
  require floors.size == numerators.size, fractions.size == numerators.size
  require every at, numerator in numerators {
    numerator == floors[at] * denominator + fractions[at]
  }

  claim numerators.sum() == floors.sum() * denominator + fractions.sum()

  if numerators.size > 0 {
    floors_and_fractions_add_up(numerators[1..], denominator, floors[1..], fractions[1..])
  }
}

pub proof fn keeps_signs(numerators: [Int], denominator: Int, cents: [Int]) {
  require follows_rule(numerators, denominator, cents)
  claim every at, share in numerators {
    if share >= 0 { cents[at] >= 0 }
  }
}

// The rule leaves no choice, and doesn't depend on the terms that the fractions are written in.
pub proof fn has_one_answer(
  numerators: [Int],
  denominator: Int,
  cents: [Int],
  factor: Int,
  scaled: [Int],
  others: [Int],
) {
  require factor > 0, scaled.size == numerators.size
  require every at, numerator in numerators { scaled[at] == factor * numerator }
  require follows_rule(numerators, denominator, cents)
  require follows_rule(scaled, factor * denominator, others), others.sum() == cents.sum()
  claim others == cents

  // To differ with the same total, each would have to put a different share ahead of the other.
  prove every up in 0..cents.size {
    every down in 0..cents.size { not (others[up] > cents[up] and others[down] < cents[down]) }
  }
}
