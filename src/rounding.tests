test "leftover cents go to the largest fractions" {
  expect round_shares([12, 19, 19], 10, 5) == [1, 2, 2]
  expect round_shares([13, 13, 14], 10, 4) == [1, 1, 2]
}

test "a tie goes to the share that's listed first" {
  expect round_shares([100, 100, 100], 3, 100) == [34, 33, 33]
  expect round_shares([0, 200, 200, 200], 3, 200) == [0, 67, 67, 66]
}

test "a negative share is rounded down too, and not toward zero" {
  expect round_shares([-16, 26], 10, 1) == [-2, 3]
}

type Denominator = Int where 1 <= it <= 12

test "it agrees with sorting the fractions" (drawn: [i16], denominator: Denominator, up: Bool) {
  numerators = drawn.map(numerator => Int(numerator))
  sum = numerators.sum()
  total = if up { sum.ceil_div(denominator) } else { sum.floor_div(denominator) }
  var expected = numerators.map(numerator => numerator.floor_div(denominator))
  queue = List.filled_by(drawn.size, at => (-numerators[at].floor_mod(denominator), at)).sorted()
  for (_, at) in queue[..total - expected.sum()] { expected[at] += 1 }
  expect round_shares(drawn.map(numerator => i128(numerator)), denominator, total) == expected
}

test "fractions that only differ in their 200th bit are told apart" {
  half = Integer.from_int(1).shl(199)
  denominator = half.mul_int(2)
  expect round_to_total([half.sub_int(1), half.add_int(1)], denominator, 1) == [0, 1]
  expect round_to_total([half, half], denominator, 1) == [1, 0]
}
