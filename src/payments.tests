fn pays(from: Person, to: Person, cents: Int) -> Payment { Payment { from, to, cents } }

test "there are no payments if everyone is square" {
  expect square_up([0]) == []
  expect square_up([0, 0, 0]) == []
}

test "who owes most and who is owed most are chosen afresh after each payment" {
  expect square_up([-60, -60, 70, 50, 0]) == [pays(2, 0, 60), pays(3, 1, 50), pays(2, 1, 10)]
  expect square_up([60, 60, -70, -50]) == [pays(0, 2, 60), pays(1, 3, 50), pays(1, 2, 10)]
}

test "a tie on either side goes to whoever is listed first" {
  expect square_up([5, -5, 5, -5]) == [pays(0, 1, 5), pays(2, 3, 5)]
}
