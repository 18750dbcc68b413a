// Who pays whom, so that everyone ends up square.
import ./groups { Person }

pub data Payment { from: Person, to: Person, cents: Int }

// What a neighbor pays, less what they're paid.
pub spec fn handed_over(payments: [Payment], person: Int) -> Int {
  payments.sum(payment => if payment.from == person { payment.cents } else { 0 })
    - payments.sum(payment => if payment.to == person { payment.cents } else { 0 })
}

// Each payment is a real one between two neighbors, and nobody both pays and is paid.
pub spec fn go_one_way(payments: [Payment], people: Int) -> Bool {
  every payment in payments {
    payment.cents > 0
      and payment.from < people
      and payment.to < people
      and every other in payments { payment.from != other.to }
  }
}

// `owes` has what each neighbor owes, which is negative if they're owed.
//
// Whoever still owes most pays whoever is still owed most, and a tie goes to the first listed.
pub fn square_up(owes: [Int]) -> List<Payment> {
  proved require owes.size > 0, owes.sum() == 0
  claim every person, cents in owes { handed_over(result, person) == cents }
  claim go_one_way(result, owes.size)
  claim result.size < owes.size

  var left = copy owes, payments = List<Payment>()
  while left.any(cents => cents > 0) {
    invariant left.sum() == 0
    invariant every person, cents in owes { handed_over(payments, person) == cents - left[person] }
    invariant every person, cents in owes { min(cents, 0) <= left[person] <= max(cents, 0) }
    invariant every payment in payments {
      payment.cents > 0
        and payment.from < owes.size
        and payment.to < owes.size
        and owes[payment.to] < 0 < owes[payment.from]
    }

    // Each payment squares someone, and the last one squares two.
    invariant payments.size + left.count(cents => cents != 0) <= owes.size
    invariant payments.size < owes.size

    from = left.find_max_by(cents => cents) else panic("someone owes")
    to = left.find_min_by(cents => cents) else panic("someone is owed")
    prove left[to] < 0 < left[from]
    cents = min(left[from], -left[to])
    left[from] -= cents
    left[to] += cents
    payments.push(Payment { from, to, cents })
  }

  payments
}
