// Who pays whom, so that everyone ends up square.
import ./groups { Person }

pub data Payment { from: Person, to: Person, cents: Int }

// `owes` has what each neighbor owes, which is negative if they're owed.
//
// Whoever still owes most pays whoever is still owed most, and a tie goes to the first listed.
pub fn square_up(owes: [Int]) -> List<Payment> {
  var left = copy owes, payments = List<Payment>()
  while left.any(cents => cents > 0) {
    from = left.find_max_by(cents => cents) else panic("someone owes")
    to = left.find_min_by(cents => cents) else panic("someone is owed")
    cents = min(left[from], -left[to])
    left[from] -= cents
    left[to] += cents
    payments.push(Payment { from, to, cents })
  }

  payments
}
