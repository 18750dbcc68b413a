import ./catalog { Catalog }
import ./ledger { ReceiptAmount }
import ./street { Neighbor }

fn receipt(amount: ReceiptAmount, sharing: Sharing, among: Group = 0b111) -> Receipt {
  Receipt { amount, paid_by: 0, sharing, among }
}

fn shared_out(receipts: [Receipt], shares: [i128], miles: [Int]) -> FinalBills {
  neighbors = miles.map(own => Neighbor { name: "neighbor", miles: own })
  final_bills(Street { neighbors, catalog: Catalog([], [], []), receipts }, shares)
}

test "each kind of receipt is shared in its own way" {
  receipts = [receipt(6, :package), receipt(10, :miles), receipt(1, :equal, 0b101)]
  expect shared_out(receipts, [1, 2, 3], [700, 300, 0])
    == FinalBills { bills: [850, 500, 350], parts: [[100, 700, 50], [200, 300, 0], [300, 0, 50]] }
}

test "a receipt is shared equally if the shares or the miles are all zero" {
  receipts = [receipt(10, :package), receipt(10, :miles), receipt(10, :equal)]
  expect shared_out(receipts, [0, 0, 0], [0, 0, 0])
    == FinalBills { bills: [1000, 1000, 1000], parts: List.filled(3, [334, 333, 333]) }
}

test "a final bill is rounded just once" {
  pennies = List.filled(100, receipt(0.01, each(Sharing.all)))
  expect shared_out(pennies, [5, 5, 5], [9, 9, 9]).bills == [34, 33, 33]
}

test "a refund's portions are rounded toward the lower number, and then get leftover cents" {
  expect shared_out([receipt(300, :package), receipt(-100, :equal)], [1, 1, 1], [1, 1, 1])
    == FinalBills {
      bills: [6667, 6667, 6666],
      parts: [[10_000, 0, -3333], [10_000, 0, -3333], [10_000, 0, -3334]],
    }
}

test "with no receipts, every final bill is zero" {
  expect shared_out([], [1, 2], [3, 4])
    == FinalBills { bills: [0, 0], parts: [[0, 0, 0], [0, 0, 0]] }
}

test "the last digit of the largest shares decides who pays a leftover cent" {
  share = i128(1) << 115
  receipts = [receipt(999_999_999.99, :package), receipt(1_000_000_000, :miles)]
  miles = [10_000_000, 10_000_000]
  expect shared_out(receipts, [share, share], miles).bills == [100_000_000_000, 99_999_999_999]
  expect shared_out(receipts, [share, share + 1], miles).bills == [99_999_999_999, 100_000_000_000]
}
