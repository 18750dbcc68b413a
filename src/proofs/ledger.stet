// Terms for the proofs that compare two lists of receipts.
part of ledger

pub spec fn is_full_refund(refund: Receipt, receipt: Receipt) -> Bool {
  refund.amount.units == -receipt.amount.units
    and refund.paid_by == receipt.paid_by
    and refund.sharing == receipt.sharing
    and refund.among == receipt.among
}

// In any order, `a` has `b` and `extra`, which is nothing, or a receipt and its full refund.
pub spec fn come_to_the_same(a: [Receipt], b: [Receipt], extra: [Receipt]) -> Bool {
  is_permutation(a, b + extra)
    and (extra.size == 0 or (extra.size == 2 and is_full_refund(extra[1], extra[0])))
}
