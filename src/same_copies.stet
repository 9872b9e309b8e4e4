// Proves that two histories which differ only in their agreed discounts use the same copies.
part of matching

// An agreed discount never changes which copies are accepted, or which invoices they use.
pub proof fn agreed_discounts_move_no_copies(a: History, b: History) {
  require differ_only_as_agreed(a, b)
  claim if a.settle() returns x and b.settle() returns y {
    every r in 0..a.returns.size {
      every p in 0..a.purchases.size {
        copies_from(x[r].credits, p) == copies_from(y[r].credits, p)
      }
    }
  }

  if a.settle() returns x and b.settle() returns y {
    same_for_first_returns(a, b, x, y, a.returns.size)
  }
}

spec fn differ_only_as_agreed(a: History, b: History) -> Bool {
  a.purchases == b.purchases
    and a.used == b.used
    and a.returns.size == b.returns.size
    and every r, sent in a.returns {
      sent == ReturnRow { ..b.returns[r], agreed_discount: sent.agreed_discount }
    }
}

// What `settle` claims of row r's copies, which leaves no choice once those before it are settled.
spec fn takes_oldest(history: History, settled: [Settlement], r: Int) -> Bool {
  0 <= r < settled.size == history.returns.size
    and settled[r].credits.sum(credit => credit.copies)
        + settled[r].refusals.sum(refusal => refusal.copies)
      == history.returns[r].copies
    and every p, purchase in history.purchases {
      copies = copies_from(settled[r].credits, p)
      left = purchase.copies - history.used[p] - credited(settled[..r], p)
      if is_eligible(purchase, history.returns[r]) {
        copies == left or (copies < left and not goes_past(settled[r], p))
      } else {
        copies == 0
      }
    }
}

proof fn same_for_first_returns(a: History, b: History, x: [Settlement], y: [Settlement], n: Size) {
  require differ_only_as_agreed(a, b) and x.size == y.size == a.returns.size and n <= x.size
  require every r in 0..x.size { takes_oldest(a, x, r) and takes_oldest(b, y, r) }
  claim every p in 0..a.purchases.size { credited(x[..n], p) == credited(y[..n], p) }
  claim every r in 0..n {
    every p in 0..a.purchases.size { copies_from(x[r].credits, p) == copies_from(y[r].credits, p) }
  }

  if n > 0 {
    same_for_first_returns(a, b, x, y, n - 1)
    same_for_first_purchases(a, b, x, y, n - 1, a.purchases.size)
  }
}

spec fn copies_before(credits: [Credit], purchase: Int) -> Int {
  credits.sum(credit => if credit.purchase < purchase { Int(credit.copies) } else { 0 })
}

proof fn same_for_first_purchases(
  a: History,
  b: History,
  x: [Settlement],
  y: [Settlement],
  r: Size,
  n: Size,
) {
  require differ_only_as_agreed(a, b) and n <= a.purchases.size
  require takes_oldest(a, x, r) and takes_oldest(b, y, r)
  require every p in 0..a.purchases.size { credited(x[..r], p) == credited(y[..r], p) }
  claim copies_before(x[r].credits, n) == copies_before(y[r].credits, n)
  claim every p in 0..n { copies_from(x[r].credits, p) == copies_from(y[r].credits, p) }

  if n > 0 {
    same_for_first_purchases(a, b, x, y, r, n - 1)

    // If one took fewer of this purchase's copies, it stopped there with all of its own accepted.
    one_more_purchase(x[r], n - 1)
    one_more_purchase(y[r], n - 1)  // So the other can't have taken more.
  }
}

proof fn one_more_purchase(settlement: Settlement, p: Int) {
  spec credits = settlement.credits
  spec all_copies =
    credits.sum(credit => credit.copies) + settlement.refusals.sum(refusal => refusal.copies)
  claim copies_before(credits, p + 1) == copies_before(credits, p) + copies_from(credits, p)
  claim copies_before(credits, p + 1) <= all_copies
  claim goes_past(settlement, p) or copies_before(credits, p + 1) == all_copies
}
