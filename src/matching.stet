// Matches returned copies to the invoices that they were bought on.
part same_copies

import time { Date }
import ./books { Copies, Discount, Money, Price, Purchase, ReturnRow, net_price }
import ./claim_terms { cents_each, counts_as_free, is_creditable, is_no_more_than_paid }

// Every purchase, and the rows of the returns that are to be matched, oldest first.
pub type History {
  pub readonly purchases: List<Purchase>,
  pub readonly returns: List<ReturnRow>,
  pub readonly used: List<Size>,  // Each purchase's copies that earlier runs credited.
}
  claim is_within(@used, @purchases)
  claim is_oldest_first(@purchases)
  claim every j in 0..@returns.size {
    every i in 0..j { @returns[i].date <= @returns[j].date }
  }

// Lines of the same day keep the order that they're given in.
pub fn History.new(purchases: [Purchase], sent_back: [ReturnRow]) -> History {
  claim is_permutation(result.purchases, purchases) and is_permutation(result.returns, sent_back)
  claim keeps_ties(result.purchases, purchases, (a, b) => a.date < b.date)
  claim keeps_ties(result.returns, sent_back, (a, b) => a.date < b.date)
  claim every copies in result.used { copies == 0 }

  History {
    purchases: purchases.sorted_by(purchase => purchase.date),
    returns: sent_back.sorted_by(sent => sent.date),
    used: List.filled(purchases.size, Size(0)),
  }
}

// Has these returns in place of its own, to be matched to the copies that aren't `used`.
pub fn History.resumed(self, take used: List<Size>, sent_back: [ReturnRow]) -> History {
  proved require is_within(used, @purchases)
  claim result.purchases == @purchases and result.used == old used
  claim is_permutation(result.returns, sent_back)
  claim keeps_ties(result.returns, sent_back, (a, b) => a.date < b.date)

  History { purchases: @purchases, returns: sent_back.sorted_by(sent => sent.date), used }
}

// Removes the returns that are dated after `last_day`, and gives them back.
pub fn History.hold_back_after(edit self, last_day: Date) -> List<ReturnRow> {
  claim @returns == (old @returns).filter(sent => sent.date <= last_day)
  claim result == (old @returns).filter(sent => sent.date > last_day)
  claim @purchases == old @purchases and @used == old @used

  later = @returns.filter(sent => sent.date > last_day)
  @returns.retain(sent => sent.date <= last_day)
  later
}

// Copies that are credited against one purchase, which is a position in the History's list.
// `discount` is the one that they're credited at, which may not be their invoice's.
pub data Credit { purchase: Size, copies: Copies, discount: Discount, price_each: Price }

// Why a purchase's copies can't be returned.
pub type Bar = too_late | final_sale | free

pub type Reason =
  | barred(purchase: Size, Bar)
  | none_left     // Each copy that the shop bought is credited already, or is refused above.
  | never_bought  // The shop had no invoice for the title by the day of the return.

pub data Refusal { reason: Reason, copies: Copies }

// What became of one row of a return.
pub data Settlement { credits: List<Credit>, refusals: List<Refusal> }

pub fn Settlement.accepted(self) -> Int { @credits.sum(credit => credit.copies) }
pub fn Settlement.refused(self) -> Int { @refusals.sum(refusal => refusal.copies) }

pub fn Settlement.amount(self) -> Money {
  @credits.sum(credit => credit.price_each * credit.copies)
}

// The terms that the claims below are stated in. They share nothing with the code that they judge.

spec fn is_eligible(purchase: Purchase, sent: ReturnRow) -> Bool {
  purchase.shop == sent.shop
    and purchase.title == sent.title
    and purchase.terms is :returnable(until)
    and purchase.date <= sent.date <= until
    and is_creditable(purchase)
}

// The credit is for eligible copies, at no more than the shop paid.
spec fn is_fair(credit: Credit, sent: ReturnRow, purchases: [Purchase]) -> Bool {
  credit.purchase < purchases.size
    and is_eligible(purchases[credit.purchase], sent)
    and is_no_more_than_paid(credit.price_each.units, purchases[credit.purchase])
}

// The credit is at the agreed discount, if there's one that doesn't give more than the shop paid,
// and otherwise at its invoice's.
spec fn is_priced_right(credit: Credit, sent: ReturnRow, purchase: Purchase) -> Bool {
  is_at_right_discount = match sent.agreed_discount {
    some(agreed) if is_no_more_than_paid(cents_each(purchase.list_price, agreed), purchase) =>
      credit.discount == agreed
    else => credit.discount == purchase.discount
  }

  is_at_right_discount
    and credit.price_each.units == cents_each(purchase.list_price, credit.discount)
}

spec fn copies_from(credits: [Credit], purchase: Int) -> Int {
  credits.sum(credit => if credit.purchase == purchase { Int(credit.copies) } else { 0 })
}

spec fn credited(settlements: [Settlement], purchase: Int) -> Int {
  settlements.sum(settlement => copies_from(settlement.credits, purchase))
}

// The row used a later purchase, or had copies refused.
spec fn goes_past(settlement: Settlement, purchase: Int) -> Bool {
  settlement.refusals.size > 0 or any credit in settlement.credits { credit.purchase > purchase }
}

spec fn was_bought_for(purchase: Purchase, sent: ReturnRow) -> Bool {
  purchase.shop == sent.shop and purchase.title == sent.title and purchase.date <= sent.date
}

spec fn is_barred_as(bar: Bar, purchase: Purchase, sent: ReturnRow) -> Bool {
  is_free = counts_as_free(purchase)
  match bar {
    :free => is_free
    :final_sale => not is_free and purchase.terms is :final_sale
    :too_late => not is_free and purchase.terms is :returnable(until) and until < sent.date
  }
}

// An invoice that's named is barred as the reason says, and "never bought" is so. Of "none left",
// this only asks that the shop had bought the title.
spec fn is_truthful(refusal: Refusal, sent: ReturnRow, purchases: [Purchase]) -> Bool {
  match refusal.reason {
    :barred(at, bar) => at < purchases.size
      and was_bought_for(purchases[at], sent)
      and is_barred_as(bar, purchases[at], sent)
    :none_left => any purchase in purchases { was_bought_for(purchase, sent) }
    :never_bought => every purchase in purchases { not was_bought_for(purchase, sent) }
  }
}

spec fn is_within(used: [Size], purchases: [Purchase]) -> Bool {
  used.size == purchases.size and every p in 0..used.size { used[p] <= purchases[p].copies }
}

spec fn is_oldest_first(purchases: [Purchase]) -> Bool {
  every j in 0..purchases.size {
    every i in 0..j { purchases[i].date <= purchases[j].date }
  }
}

// Returns a settlement for each row of the history's returns, in the same order.
pub fn History.settle(self) -> List<Settlement> {
  claim result.size == @returns.size

  // No purchased copy is credited twice.
  claim every p in 0..@purchases.size { @used[p] + credited(result, p) <= @purchases[p].copies }

  // Only eligible copies are credited, and none for more than the shop paid.
  claim every r in 0..result.size {
    every credit in result[r].credits { is_fair(credit, @returns[r], @purchases) }
  }

  // Each is credited at its invoice's list price less one discount, rounded down to the cent.
  claim every r in 0..result.size {
    every credit in result[r].credits {
      credit.purchase < @purchases.size
        and is_priced_right(credit, @returns[r], @purchases[credit.purchase])
    }
  }

  // A row only goes past an eligible purchase once all of its copies are credited.
  claim every r in 0..result.size {
    every p in 0..@purchases.size {
      if is_eligible(@purchases[p], @returns[r]) and goes_past(result[r], p) {
        @used[p] + credited(result[..r + 1], p) == @purchases[p].copies
      }
    }
  }

  // Accepted and refused copies add up to the number sent back.
  claim every r in 0..result.size {
    result[r].credits.sum(credit => credit.copies)
        + result[r].refusals.sum(refusal => refusal.copies)
      == @returns[r].copies
  }

  // No refusal falsely names an invoice, or falsely says that the title wasn't bought.
  claim every r in 0..result.size {
    every refusal in result[r].refusals { is_truthful(refusal, @returns[r], @purchases) }
  }

  positions = positions_by_account(@purchases)
  var left = List.filled_by(@purchases.size, p => Size(@purchases[p].copies - @used[p]))
  var settlements = List<Settlement>()
  for done, sent in @returns {
    invariant settlements.size == done and left.size == @purchases.size
    invariant every p in 0..left.size {
      @used[p] + credited(settlements, p) + left[p] == @purchases[p].copies
    }

    candidates: [Size] = positions.get(Account { shop: sent.shop, title: sent.title }) else []
    settlements.push(take_back(sent, @purchases, candidates, edit left))
  }

  settlements
}

// One shop's dealings in one title.
data Account { shop: Text, title: Text }

// `positions` are those of all the account's purchases and no others, in order.
spec fn lists(positions: [Size], purchases: [Purchase], shop: Str, title: Str) -> Bool {
  (every j in 0..positions.size {
    every i in 0..j { positions[i] < positions[j] }
  })
    and (every p in positions {
      p < purchases.size and purchases[p].shop == shop and purchases[p].title == title
    })
    and every p in 0..purchases.size {
      if purchases[p].shop == shop and purchases[p].title == title {
        any q in positions { q == p }
      }
    }
}

fn positions_by_account(purchases: [Purchase]) -> Map<Account, List<Size>> {
  claim every account: Account {
    lists(result.get(account) else [], purchases, account.shop, account.title)
  }

  var positions = Map<Account, List<Size>>()
  for at, purchase in purchases {
    invariant every account: Account {
      lists(positions.get(account) else [], purchases[..at], account.shop, account.title)
    }

    positions.get_or_insert(Account { shop: purchase.shop, title: purchase.title }, []).push(at)
  }

  positions
}

fn bar_to_return(purchase: Purchase, sent: ReturnRow) -> Bar? {
  if purchase.is_free() { return :free }
  match purchase.terms {
    :free => :free
    :final_sale => :final_sale
    :returnable(until) => if sent.date > until { :too_late } else { none }
  }
}

// An agreed discount stands in for the invoice's, unless it would credit more than the shop paid.
fn discount_to_credit(purchase: Purchase, sent: ReturnRow) -> Discount {
  agreed = sent.agreed_discount else return purchase.discount
  paid = net_price(purchase.list_price, purchase.discount)
  if net_price(purchase.list_price, agreed) <= paid { agreed } else { purchase.discount }
}

// `candidates` are the positions of the account's purchases, and `left` has each purchase's
// uncredited copies.
fn take_back(
  sent: ReturnRow,
  purchases: [Purchase],
  candidates: [Size],
  edit left: [Size],
) -> Settlement {
  proved require left.size == purchases.size and lists(candidates, purchases, sent.shop, sent.title)
  proved require is_oldest_first(purchases)
  claim every p in 0..left.size { left[p] == (old left)[p] - copies_from(result.credits, p) }
  claim every credit in result.credits { is_fair(credit, sent, purchases) }
  claim every credit in result.credits {
    credit.purchase < purchases.size and is_priced_right(credit, sent, purchases[credit.purchase])
  }

  claim every refusal in result.refusals { is_truthful(refusal, sent, purchases) }
  claim every p in 0..left.size {
    if is_eligible(purchases[p], sent) and goes_past(result, p) { left[p] == 0 }
  }

  claim result.credits.sum(credit => credit.copies) + result.refusals.sum(refusal => refusal.copies)
    == sent.copies

  var credits = List<Credit>(), unmatched: Size = sent.copies
  for tried, at in candidates {
    invariant every p in candidates[..tried] {
      if is_eligible(purchases[p], sent) and unmatched > 0 { left[p] == 0 }
    }

    purchase = purchases[at]
    copies = min(unmatched, left[at])
    if copies > 0 and purchase.date <= sent.date and bar_to_return(purchase, sent) is none {
      discount = discount_to_credit(purchase, sent)
      price_each = net_price(purchase.list_price, discount)
      credits.push(Credit { purchase: at, copies, discount, price_each })
      left[at] -= copies
      unmatched -= copies
    }
  }

  Settlement { credits, refusals: explain_refused(unmatched, sent, purchases, candidates, left) }
}

// Puts the refused copies down to the shop's barred purchases, oldest first. That uses nothing up,
// since the same copies would be refused again.
fn explain_refused(
  refused: Size,
  sent: ReturnRow,
  purchases: [Purchase],
  candidates: [Size],
  left: [Size],
) -> List<Refusal> {
  proved require lists(candidates, purchases, sent.shop, sent.title) and is_oldest_first(purchases)
  claim every refusal in result { is_truthful(refusal, sent, purchases) }
  claim result.sum(refusal => refusal.copies) == refused
  claim if refused == 0 { result.size == 0 }

  var refusals = List<Refusal>(), unexplained = refused, was_bought = false
  for at in candidates {
    invariant if was_bought { was_bought_for(purchases[candidates[0]], sent) }

    if unexplained == 0 or purchases[at].date > sent.date { break }
    was_bought = true
    copies = min(unexplained, left[at])
    if copies > 0 and bar_to_return(purchases[at], sent) is some(bar) {
      refusals.push(Refusal { reason: :barred(at, bar), copies })
      unexplained -= copies
    }
  }

  if unexplained > 0 {
    reason: Reason = if was_bought { :none_left } else { :never_bought }
    refusals.push(Refusal { reason, copies: unexplained })
  }

  refusals
}
