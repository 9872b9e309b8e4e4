// Matches returned copies to the invoices that they were bought on.
import ./books { Copies, Money, Price, Purchase, Return, net_price }

// Every purchase and return, oldest first.
pub type History { pub readonly purchases: List<Purchase>, pub readonly returns: List<Return> }
  claim every j in 0..@purchases.size {
    every i in 0..j { @purchases[i].date <= @purchases[j].date }
  }

// Lines of the same day keep the order that they're given in.
pub fn History.new(purchases: [Purchase], sent_back: [Return]) -> History {
  claim is_permutation(result.purchases, purchases) and is_permutation(result.returns, sent_back)

  History {
    purchases: purchases.sorted_by(purchase => purchase.date),
    returns: sent_back.sorted_by(sent => sent.date),
  }
}

// Copies that are credited against one purchase, which is a position in the History's list.
pub data Credit { purchase: Size, copies: Copies, price_each: Price }

// Why a purchase's copies can't be returned.
pub type Bar = too_late | final_sale | free

pub type Reason =
  | barred(purchase: Size, Bar)
  | none_left     // Each copy that the shop bought is credited already, or is refused above.
  | never_bought  // The shop had no invoice for the title by the day of the return.

pub data Refusal { reason: Reason, copies: Copies }

// What became of one return.
pub data Settlement { credits: List<Credit>, refusals: List<Refusal> }

pub fn Settlement.accepted(self) -> Int { @credits.sum(credit => credit.copies) }
pub fn Settlement.refused(self) -> Int { @refusals.sum(refusal => refusal.copies) }

pub fn Settlement.amount(self) -> Money {
  @credits.sum(credit => credit.price_each * credit.copies)
}

// Returns a settlement for each of the history's returns, in the same order.
pub fn History.settle(self) -> List<Settlement> {
  positions = positions_by_account(@purchases)
  var left: List<Int> = @purchases.map(purchase => Int(purchase.copies))
  var settlements = List<Settlement>()
  for sent in @returns {
    candidates: [Size] = positions.get(Account { shop: sent.shop, title: sent.title }) else []
    settlements.push(take_back(sent, @purchases, candidates, edit left))
  }

  settlements
}

// One shop's dealings in one title.
data Account { shop: Text, title: Text }

fn positions_by_account(purchases: [Purchase]) -> Map<Account, List<Size>> {
  var positions = Map<Account, List<Size>>()
  for at, purchase in purchases {
    positions.get_or_insert(Account { shop: purchase.shop, title: purchase.title }, []).push(at)
  }

  positions
}

fn bar_to_return(purchase: Purchase, sent: Return) -> Bar? {
  if purchase.is_free() { return :free }
  match purchase.terms {
    :free => :free
    :final_sale => :final_sale
    :returnable(until) => if sent.date > until { :too_late } else { none }
  }
}

// `candidates` are the positions of the account's purchases, and `left` has each purchase's
// uncredited copies.
fn take_back(
  sent: Return,
  purchases: [Purchase],
  candidates: [Size],
  edit left: [Int],
) -> Settlement {
  var credits = List<Credit>(), unmatched: Size = sent.copies
  for at in candidates {
    purchase = purchases[at]
    copies = min(unmatched, left[at])
    if copies > 0 and purchase.date <= sent.date and bar_to_return(purchase, sent) is none {
      price_each = net_price(purchase.list_price, purchase.discount)
      credits.push(Credit { purchase: at, copies, price_each })
      left[at] -= copies
      unmatched -= copies
    }
  }

  Settlement { credits, refusals: explain_refused(unmatched, sent, purchases, candidates, left) }
}

// Puts the refused copies down to the shop's barred purchases, oldest first. That uses nothing up,
// since the same copies would be refused again.
fn explain_refused(
  refused: Size,
  sent: Return,
  purchases: [Purchase],
  candidates: [Size],
  left: [Int],
) -> List<Refusal> {
  var refusals = List<Refusal>(), unexplained = refused, was_bought = false
  for at in candidates {
    if unexplained == 0 or purchases[at].date > sent.date { break }
    was_bought = true
    copies = min(unexplained, left[at])
    if copies > 0 and bar_to_return(purchases[at], sent) is some(bar) {
      refusals.push(Refusal { reason: :barred(at, bar), copies })
      unexplained -= copies
    }
  }

  if unexplained > 0 {
    reason: Reason = if was_bought { :none_left } else { :never_bought }
    refusals.push(Refusal { reason, copies: unexplained })
  }

  refusals
}
