// Matches returned copies to the invoices that they were bought on.
import ./books { Copies, Price, Purchase, Return, net_price }

// Every purchase and return, oldest first.
pub type History { pub readonly purchases: List<Purchase>, pub readonly returns: List<Return> }
  claim every j in 0..@purchases.size {
    every i in 0..j { @purchases[i].date <= @purchases[j].date }
  }

// Lines of the same day keep the order that they're given in.
pub fn History.new(purchases: [Purchase], sent_back: [Return]) -> History {
  claim is_permutation(result.purchases, purchases) and is_permutation(result.returns, sent_back)

  History {
    purchases: purchases.sorted_by(purchase => purchase.date),
    returns: sent_back.sorted_by(sent => sent.date),
  }
}

// Copies that are credited against one purchase, which is a position in the History's list.
pub data Credit { purchase: Size, copies: Copies, price_each: Price }

// What became of one return.
pub data Settlement { credits: List<Credit>, refused: Size }

// Returns a settlement for each of the history's returns, in the same order.
pub fn History.settle(self) -> List<Settlement> {
  positions = positions_by_account(@purchases)
  var left: List<Int> = @purchases.map(purchase => Int(purchase.copies))
  var settlements = List<Settlement>()
  for sent in @returns {
    candidates: [Size] = positions.get(Account { shop: sent.shop, title: sent.title }) else []
    settlements.push(take_back(sent, @purchases, candidates, edit left))
  }

  settlements
}

// One shop's dealings in one title.
data Account { shop: Text, title: Text }

fn positions_by_account(purchases: [Purchase]) -> Map<Account, List<Size>> {
  var positions = Map<Account, List<Size>>()
  for at, purchase in purchases {
    positions.get_or_insert(Account { shop: purchase.shop, title: purchase.title }, []).push(at)
  }

  positions
}

fn is_open(purchase: Purchase, sent: Return) -> Bool {
  purchase.terms is :returnable(until)
    and purchase.date <= sent.date <= until
    and not purchase.is_free()
}

// `candidates` are the positions of the account's purchases, and `left` has each purchase's
// uncredited copies.
fn take_back(
  sent: Return,
  purchases: [Purchase],
  candidates: [Size],
  edit left: [Int],
) -> Settlement {
  var credits = List<Credit>(), unmatched: Size = sent.copies
  for at in candidates {
    purchase = purchases[at]
    copies = min(unmatched, left[at])
    if copies > 0 and is_open(purchase, sent) {
      credits.push(Credit {
        purchase: at,
        copies,
        price_each: net_price(purchase.list_price, purchase.discount),
      })

      left[at] -= copies
      unmatched -= copies
    }
  }

  Settlement { credits, refused: unmatched }
}
