// The distributor's older credit function, which is written in Go, in oldcredit/.
import time { Date }
import ./books { Discount, Money, Price, Purchase, Return }

// An invoice line as the old function knows it, with no return period and no final sales.
pub data Order {
  date: Date,
  shop: Text,
  title: Text,
  list_price: Price,
  discount: Discount,
  is_free: Bool,
}

// What the old function credits for one return. It's all zero if the shop never ordered the title.
pub data OldLine { was_ordered: Bool, list_price: Price, discount: Discount, amount: Money }

pub port OldCredit {
  credit(orders: [Order], sent_back: [Return]) readonly -> List<OldLine>
    guarded claim result.size == sent_back.size
}

// Returns the old function's line for each return, in the same order.
pub fn old_lines(purchases: [Purchase], returns: [Return]) -> List<OldLine> {
  orders = purchases.map(purchase => Order {
    date: purchase.date,
    shop: purchase.shop,
    title: purchase.title,
    list_price: purchase.list_price,
    discount: purchase.discount,
    is_free: purchase.is_free(),
  })

  OldCredit.credit(orders, returns)
}
