// The distributor's older credit function, which is written in Go, in oldcredit/.
import time { Date }
import ./books { Discount, Money, Price, Purchase, ReturnRow, net_price }
import ./claim_terms { counts_as_free }

// An invoice line as the old function knows it, with no return period.
pub data Order {
  date: Date,
  shop: Text,
  title: Text,
  list_price: Price,
  discount: Discount,
  is_free: Bool,
  is_final_sale: Bool,
}

// What the old function credits for one row of a return. It's all zero if the shop never ordered
// the title.
pub data OldLine { was_ordered: Bool, list_price: Price, discount: Discount, amount: Money }

// The amount is every copy at the line's own price and discount.
pub fn OldLine.adds_up(self, sent: ReturnRow) -> Bool {
  @amount == net_price(@list_price, @discount) * sent.copies
    and (@was_ordered or (@list_price == 0 and @discount == 0))
}

pub port OldCredit {
  credit(orders: [Order], sent_back: [ReturnRow]) readonly -> List<OldLine>
    guarded claim result.size == sent_back.size
    guarded claim every at in 0..result.size { result[at].adds_up(sent_back[at]) }
}

// Returns the old function's line for each row, in the same order.
pub fn old_lines(purchases: [Purchase], returns: [ReturnRow]) -> List<OldLine> {
  claim result.size == returns.size
  claim every at in 0..result.size { result[at].adds_up(returns[at]) }

  // Go is told that a line is free just when it's marked so, or a copy cost under a cent.
  claim before OldCredit.credit(told, _) {
    told.size == purchases.size
      and every at, line in purchases { told[at].is_free == counts_as_free(line) }
  }

  // And that it's a final sale just when it's marked so.
  claim before OldCredit.credit(told, _) {
    told.map(order => order.is_final_sale) == purchases.map(line => line.terms is :final_sale)
  }

  orders = purchases.map(purchase => Order {
    date: purchase.date,
    shop: purchase.shop,
    title: purchase.title,
    list_price: purchase.list_price,
    discount: purchase.discount,
    is_free: purchase.is_free(),
    is_final_sale: purchase.terms is :final_sale,
  })

  OldCredit.credit(orders, returns)
}
