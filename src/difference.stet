// Divides the difference between a returned row's old and new credit among its three causes.
import ./books { Discount, Money, Price, Purchase, ReturnRow, net_price }
import ./claim_terms { cents_each }
import ./matching { Credit, Settlement }
import ./old_credit { OldLine }

// What each cause adds to the old credit to make the new one.
pub data Difference { price: Money, discount: Money, ineligible: Money }

// What the credited copies would come to at their invoices' list prices and this discount.
spec fn repriced_at(discount: Discount, credits: [Credit], purchases: [Purchase]) -> Int {
  credits.sum(credit => {
    list_price: Price = purchases.get(credit.purchase)?.list_price else 0
    cents_each(list_price, discount) * credit.copies
  })
}

// Starts from the old credit, and changes one thing at a time. The refused copies are taken out at
// today's price. Each accepted copy moves to its invoice's list price, still at today's discount,
// and then to the discount that it's credited at.
pub fn explain(
  sent: ReturnRow,
  old_line: OldLine,
  settlement: Settlement,
  purchases: [Purchase],
) -> Difference {
  require old_line.amount == net_price(old_line.list_price, old_line.discount) * sent.copies
  require settlement.accepted() + settlement.refused() == sent.copies

  // The parts explain the whole difference, to the cent.
  claim result.price + result.discount + result.ineligible == settlement.amount() - old_line.amount

  // The size of each part. The discount's follows from these two and the sum above.
  spec todays_cents = cents_each(old_line.list_price, old_line.discount)
  claim result.ineligible.units == -todays_cents * settlement.refusals.sum(each => each.copies)
  claim result.price.units
    == repriced_at(old_line.discount, settlement.credits, purchases)
      - todays_cents * settlement.credits.sum(each => each.copies)

  // Nothing is blamed on a cause that wasn't there.
  claim if settlement.refusals.is_empty() { result.ineligible == 0 }
  claim if (every credit in settlement.credits {
    credit.purchase < purchases.size
      and purchases[credit.purchase].list_price == old_line.list_price
  }) {
    result.price == 0
  }

  claim if (every credit in settlement.credits {
    credit.purchase < purchases.size
      and credit.price_each.units
        == cents_each(purchases[credit.purchase].list_price, old_line.discount)
  }) {
    result.discount == 0
  }

  today = net_price(old_line.list_price, old_line.discount)
  var price: Money = 0, discount: Money = 0
  for done, credit in settlement.credits {
    invariant price + discount
      == settlement.credits[..done].sum(each => each.price_each * each.copies)
        - today * settlement.credits[..done].sum(each => each.copies)
    invariant price.units
      == repriced_at(old_line.discount, settlement.credits[..done], purchases)
        - today.units * settlement.credits[..done].sum(each => each.copies)

    repriced = net_price(purchases[credit.purchase].list_price, old_line.discount)
    price += (repriced - today) * credit.copies
    discount += (credit.price_each - repriced) * credit.copies
  }

  Difference { price, discount, ineligible: -today * settlement.refused() }
}
