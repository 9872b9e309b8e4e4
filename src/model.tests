// Slow, plain versions of the rules, from SPEC.md and NOTES.md. They use the program's types, and
// mustn't call its functions.
import ./books { Discount, Price, Purchase, Return }

pub fn cents_each(list_price: Price, discount: Discount) -> Int {
  list_price.units * (10_000 - discount.units) / 10_000
}

fn was_paid_for(purchase: Purchase) -> Bool {
  purchase.terms is not :free and cents_each(purchase.list_price, purchase.discount) > 0
}

// The list price and discount that the old function uses, or none if the shop hadn't ordered the
// title.
pub fn todays_price(purchases: [Purchase], sent: Return) -> (Price, Discount)? {
  so_far = purchases.filter(line => line.title == sent.title and line.date <= sent.date)
  if not so_far.any(line => line.shop == sent.shop) { return none }

  paid = so_far.filter(was_paid_for)
  list_price = latest(paid)?.list_price else 0
  discount = latest(paid.filter(line => line.shop == sent.shop))?.discount else 0
  (list_price, discount)
}

fn latest(purchases: [Purchase]) -> read Purchase? {
  purchases.last_where(line => purchases.all(other => other.date <= line.date))
}
