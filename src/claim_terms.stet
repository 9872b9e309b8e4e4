// What a copy cost, in the terms that the claims share. These mustn't call `net_price` or
// `is_free`, or one slip would change both the code and the claims that judge it.
import ./books { Discount, Price, Purchase }

// Exact prices are in ten-thousandths of a cent, since a discount is in hundredths of a percent.
const one_cent = 10_000

// The price of one copy after its discount, before any rounding.
spec fn exact_price(list_price: Price, discount: Discount) -> Int {
  list_price.units * (10_000 - discount.units)
}

// The whole cents in that price.
pub spec fn cents_each(list_price: Price, discount: Discount) -> Int {
  exact_price(list_price, discount) / one_cent
}

pub spec fn costs_at_least_a_cent(list_price: Price, discount: Discount) -> Bool {
  exact_price(list_price, discount) >= one_cent
}

pub spec fn is_no_more_than_paid(cents: Int, purchase: Purchase) -> Bool {
  cents * one_cent <= exact_price(purchase.list_price, purchase.discount)
}

pub spec fn counts_as_free(purchase: Purchase) -> Bool {
  purchase.terms is :free or not costs_at_least_a_cent(purchase.list_price, purchase.discount)
}

// Some return could be credited against this purchase.
pub spec fn is_creditable(purchase: Purchase) -> Bool {
  purchase.terms is :returnable(_) and not counts_as_free(purchase)
}
