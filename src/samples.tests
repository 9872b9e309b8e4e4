// Short ways to write purchases and returns in tests.
import time { Date }
import ./books { Copies, Discount, Price, Purchase, Return, Terms }

// Day 1 is 1 January 2026.
pub fn day(number: Int) -> Date {
  Date { year: 2025, month: 12, day: 31 }.plus_days(number) else panic("no such day")
}

pub fn bought(
  on: Int,
  copies: Copies,
  list_price: Price = 10,
  discount: Discount = 40,
  terms: Terms = :returnable(Date { year: 2026, month: 12, day: 31 }),
  shop: Str = "Owl",
  title: Str = "Emma",
) -> Purchase {
  Purchase { invoice: "I-{on}", date: day(on), shop, title, copies, list_price, discount, terms }
}

pub fn sent_back(on: Int, copies: Copies, shop: Str = "Owl", title: Str = "Emma") -> Return {
  Return { reference: "R-{on}", date: day(on), shop, title, copies }
}
