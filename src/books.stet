// What shops buy and send back, and what a copy costs.
import time { Date }
import ./claim_terms { counts_as_free }

pub type Money = Decimal(2)
pub type Percent = Decimal(2)

// These ranges keep the value of any one line within a Money.
pub type Copies = Int where 1 <= it <= 1_000_000, "must be from 1 to 1,000,000"
pub type Price = Money where 0 <= it <= 1_000_000_000, "must be from 0 to 1,000,000,000"
pub type Discount = Percent where 0 <= it <= 100, "must be a percentage from 0 to 100"

// The invoicing system's number for a line, and not the row's place in a file.
pub type InvoiceLine = Int where 1 <= it <= 1_000_000, "must be from 1 to 1,000,000"

// Whether the copies may be sent back. `until` is the last day of the return period.
pub type Terms = returnable(until: Date) | final_sale | free

// One line of an invoice.
pub data Purchase {
  invoice: Text,
  line: InvoiceLine? = none,
  date: Date,
  shop: Text,
  title: Text,
  copies: Copies,
  list_price: Price,
  discount: Discount,
  terms: Terms,
}

// One row of the returns: copies of one title that a shop sent back. A return may be divided into
// rows, each with its own agreed discount. They're matched, printed and warned of one by one, and
// only the ledger and the check for repeats see the return as a whole.
pub data ReturnRow {
  reference: Text,
  date: Date,
  shop: Text,
  title: Text,
  copies: Copies,
  agreed_discount: Discount? = none,  // Off the list price, for shop-worn copies.
}

// What the rows of one return have in common, in the returns file and on the ledger. The claims
// compare these three for themselves, so that a slip in making an id fails a proof.
pub data ReturnId { reference: Str, shop: Str, title: Str }

pub fn ReturnRow.return_id(self) -> ReturnId {
  ReturnId { reference: @reference, shop: @shop, title: @title }
}

// The price of one copy after its discount. Rounding down keeps a credit within what the shop
// paid, whether its invoice rounded each copy or the whole line.
pub fn net_price(list_price: Price, discount: Discount) -> Price {
  // It's the exact price, less any part of a cent.
  claim 0 <= list_price.units * (10_000 - discount.units) - result.units * 10_000 < 10_000

  Money.units(list_price.units * (10_000 - discount.units) / 10_000)
}

expect net_price(20.00, 42.5) == 11.50
expect net_price(9.99, 50) == 4.99
expect net_price(9.99, 100) == 0

// A copy that cost nothing is free, whatever its terms say.
pub fn Purchase.is_free(self) -> Bool {
  claim result == counts_as_free(self)

  @terms is :free or net_price(@list_price, @discount) == 0
}
