// Short ways to write purchases and returns in tests.
import time { Date }
import ./books { Copies, Discount, Price, Purchase, ReturnRow, Terms }

// These are written out, and not taken from the program, so that a change to it fails a test.
pub const purchase_columns = "invoice,date,shop,title,copies,list_price,discount,terms,return_by\n"

pub const numbered_purchase_columns =
  "invoice,line,date,shop,title,copies,list_price,discount,terms,return_by\n"

pub const return_columns = "return,date,shop,title,copies\n"
pub const agreed_return_columns = "return,date,shop,title,copies,agreed_discount\n"

pub const ledger_columns =
  "note,issued,return,date,shop,title,invoice,line,copies,list_price,discount,credit\n"

pub const line_hint = "a `line` column tells real lines apart"

// Day 1 is 1 January 2026.
pub fn day(number: Int) -> Date {
  Date { year: 2025, month: 12, day: 31 }.plus_days(number) else panic("no such day")
}

pub fn bought(
  on: Int,
  copies: Copies,
  list_price: Price = 10,
  discount: Discount = 40,
  terms: Terms = :returnable(Date { year: 2026, month: 12, day: 31 }),
  shop: Str = "Owl",
  title: Str = "Emma",
) -> Purchase {
  Purchase { invoice: "I-{on}", date: day(on), shop, title, copies, list_price, discount, terms }
}

pub fn sent_back(
  on: Int,
  copies: Copies,
  shop: Str = "Owl",
  title: Str = "Emma",
  agreed: Discount? = none,
) -> ReturnRow {
  ReturnRow { reference: "R-{on}", date: day(on), shop, title, copies, agreed_discount: agreed }
}

// The purchase as a row of the CSV file.
pub fn purchase_line(line: Purchase) -> Text {
  terms: Text = match line.terms {
    :returnable(until) => "returnable,{until}"
    :final_sale => "final,"
    :free => "free,"
  }

  start = "{line.invoice},{line.date},{line.shop},{line.title}"
  "{start},{line.copies},{line.list_price},{line.discount},{terms}\n"
}

fn return_line(sent: ReturnRow) -> Text {
  "{sent.reference},{sent.date},{sent.shop},{sent.title},{sent.copies}\n"
}

// It only has the optional column if some return needs it.
pub fn returns_file(returns: [ReturnRow]) -> Text {
  if returns.all(sent => sent.agreed_discount is none) {
    return "{return_columns}{returns.map(return_line).join("")}"
  }

  lines = returns.map(sent => {
    "{sent.agreed_discount.map(agreed => agreed.text()) else ""},{return_line(sent)}"
  })

  "agreed_discount,{return_columns}{lines.join("")}"
}

// It only has the `line` column if some purchase has a number.
pub fn purchases_file(purchases: [Purchase]) -> Text {
  if purchases.all(purchase => purchase.line is none) {
    return "{purchase_columns}{purchases.map(purchase_line).join("")}"
  }

  lines = purchases.map(purchase => {
    "{purchase.line.map(number => "{number}") else ""},{purchase_line(purchase)}"
  })

  "line,{purchase_columns}{lines.join("")}"
}
