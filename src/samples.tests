// Short ways to write purchases and returns in tests.
import time { Date }
import ./books { Copies, Discount, Price, Purchase, Return, Terms }

// Day 1 is 1 January 2026.
pub fn day(number: Int) -> Date {
  Date { year: 2025, month: 12, day: 31 }.plus_days(number) else panic("no such day")
}

pub fn bought(
  on: Int,
  copies: Copies,
  list_price: Price = 10,
  discount: Discount = 40,
  terms: Terms = :returnable(Date { year: 2026, month: 12, day: 31 }),
  shop: Str = "Owl",
  title: Str = "Emma",
) -> Purchase {
  Purchase { invoice: "I-{on}", date: day(on), shop, title, copies, list_price, discount, terms }
}

pub fn sent_back(
  on: Int,
  copies: Copies,
  shop: Str = "Owl",
  title: Str = "Emma",
  agreed: Discount? = none,
) -> Return {
  Return { reference: "R-{on}", date: day(on), shop, title, copies, agreed_discount: agreed }
}

// The purchase as a row of the CSV file.
pub fn purchase_line(line: Purchase) -> Text {
  terms: Text = match line.terms {
    :returnable(until) => "returnable,{until}"
    :final_sale => "final,"
    :free => "free,"
  }

  start = "{line.invoice},{line.date},{line.shop},{line.title}"
  "{start},{line.copies},{line.list_price},{line.discount},{terms}\n"
}

// Generated lines have few shops, titles and days, so that they often meet and dates often tie.
pub type Day = Int where 1 <= it <= 6
pub type Few = Int where 1 <= it <= 4
pub type Kind = returnable(days: Few) | final_sale | free

pub data Bought {
  on: Day,
  copies: Few,
  price: Price,
  discount: Discount,
  kind: Kind,
  is_fox: Bool,
  is_kim: Bool,
}

pub data Sent { on: Day, copies: Few, is_fox: Bool, is_kim: Bool, agreed: Discount? = none }

fn shop_name(is_fox: Bool) -> Text {
  if is_fox { "Fox" } else { "Owl" }
}

fn title_name(is_kim: Bool) -> Text {
  if is_kim { "Kim" } else { "Emma" }
}

// Each invoice is numbered by its position.
pub fn purchases_of(lines: [Bought]) -> List<Purchase> {
  List.filled_by(lines.size, at => {
    line = lines[at]
    Purchase {
      invoice: "I-{at}",
      date: day(line.on),
      shop: shop_name(line.is_fox),
      title: title_name(line.is_kim),
      copies: line.copies,
      list_price: line.price,
      discount: line.discount,
      terms: match line.kind {
        :returnable(days) => :returnable(day(line.on + days))
        :final_sale => :final_sale
        :free => :free
      },
    }
  })
}

// Each return is numbered by its position.
pub fn returns_of(sendings: [Sent]) -> List<Return> {
  List.filled_by(sendings.size, at => {
    sent = sendings[at]
    Return {
      reference: "R-{at}",
      date: day(sent.on),
      shop: shop_name(sent.is_fox),
      title: title_name(sent.is_kim),
      copies: sent.copies,
      agreed_discount: sent.agreed,
    }
  })
}
