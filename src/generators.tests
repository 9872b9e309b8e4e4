// Purchases and returns for tests with generated inputs.
import random
import ./books { Discount, Money, Percent, Price, Purchase, ReturnRow }
import ./samples { day }

// Generated lines have few shops, titles and days, so that they often meet and dates often tie.
pub type Day = Int where 1 <= it <= 6
pub type Few = Int where 1 <= it <= 4
pub type Kind = returnable(days: Few) | final_sale | free

pub data Bought {
  on: Day,
  copies: Few,
  price: Price,
  discount: Discount,
  kind: Kind,
  is_fox: Bool,
  is_kim: Bool,
}

pub data Sent { on: Day, copies: Few, is_fox: Bool, is_kim: Bool, agreed: Discount? = none }

fn shop_name(is_fox: Bool) -> Text {
  if is_fox { "Fox" } else { "Owl" }
}

fn title_name(is_kim: Bool) -> Text {
  if is_kim { "Kim" } else { "Emma" }
}

// Each invoice is numbered by its position.
pub fn purchases_of(lines: [Bought]) -> List<Purchase> {
  List.filled_by(lines.size, at => {
    line = lines[at]
    Purchase {
      invoice: "I-{at}",
      date: day(line.on),
      shop: shop_name(line.is_fox),
      title: title_name(line.is_kim),
      copies: line.copies,
      list_price: line.price,
      discount: line.discount,
      terms: match line.kind {
        :returnable(days) => :returnable(day(line.on + days))
        :final_sale => :final_sale
        :free => :free
      },
    }
  })
}

// Each return is numbered by its position.
pub fn returns_of(sendings: [Sent]) -> List<ReturnRow> {
  List.filled_by(sendings.size, at => {
    sent = sendings[at]
    ReturnRow {
      reference: "R-{at}",
      date: day(sent.on),
      shop: shop_name(sent.is_fox),
      title: title_name(sent.is_kim),
      copies: sent.copies,
      agreed_discount: sent.agreed,
    }
  })
}

// Generated lists are short, and their lines have few copies. Here each return can meet many
// invoices, at ordinary prices.
pub fn busy_week(edit rng: random.Rng) -> (List<Purchase>, List<ReturnRow>) {
  lines = List.filled_by(40, _ => Bought {
    on: 1 + rng.below(6),
    copies: 1,
    price: Money.units(rng.below(4000)),
    discount: Percent.units(rng.below(41) * 250),
    kind: match rng.below(6) {
      0 => :free
      1 => :final_sale
      else => :returnable(1 + rng.below(4))
    },
    is_fox: rng.below(2) == 0,
    is_kim: rng.below(2) == 0,
  })

  sendings = List.filled_by(16, _ => Sent {
    on: 1 + rng.below(6),
    copies: 1,
    is_fox: rng.below(2) == 0,
    is_kim: rng.below(2) == 0,
  })

  (
    purchases_of(lines).map(line => Purchase { ..line, copies: 1 + rng.below(12) }),
    returns_of(sendings).map(sent => ReturnRow { ..sent, copies: 1 + rng.below(30) }),
  )
}

// Agrees a discount on about a third of the returns, which may be more or less than an invoice's.
pub fn with_some_worn(edit rng: random.Rng, returns: [ReturnRow]) -> List<ReturnRow> {
  returns.map(sent => if rng.below(3) == 0 {
    ReturnRow { ..sent, agreed_discount: Percent.units(rng.below(41) * 250) }
  } else {
    sent
  })
}

// Divides about a third of the returns into two or three rows, and lists the rows in any order.
pub fn with_some_divided(edit rng: random.Rng, returns: [ReturnRow]) -> List<ReturnRow> {
  var rows = List<ReturnRow>()
  for sent in returns {
    var left: Int = sent.copies
    for extra in 0..[0, 0, 0, 0, 1, 2][rng.below(6)] {
      if left == 1 { break }
      copies = 1 + rng.below(left - 1)

      // These differ from each other, and from any that `with_some_worn` agrees.
      agreed = Percent.units(rng.below(40) * 250 + 1 + extra)
      rows.push(ReturnRow { ..sent, copies, agreed_discount: agreed })
      left -= copies
    }

    rows.push(ReturnRow { ..sent, copies: left })
  }

  rng.shuffle(edit rows)
  rows
}
