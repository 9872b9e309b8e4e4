// The rules for the purchases and the returns. One bad line refuses a whole file, since a credit
// that was worked out without it could be wrong.
import csv
import time { Date }
import ./bad_input { BadInput, bad_line }
import ./books {
  Copies, Discount, InvoiceLine, Price, Purchase, ReturnId, ReturnRow, Terms, net_price,
}
import ./claim_terms { costs_at_least_a_cent, is_creditable }
import ./csv_file { CsvFile }
import ./names { Name }

type TermsWord = returnable | final | free

data PurchaseCells {
  invoice: Name,
  invoice_line: InvoiceLine?,
  date: Date,
  shop: Name,
  title: Name,
  copies: Copies,
  list_price: Price,
  discount: Discount,
  terms: TermsWord,
  return_by: Date?,
}

data ReturnCells {
  reference: Name,
  date: Date,
  shop: Name,
  title: Name,
  copies: Copies,
  agreed_discount: Discount?,
}

PurchaseCells is csv.Csv { invoice_line as "line" }
ReturnCells is csv.Csv { reference as "return" }

pub fn read_purchases(text: Str) -> List<Purchase> {
  file = CsvFile(text)
  rows = file.rows<PurchaseCells>(optional_columns: ["line"])
  purchases_in(rows, has_line_column: file.has_column("line"))
}

pub fn read_returns(text: Str) -> List<ReturnRow> {
  returns_in(CsvFile(text).rows<ReturnCells>(optional_columns: ["agreed_discount"]))
}

spec fn is_returnable_and_paid(row: PurchaseCells) -> Bool {
  row.terms is :returnable and costs_at_least_a_cent(row.list_price, row.discount)
}

// Without line numbers, an invoice may list a title twice, as with a free copy, but not on the same
// price and terms, and not twice as copies that can be credited. That may be one line, exported
// again or corrected.
spec fn looks_repeated(a: PurchaseCells, b: PurchaseCells) -> Bool {
  a.shop == b.shop
    and a.title == b.title
    and ((a.list_price == b.list_price and a.discount == b.discount and a.terms == b.terms)
      or (is_returnable_and_paid(a) and is_returnable_and_paid(b)))
}

spec fn is_same_purchase(a: PurchaseCells, b: PurchaseCells) -> Bool {
  a.invoice == b.invoice
    and a.invoice_line == b.invoice_line
    and (a.invoice_line is not none or looks_repeated(a, b))
}

spec fn has_its_period(row: PurchaseCells) -> Bool {
  if row.terms is :returnable { row.return_by is some(until) and row.date <= until }
}

spec fn is_read_from(purchase: Purchase, row: PurchaseCells) -> Bool {
  purchase.invoice == row.invoice.spelling
    and purchase.line == row.invoice_line
    and purchase.date == row.date
    and purchase.shop == row.shop.spelling
    and purchase.title == row.title.spelling
    and purchase.copies == row.copies
    and purchase.list_price == row.list_price
    and purchase.discount == row.discount
    and match purchase.terms {
      :returnable(until) => row.terms is :returnable and row.return_by == until
      :final_sale => row.terms is :final
      :free => row.terms is :free
    }
}

// If these are one invoice line, listed twice, then a shop can be paid twice for its copies.
spec fn could_pay_twice(a: Purchase, b: Purchase) -> Bool {
  a.invoice == b.invoice
    and a.shop == b.shop
    and a.title == b.title
    and is_creditable(a)
    and is_creditable(b)
}

fn purchases_in(
  take numbered: List<(Int, PurchaseCells)>,
  has_line_column: Bool,
) -> List<Purchase> {
  spec rows = old numbered
  claim succeeds == every j in 0..rows.size {
    has_its_period(rows[j].1)
      and (not has_line_column or rows[j].1.invoice_line is not none)
      and every i in 0..j { not is_same_purchase(rows[i].1, rows[j].1) }
  }

  claim if succeeds {
    result.size == rows.size and every at in 0..rows.size { is_read_from(result[at], rows[at].1) }
  }

  // Listing a line again, at any price or discount, never gives a shop more copies to send back.
  claim if succeeds {
    every j in 0..result.size {
      every i in 0..j {
        if could_pay_twice(result[i], result[j]) {
          rows[i].1.invoice_line != rows[j].1.invoice_line
        }
      }
    }
  }

  // Purchases with different line numbers are never taken for repeats.
  spec is_numbered_apart = every j in 0..rows.size {
    rows[j].1.invoice_line is not none and every i in 0..j {
      rows[i].1.invoice != rows[j].1.invoice or rows[i].1.invoice_line != rows[j].1.invoice_line
    }
  }

  claim if is_numbered_apart and rows.all(each => has_its_period(each.1)) { succeeds }

  var purchases = List<Purchase>(), first_lines = Map<PurchaseKey, Int>()
  for at, (line, row) in take numbered {
    invariant first_lines.keys() == rows[..at].map(each => purchase_key(each.1))

    if has_line_column and row.invoice_line is none { fail bad_line(line, "line: can't be blank") }
    if first_lines.put(purchase_key(row), line) is some(first_line) {
      fail repeated_purchase(line, first_line, purchase_key(row))
    }

    purchases.push(Purchase {
      invoice: row.invoice.spelling,
      line: row.invoice_line,
      date: row.date,
      shop: row.shop.spelling,
      title: row.title.spelling,
      copies: row.copies,
      list_price: row.list_price,
      discount: row.discount,
      terms: terms_of(row, line),
    })
  }

  purchases
}

// Two rows with the same key are a repeat.
type PurchaseKey =
  | by_line(invoice: Name, InvoiceLine)
  | by_title(invoice: Name, shop: Name, title: Name)
  | by_price(invoice: Name, shop: Name, title: Name, list_price: Int, discount: Int, TermsWord)

fn purchase_key(row: PurchaseCells) -> PurchaseKey {
  if row.invoice_line is some(number) { return :by_line(row.invoice, number) }
  if row.terms is :returnable and net_price(row.list_price, row.discount) > 0 {
    return :by_title(row.invoice, row.shop, row.title)
  }

  :by_price(row.invoice, row.shop, row.title, row.list_price.units, row.discount.units, row.terms)
}

fn repeated_purchase(line: Int, first_line: Int, key: PurchaseKey) -> BadInput {
  columns = match key {
    :by_line(..) => return repeated(line, first_line, "invoice and line")
    :by_title(..) => "invoice, shop and title"
    :by_price(..) => "invoice, shop, title, price and terms"
  }

  problem = repeated(line, first_line, columns)
  BadInput { message: "{problem.message}; a `line` column tells real lines apart" }
}

spec fn is_same_return(a: ReturnCells, b: ReturnCells) -> Bool {
  a.reference == b.reference and a.shop == b.shop and a.title == b.title
}

// A return may have a row for each agreed discount, all of one date.
spec fn is_repeat(a: ReturnCells, b: ReturnCells) -> Bool {
  is_same_return(a, b) and (a.date != b.date or a.agreed_discount == b.agreed_discount)
}

spec fn has_no_repeat(rows: [(Int, ReturnCells)]) -> Bool {
  every j in 0..rows.size {
    every i in 0..j { not is_repeat(rows[i].1, rows[j].1) }
  }
}

fn returns_in(take numbered: List<(Int, ReturnCells)>) -> List<ReturnRow> {
  spec rows = old numbered
  claim succeeds == has_no_repeat(rows)
  claim if succeeds {
    result.map(sent => (sent.reference, sent.date, sent.shop, sent.title, sent.copies))
      == rows.map(((_, row)) => {
        (row.reference.spelling, row.date, row.shop.spelling, row.title.spelling, row.copies)
      })
  }

  claim if succeeds {
    result.map(sent => sent.agreed_discount) == rows.map(((_, row)) => row.agreed_discount)
  }

  refuse_repeats(numbered)
  var returns = List<ReturnRow>()
  for (_, row) in take numbered {
    returns.push(ReturnRow {
      reference: row.reference.spelling,
      date: row.date,
      shop: row.shop.spelling,
      title: row.title.spelling,
      copies: row.copies,
      agreed_discount: row.agreed_discount,
    })
  }

  returns
}

fn ReturnCells.return_id(self) -> ReturnId {
  ReturnId { reference: @reference.spelling, shop: @shop.spelling, title: @title.spelling }
}

// A return's first row sets the date for the rest.
data FirstRow { line: Int, date: Date }

// What tells one row of the returns from another. The discount is in hundredths of a percent.
data RowId { return_id: ReturnId, agreed_discount: Int? }

fn ReturnCells.row_id(self) -> RowId {
  RowId { return_id: @return_id(), agreed_discount: @agreed_discount.map(agreed => agreed.units) }
}

fn refuse_repeats(rows: [(Int, ReturnCells)]) {
  claim succeeds == has_no_repeat(rows)

  columns = "return, shop and title"
  var first_rows = Map<ReturnId, FirstRow>(), lines = Map<RowId, Int>()
  for at, (line, row) in rows {
    invariant lines.keys() == rows[..at].map(each => each.1.row_id())
    invariant every id, first in first_rows {
      any above in rows[..at] { above.1.return_id() == id and above.1.date == first.date }
    }

    invariant every above in rows[..at] {
      first_rows.get(above.1.return_id()) is some(first) and first.date == above.1.date
    }

    first = first_rows.get_or_insert(row.return_id(), FirstRow { line, date: row.date })
    if first.date != row.date { fail repeated(line, first.line, columns) }
    if lines.put(row.row_id(), line) is some(earlier) { fail repeated(line, earlier, columns) }
  }
}

fn terms_of(row: PurchaseCells, line: Int) -> Terms {
  match row.terms {
    :final => :final_sale
    :free => :free
    :returnable => {
      until = row.return_by else fail bad_line(line, "return_by: is needed for returnable copies")
      if until < row.date {
        fail bad_line(line, "return_by: is before the invoice's date")
      }

      :returnable(until)
    }
  }
}

fn repeated(line: Int, first_line: Int, columns: Str) -> BadInput {
  bad_line(line, "line {first_line}'s {columns} are repeated")
}
