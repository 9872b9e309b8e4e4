// Reads the two CSV files. One bad line refuses a whole file, since a credit that was worked out
// without it could be wrong.
import csv
import time { Date }
import ./books { Copies, Discount, Price, Purchase, Return, Terms }

pub data BadInput { message: Text }

type Name = Text where not it.is_blank(), "can't be blank"
type TermsWord = returnable | final | free

data PurchaseRow {
  invoice: Name,
  date: Date,
  shop: Name,
  title: Name,
  copies: Copies,
  list_price: Price,
  discount: Discount,
  terms: TermsWord,
  return_by: Date?,
}

data ReturnRow { reference: Name, date: Date, shop: Name, title: Name, copies: Copies }

PurchaseRow is csv.Csv
ReturnRow is csv.Csv { reference as "return" }

pub fn read_purchases(text: Str) -> List<Purchase> {
  var purchases = List<Purchase>()
  var first_lines = Map<(Text, Text, Text, Int, Int, TermsWord), Int>()
  for (line, row) in read_rows<PurchaseRow>(text) {
    // An invoice may list a title twice, as with a free copy, but not on the same price and terms.
    // That's more likely to be a line that was exported twice, whose copies would be credited
    // twice.
    key = (row.invoice, row.shop, row.title, row.list_price.units, row.discount.units, row.terms)
    refuse_repeat(
      line,
      first_lines.get_or_insert(key, line),
      "invoice, shop, title, price and terms",
    )
    purchases.push(Purchase {
      invoice: row.invoice,
      date: row.date,
      shop: row.shop,
      title: row.title,
      copies: row.copies,
      list_price: row.list_price,
      discount: row.discount,
      terms: terms_of(row, line),
    })
  }

  purchases
}

pub fn read_returns(text: Str) -> List<Return> {
  var returns = List<Return>(), first_lines = Map<(Text, Text, Text), Int>()
  for (line, row) in read_rows<ReturnRow>(text) {
    key = (row.reference, row.shop, row.title)
    refuse_repeat(line, first_lines.get_or_insert(key, line), "return, shop and title")
    returns.push(Return {
      reference: row.reference,
      date: row.date,
      shop: row.shop,
      title: row.title,
      copies: row.copies,
    })
  }

  returns
}

fn terms_of(row: PurchaseRow, line: Int) -> Terms {
  match row.terms {
    :final => :final_sale
    :free => :free
    :returnable => {
      until = row.return_by else fail bad_line(line, "return_by: is needed for returnable copies")
      if until < row.date {
        fail bad_line(line, "return_by: is before the invoice's date")
      }

      :returnable(until)
    }
  }
}

fn refuse_repeat(line: Int, first_line: Int, columns: Str) {
  if line != first_line {
    fail bad_line(line, "line {first_line}'s {columns} are repeated")
  }
}

fn bad_line(line: Int, problem: Str) -> BadInput {
  BadInput { message: "{problem}, on line {line}" }
}

// Returns each row with its line number.
fn read_rows<Row: csv.Csv + Owned>(text: Str) -> List<(Int, Row)> {
  var reader = csv.named_reader(text, ',') catch e { fail BadInput { message: "{e}" } }
  for column in csv.column_names<Row>() {
    if not reader.names.any(name => name.trim() == column) {
      fail BadInput { message: "there's no column named {column}" }
    }
  }

  var rows = List<(Int, Row)>()
  {
    while reader.next() {
      rows.push((reader.line, reader.decode<Row>(csv.RecordOptions { trim_cells: true })))
    }
  } catch e {
    fail BadInput { message: "{e}" }
  }

  rows
}
