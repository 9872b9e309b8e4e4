// The ledger as CSV. It's read more strictly than the other files, since a row that was damaged,
// or rewritten by a spreadsheet, could let its copies be credited again.
import csv
import time { Date }
import ./bad_input { BadInput, bad_line }
import ./books { Copies, Discount, InvoiceLine, Money, Percent, Price, net_price }
import ./csv_file { CsvFile }
import ./ledger { Ledger, NoteNumber, LedgerRow, Source }
import ./names { Name }

const header = "note,issued,return,date,shop,title,invoice,line,copies,list_price,discount,credit"

// The amounts are Texts, so that their decimal places can be counted.
data Cells {
  note: NoteNumber,
  issued: Date,
  reference: Name,
  date: Date,
  shop: Name,
  title: Name,
  invoice: Name?,
  invoice_line: InvoiceLine?,
  copies: Copies,
  list_price: Text,
  discount: Text,
  credit: Text,
}

Cells is csv.Csv {
  is_saved = true
  reference as "return", invoice_line as "line"
}

pub fn read_ledger(text: Str) -> Ledger {
  if text.is_empty() { return Ledger([], []) }

  file = CsvFile(text)
  if file.headers != csv.column_names<Cells>() {
    fail BadInput { message: "the header must be {header}" }
  }

  var rows = List<LedgerRow>(), places = List<Int>()
  for (place, cells) in file.rows<Cells>() {
    rows.push(row_in(cells, place))
    places.push(place)
  }

  Ledger(rows, places)
}

fn row_in(cells: Cells, place: Int) -> LedgerRow {
  source = source_in(cells, place)
  price_each = source.map(bought => net_price(bought.list_price, bought.discount)) else 0
  credit = price_each * cells.copies
  if amount_in("credit", cells.credit, place) != credit {
    fail bad_line(place, "credit: doesn't agree with the row's copies, price and discount")
  }

  LedgerRow {
    note: cells.note,
    issued: cells.issued,
    reference: cells.reference.spelling,
    date: cells.date,
    shop: cells.shop.spelling,
    title: cells.title.spelling,
    source,
    copies: cells.copies,
    credit,
  }
}

fn source_in(cells: Cells, place: Int) -> Source? {
  invoice = cells.invoice else {
    if cells.invoice_line is none and cells.list_price == "" and cells.discount == "" {
      return none
    }

    fail bad_line(place, "invoice: is needed with a line, a price or a discount")
  }

  list_price = Price.of(amount_in("list_price", cells.list_price, place))
    else fail bad_line(place, "list_price: must be from 0 to 1,000,000,000")
  discount = Discount.of(Percent.units(amount_in("discount", cells.discount, place).units))
    else fail bad_line(place, "discount: must be a percentage from 0 to 100")
  Source { invoice: invoice.spelling, line: cells.invoice_line, list_price, discount }
}

fn amount_in(column: Str, cell: Str, place: Int) -> Money {
  if Money.read(cell) is some(amount) and amount.text() == cell { return amount }
  fail bad_line(place, "{column}: must be a number with two decimal places")
}

// Returns the text of a ledger with these rows added.
pub fn with_rows(text: Str, rows: [LedgerRow]) -> Text {
  claim result.starts_with(text)

  var added: Text = if text.is_empty() {
    "{header}\n"
  } else if text.ends_with("\n") {
    ""
  } else {
    "\n"
  }

  for row in rows {
    csv.add_exact_row(edit added, cells_of(row), ',', line_ending: :lf)
  }

  text + added
}

fn cells_of(row: LedgerRow) -> List<Text> {
  [
    "{row.note}",
    "{row.issued}",
    row.reference,
    "{row.date}",
    row.shop,
    row.title,
    row.source?.invoice else "",
    row.source?.line.map(number => "{number}") else "",
    "{row.copies}",
    row.source.map(source => source.list_price.text()) else "",
    row.source.map(source => source.discount.text()) else "",
    row.credit.text(),
  ]
}
