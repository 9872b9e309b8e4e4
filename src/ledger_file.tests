import ./samples { day, ledger_columns }

const bare_header: Str = ledger_columns.trim()  // With no line break after it.
const credited = "1,2026-01-31,R-1,2026-01-02,Owl,Salt,I-1,2,3,20.00,42.50,34.50"
const refused = "1,2026-01-31,R-1,2026-01-02,Owl,Salt,,,1,,,0.00"

fn problem_in(text: Str) -> Text {
  _ = read_ledger(text) catch e { return e.message }
  "none"
}

fn on_note(number: Str, row: Str) -> Text { "{number}{row.trim_prefix("1")}" }

fn sample_rows() -> List<LedgerRow> {
  row = LedgerRow {
    note: 1,
    issued: day(31),
    reference: "R-1",
    date: day(2),
    shop: "Owl",
    title: "Salt",
    source: Source { invoice: "I-1", line: 2, list_price: 20, discount: 42.5 },
    copies: 3,
    credit: 34.50,
  }

  [row, LedgerRow { ..row, source: none, copies: 1, credit: 0 }]
}

expect read_ledger("").rows.is_empty()
expect read_ledger("{ledger_columns}").rows.is_empty()

test "both kinds of row are read, however an editor saved them" {
  ending = each("\n", "\r\n", "\n\n")
  text = "{each("", "\u{feff}")}{bare_header}{ending}{credited}{ending}{refused}{each("", ending)}"
  expect read_ledger(text).rows == sample_rows()
  expect read_ledger(text.replace("Owl", "O\u{200b}wl\u{a0}")).rows == sample_rows()
}

test "the header has to be exact" {
  text = each(
    "\n",
    credited,
    "{bare_header},remark",
    bare_header.replace(",line", ""),
    bare_header.replace("shop,title", "title,shop"),
    bare_header.replace(",shop", ", shop"),
    bare_header.replace("note", "Note"),
  )

  expect problem_in(text) == "the header must be {bare_header}"
}

test "a bad cell is refused, with its column and line" {
  two_places = "must be a number with two decimal places"
  no_invoice = "invoice: is needed with a line, a price or a discount"
  wrong_credit = "credit: doesn't agree with the row's copies, price and discount"
  (row, problem) = each(
    (on_note("0", credited), "note: must be 1 or more"),
    (on_note("x", credited), "note: must be a whole number"),
    (credited.replace("2026-01-31", "31/01/2026"), "issued: must be a date, such as 2026-01-02"),
    (credited.replace("R-1", ""), "return: can't be blank"),
    (credited.replace("I-1,2", "I-1,0"), "line: must be from 1 to 1,000,000"),
    (credited.replace("20.00", "20"), "list_price: {two_places}"),
    (credited.replace("20.00", ""), "list_price: {two_places}"),
    (credited.replace("20.00", "-20.00"), "list_price: must be from 0 to 1,000,000,000"),
    (credited.replace("42.50", "42.5"), "discount: {two_places}"),
    (credited.replace("42.50", "100.01"), "discount: must be a percentage from 0 to 100"),
    (credited.replace("34.50", "34.5"), "credit: {two_places}"),
    (credited.replace(",3,", ",2,"), wrong_credit),
    (credited.replace("I-1", ""), no_invoice),
    (refused.replace(",,1,", ",2,1,"), no_invoice),
    (refused.replace(",1,", ",0,"), "copies: must be from 1 to 1,000,000"),
    (refused.replace("0.00", "0.01"), wrong_credit),
    (credited.replace("Salt", "\"Salt"), "a quote isn't closed"),
  )

  expect problem_in("{ledger_columns}{credited}\n{row}\n") == "{problem}, on line 3"
}

test "a row that's cut off anywhere is refused" {
  expect problem_in("{ledger_columns}{credited[..each(1..credited.size)]}") != "none"
}

test "a return is on one note, and a number stands for one note" {
  another_return = refused.replace("R-1", "R-2")
  (row, problem) = each(
    (on_note("3", refused), "return R-1 has another note or date above"),
    (refused.replace("01-02", "01-03"), "return R-1 has another note or date above"),
    (another_return.replace("Owl", "Fox"), "note 1 has another shop or day of issue above"),
    (another_return.replace("01-31", "01-30"), "note 1 has another shop or day of issue above"),
  )

  another_title = on_note("2", refused).replace("Salt", "Kim")
  expect problem_in("{ledger_columns}{credited}\n{another_title}\n{row}\n")
    == "{problem}, on line 4"
}

test "rows are added after the old text, which is kept as it was" {
  added = "{credited}\n{refused}\n"
  expect with_rows("", sample_rows()) == "{ledger_columns}{added}"
  expect with_rows(bare_header, sample_rows()) == "{ledger_columns}{added}"

  old_text = "\u{feff}{bare_header}\r\n\r\n\"6\",2026-01-09,R-0,2026-01-02,Elm ,Salt,,,1,,,0.00\r\n"
  expect with_rows(old_text, sample_rows()) == "{old_text}{added}"
}

test "any row reads back as it was written" (
  typed: Text,
  note: NoteNumber,
  line: InvoiceLine?,
  copies: Copies,
  list_price: Price,
  discount: Discount,
) {
  awkward = each("", "=1", "\"a\", b\n", "e\u{200d}\u{301}", "\u{a0}\u{301}", "\u{2000}\u{37e}")
  name = Name.read("{awkward}{typed}")?.spelling else return
  row = LedgerRow {
    ..sample_rows()[0],
    reference: name,
    shop: name,
    title: name,
    source: Source { invoice: name, line, list_price, discount },
    copies,
    credit: net_price(list_price, discount) * copies,
  }

  expect read_ledger(with_rows("", [row])).rows == [row]

  // By itself, a later note isn't a whole ledger.
  later = LedgerRow { ..row, note }
  expect CsvFile(with_rows("", [later])).rows<Cells>().map(((place, cells)) => row_in(cells, place))
    == [later]
}
