// Lays out each shop's credit notes as text.
import printf
import unicode { format_table }
import ./books { Discount, Money, Purchase, net_price }
import ./matching { Reason }
import ./notes { Entry, Note, Totals, new_lines, totals_of }

pub fn report(notes: [Note], purchases: [Purchase]) -> Text {
  notes.map(note => shop_section(note, purchases)).join("\n")
}

fn heading(note: Note) -> Text {
  shop = printf.replace_control_chars(note.shop)
  match note.status {
    :unrecorded => "== {shop} ==\n"
    :draft => "== {shop}: draft ==\n"
    :issued(number, day) => "== {shop}: credit note {number}, {day} ==\n"
  }
}

fn shop_section(note: Note, purchases: [Purchase]) -> Text {
  entries = note.entries
  totals = totals_of(entries)
  [
    heading(note),
    old_note(entries, totals),
    new_note(entries, totals, purchases),
    refused_copies(entries, totals, purchases),
    differences(entries, totals),
  ].join("\n")
}

fn old_note(entries: [Entry], totals: Totals) -> Text {
  var rows: List<List<Text>> = [
    ["Return", "Date", "Title", "Copies", "List", "Discount", "Each", "Credit"],
  ]
  var copies = 0
  for entry in entries {
    sent = entry.sent
    line = entry.old_line
    var row: List<Text> = [sent.reference, "{sent.date}", sent.title]
    if line.was_ordered {
      copies += sent.copies
      price_each = net_price(line.list_price, line.discount)
      row.append([
        "{sent.copies}",
        money(line.list_price),
        percent(line.discount),
        money(price_each),
      ])
    } else {
      row.append(["0", "-", "-", "-"])
    }

    rows.push(row + [money(line.amount)])
  }

  rows.push(["Total", "", "", "{copies}", "", "", "", cents(totals.old_credit)])
  "Old credit note, at today's prices\n{table_of(rows, text_columns: 3)}"
}

fn new_note(entries: [Entry], totals: Totals, purchases: [Purchase]) -> Text {
  var rows: List<List<Text>> = [
    ["Return", "Title", "Invoice", "Copies", "List", "Discount", "Each", "Credit"],
  ]
  for line in new_lines(entries) {
    purchase = purchases[line.credit.purchase]
    rows.push([
      line.sent.reference,
      line.sent.title,
      purchase.invoice,
      "{line.credit.copies}",
      money(purchase.list_price),
      percent(line.credit.discount),
      money(line.credit.price_each),
      money(line.amount),
    ])
  }

  rows.push(["Total", "", "", "{totals.accepted}", "", "", "", cents(totals.new_credit)])
  "New credit note, at the invoices' prices\n{table_of(rows, text_columns: 3)}"
}

fn refused_copies(entries: [Entry], totals: Totals, purchases: [Purchase]) -> Text {
  var rows: List<List<Text>> = [["Return", "Title", "Refused", "Reason"]]
  for entry in entries {
    for refusal in entry.settlement.refusals {
      reason = describe(refusal.reason, purchases)
      rows.push([entry.sent.reference, entry.sent.title, "{refusal.copies}", reason])
    }
  }

  counts = "Copies: {totals.sent} sent back, {totals.accepted} accepted, {totals.refused} refused\n"
  if totals.refused == 0 { counts } else { counts + format_table(rows, [:left, :left, :right]) }
}

fn describe(reason: Reason, purchases: [Purchase]) -> Text {
  match reason {
    :barred(at, :too_late) => "past the return period of {purchases[at].invoice}"
    :barred(at, :final_sale) => "final sale on {purchases[at].invoice}"
    :barred(at, :free) => "free on {purchases[at].invoice}"
    :none_left => "no uncredited copies left"
    :never_bought => "not bought before this return"
  }
}

fn differences(entries: [Entry], totals: Totals) -> Text {
  var rows: List<List<Text>> = [
    ["Return", "Title", "Old", "Price", "Discount", "Ineligible", "New", "Difference"],
  ]
  for entry in entries {
    parts = entry.parts
    old_amount = entry.old_line.amount
    new_amount = entry.settlement.amount()
    amounts = [
      old_amount,
      parts.price,
      parts.discount,
      parts.ineligible,
      new_amount,
      new_amount - old_amount,
    ]
    rows.push([entry.sent.reference, entry.sent.title] + amounts.map(money))
  }

  sums = [
    totals.old_credit,
    totals.price,
    totals.discount,
    totals.ineligible,
    totals.new_credit,
    totals.new_credit - totals.old_credit,
  ]
  rows.push(["Total", ""] + sums.map(cents))
  "From the old credit to the new\n{table_of(rows, text_columns: 2)}"
}

// The columns after the text are numbers, which line up on the right.
fn table_of(rows: [List<Text>], text_columns: Size) -> Text {
  alignments = List<unicode.Align>.filled_by(rows[0].size, column => if column < text_columns {
    :left
  } else {
    :right
  })

  format_table(rows, alignments)
}

fn money(amount: Money) -> Text { cents(amount.units) }

fn cents(count: i128) -> Text {
  sign = if count < 0 { "-" } else { "" }
  "{sign}{count.abs() / 100}.{Int(count.abs() % 100).zero_pad(2)}".with_commas()
}

expect cents(-5) == "-0.05" and cents(0) == "0.00" and cents(-123_456) == "-1,234.56"

fn percent(discount: Discount) -> Text { "{discount.text().without_trailing_zeros()}%" }

expect percent(40) == "40%" and percent(42.5) == "42.5%" and percent(0) == "0%"
