// Lays out each shop's credit notes as text.
import printf
import time { Date }
import unicode { format_table }
import ./books { Discount, Money, Purchase, Return, net_price }
import ./difference { explain }
import ./matching { History, Reason, Settlement }
import ./old_credit { OldLine }

// A return, and what the old and new rules make of it.
data Entry { sent: Return, old_line: OldLine, settlement: Settlement }

// Has a section for each shop that sent books back, in order of name. `old_lines` has a line for
// each of the history's returns. Returns before `from` aren't shown, but still use up their copies.
pub fn report(history: History, old_lines: [OldLine], from: Date?) -> Text {
  var entries_by_shop = Map<Text, List<Entry>>()
  for at, settlement in history.settle() {
    sent = history.returns[at]
    if from is some(first_day) and sent.date < first_day { continue }
    entries_by_shop.get_or_insert(sent.shop, [])
      .push(Entry { sent, old_line: old_lines[at], settlement })
  }

  if entries_by_shop.is_empty() { return "No books were sent back.\n" }
  entries_by_shop.keys()
    .sorted()
    .map(shop => {
      entries = entries_by_shop.get(shop) else panic("the shop is one of the keys")
      shop_section(shop, entries, history.purchases)
    })
    .join("\n")
}

fn shop_section(shop: Str, entries: [Entry], purchases: [Purchase]) -> Text {
  heading = "== {printf.replace_control_chars(shop)} ==\n"
  [
    heading,
    old_note(entries),
    new_note(entries, purchases),
    refused_copies(entries, purchases),
    differences(entries, purchases),
  ].join("\n")
}

fn old_note(entries: [Entry]) -> Text {
  var rows: List<List<Text>> = [
    ["Return", "Date", "Title", "Copies", "List", "Discount", "Each", "Credit"],
  ]
  var copies = 0, total: i128 = 0
  for entry in entries {
    sent = entry.sent
    line = entry.old_line
    var row: List<Text> = [sent.reference, "{sent.date}", sent.title]
    if line.was_ordered {
      copies += sent.copies
      price_each = net_price(line.list_price, line.discount)
      row.append([
        "{sent.copies}",
        money(line.list_price),
        percent(line.discount),
        money(price_each),
      ])
    } else {
      row.append(["0", "-", "-", "-"])
    }

    total += line.amount.units
    rows.push(row + [money(line.amount)])
  }

  rows.push(["Total", "", "", "{copies}", "", "", "", cents(total)])
  "Old credit note, at today's prices\n{table_of(rows, text_columns: 3)}"
}

fn new_note(entries: [Entry], purchases: [Purchase]) -> Text {
  var rows: List<List<Text>> = [
    ["Return", "Title", "Invoice", "Copies", "List", "Discount", "Each", "Credit"],
  ]
  var copies = 0, total: i128 = 0
  for entry in entries {
    for credit in entry.settlement.credits {
      purchase = purchases[credit.purchase]
      amount = credit.price_each * credit.copies
      copies += credit.copies
      total += amount.units
      rows.push([
        entry.sent.reference,
        entry.sent.title,
        purchase.invoice,
        "{credit.copies}",
        money(purchase.list_price),
        percent(purchase.discount),
        money(credit.price_each),
        money(amount),
      ])
    }
  }

  rows.push(["Total", "", "", "{copies}", "", "", "", cents(total)])
  "New credit note, at the invoices' prices\n{table_of(rows, text_columns: 3)}"
}

fn refused_copies(entries: [Entry], purchases: [Purchase]) -> Text {
  var rows: List<List<Text>> = [["Return", "Title", "Refused", "Reason"]]
  for entry in entries {
    for refusal in entry.settlement.refusals {
      reason = describe(refusal.reason, purchases)
      rows.push([entry.sent.reference, entry.sent.title, "{refusal.copies}", reason])
    }
  }

  sent = entries.sum(entry => entry.sent.copies)
  accepted = entries.sum(entry => entry.settlement.accepted())
  refused = entries.sum(entry => entry.settlement.refused())
  counts = "Copies: {sent} sent back, {accepted} accepted, {refused} refused\n"
  if refused == 0 { counts } else { counts + format_table(rows, [:left, :left, :right]) }
}

fn describe(reason: Reason, purchases: [Purchase]) -> Text {
  match reason {
    :barred(at, :too_late) => "past the return period of {purchases[at].invoice}"
    :barred(at, :final_sale) => "final sale on {purchases[at].invoice}"
    :barred(at, :free) => "free on {purchases[at].invoice}"
    :none_left => "no uncredited copies left"
    :never_bought => "not bought before this return"
  }
}

fn differences(entries: [Entry], purchases: [Purchase]) -> Text {
  var rows: List<List<Text>> = [
    ["Return", "Title", "Old", "Price", "Discount", "Ineligible", "New", "Difference"],
  ]
  var totals: [i128; 6] = [0; 6]
  for entry in entries {
    parts = explain(entry.sent, entry.old_line, entry.settlement, purchases)
    old_amount = entry.old_line.amount
    new_amount = entry.settlement.amount()
    amounts = [
      old_amount,
      parts.price,
      parts.discount,
      parts.ineligible,
      new_amount,
      new_amount - old_amount,
    ]
    for column, amount in amounts { totals[column] += amount.units }
    rows.push([entry.sent.reference, entry.sent.title] + amounts.map(money))
  }

  rows.push(["Total", ""] + totals.map(cents))
  "From the old credit to the new\n{table_of(rows, text_columns: 2)}"
}

// The columns after the text are numbers, which line up on the right.
fn table_of(rows: [List<Text>], text_columns: Size) -> Text {
  alignments = List<unicode.Align>.filled_by(rows[0].size, column => if column < text_columns {
    :left
  } else {
    :right
  })

  format_table(rows, alignments)
}

fn money(amount: Money) -> Text { cents(amount.units) }

// A total is an i128, since many large lines could add up to more than a Money holds.
fn cents(count: i128) -> Text {
  sign = if count < 0 { "-" } else { "" }
  "{sign}{count.abs() / 100}.{Int(count.abs() % 100).zero_pad(2)}".with_commas()
}

expect cents(-5) == "-0.05" and cents(0) == "0.00" and cents(-123_456) == "-1,234.56"

fn percent(discount: Discount) -> Text { "{discount.text().without_trailing_zeros()}%" }

expect percent(40) == "40%" and percent(42.5) == "42.5%" and percent(0) == "0%"
