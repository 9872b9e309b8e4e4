// Numbers the notes, and works out what the ledger has to say once they're issued.
import time { Date }
import ./books { Discount, Purchase, ReturnRow }
import ./ledger { Ledger, NoteNumber, LedgerRow, Source, copies_listed, copies_settled, settles }
import ./ledger_file { read_ledger, with_rows }
import ./notes { Entry, Note, cents_in, totals_of }

// Notes that may be printed once `ledger_text` has been saved. They're numbered from `first`.
pub data Issue { notes: List<Note>, first: NoteNumber, ledger_text: Text }

pub fn Issue.numbers(self) -> Text {
  last = @first + (@notes.size - 1)
  if last == @first { "credit note {last}" } else { "credit notes {@first} to {last}" }
}

// `ledger` is what `text` holds, and `drafts` are for returns that aren't on it.
pub fn issue(
  take drafts: List<Note>,
  issued: Date,
  purchases: [Purchase],
  ledger: Ledger,
  text: Str,
) -> Issue {
  require drafts.size > 0
  claim result.ledger_text.starts_with(text)

  // Each note in turn takes the number after the highest so far, and keeps its figures.
  claim follows(result.first, ledger.rows)
  claim result.notes.size == (old drafts).size and every at, note in result.notes {
    note.status is :issued(number, day)
      and number == result.first + at
      and day == issued
      and note.shop == (old drafts)[at].shop
      and note.entries == (old drafts)[at].entries
  }

  first = first_number(ledger.rows)
  var notes = List<Note>(), rows = List<LedgerRow>()
  for at, draft in take drafts {
    rows.append(note_rows(draft.entries, first + at, issued, purchases))
    notes.push(Note { ..draft, status: :issued(first + at, issued) })
  }

  ledger_text = with_rows(text, rows)
  check_read_back(ledger_text, ledger.rows, rows, purchases)
  Issue { notes, first, ledger_text }
}

spec fn follows(number: Int, rows: [LedgerRow]) -> Bool {
  (every row in rows { row.note < number })
    and (number == 1 or any row in rows { row.note == number - 1 })
}

fn first_number(rows: [LedgerRow]) -> NoteNumber {
  claim follows(result, rows)

  var highest: Int = 0
  for row in rows { highest = max(highest, row.note) }
  highest + 1
}

fn note_rows(
  entries: [Entry],
  note: NoteNumber,
  issued: Date,
  purchases: [Purchase],
) -> List<LedgerRow> {
  // The rows add up to the note's credit, and to the copies sent back.
  claim result.sum(row => row.credit.units) == totals_of(entries).new_credit
  claim result.sum(row => row.copies) == totals_of(entries).sent
  claim every row in result { row.note == note and row.issued == issued }

  // However a return is divided, its rows have just the copies that a later run will look for.
  claim every sent: ReturnRow {
    copies_settled(result, sent) == copies_listed(entries.map(entry => entry.sent), sent)
  }

  var rows = List<LedgerRow>()
  for at, entry in entries {
    invariant rows.sum(row => row.credit.units)
      == entries[..at].sum(above => cents_in(above.settlement.credits))
    invariant rows.sum(row => row.copies) == entries[..at].sum(above => above.sent.copies)
    invariant every sent: ReturnRow {
      copies_settled(rows, sent) == copies_listed(entries[..at].map(above => above.sent), sent)
    }

    rows.append(entry_rows(entry, note, issued, purchases))
  }

  rows
}

fn entry_rows(
  entry: Entry,
  note: NoteNumber,
  issued: Date,
  purchases: [Purchase],
) -> List<LedgerRow> {
  claim result.sum(row => row.credit.units) == cents_in(entry.settlement.credits)
  claim result.sum(row => row.copies) == entry.sent.copies
  claim every row in result {
    row.note == note
      and row.issued == issued
      and settles(row, entry.sent)
      and row.date == entry.sent.date
  }

  // Each credit's row names its purchase, so that later runs find those copies used up.
  spec credits = entry.settlement.credits
  claim result.size >= credits.size and every at, row in result {
    if at < credits.size {
      row.copies == credits[at].copies
        and row.source is some(source)
        and purchases.get(credits[at].purchase) is some(purchase)
        and source.invoice == purchase.invoice
        and source.line == purchase.line
    } else {
      row.source is none
    }
  }

  // It shows what was credited.
  claim result.size >= credits.size and every at, credit in credits {
    result[at].source?.list_price == purchases.get(credit.purchase)?.list_price
      and result[at].source?.discount == credit.discount
      and result[at].credit.units == credit.price_each.units * credit.copies
  }

  sent = entry.sent
  all_refused = LedgerRow {
    note,
    issued,
    reference: sent.reference,
    date: sent.date,
    shop: sent.shop,
    title: sent.title,
    source: none,
    copies: sent.copies,
    credit: 0,
  }

  var rows = entry.settlement.credits.map(credit => LedgerRow {
    ..all_refused,
    source: source_of(purchases[credit.purchase], credit.discount),
    copies: credit.copies,
    credit: credit.price_each * credit.copies,
  })

  refused = entry.settlement.refused()
  if refused > 0 { rows.push(LedgerRow { ..all_refused, copies: refused }) }
  rows
}

fn source_of(purchase: Purchase, discount: Discount) -> Source {
  Source {
    invoice: purchase.invoice,
    line: purchase.line,
    list_price: purchase.list_price,
    discount,
  }
}

// A row can't be taken back, so this reads the text as the next run will, before it's saved.
fn check_read_back(text: Str, earlier: [LedgerRow], added: [LedgerRow], purchases: [Purchase]) {
  ledger = read_ledger(text) catch e { panic("the new ledger is malformed: {e.message}") }
  is_as_meant = ledger.rows.size == earlier.size + added.size
    and ledger.rows[..earlier.size] == earlier
    and ledger.rows[earlier.size..] == added
  if not is_as_meant { panic("the new ledger doesn't read back") }
  _ = ledger.used_copies(purchases) catch e { panic("the new ledger doesn't fit: {e.message}") }
}
