// What the credit notes that were issued have settled, and which copies they've used up.
import time { Date }
import ./bad_input { BadInput, bad_line }
import ./books { Copies, Discount, InvoiceLine, Money, Price, Purchase, ReturnId, ReturnRow }
import ./claim_terms { is_creditable }
import ./matching { History }
import ./tally { LineId, Tally, could_be_one }

pub type NoteNumber = Int where it >= 1, "must be 1 or more"

// The invoice line that copies were credited against, as it stood on the day. `discount` is the one
// that they were credited at, which may have been agreed.
pub data Source { invoice: Text, line: InvoiceLine?, list_price: Price, discount: Discount }

// One line of a credit note, or the refused copies of one row of the returns, which have no source.
pub data LedgerRow {
  note: NoteNumber,
  issued: Date,
  reference: Text,
  date: Date,
  shop: Text,
  title: Text,
  source: Source?,
  copies: Copies,
  credit: Money,
}

fn LedgerRow.return_id(self) -> ReturnId {
  ReturnId { reference: @reference, shop: @shop, title: @title }
}

// `places` has the line of the file that each row is on.
pub type Ledger { pub readonly rows: List<LedgerRow>, places: List<Int> }
  claim @places.size == @rows.size
  claim is_consistent(@rows)
  claim has_no_gap(@rows)

// No return is on two notes, and no number stands for two notes.
spec fn is_consistent(rows: [LedgerRow]) -> Bool {
  every j in 0..rows.size {
    every i in 0..j { agree(rows[i], rows[j]) }
  }
}

spec fn agree(a: LedgerRow, b: LedgerRow) -> Bool {
  is_one_return = a.reference == b.reference and a.shop == b.shop and a.title == b.title
  (not is_one_return or (a.note == b.note and a.date == b.date))
    and (a.note != b.note or (a.shop == b.shop and a.issued == b.issued))
}

spec fn has_note(rows: [LedgerRow], number: Int) -> Bool {
  any row in rows { row.note == number }
}

// A number that's skipped is a note that was lost, whose returns would be paid again.
spec fn has_no_gap(rows: [LedgerRow]) -> Bool {
  every row in rows {
    every number in 1..row.note { has_note(rows, number) }
  }
}

pub fn Ledger.new(take rows: List<LedgerRow>, take places: List<Int>) -> Ledger {
  require places.size == rows.size
  claim succeeds == (is_consistent(old rows) and has_no_gap(old rows))
  claim if succeeds { result.rows == old rows }

  var return_starts = Map<ReturnId, Size>(), note_starts = Map<Int, Size>()
  for at, row in rows {
    invariant is_consistent(rows[..at])
    invariant every id, i in return_starts { i < at and id == rows[i].return_id() }
    invariant every note, i in note_starts { i < at and note == rows[i].note }
    invariant every above in rows[..at] {
      return_starts.has(above.return_id()) and note_starts.has(above.note)
    }

    first = rows[return_starts.get_or_insert(row.return_id(), at)]
    if first.note != row.note or first.date != row.date {
      fail bad_line(places[at], "return {row.reference} has another note or date above")
    }

    head = rows[note_starts.get_or_insert(row.note, at)]
    if head.shop != row.shop or head.issued != row.issued {
      fail bad_line(places[at], "note {row.note} has another shop or day of issue above")
    }
  }

  var missing = 1
  while note_starts.has(missing) { missing += 1 }
  if rows.any(row => row.note > missing) {
    fail BadInput { message: "credit note {missing} is missing" }
  }

  Ledger { rows, places }
}

// Leaves out the returns that are on the ledger, and uses up the copies that it has credited.
pub fn Ledger.outstanding(self, history: History) -> History {
  claim succeeds
    == (fits(@rows, history.purchases)
      and every sent in history.returns { is_unchanged(sent, history.returns, @rows) })

  claim if succeeds {
    result.purchases == history.purchases
      and every p, purchase in result.purchases { result.used[p] == copies_used(@rows, purchase) }
  }

  claim if succeeds {
    is_permutation(result.returns, history.returns.filter(sent => not is_on(@rows, sent)))
  }

  unissued = @new_returns(history.returns)
  history.resumed(@used_copies(history.purchases), unissued)
}

pub spec fn settles(row: LedgerRow, sent: ReturnRow) -> Bool {
  row.reference == sent.reference and row.shop == sent.shop and row.title == sent.title
}

spec fn is_on(rows: [LedgerRow], sent: ReturnRow) -> Bool {
  any row in rows { settles(row, sent) }
}

pub spec fn copies_settled(rows: [LedgerRow], sent: ReturnRow) -> Int {
  rows.sum(row => if settles(row, sent) { Int(row.copies) } else { 0 })
}

// The copies on all of the rows that the return is divided into.
pub spec fn copies_listed(sent_back: [ReturnRow], sent: ReturnRow) -> Int {
  sent_back.sum(other => {
    is_part =
      other.reference == sent.reference and other.shop == sent.shop and other.title == sent.title
    if is_part { Int(other.copies) } else { 0 }
  })
}

// The ledger either doesn't have the return, or has its date and all of its copies.
spec fn is_unchanged(sent: ReturnRow, sent_back: [ReturnRow], rows: [LedgerRow]) -> Bool {
  every row in rows {
    if settles(row, sent) {
      row.date == sent.date and copies_settled(rows, sent) == copies_listed(sent_back, sent)
    }
  }
}

// Leaves out the returns that are on the ledger, and refuses any that have changed since.
fn Ledger.new_returns(self, sent_back: [ReturnRow]) -> List<ReturnRow> {
  claim succeeds == every sent in sent_back { is_unchanged(sent, sent_back, @rows) }
  claim if succeeds { result == sent_back.filter(sent => not is_on(@rows, sent)) }

  on_ledger = settled_by_return(@rows)
  listed = copies_by_return(sent_back)
  var unissued = List<ReturnRow>()
  for at, sent in sent_back {
    invariant every earlier in sent_back[..at] { is_unchanged(earlier, sent_back, @rows) }
    invariant unissued == sent_back[..at].filter(earlier => not is_on(@rows, earlier))

    id = sent.return_id()
    if on_ledger.get(id) is some(settled) {
      if settled.date != sent.date or listed.get(id) != settled.copies {
        fail already_issued(sent, settled)
      }
    } else {
      unissued.push(sent)
    }
  }

  unissued
}

// What the ledger has for one return, over all of its rows.
data Settled { note: NoteNumber, date: Date, copies: Int }

// `found` has the date and the copies that these rows have for the return, or is none if they don't
// have it.
spec fn sums_up(found: Settled?, rows: [LedgerRow], sent: ReturnRow) -> Bool {
  if found is some(settled) {
    settled.copies == copies_settled(rows, sent)
      and any row in rows { settles(row, sent) and row.date == settled.date }
  } else {
    copies_settled(rows, sent) == 0 and not is_on(rows, sent)
  }
}

fn settled_by_return(rows: [LedgerRow]) -> Map<ReturnId, Settled> {
  claim every sent: ReturnRow { sums_up(result.get(sent.return_id()), rows, sent) }

  var by_return = Map<ReturnId, Settled>()
  for at, row in rows {
    invariant every sent: ReturnRow { sums_up(by_return.get(sent.return_id()), rows[..at], sent) }

    empty = Settled { note: row.note, date: row.date, copies: 0 }
    by_return.get_or_insert(row.return_id(), empty).copies += row.copies
  }

  by_return
}

fn copies_by_return(sent_back: [ReturnRow]) -> Map<ReturnId, Int> {
  claim every sent: ReturnRow {
    (result.get(sent.return_id()) else 0) == copies_listed(sent_back, sent)
  }

  var copies = Map<ReturnId, Int>()
  for at, sent in sent_back {
    invariant every other: ReturnRow {
      (copies.get(other.return_id()) else 0) == copies_listed(sent_back[..at], other)
    }

    copies.get_or_insert(sent.return_id(), 0) += sent.copies
  }

  copies
}

fn already_issued(sent: ReturnRow, settled: Settled) -> BadInput {
  copies = settled.copies.with_noun("copy", "copies")
  problem = "return {sent.reference} was already issued on credit note {settled.note}"
  BadInput { message: "{problem}, as {copies} of {sent.title} on {settled.date}" }
}

// The row's copies were credited against this purchase.
spec fn belongs_to(row: LedgerRow, purchase: Purchase) -> Bool {
  row.source is some(source)
    and is_creditable(purchase)
    and source.invoice == purchase.invoice
    and row.shop == purchase.shop
    and row.title == purchase.title
    and (source.line is none or purchase.line is none or source.line == purchase.line)
}

spec fn copies_used(rows: [LedgerRow], purchase: Purchase) -> Int {
  rows.sum(row => if belongs_to(row, purchase) { Int(row.copies) } else { 0 })
}

// Each credited row has just one purchase, and no purchased copy is credited twice.
spec fn fits(rows: [LedgerRow], purchases: [Purchase]) -> Bool {
  (every row in rows {
    row.source is none or purchases.count(purchase => belongs_to(row, purchase)) == 1
  }) and every purchase in purchases { copies_used(rows, purchase) <= purchase.copies }
}

// Returns how many of each purchase's copies the ledger has credited.
pub fn Ledger.used_copies(self, purchases: [Purchase]) -> List<Size> {
  claim succeeds == fits(@rows, purchases)
  claim if succeeds {
    result.size == purchases.size
      and every p in 0..result.size { result[p] == copies_used(@rows, purchases[p]) }
  }

  var lines = Tally()
  for at, purchase in purchases {
    invariant every row: LedgerRow {
      if row.credited_line() is some(id) {
        lines.added(id) == purchases[..at].count(above => belongs_to(row, above))
      }
    }

    if creditable_line(purchase) is some(id) { lines.add(id, 1) }
  }

  var credited = Tally()
  for at, row in @rows {
    invariant every above in @rows[..at] {
      above.source is none or purchases.count(purchase => belongs_to(above, purchase)) == 1
    }

    invariant every purchase: Purchase {
      copies_used(@rows[..at], purchase)
        == if creditable_line(purchase) is some(id) { credited.added(id) } else { 0 }
    }

    id = row.credited_line() else continue
    count = lines.total(id)
    if count != 1 {
      found = if count == 0 { "no" } else { "more than one" }
      fail @mismatch(at, "{id.invoice} has {found} line of {id.title} that can be credited")
    }

    credited.add(id, row.copies)
  }

  var used = List<Size>()
  for purchase in purchases {
    copies = if creditable_line(purchase) is some(id) { credited.total(id) } else { 0 }
    if copies > purchase.copies { fail @overdrawn(purchase) }
    used.push(copies)
  }

  used
}

fn creditable_line(purchase: Purchase) -> LineId? {
  if purchase.terms is not :returnable(_) or purchase.is_free() { return none }
  LineId {
    invoice: purchase.invoice,
    shop: purchase.shop,
    title: purchase.title,
    line: purchase.line,
  }
}

fn LedgerRow.credited_line(self) -> LineId? {
  source = try @source
  LineId { invoice: source.invoice, shop: @shop, title: @title, line: source.line }
}

// Names the first row that credits more copies than the purchase has.
fn Ledger.overdrawn(self, purchase: Purchase) -> BadInput {
  bought = creditable_line(purchase) else panic("some rows belong to it")
  var copies = 0
  for at, row in @rows {
    if row.credited_line() is some(id) and could_be_one(id, bought) { copies += row.copies }
    if copies > purchase.copies {
      line = "{purchase.invoice} has {Int(purchase.copies).with_noun("copy", "copies")}"
      return @mismatch(at, "{line} of {purchase.title}, and {copies} are credited")
    }
  }

  panic("its rows add up to more than its copies")
}

fn Ledger.mismatch(self, at: Size, reason: Str) -> BadInput {
  bad_line(@places[at], "return {@rows[at].reference} no longer matches the purchases: {reason}")
}
