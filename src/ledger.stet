// What the credit notes that were issued have settled, and which copies they've used up.
import time { Date }
import ./books { Copies, Discount, InvoiceLine, Money, Price }
import ./input { bad_line }

pub type NoteNumber = Int where it >= 1, "must be 1 or more"

// The invoice line that copies were credited against, as it stood on the day.
pub data Source { invoice: Text, line: InvoiceLine?, list_price: Price, discount: Discount }

// One line of a credit note, or all of a return's refused copies, which have no source.
pub data Row {
  note: NoteNumber,
  issued: Date,
  reference: Text,
  date: Date,
  shop: Text,
  title: Text,
  source: Source?,
  copies: Copies,
  credit: Money,
}

// `places` has the line of the file that each row is on.
pub type Ledger { pub readonly rows: List<Row>, places: List<Int> }
  claim @places.size == @rows.size
  claim is_consistent(@rows)

// No return is on two notes, and no number stands for two notes.
spec fn is_consistent(rows: [Row]) -> Bool {
  every j in 0..rows.size {
    every i in 0..j { agree(rows[i], rows[j]) }
  }
}

spec fn agree(a: Row, b: Row) -> Bool {
  is_one_return = a.reference == b.reference and a.shop == b.shop and a.title == b.title
  (not is_one_return or (a.note == b.note and a.date == b.date))
    and (a.note != b.note or (a.shop == b.shop and a.issued == b.issued))
}

pub fn Ledger.new(take rows: List<Row>, take places: List<Int>) -> Ledger {
  require places.size == rows.size
  claim succeeds == is_consistent(old rows)
  claim if succeeds { result.rows == old rows }

  var return_starts = Map<(Text, Text, Text), Size>(), note_starts = Map<Int, Size>()
  for at, row in rows {
    first = rows[return_starts.get_or_insert((row.reference, row.shop, row.title), at)]
    if first.note != row.note or first.date != row.date {
      fail bad_line(places[at], "return {row.reference} has another note or date above")
    }

    head = rows[note_starts.get_or_insert(row.note, at)]
    if head.shop != row.shop or head.issued != row.issued {
      fail bad_line(places[at], "note {row.note} has another shop or day of issue above")
    }
  }

  Ledger { rows, places }
}
