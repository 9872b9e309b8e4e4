// Works out the figures on each shop's notes. report.stet only lays them out.
import time { Date }
import ./books { Money, Purchase, ReturnRow }
import ./claim_terms { cents_each }
import ./difference { Difference, explain }
import ./ledger { NoteNumber }
import ./matching { Credit, History, Settlement }
import ./old_credit { OldLine }

// One row of a return, and what the old and new rules make of it.
pub type Entry {
  pub readonly turn: Size,  // Its place in the order that all shops' rows are matched.
  pub readonly sent: ReturnRow,
  pub readonly old_line: OldLine,
  pub readonly settlement: Settlement,
  pub readonly parts: Difference,
}
  claim @old_line.amount.units
    == cents_each(@old_line.list_price, @old_line.discount) * @sent.copies
  claim copies_in(@settlement.credits) + @settlement.refusals.sum(refusal => refusal.copies)
    == @sent.copies
  claim @parts.price.units + @parts.discount.units + @parts.ineligible.units
    == cents_in(@settlement.credits) - @old_line.amount.units

spec fn copies_in(credits: [Credit]) -> Int { credits.sum(credit => credit.copies) }

pub spec fn cents_in(credits: [Credit]) -> Int {
  credits.sum(credit => credit.price_each.units * credit.copies)
}

fn Entry.new(
  turn: Size,
  take sent: ReturnRow,
  old_line: OldLine,
  take settlement: Settlement,
  purchases: [Purchase],
) -> Entry {
  claim result.turn == turn and result.sent == old sent and result.old_line == old_line
  claim result.settlement == old settlement
  claim result.parts == explain(result.sent, result.old_line, result.settlement, purchases)

  parts = explain(sent, old_line, settlement, purchases)
  Entry { turn, sent, old_line, settlement, parts }
}

pub fn is_printed(sent: ReturnRow, from: Date?) -> Bool {
  first_day = from else return true
  first_day <= sent.date
}

spec fn is_shown(sent: ReturnRow, shop: Str, from: Date?) -> Bool {
  sent.shop == shop and if from is some(first_day) { first_day <= sent.date }
}

// `old_lines` has a line for each row of the history's returns. Rows before `from` are left out,
// but still use up their copies.
fn entries_by_shop(history: History, old_lines: [OldLine], from: Date?) -> Map<Text, List<Entry>> {
  require old_lines.size == history.returns.size

  // A shop gets each of its own rows once, in order, as the whole history settles it.
  claim if history.settle() returns settled {
    every shop: Text {
      (result.get(shop) else []).map(
        entry => (entry.turn, entry.sent, entry.old_line, entry.settlement)
      )
        == range_list(0, history.returns.size)
          .filter(r => is_shown(history.returns[r], shop, from))
          .map(r => (r, history.returns[r], old_lines[r], settled[r]))
    }
  }

  // Each row's difference is divided by `explain`, and so has its claims.
  claim every _, own in result {
    every entry in own {
      if explain(entry.sent, entry.old_line, entry.settlement, history.purchases) returns parts {
        entry.parts == parts
      }
    }
  }

  settlements = history.settle()
  spec settled = settlements
  var entries = Map<Text, List<Entry>>()
  for at, settlement in take settlements {
    invariant every shop: Text {
      (entries.get(shop) else []).map(
        entry => (entry.turn, entry.sent, entry.old_line, entry.settlement)
      )
        == range_list(0, at)
          .filter(r => is_shown(history.returns[r], shop, from))
          .map(r => (r, history.returns[r], old_lines[r], settled[r]))
    }

    sent = history.returns[at]
    if not is_printed(sent, from) { continue }
    entries.get_or_insert(sent.shop, [])
      .push(Entry(at, sent, old_lines[at], settlement, history.purchases))
  }

  entries
}

// A note is `unrecorded` in a run that has no ledger.
pub type Status = unrecorded | draft | issued(NoteNumber, Date)

// One shop's credit note, with the old one and the difference.
pub data Note { shop: Text, status: Status, entries: List<Entry> }

// Has a note for each shop that sent books back on or after `from`, in order of name.
pub fn shop_notes(
  history: History,
  old_lines: [OldLine],
  from: Date?,
  status: Status,
) -> List<Note> {
  claim if entries_by_shop(history, old_lines, from) returns by_shop {
    is_permutation(
      result.map(note => (note.shop, note.entries)),
      by_shop.entry_list().map(own => (own.key, own.value)),
    )
  }

  by_shop = entries_by_shop(history, old_lines, from)
  var notes = List<Note>()
  for shop, entries in take by_shop { notes.push(Note { shop, status, entries }) }
  notes.sort_by(note => note.shop[..])
  notes
}

// A line of the new credit note.
pub data Line { sent: read ReturnRow, credit: Credit, amount: Money }

// A shop is paid from these lines.
pub fn new_lines(entries: [Entry]) -> List<Line> {
  // Each credit is on the note once, beside its own row, and nothing else is.
  claim result.map(line => (line.sent, line.credit))
    == entries.flat_map(entry => entry.settlement.credits.map(credit => (entry.sent, credit)))
  claim every line in result {
    line.amount.units == line.credit.price_each.units * line.credit.copies
  }

  claim result.sum(line => line.amount.units)
    == entries.sum(entry => cents_in(entry.settlement.credits))
  claim result.sum(line => line.credit.copies)
    == entries.sum(entry => copies_in(entry.settlement.credits))

  var lines = List<Line>()
  for entry in entries {
    for credit in entry.settlement.credits {
      lines.push(Line { sent: entry.sent, credit, amount: credit.price_each * credit.copies })
    }
  }

  lines
}

// A sum of cents is an i128, since many large lines could add up to more than a Money holds.
pub data Totals {
  sent: Int = 0,
  accepted: Int = 0,
  refused: Int = 0,
  old_credit: i128 = 0,
  price: i128 = 0,
  discount: i128 = 0,
  ineligible: i128 = 0,
  new_credit: i128 = 0,
}

pub fn totals_of(entries: [Entry]) -> Totals {
  claim result.sent == entries.sum(entry => entry.sent.copies)
  claim result.accepted == entries.sum(entry => copies_in(entry.settlement.credits))
  claim result.old_credit == entries.sum(entry => entry.old_line.amount.units)
  claim result.new_credit == entries.sum(entry => cents_in(entry.settlement.credits))
  claim result.price == entries.sum(entry => entry.parts.price.units)
  claim result.discount == entries.sum(entry => entry.parts.discount.units)
  claim result.ineligible == entries.sum(entry => entry.parts.ineligible.units)

  claim result.accepted + result.refused == result.sent
  claim result.price + result.discount + result.ineligible == result.new_credit - result.old_credit

  var totals = Totals {}
  for entry in entries {
    totals.sent += entry.sent.copies
    totals.accepted += entry.settlement.accepted()
    totals.refused += entry.settlement.refused()
    totals.old_credit += entry.old_line.amount.units
    totals.price += entry.parts.price.units
    totals.discount += entry.parts.discount.units
    totals.ineligible += entry.parts.ineligible.units
    totals.new_credit += entry.settlement.amount().units
  }

  totals
}

// The new note's lines add up to its total.
pub proof fn lines_add_up(entries: [Entry]) {
  claim new_lines(entries).sum(line => line.amount.units) == totals_of(entries).new_credit
  claim new_lines(entries).sum(line => line.credit.copies) == totals_of(entries).accepted
}
