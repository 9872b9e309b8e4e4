// Finds what the person who runs the command should look into: a shop or title that gets no credit,
// a return that waits for a later note, or an agreed discount that isn't used.
import time { Date }
import ./books { Purchase, ReturnRow }
import ./matching { History }
import ./notes { Entry, Note, is_printed }

pub type Problem =
  | unknown_shop      // No purchase has the shop.
  | unknown_title     // Some purchase has the shop, but none has the title.
  | waits             // It's dated after the day of issue.
  | dropped_discount  // Its agreed discount gave way to an invoice's.

pub data Warning { sent: read ReturnRow, problem: Problem }

pub fn Warning.message(self) -> Text {
  problem: Text = match @problem {
    :unknown_shop => "no purchase has the shop {@sent.shop}"
    :unknown_title => "no purchase has the title {@sent.title}"
    :waits => "waits until {@sent.date}"
    :dropped_discount => "the agreed discount on {@sent.title} would credit more than was paid"
  }

  "return {@sent.reference}: {problem}"
}

// All of a run's warnings, in the order that they're written. `notes` are for the history's returns
// since `from`, and `waiting` are those that were held back from it.
pub fn warnings(
  history: History,
  from: Date?,
  notes: [Note],
  waiting: [ReturnRow],
) -> List<Warning> {
  claim result
    == unknown_names(history, from)
      + waiting.map(sent => Warning { sent, problem: :waits })
      + dropped_discounts(notes)
        .map(entry => Warning { sent: entry.sent, problem: :dropped_discount })

  var found = unknown_names(history, from)
  for sent in waiting { found.push(Warning { sent, problem: :waits }) }
  for entry in dropped_discounts(notes) {
    found.push(Warning { sent: entry.sent, problem: :dropped_discount })
  }

  found
}

spec fn has_shop(purchases: [Purchase], sent: ReturnRow) -> Bool {
  any purchase in purchases { purchase.shop == sent.shop }
}

spec fn has_title(purchases: [Purchase], sent: ReturnRow) -> Bool {
  any purchase in purchases { purchase.title == sent.title }
}

spec fn has_unknown_name(sent: ReturnRow, purchases: [Purchase], from: Date?) -> Bool {
  not (has_shop(purchases, sent) and has_title(purchases, sent))
    and if from is some(first_day) { first_day <= sent.date }
}

fn unknown_names(history: History, from: Date?) -> List<Warning> {
  // Each printed row with an unknown name has one, in the order of matching.
  claim result.map(warning => warning.sent)
    == history.returns.filter(sent => has_unknown_name(sent, history.purchases, from))

  claim every warning in result {
    if has_shop(history.purchases, warning.sent) {
      warning.problem is :unknown_title
    } else {
      warning.problem is :unknown_shop
    }
  }

  var shops = Set<Text>(), titles = Set<Text>()
  for at, purchase in history.purchases {
    invariant every sent: ReturnRow {
      shops.has(sent.shop) == has_shop(history.purchases[..at], sent)
        and titles.has(sent.title) == has_title(history.purchases[..at], sent)
    }

    shops.add(purchase.shop)
    titles.add(purchase.title)
  }

  var found = List<Warning>()
  for at, sent in history.returns {
    invariant found.map(warning => warning.sent)
      == history.returns[..at].filter(earlier => has_unknown_name(earlier, history.purchases, from))

    if not is_printed(sent, from) { continue }
    if not shops.has(sent.shop) {
      found.push(Warning { sent, problem: :unknown_shop })
    } else if not titles.has(sent.title) {
      found.push(Warning { sent, problem: :unknown_title })
    }
  }

  found
}

// Every accepted copy is credited at the agreed discount, if there is one.
spec fn is_as_agreed(entry: Entry) -> Bool {
  if entry.sent.agreed_discount is some(agreed) {
    every credit in entry.settlement.credits { credit.discount == agreed }
  }
}

spec fn not_as_agreed(entries: [Entry]) -> [Entry] {
  entries.filter(entry => not is_as_agreed(entry))
}

fn dropped_discounts(notes: [Note]) -> List<read Entry> {
  // Each row that isn't credited as agreed is here once, in the order of matching, and no other is.
  claim is_permutation(result, notes.flat_map(note => not_as_agreed(note.entries)))
  claim every j in 0..result.size {
    every i in 0..j { result[i].turn <= result[j].turn }
  }

  var found = List<read Entry>()
  for done, note in notes {
    invariant found == notes[..done].flat_map(above => not_as_agreed(above.entries))

    spec earlier = found
    for at, entry in note.entries {
      invariant found == earlier + not_as_agreed(note.entries[..at])

      agreed = entry.sent.agreed_discount else continue
      if entry.settlement.credits.any(credit => credit.discount != agreed) { found.push(entry) }
    }
  }

  found.sort_by(entry => entry.turn)
  found
}
