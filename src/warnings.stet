// Finds what may have been mistyped in the returns: a shop or title that gets no credit, or an
// agreed discount that isn't used.
import time { Date }
import ./books { Purchase, Return }
import ./matching { History }
import ./notes { Entry, Note, is_printed }

// The name that's on no purchase. If neither is, it's the shop.
pub type Unknown = shop | title

pub data Warning { sent: read Return, unknown: Unknown }

spec fn has_shop(purchases: [Purchase], sent: Return) -> Bool {
  any purchase in purchases { purchase.shop == sent.shop }
}

spec fn has_title(purchases: [Purchase], sent: Return) -> Bool {
  any purchase in purchases { purchase.title == sent.title }
}

spec fn needs_warning(sent: Return, purchases: [Purchase], from: Date?) -> Bool {
  not (has_shop(purchases, sent) and has_title(purchases, sent))
    and if from is some(first_day) { first_day <= sent.date }
}

pub fn warnings(history: History, from: Date?) -> List<Warning> {
  // Each printed return with an unknown name has one, in the order that returns are matched.
  claim result.map(warning => warning.sent)
    == history.returns.filter(sent => needs_warning(sent, history.purchases, from))

  claim every warning in result {
    (warning.unknown is :title) == has_shop(history.purchases, warning.sent)
  }

  var shops = Set<Text>(), titles = Set<Text>()
  for at, purchase in history.purchases {
    invariant every sent: Return {
      shops.has(sent.shop) == has_shop(history.purchases[..at], sent)
        and titles.has(sent.title) == has_title(history.purchases[..at], sent)
    }

    shops.add(purchase.shop)
    titles.add(purchase.title)
  }

  var found = List<Warning>()
  for at, sent in history.returns {
    invariant found.map(warning => warning.sent)
      == history.returns[..at].filter(earlier => needs_warning(earlier, history.purchases, from))

    if not is_printed(sent, from) { continue }
    if not shops.has(sent.shop) {
      found.push(Warning { sent, unknown: :shop })
    } else if not titles.has(sent.title) {
      found.push(Warning { sent, unknown: :title })
    }
  }

  found
}

pub fn Warning.message(self) -> Text {
  match @unknown {
    :shop => "return {@sent.reference}: no purchase has the shop {@sent.shop}"
    :title => "return {@sent.reference}: no purchase has the title {@sent.title}"
  }
}

// A printed row whose agreed discount gave way to an invoice's.
pub data DroppedDiscount { entry: read Entry }

// Every accepted copy is credited at the agreed discount, if there is one.
spec fn is_as_agreed(entry: Entry) -> Bool {
  if entry.sent.agreed_discount is some(agreed) {
    every credit in entry.settlement.credits { credit.discount == agreed }
  }
}

spec fn not_as_agreed(entries: [Entry]) -> [Entry] {
  entries.filter(entry => not is_as_agreed(entry))
}

pub fn dropped_discounts(notes: [Note]) -> List<DroppedDiscount> {
  // Each row that isn't credited as agreed is here once, and no other is.
  claim is_permutation(
    result.map(dropped => dropped.entry),
    notes.flat_map(note => not_as_agreed(note.entries)),
  )

  claim every j in 0..result.size {
    every i in 0..j { result[i].entry.turn <= result[j].entry.turn }
  }

  var found = List<DroppedDiscount>()
  for done, note in notes {
    invariant found.map(dropped => dropped.entry)
      == notes[..done].flat_map(above => not_as_agreed(above.entries))

    spec earlier = found.map(dropped => dropped.entry)
    for at, entry in note.entries {
      invariant found.map(dropped => dropped.entry) == earlier + not_as_agreed(note.entries[..at])

      agreed = entry.sent.agreed_discount else continue
      if entry.settlement.credits.any(credit => credit.discount != agreed) {
        found.push(DroppedDiscount { entry })
      }
    }
  }

  found.sort_by(dropped => dropped.entry.turn)
  found
}

pub fn DroppedDiscount.message(self) -> Text {
  sent = @entry.sent
  "return {sent.reference}: the agreed discount on {sent.title} would credit more than was paid"
}
