// Finds the returns whose shop or title may be misspelled, since they get no credit.
import time { Date }
import ./books { Purchase, Return }
import ./matching { History }
import ./notes { is_printed }

// The name that's on no purchase. If neither is, it's the shop.
pub type Unknown = shop | title

pub data Warning { sent: read Return, unknown: Unknown }

spec fn has_shop(purchases: [Purchase], sent: Return) -> Bool {
  any purchase in purchases { purchase.shop == sent.shop }
}

spec fn has_title(purchases: [Purchase], sent: Return) -> Bool {
  any purchase in purchases { purchase.title == sent.title }
}

spec fn needs_warning(sent: Return, purchases: [Purchase], from: Date?) -> Bool {
  not (has_shop(purchases, sent) and has_title(purchases, sent))
    and if from is some(first_day) { first_day <= sent.date }
}

pub fn warnings(history: History, from: Date?) -> List<Warning> {
  // Each printed return with an unknown name has one, in the order that returns are matched.
  claim result.map(warning => warning.sent)
    == history.returns.filter(sent => needs_warning(sent, history.purchases, from))

  claim every warning in result {
    (warning.unknown is :title) == has_shop(history.purchases, warning.sent)
  }

  var shops = Set<Text>(), titles = Set<Text>()
  for at, purchase in history.purchases {
    invariant every sent: Return {
      shops.has(sent.shop) == has_shop(history.purchases[..at], sent)
        and titles.has(sent.title) == has_title(history.purchases[..at], sent)
    }

    shops.add(purchase.shop)
    titles.add(purchase.title)
  }

  var found = List<Warning>()
  for at, sent in history.returns {
    invariant found.map(warning => warning.sent)
      == history.returns[..at].filter(earlier => needs_warning(earlier, history.purchases, from))

    if not is_printed(sent, from) { continue }
    if not shops.has(sent.shop) {
      found.push(Warning { sent, unknown: :shop })
    } else if not titles.has(sent.title) {
      found.push(Warning { sent, unknown: :title })
    }
  }

  found
}

pub fn Warning.message(self) -> Text {
  match @unknown {
    :shop => "return {@sent.reference}: no purchase has the shop {@sent.shop}"
    :title => "return {@sent.reference}: no purchase has the title {@sent.title}"
  }
}
