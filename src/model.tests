// Slow, plain versions of the rules, from SPEC.md and NOTES.md. They use the program's types, and
// mustn't call its functions.
import time { Date }
import ./books { Discount, Money, Price, Purchase, ReturnRow }
import ./samples { ledger_columns }

pub fn cents_each(list_price: Price, discount: Discount) -> Int {
  list_price.units * (10_000 - discount.units) / 10_000
}

fn was_paid_for(purchase: Purchase) -> Bool {
  purchase.terms is not :free and cents_each(purchase.list_price, purchase.discount) > 0
}

// The list price and discount that the old function uses, or none if the shop hadn't ordered the
// title.
pub fn todays_price(purchases: [Purchase], sent: ReturnRow) -> (Price, Discount)? {
  so_far = purchases.filter(line => line.title == sent.title and line.date <= sent.date)
  if not so_far.any(line => line.shop == sent.shop) { return none }

  paid = so_far.filter(was_paid_for)
  list_price = price_setter(paid)?.list_price else 0
  discount = price_setter(paid.filter(line => line.shop == sent.shop))?.discount else 0
  (list_price, discount)
}

// The latest returnable line, or the latest final sale if there's none.
fn price_setter(paid: [Purchase]) -> Purchase? {
  returnable = paid.filter(line => line.terms is :returnable(_))
  lines: [Purchase] = if returnable.is_empty() { paid } else { returnable }
  lines.last_where(line => lines.all(other => other.date <= line.date))
}

// Why the line's copies can't go back on that day, in the words of the note.
fn obstacle(line: Purchase, today: Date) -> Text? {
  if not was_paid_for(line) { return "free on {line.invoice}" }
  :returnable(until) = line.terms else return "final sale on {line.invoice}"
  if today > until { "past the return period of {line.invoice}" } else { none }
}

// The line with the discount that was agreed in place of its own, unless it's then worth more.
fn as_agreed(line: Purchase, sent: ReturnRow) -> Purchase {
  worn = Purchase { ..line, discount: sent.agreed_discount else line.discount }
  gain = cents_each(worn.list_price, worn.discount) - cents_each(line.list_price, line.discount)
  if gain > 0 { line } else { worn }
}

// A return, with the invoice lines that it's credited against, as agreed, and the reasons for
// refusing the rest, each with its number of copies.
data Outcome { sent: ReturnRow, credits: List<(Purchase, Int)>, refusals: List<(Text, Int)> }

// `used` has a purchase for each of its copies that an earlier run credited.
fn outcomes(purchases: [Purchase], returns: [ReturnRow], used: [Purchase] = []) -> List<Outcome> {
  var shelf = List<Int>()  // Each uncredited copy, oldest first, as the position of its line.
  for at, line in purchases {
    gone = used.count(other => other.invoice == line.invoice and other.line == line.line)
    shelf.grow_by(line.copies - gone, at)
  }

  shelf.sort_by(at => (purchases[at].date, at))

  returns.sorted_by(sent => sent.date).map(sent => {
    own = shelf.filter(at => was_bought_for(purchases[at], sent))
    eligible = own.filter(at => obstacle(purchases[at], sent.date) is none)
    barred = own.filter(at => not eligible.has(at))
    accepted = eligible.first_items(sent.copies)
    for at in accepted {
      _ = shelf.remove(shelf.find(at) else panic("it came from the shelf"))
    }

    blamed = barred.first_items(sent.copies - accepted.size)
    var refusals = tally(purchases, blamed).map(((line, copies)) => {
      (obstacle(line, sent.date) else panic("it's barred"), copies)
    })

    rest = sent.copies - accepted.size - blamed.size
    if rest > 0 and purchases.any(line => was_bought_for(line, sent)) {
      refusals.push(("no uncredited copies left", rest))
    } else if rest > 0 {
      refusals.push(("not bought before this return", rest))
    }

    credits = tally(purchases, accepted).map(((line, copies)) => (as_agreed(line, sent), copies))
    Outcome { sent, credits, refusals }
  })
}

fn was_bought_for(line: Purchase, sent: ReturnRow) -> Bool {
  line.shop == sent.shop and line.title == sent.title and line.date <= sent.date
}

fn tally(purchases: [Purchase], copies: [Int]) -> List<(Purchase, Int)> {
  var counts = Map<Int, Int>()
  for at in copies { counts.increment(at) }
  counts.map((at, count) => (purchases[at], count))
}

fn printed(purchases: [Purchase], returns: [ReturnRow], from: Date?) -> List<Outcome> {
  outcomes(purchases, returns)
    .filter(outcome => { outcome.sent.date >= (from else outcome.sent.date) })
}

// Every word that the command should print, line by line, with one space between words.
pub fn notes(purchases: [Purchase], returns: [ReturnRow], from: Date?) -> List<Text> {
  shown = printed(purchases, returns, from)
  if shown.is_empty() { return ["No books were sent back."] }
  by_shop(shown).flat_map(own => section(own[0].sent.shop, own, purchases))
}

fn by_shop(shown: [Outcome]) -> List<List<Outcome>> {
  shops = Set.of(shown.map(outcome => outcome.sent.shop)).keys().sorted()
  shops.map(shop => shown.filter(outcome => outcome.sent.shop == shop))
}

fn section(heading: Str, own: [Outcome], purchases: [Purchase]) -> List<Text> {
  var lines: List<Text> = ["== {heading} =="]
  lines += old_note(own, purchases) + new_note(own) + refusals(own)
  lines + differences(own, purchases)
}

// What's remembered between runs. `text` is what the file should hold, and is never read back.
pub data Ledger {
  text: Text = "",
  last_note: Int = 0,
  settled: List<(Text, Text, Text)> = [],
  used: List<Purchase> = [],
}

// Returns the words that a run with this ledger should print, and its standard error.
pub fn Ledger.run(
  edit self,
  purchases: [Purchase],
  returns: [ReturnRow],
  issue: Date?,
) -> (List<Text>, Text) {
  unissued = returns
    .filter(sent => not @settled.has((sent.reference, sent.shop, sent.title)))
    .sorted_by(sent => sent.date)
  due = unissued.filter(sent => sent.date <= (issue else sent.date))
  var stderr = name_warnings(purchases, due, none)
  for sent in unissued.filter(later => not due.has(later)) {
    stderr.add("bookcredit: warning: return {sent.reference}: waits until {sent.date}\n")
  }

  if due.is_empty() { return (["Nothing new to credit."], stderr) }

  var lines = List<Text>()
  matched = outcomes(purchases, due, @used)
  stderr.add(discount_warnings(matched))
  for own in by_shop(matched) {
    var status: Text = "draft"
    if issue is some(today) {
      @last_note += 1
      status = "credit note {@last_note}, {today}"
      for outcome in own { @record(outcome, today) }
    }

    lines += section("{own[0].sent.shop}: {status}", own, purchases)
  }

  (lines, stderr)
}

fn Ledger.record(edit self, outcome: Outcome, today: Date) {
  if @text.is_empty() { @text = ledger_columns }

  sent = outcome.sent
  start = "{@last_note},{today},{sent.reference},{sent.date},{sent.shop},{sent.title}"
  for (bought, copies) in outcome.credits {
    line = bought.line.map(number => "{number}") else ""
    credit = Money.units(copies * cents_each(bought.list_price, bought.discount))
    @text.add(
      "{start},{bought.invoice},{line},{copies},{bought.list_price},{bought.discount},{credit}\n"
    )
    @used.grow_by(copies, bought)
  }

  refused = outcome.refusals.sum(((_, copies)) => copies)
  if refused > 0 { @text.add("{start},,,{refused},,,0.00\n") }
  @settled.push((sent.reference, sent.shop, sent.title))
}

// All that the command should write on standard error.
pub fn warnings(purchases: [Purchase], returns: [ReturnRow], from: Date?) -> Text {
  name_warnings(purchases, returns, from) + discount_warnings(printed(purchases, returns, from))
}

// An agreed discount is either used for every accepted copy or warned of.
fn discount_warnings(shown: [Outcome]) -> Text {
  var text = ""
  for outcome in shown {
    sent = outcome.sent
    agreed = sent.agreed_discount else continue
    if outcome.credits.all(((line, _)) => line.discount == agreed) { continue }
    text.add("bookcredit: warning: return {sent.reference}: the agreed discount on {sent.title}")
    text.add(" would credit more than was paid\n")
  }

  text
}

fn name_warnings(purchases: [Purchase], returns: [ReturnRow], from: Date?) -> Text {
  var text = ""
  for sent in returns.sorted_by(sent => sent.date) {
    if sent.date < (from else sent.date) { continue }
    start = "bookcredit: warning: return {sent.reference}: no purchase has the"
    if not purchases.any(line => line.shop == sent.shop) {
      text.add("{start} shop {sent.shop}\n")
    } else if not purchases.any(line => line.title == sent.title) {
      text.add("{start} title {sent.title}\n")
    }
  }

  text
}

fn old_note(shown: [Outcome], purchases: [Purchase]) -> List<Text> {
  var lines: List<Text> = [
    "Old credit note, at today's prices",
    "Return Date Title Copies List Discount Each Credit",
  ]
  var copies = 0, total = 0
  for outcome in shown {
    sent = outcome.sent
    start = "{sent.reference} {sent.date} {sent.title}"
    if todays_price(purchases, sent) is some((list_price, discount)) {
      lines.push("{start} {figures(sent.copies, list_price, discount)}")
      copies += sent.copies
      total += sent.copies * cents_each(list_price, discount)
    } else {
      lines.push("{start} 0 - - - 0.00")
    }
  }

  lines + ["Total {copies} {amounts([total])}"]
}

fn new_note(shown: [Outcome]) -> List<Text> {
  var lines: List<Text> = [
    "New credit note, at the invoices' prices",
    "Return Title Invoice Copies List Discount Each Credit",
  ]
  var accepted = 0, total = 0
  for outcome in shown {
    for (line, copies) in outcome.credits {
      start = "{outcome.sent.reference} {line.title} {line.invoice}"
      lines.push("{start} {figures(copies, line.list_price, line.discount)}")
      accepted += copies
      total += copies * cents_each(line.list_price, line.discount)
    }
  }

  lines + ["Total {accepted} {amounts([total])}"]
}

fn refusals(shown: [Outcome]) -> List<Text> {
  var lines = List<Text>(), sent = 0, refused = 0
  for outcome in shown {
    sent += outcome.sent.copies
    for (reason, copies) in outcome.refusals {
      lines.push("{outcome.sent.reference} {outcome.sent.title} {copies} {reason}")
      refused += copies
    }
  }

  if refused > 0 { lines.insert(0, "Return Title Refused Reason") }
  lines.insert(0, "Copies: {sent} sent back, {sent - refused} accepted, {refused} refused")
  lines
}

// Values a return four times over, changing one more thing each time, and takes the differences.
fn differences(shown: [Outcome], purchases: [Purchase]) -> List<Text> {
  var lines: List<Text> = [
    "From the old credit to the new",
    "Return Title Old Price Discount Ineligible New Difference",
  ]
  var totals = [0; 6]
  for outcome in shown {
    (list_price, discount): (Price, Discount) = todays_price(purchases, outcome.sent) else (0, 0)
    credits = outcome.credits
    before = outcome.sent.copies * cents_each(list_price, discount)
    accepted = credits.sum(((_, copies)) => copies * cents_each(list_price, discount))
    repriced = credits.sum(((line, copies)) => copies * cents_each(line.list_price, discount))
    after = credits.sum(((line, copies)) => copies * cents_each(line.list_price, line.discount))
    row = [before, repriced - accepted, after - repriced, accepted - before, after, after - before]
    for column, cents in row { totals[column] += cents }
    lines.push("{outcome.sent.reference} {outcome.sent.title} {amounts(row)}")
  }

  lines + ["Total {amounts(totals)}"]
}

fn figures(copies: Int, list_price: Price, discount: Discount) -> Text {
  cents = cents_each(list_price, discount)
  percent = "{F64(discount.units) / 100.0}%"
  "{copies} {amounts([list_price.units])} {percent} {amounts([cents, cents * copies])}"
}

fn amounts(cents: [Int]) -> Text {
  cents.map(units => Money.units(units).text().with_commas()).join(" ")
}
