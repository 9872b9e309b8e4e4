import ./generators { Bought, Sent, purchases_of, returns_of }
import ./samples { bought, day, sent_back }

// For each return, its credits and the number refused.
fn outcome(purchases: [Purchase], returns: [ReturnRow]) -> List<Text> {
  history = History(purchases, returns)
  history.settle().map(settlement => {
    credits = settlement.credits.map(credit => {
      "{credit.copies} of {history.purchases[credit.purchase].invoice} at {credit.price_each}, "
    })

    "{credits.join("")}{settlement.refused()} refused"
  })
}

test "the oldest invoice goes first, at its own price" {
  expect outcome([bought(5, 4, 12, 50), bought(1, 3, 10, 35)], [sent_back(9, 5)])
    == ["3 of I-1 at 6.50, 2 of I-5 at 6.00, 0 refused"]
}

test "the earlier return gets the copies, wherever it's listed" {
  expect outcome([bought(1, 3)], [sent_back(9, 5), sent_back(8, 2), sent_back(10, 1)])
    == ["2 of I-1 at 6.00, 0 refused", "1 of I-1 at 6.00, 4 refused", "1 refused"]
}

test "of two invoices on one day, the one that's listed first is older" {
  expect outcome([Purchase { ..bought(1, 1), invoice: "Z" }, bought(1, 1)], [sent_back(2, 1)])
    == ["1 of Z at 6.00, 0 refused"]
}

test "the return period includes the invoice's day and the last day" {
  expect outcome(
    [bought(2, 9, terms: :returnable(day(4)))],
    [1, 2, 4, 5].map(on => sent_back(on, 1)),
  ) == ["1 refused", "1 of I-2 at 6.00, 0 refused", "1 of I-2 at 6.00, 0 refused", "1 refused"]
}

test "an older invoice that isn't eligible is passed over" {
  older = each(
    bought(1, 5, terms: :free),
    bought(1, 5, terms: :final_sale),
    bought(1, 5, terms: :returnable(day(8))),
    bought(1, 5, discount: 100),
    bought(1, 5, list_price: 0),
    bought(1, 5, shop: "Fox"),
    bought(1, 5, title: "Kim"),
  )

  expect outcome([older, bought(2, 1)], [sent_back(9, 2)]) == ["1 of I-2 at 6.00, 1 refused"]
}

test "copies that earlier runs used aren't credited, or blamed for a refusal" {
  purchases = [bought(1, 3, terms: :returnable(day(5))), bought(2, 3), bought(3, 3)]
  [settlement] = History(purchases, []).resumed([2, 3, 1], [sent_back(9, 5)]).settle()
    else panic("there's one return")
  expect settlement.credits == [Credit { purchase: 2, copies: 2, discount: 40, price_each: 6 }]
  expect settlement.refusals == [
    Refusal { reason: :barred(0, :too_late), copies: 1 },
    Refusal { reason: :none_left, copies: 2 },
  ]
}

test "an agreed discount replaces each invoice's, and each copy is rounded down" {
  expect outcome([bought(1, 2, 12.99, 50), bought(2, 3, 20, 40)], [sent_back(9, 6, agreed: 62.25)])
    == ["2 of I-1 at 4.90, 3 of I-2 at 7.55, 1 refused"]
}

test "copies that an agreed discount brings down to nothing are accepted, and used up" {
  returns = [sent_back(8, 4, agreed: each(100, 99.99)), sent_back(9, 2)]
  expect outcome([bought(1, 5)], returns)
    == ["4 of I-1 at 0.00, 0 refused", "1 of I-1 at 6.00, 1 refused"]
}

test "an agreed discount doesn't make a free copy worth crediting" {
  expect outcome([bought(1, 5, discount: 100)], [sent_back(9, 2, agreed: 60)]) == ["2 refused"]
}

test "the invoice's discount stays just where the agreed one would credit more than was paid" {
  // The shop paid 59.5 cents.
  (agreed, discount, price_each): (Discount, Discount, Price) = each(
    (0, 40.5, 0.59),
    (40, 40.5, 0.59),
    (40.01, 40.01, 0.59),
    (40.5, 40.5, 0.59),
    (41.01, 41.01, 0.58),
  )

  history = History([bought(1, 2, 1, 40.5)], [sent_back(9, 2, agreed: agreed)])
  expect history.settle()[0].credits == [Credit { purchase: 0, copies: 2, discount, price_each }]
}

test "agreed discounts change no copy's fate" (lines: List<Bought>, sendings: List<Sent>) {
  returns = returns_of(sendings)
  plain = returns.map(sent => ReturnRow { ..sent, agreed_discount: none })
  expect copies_settled(purchases_of(lines), returns) == copies_settled(purchases_of(lines), plain)
}

fn copies_settled(
  purchases: [Purchase],
  returns: [ReturnRow],
) -> List<(List<(Size, Copies)>, List<Refusal>)> {
  History(purchases, returns).settle().map(settlement => {
    (settlement.credits.map(credit => (credit.purchase, credit.copies)), settlement.refusals)
  })
}

expect outcome([], [sent_back(1, 2)]) == ["2 refused"]
expect outcome([bought(1, 2)], []).is_empty()

fn reasons(purchases: [Purchase], returns: [ReturnRow]) -> List<List<(Reason, Int)>> {
  History(purchases, returns).settle().map(settlement => {
    settlement.refusals.map(refusal => (refusal.reason, Int(refusal.copies)))
  })
}

test "refused copies are put down to the barred purchases, and the rest to none being left" {
  purchases = [
    bought(1, 4, terms: :returnable(day(5))),
    bought(2, 2, terms: :final_sale),
    bought(3, 1, terms: :free),
    bought(4, 1),
    bought(20, 9, terms: :final_sale),
  ]

  refusals = reasons(purchases, [sent_back(5, 1), sent_back(6, 9), sent_back(7, 1)])
  expect refusals[0].is_empty()
  expect refusals[1] == [
    (:barred(0, :too_late), 3),
    (:barred(1, :final_sale), 2),
    (:barred(2, :free), 1),
    (:none_left, 2),
  ]
  expect refusals[2] == [(:barred(0, :too_late), 1)]
}

test "a title that's only bought later was never bought" {
  expect reasons([bought(5, 1)], [sent_back(4, 2)]) == [[(:never_bought, 2)]]
}

// A slow model from the spec's words, which handles one copy at a time. For each copy that's sent
// back, in order of date, it gives the line that it's credited against and the cents, or none.
fn model(lines: [Bought], sendings: [Sent]) -> List<(Text, Int)?> {
  var shelf = List<Int>()  // Each uncredited copy, as the position of its line.
  for at, line in lines { shelf.grow_by(line.copies, at) }

  var fates = List<(Text, Int)?>()
  for today in 1..=6 {
    for sent in sendings.filter(sent => sent.on == today) {
      for _ in 0..sent.copies {
        eligible = shelf.filter(at => can_go_back(lines[at], sent))
        if eligible.min_by(at => (lines[at].on, at)) is some(oldest) {
          _ = shelf.remove(shelf.find(oldest) else panic("it came from the shelf"))
          fates.push(("I-{oldest}", cents_credited(lines[oldest], sent)))
        } else {
          fates.push(none)
        }
      }
    }
  }

  fates
}

fn cents_paid(line: Bought) -> Int { line.price.units * (10_000 - line.discount.units) / 10_000 }

fn cents_credited(line: Bought, sent: Sent) -> Int {
  min(cents_paid(line), cents_paid(Bought { ..line, discount: sent.agreed else line.discount }))
}

fn can_go_back(line: Bought, sent: Sent) -> Bool {
  line.is_fox == sent.is_fox
    and line.is_kim == sent.is_kim
    and cents_paid(line) > 0
    and line.kind is :returnable(days)
    and 0 <= sent.on - line.on <= days
}

test "each copy has the same fate as in the model" (lines: List<Bought>, sendings: List<Sent>) {
  history = History(purchases_of(lines), returns_of(sendings))
  var fates = List<(Text, Int)?>()
  for settlement in history.settle() {
    for credit in settlement.credits {
      fates.grow_by(
        credit.copies,
        (history.purchases[credit.purchase].invoice, credit.price_each.units),
      )
    }

    fates.grow_by(settlement.refused(), none)
  }

  expect fates == model(lines, sendings)
}
