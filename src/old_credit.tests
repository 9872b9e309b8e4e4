// These tests call the real Go code.
import ./books { Percent, Terms }
import ./generators { Bought, Sent, purchases_of, returns_of }
import ./model
import ./samples { bought, day, sent_back }

const never_ordered = OldLine { was_ordered: false, list_price: 0, discount: 0, amount: 0 }

test "it pays the title's latest price, less the shop's latest discount" {
  purchases = [bought(2, 5, 10, 45), bought(3, 5, 12.99, 20, shop: "Fox"), bought(1, 5, 9, 50)]
  expect old_lines(purchases, [sent_back(9, 2)])
    == [OldLine { was_ordered: true, list_price: 12.99, discount: 45, amount: 14.28 }]
}

test "today is the day of each return" {
  purchases = [bought(1, 5, 10), bought(5, 5, 20)]
  lines = old_lines(purchases, [sent_back(5, 1), sent_back(4, 1)])
  expect lines.map(line => line.amount) == [12.00, 6.00]
}

test "of the lines on one day, the last that's listed sets today's price and discount" {
  // Go sorts a short list stably even with its unstable sort, so one of these is long. It goes
  // through days 5 to 1 again and again, to give the sort some work.
  count = each(10, 200)
  purchases = List.filled_by(count, at => {
    bought(5 - at % 5, 1, Money.units(1000 + at), Percent.units(at))
  })

  for on in 1..=5 {
    line = old_lines(purchases, [sent_back(on, 1)])[0]
    expect line.list_price.units == 1000 + count - on and line.discount.units == count - on
  }
}

test "it refuses a title that the shop hadn't ordered" {
  purchases = [bought(1, 5, shop: "Fox"), bought(1, 5, title: "Kim"), bought(10, 5)]
  expect old_lines(purchases, [sent_back(9, 1)]) == [never_ordered]
  expect old_lines([], [sent_back(9, 1)]) == [never_ordered]
}

test "it pays for late copies, final sales and more than were bought" {
  purchase = bought(1, 1, terms: each(:returnable(day(2)), :final_sale))
  expect old_lines([purchase], [sent_back(9, 100)])[0].amount == 600
}

test "free copies count as an order, but set no price or discount" {
  purchases = [bought(1, 5, 10, shop: "Fox"), bought(2, 1, 99, each(0, 100), :free)]
  expect old_lines(purchases, [sent_back(9, 1)])
    == [OldLine { was_ordered: true, list_price: 10, discount: 0, amount: 10 }]
}

test "a line that cost under a cent a copy sets no price or discount, whatever its terms" {
  (list_price, discount): (Price, Discount) = each((99, 100), (0, 10), (0.01, 0.01))
  terms: Terms = each(:returnable(day(9)), :final_sale)
  purchases = [bought(1, 5, 10, 40), bought(2, 1, list_price, discount, terms)]
  expect old_lines(purchases, [sent_back(9, 1)])
    == [OldLine { was_ordered: true, list_price: 10, discount: 40, amount: 6 }]
}

test "with nothing returnable and paid for, the latest final sale counts, even at one cent a copy" {
  earlier = each(bought(1, 5, terms: :final_sale), bought(1, 5, discount: 100))
  expect old_lines([earlier, bought(2, 1, 1, 99, :final_sale)], [sent_back(9, 1)])
    == [OldLine { was_ordered: true, list_price: 1, discount: 99, amount: 0.01 }]
}

test "a final sale gives way to any shop's returnable price, and to the shop's own discount" {
  purchases = [
    bought(1, 5, 2, 10, :final_sale),
    bought(2, 5, 20, 30, shop: "Fox"),
    bought(3, 5, 3, 15, :final_sale),
    bought(4, 5, 21, 40, :returnable(day(4))),
    bought(5, 5, 4, 20, :final_sale),
  ]

  lines = old_lines(purchases, [1, 2, 3, 4, 5].map(on => sent_back(on, 1)))
  expect lines.map(line => line.list_price) == [2, 20, 20, 21, 21]
  expect lines.map(line => line.discount) == [10, 10, 15, 40, 40]
}

test "final sales change nothing for a shop that has paid for returnable copies" (
  lines: List<Bought>,
) {
  // Every day's returns are tried, so that they meet each state of the prices.
  purchases = [bought(2, 1, terms: :returnable(day(3)))] + purchases_of(lines)
  returns = List.filled_by(5, at => sent_back(2 + at, 1))
  without_final_sales = purchases.filter(line => line.terms is not :final_sale)
  expect old_lines(purchases, returns) == old_lines(without_final_sales, returns)
}

test "days are compared across months and years" {
  purchases = [bought(366, 1, 40), bought(32, 1, 20), bought(365, 1, 30), bought(31, 1, 10)]
  lines = old_lines(purchases, [1, 31, 32, 365, 366, 400].map(on => sent_back(on, 1)))
  expect lines.map(line => line.list_price) == [0, 10, 20, 30, 40, 40]
}

test "the largest line fits" {
  lines = old_lines([bought(1, 1, 1_000_000_000, 0)], [sent_back(2, 1_000_000)])
  expect lines[0].amount == 1_000_000_000_000_000
}

test "each line is the same as in the model" (lines: List<Bought>, sendings: List<Sent>) {
  purchases = purchases_of(lines)
  returns = returns_of(sendings)
  results = old_lines(purchases, returns)
  for at, sent in returns {
    if model.todays_price(purchases, sent) is some((list_price, discount)) {
      amount = Money.units(model.cents_each(list_price, discount) * sent.copies)
      expect results[at] == OldLine { was_ordered: true, list_price, discount, amount }
    } else {
      expect results[at] == never_ordered
    }
  }
}
