// These tests call the real Go code.
import ./samples { bought, day, sent_back }

const never_ordered = OldLine { was_ordered: false, list_price: 0, discount: 0, amount: 0 }

test "it pays the title's latest price, less the shop's latest discount" {
  purchases = [bought(2, 5, 10, 45), bought(3, 5, 12.99, 20, shop: "Fox"), bought(1, 5, 9, 50)]
  expect old_lines(purchases, [sent_back(9, 2)])
    == [OldLine { was_ordered: true, list_price: 12.99, discount: 45, amount: 14.28 }]
}

test "today is the day of each return" {
  purchases = [bought(1, 5, 10), bought(5, 5, 20)]
  lines = old_lines(purchases, [sent_back(5, 1), sent_back(4, 1)])
  expect lines.map(line => line.amount) == [12.00, 6.00]
}

test "it refuses a title that the shop hadn't ordered" {
  purchases = [bought(1, 5, shop: "Fox"), bought(1, 5, title: "Kim"), bought(10, 5)]
  expect old_lines(purchases, [sent_back(9, 1)]) == [never_ordered]
  expect old_lines([], [sent_back(9, 1)]) == [never_ordered]
}

test "it pays for late copies, final sales and more than were bought" {
  purchase = bought(1, 1, terms: each(:returnable(day(2)), :final_sale))
  expect old_lines([purchase], [sent_back(9, 100)])[0].amount == 600
}

test "free copies count as an order, but set no price or discount" {
  purchases = [bought(1, 5, 10, shop: "Fox"), bought(2, 1, 99, each(0, 100), :free)]
  expect old_lines(purchases, [sent_back(9, 1)])
    == [OldLine { was_ordered: true, list_price: 10, discount: 0, amount: 10 }]
}

test "the largest line fits" {
  lines = old_lines([bought(1, 1, 1_000_000_000, 0)], [sent_back(2, 1_000_000)])
  expect lines[0].amount == 1_000_000_000_000_000
}
