import ./matching { History }
import ./old_credit { old_lines }
import ./samples { bought, sent_back }

// The difference when Owl sends back these copies of Emma on day 9.
fn parts(purchases: [Purchase], copies: Int) -> (Money, Money, Money) {
  history = History(purchases, [sent_back(9, copies)])
  old_line = old_lines(history.purchases, history.returns)[0]
  difference = explain(history.returns[0], old_line, history.settle()[0], history.purchases)
  (difference.price, difference.discount, difference.ineligible)
}

test "when nothing changed there's no difference, even from rounding" {
  expect parts([bought(1, 7, 9.99, 42.5)], 7) == (0, 0, 0)
}

test "each cause alone shows in its own part" {
  expect parts([bought(1, 2, 10, 40), bought(2, 1, 15, 40, shop: "Fox")], 2) == (-6, 0, 0)
  expect parts([bought(1, 2, 10, 40), bought(2, 1, 10, 50)], 2) == (0, 2, 0)
  expect parts([bought(1, 2, 10, 40)], 5) == (0, 0, -18)
}

test "when both moved, price is measured at today's discount" {
  // The old credit is 3 at 12.00, and the new one is 5.00 and 12.00.
  expect parts([bought(1, 1, 10, 50), bought(2, 1, 20, 40)], 3) == (-6, -1, -12)
}

test "copies that both notes refuse make no difference" {
  expect parts([bought(1, 2, shop: "Fox")], 2) == (0, 0, 0)
}
