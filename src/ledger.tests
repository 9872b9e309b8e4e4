import ./generators { Few }
import ./samples { bought, day, sent_back }

// A row of note 1, for copies that Owl sent back on that day.
fn refused(on: Int, copies: Copies) -> LedgerRow {
  LedgerRow {
    note: 1,
    issued: day(31),
    reference: "R-{on}",
    date: day(on),
    shop: "Owl",
    title: "Emma",
    source: none,
    copies,
    credit: 0,
  }
}

fn credited(on: Int, copies: Copies, line: InvoiceLine? = none) -> LedgerRow {
  source = Source { invoice: "I-1", line, list_price: 10, discount: 40 }
  LedgerRow { ..refused(on, copies), source, credit: Money.units(600) * copies }
}

fn ledger_of(rows: [LedgerRow]) -> Ledger { Ledger(rows, List.filled_by(rows.size, at => at + 2)) }

fn numbered(line: InvoiceLine?, copies: Copies) -> Purchase {
  Purchase { ..bought(1, copies), line }
}

fn mismatch_of(rows: [LedgerRow], purchases: [Purchase]) -> Text {
  _ = ledger_of(rows).used_copies(purchases) catch e { return e.message }
  "none"
}

test "the lowest missing number is named, in whatever order the rows are" (notes: List<Few>) {
  rows = notes.map(note => LedgerRow { ..refused(note, 1), note })
  below_highest = List.filled_by((notes.max() else 1) - 1, at => at + 1)
  if below_highest.first_where(number => notes.all(note => note != number)) is some(lowest) {
    expect ledger_of(rows) fails BadInput(problem)
      and problem.message == "credit note {lowest} is missing"
  } else {
    expect ledger_of(rows).rows == rows
  }
}

test "a return is on the ledger by its number, shop and title, even if it was all refused" {
  ledger = ledger_of([credited(5, 2), refused(6, 4), refused(5, 1)])
  others = [sent_back(5, 3, shop: "Fox"), sent_back(5, 3, title: "Kim"), sent_back(4, 3)]
  expect ledger.new_returns(others + [sent_back(5, 3), sent_back(6, 4)]) == others
}

test "an issued return can't change its date or its copies" {
  changed = each(sent_back(5, 2), sent_back(5, 4), ReturnRow { ..sent_back(5, 3), date: day(4) })
  expect ledger_of([credited(5, 2), refused(5, 1)]).new_returns([changed]) fails BadInput(problem)
    and problem.message
      == "return R-5 was already issued on credit note 1, as 3 copies of Emma on 2026-01-05"
}

test "an issued return may be split or joined, but can't grow or shrink" (
  issued: List<Few>,
  listed: List<Few>,
) {
  ledger = ledger_of(issued.map(copies => refused(5, copies)))
  other = sent_back(5, 1, title: "Kim")
  parts = listed.map(copies => sent_back(5, copies))
  if issued.is_empty() or listed.is_empty() {
    expect ledger.new_returns(parts + [other]) == parts + [other]
  } else if issued.sum(copies => Int(copies)) == listed.sum(copies => Int(copies)) {
    expect ledger.new_returns(parts + [other]) == [other]
  } else {
    expect ledger.new_returns(parts + [other]) fails BadInput(problem)
      and problem.message.contains("already issued")
  }
}

test "a return's rows may add up to more than one row can hold" {
  ledger = ledger_of([refused(5, 1_000_000), refused(5, 2)])
  expect ledger.new_returns([sent_back(5, 3), sent_back(5, 999_999, agreed: 60)]).is_empty()
}

test "credited copies stay used up when their purchase's price, discount or dates change" {
  corrected = each(
    bought(1, 5),
    bought(1, 5, 12, 45),
    Purchase { ..bought(1, 5), date: day(20) },
    bought(1, 5, terms: :returnable(day(1))),
  )

  ledger = ledger_of([credited(5, 2), refused(5, 9), credited(6, 1)])
  expect ledger.used_copies([bought(2, 5), bought(1, 1, terms: :free), corrected]) == [0, 0, 3]
}

test "a credited row needs its purchase" {
  changed = each(
    bought(2, 5),
    bought(1, 5, shop: "Fox"),
    bought(1, 5, title: "Kim"),
    bought(1, 5, terms: :free),
    bought(1, 5, terms: :final_sale),
    bought(1, 5, discount: 100),
    bought(1, 5, list_price: 0.01),
    numbered(2, 5),
  )

  reason = "I-1 has no line of Emma that can be credited"
  expect mismatch_of([refused(4, 1), credited(5, 2, line: 1)], [changed])
    == "return R-5 no longer matches the purchases: {reason}, on line 3"
}

test "a row with no line can't choose between two" {
  reason = "I-1 has more than one line of Emma that can be credited"
  expect mismatch_of([credited(5, 2)], [numbered(1, 5), numbered(2, 5)])
    == "return R-5 no longer matches the purchases: {reason}, on line 2"
}

test "the row that goes over a purchase's copies is named" {
  rows = [credited(5, 2), credited(6, 2, line: 1), credited(7, 1)]
  reason = "I-1 has 3 copies of Emma, and 4 are credited"
  expect mismatch_of(rows, [numbered(1, 3)])
    == "return R-6 no longer matches the purchases: {reason}, on line 3"
  expect mismatch_of(rows, [numbered(1, 5)]) == "none"
}

test "line numbers count just where both sides have one" (
  credits: List<(Few?, Few)>,
  lines: List<(Few?, Few)>,
) {
  ledger = ledger_of(credits.map(((line, copies)) => credited(5, copies, line)))
  purchases = lines.map(((line, copies)) => numbered(line, 2 * copies))
  var used = List.filled(lines.size, Size(0))
  for (line, copies) in credits {
    positions = List.filled_by(lines.size, at => at)
    owners = positions.filter(at => line is none or lines[at].0 is none or lines[at].0 == line)
    if owners.size != 1 or used[owners[0]] + copies > purchases[owners[0]].copies {
      expect ledger.used_copies(purchases) fails BadInput { .. }
      return
    }

    used[owners[0]] += copies
  }

  expect ledger.used_copies(purchases) == used
}
