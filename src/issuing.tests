import ./bad_input { BadInput }
import ./books { ReturnRow }
import ./matching { History }
import ./notes { shop_notes }
import ./old_credit { old_lines }
import ./samples { bought, day, ledger_columns, sent_back }

fn issue_onto(text: Str, purchases: [Purchase], returns: [ReturnRow]) -> Issue {
  ledger = read_ledger(text)
  history = ledger.outstanding(History(purchases, returns))
  drafts = shop_notes(history, old_lines(history.purchases, history.returns), none, :draft)
  issue(drafts, day(31), history.purchases, ledger, text)
}

fn ledger_with(notes: [Int]) -> Text {
  rows = notes.map(note => "{note},2026-01-09,R-{note},2026-01-02,Elm,Kim,,,1,,,0.00\n")
  "{ledger_columns}{rows.join("")}"
}

test "a return has a row for each line, and then one for all of its refused copies" {
  purchases = [
    Purchase { ..bought(1, 3, 20, 42.5), line: 2 },
    Purchase { ..bought(2, 1000, 1000, 0), line: 1 },
    Purchase { ..bought(3, 1, terms: :free), line: 1 },
  ]

  returns = [sent_back(5, 1006), sent_back(6, 2, shop: "Fox"), sent_back(4, 1)]
  expect issue_onto("", purchases, returns).ledger_text.lines()[1..] == [
    "1,2026-01-31,R-6,2026-01-06,Fox,Emma,,,2,,,0.00",
    "2,2026-01-31,R-4,2026-01-04,Owl,Emma,I-1,2,1,20.00,42.50,11.50",
    "2,2026-01-31,R-5,2026-01-05,Owl,Emma,I-1,2,2,20.00,42.50,23.00",
    "2,2026-01-31,R-5,2026-01-05,Owl,Emma,I-2,1,1000,1000.00,0.00,1000000.00",
    "2,2026-01-31,R-5,2026-01-05,Owl,Emma,,,4,,,0.00",
  ]
}

test "numbers go on from the highest, wherever it's listed" {
  text = ledger_with([2, 3, 1, 2])
  notes = issue_onto(text, [], [sent_back(1, 1), sent_back(2, 1, shop: "Fox")]).notes
  expect notes.map(note => note.shop) == ["Fox", "Owl"]
  expect notes.map(note => note.status) == [:issued(4, day(31)), :issued(5, day(31))]
}

test "a stray high number isn't gone on from" {
  text = ledger_with([1, Int.max_value() - each(0, 1)])
  expect issue_onto(text, [], [sent_back(1, 1)]) fails BadInput(problem)
    and problem.message == "credit note 2 is missing"
}
