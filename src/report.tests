import ./matching { History }
import ./notes { shop_notes }
import ./old_credit { old_lines }
import ./samples { sent_back }

test "control characters in a name aren't printed, wherever the name came from" {
  history = History([], [sent_back(1, 1, "a\nb\u{1b}", "c\nd\u{1b}")])
  notes = report(shop_notes(history, old_lines([], history.returns), none, :unrecorded), [])
  expect notes.starts_with("== a\u{fffd}b\u{fffd} ==\n") and notes.contains("c\u{fffd}d\u{fffd}")
  expect not notes.contains("\u{1b}")
}
