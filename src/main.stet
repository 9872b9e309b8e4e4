// bookcredit PURCHASES RETURNS [--from DATE | --ledger FILE [--issue DATE]]
//
// Reads the two files, and prints each shop's credit notes.
import cli
import file_changes { Snapshot }
import io
import system
import time { Date }
import ./input { BadInput }
import ./issuing { Issue, issue }
import ./ledger_file { read_ledger }
import ./matching { History }
import ./notes { Status, shop_notes }
import ./old_credit { old_lines }
import ./report { report }
import ./warnings { Warning, warnings }

// Credits returned books against the invoices that they were bought on, and explains the
// difference from the old credit at today's price.
data Options {
  // a CSV of invoice,[line,]date,shop,title,copies,list_price,discount,terms,return_by
  purchases: cli.File,
  // a CSV of return,date,shop,title,copies[,agreed_discount]; with no ledger, earlier ones too
  returns: cli.File,
  from: Date?,        // leave earlier returns off the notes, as already credited
  ledger: cli.File?,  // print drafts for the returns that aren't on this ledger
  issue: Date?,       // issue those dated DATE or earlier, and add them to the ledger
}
  where from is none or ledger is none, "--from can't be used with --ledger",
    issue is none or ledger is not none, "--issue needs --ledger"

Options is cli.Cli {
  purchases as "PURCHASES",
  returns as "RETURNS",
  from as "--from DATE",
  ledger as "--ledger FILE",
  issue as "--issue DATE"
}

// Nothing on the ledger is ever changed or lost, and no other file is written.
claim before Snapshot.replace_if_unchanged(seen, _, bytes, _) {
  seen.bytes is some(saved) and bytes.starts_with(saved)
}

claim never uses files except [files.read, Snapshot.replace_if_unchanged, io.sync_parent]

const nothing_new = "Nothing new to credit.\n"

data Failure { exit_code: u8, message: Text }

fn unreadable(problem: io.Error) -> Failure {
  Failure { exit_code: 2, message: "{problem.unquoted()}" }
}

fn unsaved(problem: io.Error) -> Failure {
  Failure { exit_code: 3, message: "the ledger can't be saved: {problem.unquoted()}" }
}

fn refusal(file: cli.File, problem: BadInput) -> Failure {
  Failure { exit_code: 1, message: "{file}: {problem.message}" }
}

fn read_file<T: Owned>(file: cli.File, parse: fn(Str) -> T fails BadInput) -> T {
  text = io.read_text(file.path()) catch e { fail unreadable(e) }
  parse(text) catch e { fail refusal(file, e) }
}

fn print(text: Str) {
  io.with_stdout(add => add(text)) catch e {
    fail Failure { exit_code: 3, message: "the output is incomplete: {e}" }
  }
}

// Warnings come last, so that the notes don't push them off the screen.
fn warn(found: [Warning]) {
  for warning in found { io.print_error("bookcredit: warning: {warning.message()}") }
}

fn print_notes(history: History, from: Date?, status: Status, if_none: Str) {
  notes = shop_notes(history, old_lines(history.purchases, history.returns), from, status)
  print(if notes.is_empty() { if_none } else { report(notes, history.purchases) })
  warn(warnings(history, from, notes, waiting: []))
}

// A run is overtaken if another changes the ledger first. It has then saved and printed nothing.
type Attempt = done | overtaken

fn try_to_issue(history: History, file: cli.File, day: Date) -> Attempt {
  // Issued notes are only printed once they're saved.
  claim before io.write_stdout(_) { Snapshot.replace_if_unchanged returned _ }
  claim before print(output) { output == nothing_new }

  text = io.read_text(file.path()) catch e { fail unreadable(e) }
  ledger = read_ledger(text) catch e { fail refusal(file, e) }
  var due = ledger.outstanding(history) catch e { fail refusal(file, e) }
  waiting = due.hold_back_after(day)
  var notes = shop_notes(due, old_lines(due.purchases, due.returns), none, :draft)
  if notes.is_empty() {
    // An earlier run may have been cut short before its last sync.
    io.sync_parent(file.path()) catch e { fail unsaved(e) }
    print(nothing_new)
  } else {
    issued = issue(notes, day, due.purchases, ledger, text)
    output = report(issued.notes, due.purchases)
    if save(file, text, issued) is :overtaken { return :overtaken }

    // Unlike `print`, this leaves the exit code to us if the reader has gone away.
    io.write_stdout(output) catch e {
      fail Failure {
        exit_code: 3,
        message: "issued {issued.numbers()}, but the output is incomplete: {e}",
      }
    }

    notes = issued.notes
  }

  warn(warnings(due, none, notes, waiting))
  :done
}

// Replaces the ledger as a whole, if it still holds `old_text`.
fn save(file: cli.File, old_text: Str, issued: Issue) -> Attempt {
  seen = Snapshot { bytes: copy old_text.bytes }
  seen.replace_if_unchanged(file.path(), issued.ledger_text) catch e {
    if e.reason is :changed { return :overtaken }

    // The last step of a save is a sync, and the new file is in place even if that fails.
    var failure = unsaved(e)
    is_in_place = (io.read_text(file.path()).starts_with(issued.ledger_text)) catch _ { false }
    if is_in_place {
      failure.message.add("; it has {issued.numbers()} all the same, which a power cut could undo")
    }

    fail failure
  }

  :done
}

fn run(options: Options) {
  claim if options.issue is none { Snapshot.replace_if_unchanged never called }

  history = History(
    read_file(options.purchases, input.read_purchases),
    read_file(options.returns, input.read_returns),
  )

  file = options.ledger
    else return print_notes(history, options.from, :unrecorded, "No books were sent back.\n")

  if options.issue is some(day) {
    while try_to_issue(history, file, day) is :overtaken {}
    return
  }

  ledger = read_file(file, read_ledger)
  unissued = ledger.outstanding(history) catch e { fail refusal(file, e) }
  print_notes(unissued, none, :draft, nothing_new)
}

fn main() -> u8 {
  options = cli.read<Options>("bookcredit") catch e { return cli.report(e) }
  run(options) catch failure {
    return io.report(failure.exit_code, "bookcredit: {system.unquoted_line(failure.message)}")
  }

  0
}
