// bookcredit PURCHASES RETURNS [--from DATE | --ledger FILE [--issue DATE]]
//
// Reads the two files, and prints each shop's credit notes.
import cli
import file_changes { Snapshot }
import io
import system
import time { Date }
import ./bad_input { BadInput }
import ./books { Purchase }
import ./input
import ./issuing { Issue, issue }
import ./ledger { Ledger }
import ./ledger_file { read_ledger }
import ./matching { History }
import ./notes { Note, Status, shop_notes }
import ./old_credit { old_lines }
import ./report { report }
import ./warnings { Warning, warnings }

// Credits returned books against the invoices that they were bought on, and explains the
// difference from the old credit at today's price.
data Options {
  // a CSV of invoice,[line,]date,shop,title,copies,list_price,discount,terms,return_by
  purchases: cli.File,
  // a CSV of return,date,shop,title,copies[,agreed_discount]; with no ledger, earlier ones too
  returns: cli.File,
  from: Date?,        // leave earlier returns off the notes, as already credited
  ledger: cli.File?,  // print drafts for the returns that aren't on this ledger
  issue: Date?,       // issue those dated DATE or earlier, and add them to the ledger
}
  where from is none or ledger is none, "--from can't be used with --ledger",
    issue is none or ledger is not none, "--issue needs --ledger"

Options is cli.Cli {
  purchases as "PURCHASES",
  returns as "RETURNS",
  from as "--from DATE",
  ledger as "--ledger FILE",
  issue as "--issue DATE"
}

// Nothing on the ledger is ever changed or lost, and no other file is written.
claim before Snapshot.replace_if_unchanged(seen, _, bytes, _) {
  seen.bytes is some(saved) and bytes.starts_with(saved)
}

claim never uses files except [files.read, Snapshot.replace_if_unchanged, io.sync_parent]

const nothing_sent = "No books were sent back.\n"
const nothing_new = "Nothing new to credit.\n"

data Failure { exit_code: u8, message: Text }

// Another run changed the ledger first. This one has saved and printed nothing, so it starts again.
data Overtaken {}

fn unreadable(problem: io.Error) -> Failure {
  Failure { exit_code: 2, message: "{problem.unquoted()}" }
}

fn unsaved(problem: io.Error) -> Failure {
  Failure { exit_code: 3, message: "the ledger can't be saved: {problem.unquoted()}" }
}

fn refusal(file: cli.File, problem: BadInput) -> Failure {
  Failure { exit_code: 1, message: "{file}: {problem.message}" }
}

fn read_text(file: cli.File) -> Text {
  io.read_text(file.path()) catch e { fail unreadable(e) }
}

fn read_file<T: Owned>(file: cli.File, parse: fn(Str) -> T fails BadInput) -> T {
  text = read_text(file)
  parse(text) catch e { fail refusal(file, e) }
}

// The ledger as this run found it.
data OpenLedger { file: cli.File, text: Text, ledger: Ledger }

fn OpenLedger.new(file: cli.File) -> OpenLedger {
  text = read_text(file)
  ledger = read_ledger(text) catch e { fail refusal(file, e) }
  OpenLedger { file, text, ledger }
}

fn OpenLedger.outstanding(self, history: History) -> History {
  @ledger.outstanding(history) catch e { fail refusal(@file, e) }
}

// Replaces the file as a whole, unless it has changed since it was read.
fn OpenLedger.save(self, issued: Issue) {
  seen = Snapshot { bytes: copy @text.bytes }
  seen.replace_if_unchanged(@file.path(), issued.ledger_text) catch e {
    if e.reason is :changed { fail Overtaken {} }

    // The last step of a save is a sync, and the new file is in place even if that fails.
    var failure = unsaved(e)
    is_in_place = (read_text(@file).starts_with(issued.ledger_text)) catch _ { false }
    if is_in_place {
      failure.message.add("; it has {issued.numbers()} all the same, which a power cut could undo")
    }

    fail failure
  }
}

fn notes_for(history: History, from: Date?, status: Status) -> List<Note> {
  shop_notes(history, old_lines(history.purchases, history.returns), from, status)
}

fn print(text: Str) {
  io.with_stdout(add => add(text)) catch e {
    fail Failure { exit_code: 3, message: "the output is incomplete: {e}" }
  }
}

// Warnings come last, so that the notes don't push them off the screen.
fn warn(found: [Warning]) {
  for warning in found { io.print_error("bookcredit: warning: {warning.message()}") }
}

fn print_notes(history: History, from: Date?, status: Status, if_none: Str) {
  notes = notes_for(history, from, status)
  print(if notes.is_empty() { if_none } else { report(notes, history.purchases) })
  warn(warnings(history, from, notes, waiting: []))
}

// Numbers the drafts, saves them on the ledger and prints them. Returns the notes that were issued.
fn issue_drafts(
  take drafts: List<Note>,
  day: Date,
  purchases: [Purchase],
  opened: OpenLedger,
) -> List<Note> {
  if drafts.is_empty() {
    // An earlier run may have been cut short before its last sync.
    io.sync_parent(opened.file.path()) catch e { fail unsaved(e) }
    print(nothing_new)
    return []
  }

  // A note is only printed once, so it's laid out first, leaving little to go wrong after the save.
  issued = issue(drafts, day, purchases, opened.ledger, opened.text)
  output = report(issued.notes, purchases)
  opened.save(issued)

  // Unlike `print`, this leaves the exit code to us if the reader has gone away.
  io.write_stdout(output) catch e {
    fail Failure {
      exit_code: 3,
      message: "issued {issued.numbers()}, but the output is incomplete: {e}",
    }
  }

  issued.notes
}

fn try_to_issue(history: History, file: cli.File, day: Date) {
  // Issued notes are only printed once they're saved.
  claim before io.write_stdout(_) { Snapshot.replace_if_unchanged returned _ }
  claim before print(output) { output == nothing_new }

  opened = OpenLedger(file)
  var due = opened.outstanding(history)
  waiting = due.hold_back_after(day)
  notes = issue_drafts(notes_for(due, none, :draft), day, due.purchases, opened)
  warn(warnings(due, none, notes, waiting))
}

fn run(options: Options) {
  claim if options.issue is none { Snapshot.replace_if_unchanged never called }

  history = History(
    read_file(options.purchases, input.read_purchases),
    read_file(options.returns, input.read_returns),
  )

  file = options.ledger else return print_notes(history, options.from, :unrecorded, nothing_sent)
  day = options.issue else {
    unissued = OpenLedger(file).outstanding(history)
    return print_notes(unissued, none, :draft, nothing_new)
  }

  loop {
    try_to_issue(history, file, day) catch Overtaken(_) { continue }
    return
  }
}

fn main() -> u8 {
  options = cli.read<Options>("bookcredit") catch e { return cli.report(e) }
  run(options) catch failure {
    return io.report(failure.exit_code, "bookcredit: {system.unquoted_line(failure.message)}")
  }

  0
}
