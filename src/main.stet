// bookcredit PURCHASES RETURNS [--from DATE | --ledger FILE]
//
// Reads the two files, and prints each shop's credit notes.
import cli
import io
import system
import time { Date }
import ./input { BadInput }
import ./ledger_file { read_ledger }
import ./matching { History }
import ./notes { Status, shop_notes }
import ./old_credit { old_lines }
import ./report { report }
import ./warnings { warnings }

// Credits returned books against the invoices that they were bought on, and explains the
// difference from the old credit at today's price.
data Options {
  // a CSV of invoice,[line,]date,shop,title,copies,list_price,discount,terms,return_by
  purchases: cli.File,
  returns: cli.File,  // a CSV of return,date,shop,title,copies; with no ledger, earlier ones too
  from: Date?,        // leave earlier returns off the notes, as already credited
  ledger: cli.File?,  // print drafts for the returns that aren't on this ledger
} where from is none or ledger is none, "--from can't be used with --ledger"

Options is cli.Cli {
  purchases as "PURCHASES", returns as "RETURNS", from as "--from DATE", ledger as "--ledger FILE"
}

const nothing_new = "Nothing new to credit.\n"

data Failure { exit_code: u8, message: Text }

fn unreadable(problem: io.Error) -> Failure {
  Failure { exit_code: 2, message: "{problem.unquoted()}" }
}

fn refusal(file: cli.File, problem: BadInput) -> Failure {
  Failure { exit_code: 1, message: "{file}: {problem.message}" }
}

fn read_file<T: Owned>(file: cli.File, parse: fn(Str) -> T fails BadInput) -> T {
  text = io.read_text(file.path()) catch e { fail unreadable(e) }
  parse(text) catch e { fail refusal(file, e) }
}

fn print(text: Str) {
  io.with_stdout(add => add(text)) catch e {
    fail Failure { exit_code: 3, message: "the output is incomplete: {e}" }
  }
}

// Warnings come last, so that the notes don't push them off the screen.
fn warn(message: Str) { io.print_error("bookcredit: warning: {message}") }

fn print_notes(history: History, from: Date?, status: Status, if_none: Str) {
  notes = shop_notes(history, old_lines(history.purchases, history.returns), from, status)
  print(if notes.is_empty() { if_none } else { report(notes, history.purchases) })
  for warning in warnings(history, from) { warn(warning.message()) }
}

fn run(options: Options) {
  history = History(
    read_file(options.purchases, input.read_purchases),
    read_file(options.returns, input.read_returns),
  )

  file = options.ledger
    else return print_notes(history, options.from, :unrecorded, "No books were sent back.\n")

  ledger = read_file(file, read_ledger)
  unissued = ledger.outstanding(history) catch e { fail refusal(file, e) }
  print_notes(unissued, none, :draft, nothing_new)
}

fn main() -> u8 {
  options = cli.read<Options>("bookcredit") catch e { return cli.report(e) }
  run(options) catch failure {
    return io.report(failure.exit_code, "bookcredit: {system.unquoted_line(failure.message)}")
  }

  0
}
