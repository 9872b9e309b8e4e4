// bookcredit PURCHASES RETURNS [--from DATE]
//
// Reads the two files, and prints each shop's credit notes.
import cli
import io
import system
import time { Date }
import ./input
import ./matching { History }
import ./old_credit { old_lines }
import ./report { report }
import ./warnings { warnings }

// Credits returned books against the invoices that they were bought on, and explains the
// difference from the old credit at today's price.
data Options {
  // a CSV of invoice,[line,]date,shop,title,copies,list_price,discount,terms,return_by
  purchases: cli.File,
  returns: cli.File,  // a CSV of return,date,shop,title,copies, with the earlier returns too
  from: Date?,        // leave earlier returns off the notes, as already credited
}

Options is cli.Cli {
  purchases as "PURCHASES", returns as "RETURNS", from as "--from DATE"
}

data Failure { exit_code: u8, message: Text }

fn read_file<T: Owned>(file: cli.File, parse: fn(Str) -> List<T> fails input.BadInput) -> List<T> {
  text = io.read_text(file.path()) catch e {
    fail Failure { exit_code: 2, message: "{e.unquoted()}" }
  }

  parse(text) catch e {
    fail Failure { exit_code: 1, message: "{file}: {e.message}" }
  }
}

fn run(options: Options) {
  history = History(
    read_file(options.purchases, input.read_purchases),
    read_file(options.returns, input.read_returns),
  )

  notes = report(history, old_lines(history.purchases, history.returns), options.from)
  io.with_stdout(print => print(notes)) catch e {
    fail Failure { exit_code: 3, message: "the output is incomplete: {e}" }
  }

  // These come last, so that the notes don't push them off the screen.
  for warning in warnings(history, options.from) {
    io.print_error("bookcredit: warning: {warning.message()}")
  }
}

fn main() -> u8 {
  options = cli.read<Options>("bookcredit") catch e { return cli.report(e) }
  run(options) catch failure {
    return io.report(failure.exit_code, "bookcredit: {system.unquoted_line(failure.message)}")
  }

  0
}
