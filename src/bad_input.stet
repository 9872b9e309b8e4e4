// A mistake in the purchases, the returns or the ledger, which refuses the whole run.

pub data BadInput { message: Text }

pub fn bad_line(line: Int, problem: Str) -> BadInput {
  BadInput { message: "{problem}, on line {line}" }
}
