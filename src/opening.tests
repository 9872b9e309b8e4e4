// These tests follow README.md's steps for starting a ledger, by running the command that it gives.
import time { Date }
import server/scenarios { CommandResult, read_file, run_command }
import ./generators { Bought, Day, Sent, purchases_of, returns_of }
import ./model
import ./runs { draft, plain, with_files }
import ./samples { day, purchase_columns, purchases_file, return_columns, returns_file }

const readme: Str = embed "../README.md"
const next_run = "{draft} --issue 2026-11-30"

// The steps are written for returns that were credited up to 31 October.
fn opening_run(last_day: Date) -> Text {
  (_, some(steps)) = readme.cut_text("### Starting a ledger") else panic("README.md has the steps")
  commands = steps.lines().filter_map(line => line.trim().strip_prefix("tmp/main "))
  commands[0].cut_text(" >> ").0.replace("2026-10-31", "{last_day}")
}

test "a return that was missed gets the copies that it would have had" with scenarios {
  purchases = """
    {purchase_columns}I-1,2026-03-01,Owl,Salt,3,20.00,60,returnable,2026-12-31
    I-2,2026-04-01,Owl,Salt,3,20.00,40,returnable,2026-12-31
    """

  notes = """
    == Owl: credit note 1, 2026-10-31 ==

    Old credit note, at today's prices
    Return  Date        Title  Copies   List  Discount   Each  Credit
    R-1     2026-09-20  Salt        3  20.00       40%  12.00   36.00
    R-2     2026-10-10  Salt        3  20.00       40%  12.00   36.00
    Total                           6                           72.00

    New credit note, at the invoices' prices
    Return  Title  Invoice  Copies   List  Discount   Each  Credit
    R-1     Salt   I-1           3  20.00       60%   8.00   24.00
    R-2     Salt   I-2           3  20.00       40%  12.00   36.00
    Total                        6                           60.00

    Copies: 6 sent back, 6 accepted, 0 refused

    From the old credit to the new
    Return  Title    Old  Price  Discount  Ineligible    New  Difference
    R-1     Salt   36.00   0.00    -12.00        0.00  24.00      -12.00
    R-2     Salt   36.00   0.00      0.00        0.00  36.00        0.00
    Total          72.00   0.00    -12.00        0.00  60.00      -12.00
    """

  returns = "{return_columns}R-1,2026-09-20,Owl,Salt,3\nR-2,2026-10-10,Owl,Salt,3\n"
  with_files(purchases, returns, () => {
    sent = run_command("{plain} --from 2026-10-01").stdout
    expect sent.contains("R-2     Salt   I-2           3  20.00       40%  12.00   36.00")

    opening = run_command(opening_run(Date { year: 2026, month: 10, day: 31 }))
    expect run_command(next_run) == CommandResult { stdout: "Nothing new to credit.\n" }
    expect opening == CommandResult { stdout: "{notes}\n" }
  })
}

// The ledger's rows, without their notes' numbers and days of issue.
fn credits_on(ledger: Str) -> List<Text> {
  ledger.lines().map(row => row.split(',').list()[2..].join(",")).sorted()
}

test "whatever the last day credited, each return gets what one run on them all would give" (
  lines: List<Bought>,
  sendings: List<Sent>,
  last_day: Day,
) with scenarios {
  purchases = purchases_of(lines)
  returns = returns_of(sendings)
  var at_once = model.Ledger {}
  _ = at_once.run(purchases, returns, day(31))
  with_files(purchases_file(purchases), returns_file(returns), () => {
    expect run_command(opening_run(day(last_day))).exit_code == 0
    expect run_command(next_run).exit_code == 0
    expect read_file("ledger.csv").map(text => credits_on(text)) == credits_on(at_once.text)
  })
}
