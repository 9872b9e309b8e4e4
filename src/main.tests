// These tests run the real main on a simulated machine.
import random
import server/scenarios { CommandResult, run_command, start_command, write_file }
import ./books { Purchase, ReturnRow }
import ./generators {
  Bought, Day, Sent, busy_week, purchases_of, returns_of, with_some_divided, with_some_worn,
}
import ./model
import ./runs { plain, with_files, words_of }
import ./samples {
  bought, day, line_hint, numbered_purchase_columns, purchase_columns, purchases_file,
  return_columns, returns_file, sent_back,
}

const example_purchases: Str = embed "../example/purchases.csv"
const example_returns: Str = embed "../example/returns.csv"
const example_notes: Str = embed "../example/notes.txt"

// Runs the command on a whole purchases file, and on returns that need their header.
fn run_on(purchases: Str, return_lines: Str) -> CommandResult {
  var output = CommandResult {}
  with_files(purchases, "{return_columns}{return_lines}", () => { output = run_command(plain) })

  output
}

test "the example" with scenarios {
  with_files(example_purchases, example_returns, () => {
    expect run_command(plain) == CommandResult { stdout: example_notes }
  })
}

test "--from leaves out an earlier return, whose copies aren't credited again" with scenarios {
  with_files(example_purchases, example_returns, () => {
    notes = run_command("{plain} --from 2026-12-10").stdout
    expect not notes.contains("R-7") and not notes.contains("Owl Books")
    expect notes.contains("Copies: 3 sent back, 1 accepted, 2 refused")
    expect run_command("{plain} --from 2026-12-11").stdout == "No books were sent back.\n"
    expect run_command("{plain} --from 2026-13-01").exit_code == 2
  })
}

test "a return is credited from its invoice's day to the last day of its period" with scenarios {
  purchase = "I-1,2026-03-01,Owl,Salt,5,20.00,40,returnable,2026-06-30"
  returns = """
    R-4,2026-07-01,Owl,Salt,3
    R-1,2026-02-28,Owl,Salt,1
    R-2,2026-03-01,Owl,Salt,1
    R-3,2026-06-30,Owl,Salt,2
    """

  notes = """
    == Owl ==

    Old credit note, at today's prices
    Return  Date        Title  Copies   List  Discount   Each  Credit
    R-1     2026-02-28  Salt        0      -         -      -    0.00
    R-2     2026-03-01  Salt        1  20.00       40%  12.00   12.00
    R-3     2026-06-30  Salt        2  20.00       40%  12.00   24.00
    R-4     2026-07-01  Salt        3  20.00       40%  12.00   36.00
    Total                           6                           72.00

    New credit note, at the invoices' prices
    Return  Title  Invoice  Copies   List  Discount   Each  Credit
    R-2     Salt   I-1           1  20.00       40%  12.00   12.00
    R-3     Salt   I-1           2  20.00       40%  12.00   24.00
    Total                        3                           36.00

    Copies: 7 sent back, 3 accepted, 4 refused
    Return  Title  Refused  Reason
    R-1     Salt         1  not bought before this return
    R-4     Salt         2  past the return period of I-1
    R-4     Salt         1  no uncredited copies left

    From the old credit to the new
    Return  Title    Old  Price  Discount  Ineligible    New  Difference
    R-1     Salt    0.00   0.00      0.00        0.00   0.00        0.00
    R-2     Salt   12.00   0.00      0.00        0.00  12.00        0.00
    R-3     Salt   24.00   0.00      0.00        0.00  24.00        0.00
    R-4     Salt   36.00   0.00      0.00      -36.00   0.00      -36.00
    Total          72.00   0.00      0.00      -36.00  36.00      -36.00
    """

  expect run_on("{purchase_columns}{purchase}", returns) == CommandResult { stdout: "{notes}\n" }
}

test "--from includes its own day, and the day before has had the oldest copies" with scenarios {
  purchases = """
    I-1,2026-03-01,Owl,Salt,3,18.00,50,returnable,2026-12-31
    I-2,2026-04-01,Owl,Salt,3,20.00,40,returnable,2026-12-31
    """

  notes = """
    == Owl ==

    Old credit note, at today's prices
    Return  Date        Title  Copies   List  Discount   Each  Credit
    R-2     2026-10-01  Salt        5  20.00       40%  12.00   60.00
    Total                           5                           60.00

    New credit note, at the invoices' prices
    Return  Title  Invoice  Copies   List  Discount   Each  Credit
    R-2     Salt   I-1           1  18.00       50%   9.00    9.00
    R-2     Salt   I-2           3  20.00       40%  12.00   36.00
    Total                        4                           45.00

    Copies: 5 sent back, 4 accepted, 1 refused
    Return  Title  Refused  Reason
    R-2     Salt         1  no uncredited copies left

    From the old credit to the new
    Return  Title    Old  Price  Discount  Ineligible    New  Difference
    R-2     Salt   60.00  -1.20     -1.80      -12.00  45.00      -15.00
    Total          60.00  -1.20     -1.80      -12.00  45.00      -15.00
    """

  returns = "{return_columns}R-1,2026-09-30,Owl,Salt,2\nR-2,2026-10-01,Owl,Salt,5\n"
  with_files("{purchase_columns}{purchases}", returns, () => {
    expect run_command("{plain} --from 2026-10-01") == CommandResult { stdout: "{notes}\n" }
    expect run_command("{plain} --from 2026-10-02")
      == CommandResult { stdout: "No books were sent back.\n" }
  })
}

// Runs the command on these lines, and compares all that it prints, apart from the spacing.
fn expect_the_models_notes(purchases: [Purchase], returns: [ReturnRow], from: Date?) {
  with_files(purchases_file(purchases), returns_file(returns), () => {
    option: Text = if from is some(first_day) { " --from {first_day}" } else { "" }
    output = run_command("{plain}{option}")
    expect output.exit_code == 0 and output.stderr == model.warnings(purchases, returns, from)
    expect words_of(output.stdout) == model.notes(purchases, returns, from)
  })
}

test "the printed notes are the model's" (lines: List<Bought>, sendings: List<Sent>, from: Day?)
    with scenarios {
  expect_the_models_notes(purchases_of(lines), returns_of(sendings), from.map(on => day(on)))
}

test "lines of one invoice are all credited, whatever their numbers" (
  lines: List<Bought>,
  sendings: List<Sent>,
  seed: u64,
) with scenarios {
  // Each is listed twice, as a delivery in two equal parts.
  parts = purchases_of(lines + lines)
  var rng = random.new(seed), numbers = List.filled_by(parts.size, at => at + 1)
  rng.shuffle(edit numbers)
  purchases =
    List.filled_by(parts.size, at => Purchase { ..parts[at], invoice: "I-1", line: numbers[at] })
  expect_the_models_notes(purchases, returns_of(sendings), none)
}

test "the printed notes of a busy week are the model's" (seed: u64) with scenarios {
  var rng = random.new(seed)
  (purchases, returns) = busy_week(edit rng)
  worn = with_some_worn(edit rng, returns)
  expect_the_models_notes(purchases, with_some_divided(edit rng, worn), day(rng.below(5)))
}

test "shops are matched exactly, and printed in byte order" with scenarios {
  returns = ["owl", "Écu", "Owl", "Yak"].map(shop => sent_back(2, 7, shop))
  expect_the_models_notes([bought(1, 9)], returns, none)
}

test "a doubled line isn't credited twice for having a character that nobody can see"
    with scenarios {
  line = "2026-01-01,Owl,Emma,3,10,40,returnable,2026-06-30\n"
  invoice = each("I-1\u{a0}", "\u{feff}I-1", "I-\u{200b}1")
  output = run_on("{purchase_columns}I-1,{line}{invoice},{line}", "R-1,2026-02-01,Owl,Emma,6\n")
  expect output == CommandResult {
    exit_code: 1,
    stderr: "bookcredit: purchases.csv: line 2's invoice, shop and title are repeated, on line 3; {line_hint}\n",
  }
}

test "a line that's listed again with a corrected discount isn't credited twice" with scenarios {
  lines = """
    I-1,2026-01-05,Owl,Salt,3,10.00,40,returnable,2026-12-01
    I-1,2026-01-05,Owl,Salt,3,10.00,45,returnable,2026-12-01
    """

  output = run_on("{purchase_columns}{lines}", "R-1,2026-02-01,Owl,Salt,6")
  expect output == CommandResult {
    exit_code: 1,
    stderr: "bookcredit: purchases.csv: line 2's invoice, shop and title are repeated, on line 3; {line_hint}\n",
  }
}

test "a free copy and a final sale may share an invoice with returnable copies" with scenarios {
  lines = """
    I-1,2026-01-05,Owl,Salt,3,10.00,40,returnable,2026-12-01
    I-1,2026-01-05,Owl,Salt,1,10.00,100,returnable,2026-12-01
    I-1,2026-01-05,Owl,Salt,2,10.00,70,final,
    """

  output = run_on("{purchase_columns}{lines}", "R-1,2026-02-01,Owl,Salt,6")
  expect output.exit_code == 0 and output.stderr == ""
  expect output.stdout.contains("""
    R-1     Salt   I-1           3  10.00       40%  6.00   18.00
    Total                        3                          18.00

    Copies: 6 sent back, 3 accepted, 3 refused
    Return  Title  Refused  Reason
    R-1     Salt         1  free on I-1
    R-1     Salt         2  final sale on I-1
    """)
}

test "a split delivery is credited, in the order that its lines are listed" with scenarios {
  purchases = """
    {numbered_purchase_columns}I-1,2,2026-01-05,Owl,Salt,3,10.00,40,returnable,2026-12-01
    I-1,1,2026-01-05,Owl,Salt,2,10.00,40,returnable,2026-12-01
    I-1,3,2026-01-05,Owl,Salt,4,10.00,45,returnable,2026-12-01
    """

  notes = """
    == Owl ==

    Old credit note, at today's prices
    Return  Date        Title  Copies   List  Discount  Each  Credit
    R-1     2026-02-01  Salt        6  10.00       45%  5.50   33.00
    Total                           6                          33.00

    New credit note, at the invoices' prices
    Return  Title  Invoice  Copies   List  Discount  Each  Credit
    R-1     Salt   I-1           3  10.00       40%  6.00   18.00
    R-1     Salt   I-1           2  10.00       40%  6.00   12.00
    R-1     Salt   I-1           1  10.00       45%  5.50    5.50
    Total                        6                          35.50

    Copies: 6 sent back, 6 accepted, 0 refused

    From the old credit to the new
    Return  Title    Old  Price  Discount  Ineligible    New  Difference
    R-1     Salt   33.00   0.00      2.50        0.00  35.50        2.50
    Total          33.00   0.00      2.50        0.00  35.50        2.50
    """

  expect run_on(purchases, "R-1,2026-02-01,Owl,Salt,6") == CommandResult { stdout: "{notes}\n" }
}

test "a repeated or missing line number prints no notes" with scenarios {
  (second, problem) = each(
    (
      "I-1,01,2026-01-06,Fox,Salt Roads,3,10.00,45,final,",
      "line 2's invoice and line are repeated",
    ),
    ("I-2,,2026-01-06,Owl,Salt,3,10.00,40,returnable,2026-12-01", "line: can't be blank"),
  )

  purchases = """
    {numbered_purchase_columns}I-1,1,2026-01-05,Owl,Salt,3,10.00,40,returnable,2026-12-01
    {second}
    """

  expect run_on(purchases, "R-1,2026-02-01,Owl,Salt,3")
    == CommandResult { exit_code: 1, stderr: "bookcredit: purchases.csv: {problem}, on line 3\n" }
}

test "a misnamed optional column prints no notes" with scenarios {
  purchase = "I-1,2026-03-01,Owl,Salt,10,20.00,40,returnable,2026-12-31\n"
  sent = "R-1,2026-07-01,Owl,Salt,3\n"
  (file, text, problem) = each(
    (
      "returns.csv",
      "Agreed Discount,{return_columns}60,{sent}",
      `the column "Agreed Discount" must be named agreed_discount`,
    ),
    (
      "purchases.csv",
      "Line,{purchase_columns}1,{purchase}",
      `the column "Line" must be named line`,
    ),
    (
      "purchases.csv",
      "LINE #,{purchase_columns}1,{purchase}",
      `the column "LINE #" must be named line`,
    ),
  )

  with_files("{purchase_columns}{purchase}", "{return_columns}{sent}", () => {
    write_file(file, text)
    expect run_command(plain)
      == CommandResult { exit_code: 1, stderr: "bookcredit: {file}: {problem}, on line 1\n" }
  })
}

test "another shop's remainder doesn't set today's price" with scenarios {
  lines = """
    I-1,2026-01-05,Owl,Salt,5,20.00,40,returnable,2026-12-01
    I-2,2026-03-01,Fox,Salt,50,2.00,10,final,
    I-3,2026-03-02,Fox,Ferry,9,4.00,25,final,
    """

  returns = "R-1,2026-04-01,Owl,Salt,5\nR-2,2026-04-02,Fox,Salt,1\nR-2,2026-04-02,Fox,Ferry,2\n"
  output = run_on("{purchase_columns}{lines}", returns)
  expect output.exit_code == 0 and output.stderr == ""
  expect output.stdout.lines().filter(line => line.starts_with("R-")) == [
    "R-2     2026-04-02  Salt        1  20.00       10%  18.00   18.00",
    "R-2     2026-04-02  Ferry       2   4.00       25%   3.00    6.00",
    "R-2     Salt         1  final sale on I-2",
    "R-2     Ferry        2  final sale on I-3",
    "R-2     Salt   18.00   0.00      0.00      -18.00  0.00      -18.00",
    "R-2     Ferry   6.00   0.00      0.00       -6.00  0.00       -6.00",
    "R-1     2026-04-01  Salt        5  20.00       40%  12.00   60.00",
    "R-1     Salt   I-1           5  20.00       40%  12.00   60.00",
    "R-1     Salt   60.00   0.00      0.00        0.00  60.00        0.00",
  ]
}

test "a misspelled shop or title gets a warning, and the notes are still printed" with scenarios {
  line = "I-1,2026-01-05,Owl,Salt,3,10.00,40,returnable,2026-12-01\n"
  returns = "R-1,2026-02-01,owl,Salt,3\nR-2,2026-02-02,Owl,Slat,1\nR-2,2026-02-02,Owl,Salt,1\n"
  output = run_on("{purchase_columns}{line}", returns)
  expect output.exit_code == 0
  expect output.stderr.lines() == [
    "bookcredit: warning: return R-1: no purchase has the shop owl",
    "bookcredit: warning: return R-2: no purchase has the title Slat",
  ]

  expect output.stdout.lines().filter(row => row.starts_with("R-")) == [
    "R-2     2026-02-02  Slat        0      -         -     -    0.00",
    "R-2     2026-02-02  Salt        1  10.00       40%  6.00    6.00",
    "R-2     Salt   I-1           1  10.00       40%  6.00    6.00",
    "R-2     Slat         1  not bought before this return",
    "R-2     Slat   0.00   0.00      0.00        0.00  0.00        0.00",
    "R-2     Salt   6.00   0.00      0.00        0.00  6.00        0.00",
    "R-1     2026-02-01  Salt        0     -         -     -    0.00",
    "R-1     Salt         3  not bought before this return",
    "R-1     Salt   0.00   0.00      0.00        0.00  0.00        0.00",
  ]
}

test "warnings are in order of date, skip earlier returns, and count any purchase" with scenarios {
  purchases = [bought(1, 1), bought(9, 1, terms: :free, shop: "Fox", title: "Kim")]
  returns = [
    sent_back(6, 1, "Ant", "Slat"),
    sent_back(5, 1, "Yak"),
    sent_back(5, 1, "Fox", "Slat"),
    sent_back(4, 1, "Fox", "Emma"),
    sent_back(3, 1, "Owl", "Kim"),
    sent_back(2, 1, "owl"),
  ]

  with_files(purchases_file(purchases), returns_file(returns), () => {
    expect run_command("{plain} --from 2026-01-03").stderr.lines() == [
      "bookcredit: warning: return R-5: no purchase has the shop Yak",
      "bookcredit: warning: return R-5: no purchase has the title Slat",
      "bookcredit: warning: return R-6: no purchase has the shop Ant",
    ]
  })
}

test "a shop that's only a zero-width space is refused as blank" with scenarios {
  line = "I-1,2026-01-05,\u{200b},Salt,3,10.00,40,returnable,2026-12-01\n"
  expect run_on("{purchase_columns}{line}", "R-1,2026-02-01,Owl,Salt,3") == CommandResult {
    exit_code: 1,
    stderr: "bookcredit: purchases.csv: shop: can't be blank, on line 2\n",
  }
}

test "a shop is credited when its names look the same in both files" with scenarios {
  names = each("Owl\u{a0}Books,Caf\u{e9}", "Owl Books,Cafe\u{301}", "Owl Books,\"Caf\u{e9}\n\"")
  line = "I-1,2026-01-01,Owl Books,Caf\u{e9},3,10,40,returnable,2026-06-30\n"
  with_files("{purchase_columns}{line}", "{return_columns}R-1,2026-02-01,{names},3\n", () => {
    expect run_command(plain).stdout.contains("3 sent back, 3 accepted, 0 refused")
  })
}

test "files are read as a spreadsheet may save them" with scenarios {
  header = "\u{feff}invoice,date, shop ,title,copies,list_price,discount,terms,return_by\r\n"
  purchase = "I-1,2026-03-01,Owl Books,Salt,5,20.00,40,returnable,2026-12-31\r\n"
  sent = "3, Salt ,Owl\u{a0}Books,2026-07-01,R-1,by van\r\n"
  notes = """
    == Owl Books ==

    Old credit note, at today's prices
    Return  Date        Title  Copies   List  Discount   Each  Credit
    R-1     2026-07-01  Salt        3  20.00       40%  12.00   36.00
    Total                           3                           36.00

    New credit note, at the invoices' prices
    Return  Title  Invoice  Copies   List  Discount   Each  Credit
    R-1     Salt   I-1           3  20.00       40%  12.00   36.00
    Total                        3                           36.00

    Copies: 3 sent back, 3 accepted, 0 refused

    From the old credit to the new
    Return  Title    Old  Price  Discount  Ineligible    New  Difference
    R-1     Salt   36.00   0.00      0.00        0.00  36.00        0.00
    Total          36.00   0.00      0.00        0.00  36.00        0.00
    """

  with_files("{header}{purchase}", "copies,title,shop,date,return,remark\r\n{sent}", () => {
    expect run_command(plain) == CommandResult { stdout: "{notes}\n" }
  })
}

test "purchases with no rows may have a `line` column" with scenarios {
  sent = "R-1,2026-02-01,Owl,Salt,3"
  output = run_on("line,{purchase_columns}", sent)
  expect output.exit_code == 0 and output == run_on(purchase_columns, sent)
}

test "a file with no returns" with scenarios {
  with_files(example_purchases, return_columns, () => {
    expect run_command(plain) == CommandResult { stdout: "No books were sent back.\n" }
  })
}

test "a bad or missing file prints no notes" with scenarios {
  with_files(example_purchases, example_returns, () => {
    expect run_command("returns.csv purchases.csv") == CommandResult {
      exit_code: 1,
      stderr: "bookcredit: returns.csv: there's no column named invoice\n",
    }

    expect run_command("purchases.csv x")
      == CommandResult { exit_code: 2, stderr: "bookcredit: x: no such file or folder\n" }
    expect run_command("purchases.csv").exit_code == 2

    write_file("returns.csv", "{example_returns}R-10,2026-12-11,Owl Books,Salt Roads,0\n")
    expect run_command(plain) == CommandResult {
      exit_code: 1,
      stderr: "bookcredit: returns.csv: copies: must be from 1 to 1,000,000, on line 6\n",
    }

    write_file("returns.csv", concat([example_returns, [0xe9]]))
    expect run_command(plain)
      == CommandResult { exit_code: 2, stderr: "bookcredit: returns.csv: it isn't UTF-8 text\n" }
  })
}

test "a name can't add lines to a note, or control the terminal" with scenarios {
  notes = run_on(example_purchases, "R,2026-01-01,\"a\nb\u{1b}\",\"c\nd\u{1b}\",1\n").stdout
  expect notes.starts_with("== a b ==\n") and notes.contains("  c d  ")
  expect not notes.contains("\u{1b}")
}

test "a reader that goes away ends the tool with 141" with scenarios {
  with_files(example_purchases, example_returns, () => {
    process = start_command(plain)
    process.close_output()
    expect process.wait_for_exit(1m) == 141
  })
}
