// These tests run the real main with a ledger, on a simulated machine.
import random
import time { Date }
import server/scenarios {
  CommandResult, check_all_or_nothing, check_concurrent, power_loss, read_file, run_command,
  set_disk_fault, start_command, write_file,
}
import ./books { Purchase }
import ./generators { busy_week, with_some_divided, with_some_worn }
import ./ledger_file
import ./model
import ./runs { draft, plain, with_files, words_of }
import ./samples {
  day, ledger_columns, numbered_purchase_columns, purchase_columns, purchases_file, return_columns,
  returns_file,
}

const issue_july = "{draft} --issue 2026-07-31"
const issue_august = "{draft} --issue 2026-08-31"
const r9_waits = "bookcredit: warning: return R-9: waits until 2026-08-02\n"

const purchases = """
  {purchase_columns}I-2,2026-06-01,Owl,Salt,3,20.00,40,returnable,2026-12-01
  I-3,2026-06-05,Fox,"Night, Ferry",200,12.99,42.5,returnable,2026-12-05
  I-4,2026-06-20,Fox,"Night, Ferry",5,4.00,0,final,
  """

const july_returns = """
  {return_columns}R-1,2026-07-01,Owl,Salt,3
  R-2,2026-07-31,Fox,"Night, Ferry",202
  R-9,2026-08-02,Owl,Salt,1
  """

const july_ledger = """
  {ledger_columns}1,2026-07-31,R-2,2026-07-31,Fox,"Night, Ferry",I-3,,200,12.99,42.50,1492.00
  1,2026-07-31,R-2,2026-07-31,Fox,"Night, Ferry",,,2,,,0.00
  2,2026-07-31,R-1,2026-07-01,Owl,Salt,I-2,,3,20.00,40.00,36.00

  """

test "drafts are printed for returns of any date, and nothing is written" with scenarios {
  notes = """
    == Fox: draft ==

    Old credit note, at today's prices
    Return  Date        Title         Copies   List  Discount  Each    Credit
    R-2     2026-07-31  Night, Ferry     202  12.99     42.5%  7.46  1,506.92
    Total                                202                         1,506.92

    New credit note, at the invoices' prices
    Return  Title         Invoice  Copies   List  Discount  Each    Credit
    R-2     Night, Ferry  I-3         200  12.99     42.5%  7.46  1,492.00
    Total                             200                         1,492.00

    Copies: 202 sent back, 200 accepted, 2 refused
    Return  Title         Refused  Reason
    R-2     Night, Ferry        2  final sale on I-4

    From the old credit to the new
    Return  Title              Old  Price  Discount  Ineligible       New  Difference
    R-2     Night, Ferry  1,506.92   0.00      0.00      -14.92  1,492.00      -14.92
    Total                 1,506.92   0.00      0.00      -14.92  1,492.00      -14.92

    == Owl: draft ==

    Old credit note, at today's prices
    Return  Date        Title  Copies   List  Discount   Each  Credit
    R-1     2026-07-01  Salt        3  20.00       40%  12.00   36.00
    R-9     2026-08-02  Salt        1  20.00       40%  12.00   12.00
    Total                           4                           48.00

    New credit note, at the invoices' prices
    Return  Title  Invoice  Copies   List  Discount   Each  Credit
    R-1     Salt   I-2           3  20.00       40%  12.00   36.00
    Total                        3                           36.00

    Copies: 4 sent back, 3 accepted, 1 refused
    Return  Title  Refused  Reason
    R-9     Salt         1  no uncredited copies left

    From the old credit to the new
    Return  Title    Old  Price  Discount  Ineligible    New  Difference
    R-1     Salt   36.00   0.00      0.00        0.00  36.00        0.00
    R-9     Salt   12.00   0.00      0.00      -12.00   0.00      -12.00
    Total          48.00   0.00      0.00      -12.00  36.00      -12.00
    """

  with_files(purchases, july_returns, () => {
    expect run_command(draft) == CommandResult { stdout: "{notes}\n" }
    expect read_file("ledger.csv") == ""
  })
}

test "a draft leaves out what's on the ledger, and its copies stay used up" with scenarios {
  with_files(purchases, july_returns, july_ledger, () => {
    write_file("returns.csv", "{return_columns}R-2,2026-07-31,Fox,\"Night, Ferry\",202\n")
    expect run_command(draft) == CommandResult { stdout: "Nothing new to credit.\n" }

    write_file("returns.csv", "{return_columns}R-5,2026-06-25,Owl,Salt,3\n")
    expect run_command(draft).stdout.contains("R-5     Salt         3  no uncredited copies left")
  })
}

test "a wrong option or a ledger that can't be read exits with 2" with scenarios {
  (options, message) = each(
    ("--ledger legder.csv", "legder.csv: no such file or folder"),
    ("--ledger legder.csv --issue 2026-07-31", "legder.csv: no such file or folder"),
    ("--issue 2026-07-31", "--issue needs --ledger (see --help)"),
    ("--ledger latin.csv", "latin.csv: it isn't UTF-8 text"),
    ("--ledger ledger.csv --from 2026-07-01", "--from can't be used with --ledger (see --help)"),
  )

  with_files(purchases, july_returns, () => {
    write_file("latin.csv", concat([ledger_columns, [0xe9]]))
    expect run_command("{plain} {options}")
      == CommandResult { exit_code: 2, stderr: "bookcredit: {message}\n" }
    expect read_file("legder.csv") is none and read_file("ledger.csv") == ""
  })
}

test "a refused run prints and issues nothing" with scenarios {
  (file, text, message) = each(
    (
      "returns.csv",
      "{return_columns}R-1,2026-07-01,Owl,Salt,4\nR-10,2026-09-02,Owl,Salt,1\n",
      "return R-1 was already issued on credit note 2, as 3 copies of Salt on 2026-07-01",
    ),
    (
      "purchases.csv",
      purchases.replace("I-2", "I-02"),
      "return R-1 no longer matches the purchases: I-2 has no line of Salt that can be credited, on line 4",
    ),
    ("ledger.csv", july_ledger.replace(",3,", ",x,"), "copies: must be a whole number, on line 4"),
  )

  with_files(purchases, july_returns, july_ledger, () => {
    write_file(file, text)
    before = read_file("ledger.csv")
    expect run_command(each(draft, issue_july, "{draft} --issue 2026-09-30"))
      == CommandResult { exit_code: 1, stderr: "bookcredit: ledger.csv: {message}\n" }
    expect read_file("ledger.csv") == before
  })
}

test "a ledger with a padded header, or that credits anything twice, is refused" with scenarios {
  july = "1,2026-07-31,R-1,2026-07-01,Owl,Salt,I-1,"
  one = "1,20.00,40.00,12.00\n"
  two = "2,20.00,40.00,24.00\n"
  (ledger, message) = each(
    (ledger_columns.replace("shop", " shop "), "the header must be {ledger_columns.trim()}"),
    (
      "{ledger_columns}{july},{one}2,2026-08-31,R-1,2026-07-01,Owl,Salt,I-1,,{one}",
      "return R-1 has another note or date above, on line 3",
    ),
    (
      "{ledger_columns}{july},{two}2,2026-08-31,R-2,2026-08-01,Owl,Salt,I-1,,{two}",
      "return R-2 no longer matches the purchases: I-1 has 3 copies of Salt, and 4 are credited, on line 3",
    ),
  )

  purchase = "I-1,2026-03-01,Owl,Salt,3,20.00,40,returnable,2026-12-31\n"
  sent = "R-3,2026-09-01,Owl,Salt,1\n"
  with_files("{purchase_columns}{purchase}", "{return_columns}{sent}", ledger, () => {
    expect run_command(each(draft, "{draft} --issue 2026-09-30"))
      == CommandResult { exit_code: 1, stderr: "bookcredit: ledger.csv: {message}\n" }
    expect read_file("ledger.csv") == ledger
  })
}

test "a ledger that has lost a note doesn't pay it again" with scenarios {
  ledger = "{ledger_columns}2,2026-08-31,R-2,2026-08-01,Owl,Salt,I-1,,3,20.00,40.00,36.00\n"
  purchase = "I-1,2026-03-01,Owl,Salt,10,20.00,40,returnable,2026-12-31"
  returns = "R-1,2026-07-01,Owl,Salt,3\nR-2,2026-08-01,Owl,Salt,3\n"
  with_files("{purchase_columns}{purchase}", "{return_columns}{returns}", ledger, () => {
    expect run_command(each("{draft} --issue 2026-09-30", "{draft} --issue 2026-06-30", draft))
      == CommandResult {
        exit_code: 1,
        stderr: "bookcredit: ledger.csv: credit note 1 is missing\n",
      }

    expect read_file("ledger.csv") == ledger
  })
}

test "notes are issued up to the date, and only once" with scenarios {
  notes = """
    == Fox: credit note 1, 2026-07-31 ==

    Old credit note, at today's prices
    Return  Date        Title         Copies   List  Discount  Each    Credit
    R-2     2026-07-31  Night, Ferry     202  12.99     42.5%  7.46  1,506.92
    Total                                202                         1,506.92

    New credit note, at the invoices' prices
    Return  Title         Invoice  Copies   List  Discount  Each    Credit
    R-2     Night, Ferry  I-3         200  12.99     42.5%  7.46  1,492.00
    Total                             200                         1,492.00

    Copies: 202 sent back, 200 accepted, 2 refused
    Return  Title         Refused  Reason
    R-2     Night, Ferry        2  final sale on I-4

    From the old credit to the new
    Return  Title              Old  Price  Discount  Ineligible       New  Difference
    R-2     Night, Ferry  1,506.92   0.00      0.00      -14.92  1,492.00      -14.92
    Total                 1,506.92   0.00      0.00      -14.92  1,492.00      -14.92

    == Owl: credit note 2, 2026-07-31 ==

    Old credit note, at today's prices
    Return  Date        Title  Copies   List  Discount   Each  Credit
    R-1     2026-07-01  Salt        3  20.00       40%  12.00   36.00
    Total                           3                           36.00

    New credit note, at the invoices' prices
    Return  Title  Invoice  Copies   List  Discount   Each  Credit
    R-1     Salt   I-2           3  20.00       40%  12.00   36.00
    Total                        3                           36.00

    Copies: 3 sent back, 3 accepted, 0 refused

    From the old credit to the new
    Return  Title    Old  Price  Discount  Ineligible    New  Difference
    R-1     Salt   36.00   0.00      0.00        0.00  36.00        0.00
    Total          36.00   0.00      0.00        0.00  36.00        0.00
    """

  with_files(purchases, july_returns, each("", ledger_columns), () => {
    expect run_command(issue_july) == CommandResult { stdout: "{notes}\n", stderr: r9_waits }
    expect read_file("ledger.csv") == july_ledger
    expect run_command(issue_july)
      == CommandResult { stdout: "Nothing new to credit.\n", stderr: r9_waits }
    expect read_file("ledger.csv") == july_ledger
  })
}

test "an invoice and a return that are keyed in late are matched to what's left" with scenarios {
  late_invoice = "I-1,2026-05-01,Owl,Salt,3,18.00,50,returnable,2026-11-01"
  returns = """
    {return_columns}R-2,2026-07-31,Fox,"Night, Ferry",202
    R-9,2026-08-02,Owl,Salt,1
    R-5,2026-06-25,Owl,Salt,3
    """

  notes = """
    == Owl: credit note 3, 2026-08-31 ==

    Old credit note, at today's prices
    Return  Date        Title  Copies   List  Discount   Each  Credit
    R-5     2026-06-25  Salt        3  20.00       40%  12.00   36.00
    R-9     2026-08-02  Salt        1  20.00       40%  12.00   12.00
    Total                           4                           48.00

    New credit note, at the invoices' prices
    Return  Title  Invoice  Copies   List  Discount  Each  Credit
    R-5     Salt   I-1           3  18.00       50%  9.00   27.00
    Total                        3                          27.00

    Copies: 4 sent back, 3 accepted, 1 refused
    Return  Title  Refused  Reason
    R-9     Salt         1  no uncredited copies left

    From the old credit to the new
    Return  Title    Old  Price  Discount  Ineligible    New  Difference
    R-5     Salt   36.00  -3.60     -5.40        0.00  27.00       -9.00
    R-9     Salt   12.00   0.00      0.00      -12.00   0.00      -12.00
    Total          48.00  -3.60     -5.40      -12.00  27.00      -21.00
    """

  with_files("{purchases}\n{late_invoice}\n", returns, july_ledger, () => {
    expect run_command(issue_august) == CommandResult { stdout: "{notes}\n" }
  })
}

test "a ledger goes on after the purchases gain line numbers and a corrected discount"
    with scenarios {
  ledger = """
    {ledger_columns}2,2026-07-31,R-1,2026-07-01,Owl,Salt,I-1,,3,20.00,40.00,36.00
    1,2026-06-30,R-0,2026-06-15,Elm,Salt,,,2,,,0.00
    """

  numbered = """
    {numbered_purchase_columns}I-1,1,2026-06-01,Owl,Salt,5,20.00,45,returnable,2026-12-01
    I-1,2,2026-06-01,Owl,Salt,1,20.00,0,free,
    I-7,1,2026-06-10,Elm,Salt,2,20.00,40,returnable,2026-12-10
    """

  notes = """
    == Owl: credit note 3, 2026-08-31 ==

    Old credit note, at today's prices
    Return  Date        Title  Copies   List  Discount   Each  Credit
    R-2     2026-08-10  Salt        3  20.00       45%  11.00   33.00
    Total                           3                           33.00

    New credit note, at the invoices' prices
    Return  Title  Invoice  Copies   List  Discount   Each  Credit
    R-2     Salt   I-1           2  20.00       45%  11.00   22.00
    Total                        2                           22.00

    Copies: 3 sent back, 2 accepted, 1 refused
    Return  Title  Refused  Reason
    R-2     Salt         1  free on I-1

    From the old credit to the new
    Return  Title    Old  Price  Discount  Ineligible    New  Difference
    R-2     Salt   33.00   0.00      0.00      -11.00  22.00      -11.00
    Total          33.00   0.00      0.00      -11.00  22.00      -11.00
    """

  returns = "{return_columns}R-0,2026-06-15,Elm,Salt,2\nR-2,2026-08-10,Owl,Salt,3\n"
  with_files(numbered.replace("I-1", "I-01"), returns, ledger, () => {
    refused = run_command(issue_august)
    expect refused.exit_code == 1 and refused.stdout == ""
    expect refused.stderr.contains("no longer matches")

    write_file("purchases.csv", numbered)
    expect run_command(issue_august) == CommandResult { stdout: "{notes}\n" }
    expect read_file("ledger.csv") == """
      {ledger}
      3,2026-08-31,R-2,2026-08-10,Owl,Salt,I-1,1,2,20.00,45.00,22.00
      3,2026-08-31,R-2,2026-08-10,Owl,Salt,,,1,,,0.00

      """
  })
}

// Each run has more invoices than the last, of any date, and any half of the returns. Their agreed
// discounts and rows are drawn afresh, so those of issued returns come, change and go.
test "run after run, the notes and the ledger are the model's" (seed: u64, has_lines: Bool)
    with scenarios {
  set_time_limit(120s)
  var rng = random.new(seed), ledger = model.Ledger {}
  (week, all_returns) = busy_week(edit rng)
  all_purchases = List.filled_by(week.size, at => if has_lines {
    Purchase { ..week[at], invoice: "I-1", line: at + 1 }
  } else {
    week[at]
  })

  with_files("", "", () => {
    for count in [2, 20, 30, 40] {
      invoiced = all_purchases[..count]
      listed = all_returns.filter(_ => rng.below(2) == 0)
      worn = with_some_worn(edit rng, listed)
      returns = with_some_divided(edit rng, worn)
      issue: Date? = if rng.below(5) == 0 { none } else { day(1 + rng.below(6)) }
      write_file("purchases.csv", purchases_file(invoiced))
      write_file("returns.csv", returns_file(returns))
      option: Text = if issue is some(today) { " --issue {today}" } else { "" }
      output = run_command("{draft}{option}")
      expect output.exit_code == 0
      expect (words_of(output.stdout), output.stderr) == ledger.run(invoiced, returns, issue)
      expect read_file("ledger.csv") == ledger.text
    }
  })
}

test "the returns that wait are named after the other warnings" with scenarios {
  returns = "R-7,2026-09-01,owl,Salt,1\nR-9,2026-08-02,Owl,Salt,1\nR-3,2026-07-02,Owl,Slat,1\n"
  with_files(purchases, "{return_columns}{returns}", () => {
    expect run_command(issue_july).stderr.lines() == [
      "bookcredit: warning: return R-3: no purchase has the title Slat",
      "bookcredit: warning: return R-9: waits until 2026-08-02",
      "bookcredit: warning: return R-7: waits until 2026-09-01",
    ]
  })
}

test "if the notes can't be printed, the message has their numbers" with scenarios {
  (ledger, numbers) = each(("", "credit notes 1 to 2"), (july_ledger, "credit note 3"))
  with_files(purchases, july_returns, ledger, () => {
    process = start_command(issue_august)
    process.close_output()
    expect process.wait_for_exit(1m) == 3
    expect process.stderr()
      .starts_with("bookcredit: issued {numbers}, but the output is incomplete")
    expect run_command(draft).stdout == "Nothing new to credit.\n"
  })
}

test "two runs at once issue what they would one after the other" with scenarios {
  other = each(issue_july, issue_august, draft)
  with_files(purchases, july_returns, () => check_concurrent(issue_july, other))
}

test "a run that's cut short issues all of its notes or none" with scenarios {
  ledger = each("", july_ledger)
  with_files(purchases, july_returns, ledger, () => check_all_or_nothing(issue_august))
}

test "whatever fails, runs at once never print a note that the ledger doesn't keep" with scenarios {
  with_files(purchases, july_returns, () => {
    runs = simulate(() => {
      started = [issue_july, issue_august, issue_august].map(command => start_command(command))
      for process in started { _ = process.wait_for_exit(10m) }
      started
    })

    power_loss()
    printed = runs.map(process => process.stdout()).join("") + run_command(issue_august).stdout
    headings = printed.lines().filter(line => line.starts_with("== "))
    expect Set.of(headings).size == headings.size

    rows = ledger_file.read_ledger(read_file("ledger.csv") else panic("it's never removed")).rows
    expect rows.map(row => (row.reference, Int(row.copies)))
      == [("R-2", 200), ("R-2", 2), ("R-1", 3), ("R-9", 1)]
    for heading in headings {
      expect rows.any(row => heading == "== {row.shop}: credit note {row.note}, {row.issued} ==")
    }
  })
}

test "if the ledger can't be saved, nothing is printed" with scenarios {
  with_files(purchases, july_returns, july_ledger, () => {
    set_disk_fault(each(:full, :error))
    output = run_command(issue_august)
    expect output.exit_code == 3 and output.stdout == ""
    expect output.stderr.starts_with("bookcredit: the ledger can't be saved: ledger.csv: ")
    expect read_file("ledger.csv") == july_ledger
  })
}

test "a save that fails at its last sync says which notes reached the ledger" with scenarios {
  with_files(purchases, july_returns, () => {
    set_disk_fault(:error_after(1))
    output = run_command(issue_july)
    expect output.exit_code == 3 and output.stdout == ""
    expect read_file("ledger.csv") == july_ledger
    expect output.stderr.contains("credit notes 1 to 2")
  })
}
