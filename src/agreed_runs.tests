// These tests run the real main on returns that have an agreed discount.
import server/scenarios { CommandResult, read_file, run_command, write_file }
import ./runs { draft, plain, with_files }
import ./samples { agreed_return_columns, ledger_columns, purchase_columns }

const five_salt = "{purchase_columns}I-1,2026-03-01,Owl,Salt,5,20.00,40,returnable,2026-12-31"

const july_ledger = """
  {ledger_columns}1,2026-07-31,R-1,2026-07-01,Owl,Salt,I-1,,2,20.00,60.00,16.00
  1,2026-07-31,R-2,2026-07-02,Owl,Salt,I-1,,1,20.00,100.00,0.00
  """

fn expect_notes(command: Str, notes: Str) {
  expect run_command(command) == CommandResult { stdout: "{notes}\n" }
}

fn gave_way(reference: Str) -> Text {
  problem = "the agreed discount on Salt would credit more than was paid"
  "bookcredit: warning: return {reference}: {problem}\n"
}

test "two titles on one return each have their own discount" with scenarios {
  purchases = """
    {purchase_columns}I-1,2026-03-01,Owl,Salt,5,20.00,40,returnable,2026-12-31
    I-1,2026-03-01,Owl,Ferry,4,12.99,42.5,returnable,2026-12-31
    """

  notes = """
    == Owl ==

    Old credit note, at today's prices
    Return  Date        Title  Copies   List  Discount   Each  Credit
    R-1     2026-07-01  Salt        3  20.00       40%  12.00   36.00
    R-1     2026-07-01  Ferry       2  12.99     42.5%   7.46   14.92
    Total                           5                           50.92

    New credit note, at the invoices' prices
    Return  Title  Invoice  Copies   List  Discount  Each  Credit
    R-1     Salt   I-1           3  20.00       60%  8.00   24.00
    R-1     Ferry  I-1           2  12.99     42.5%  7.46   14.92
    Total                        5                          38.92

    Copies: 5 sent back, 5 accepted, 0 refused

    From the old credit to the new
    Return  Title    Old  Price  Discount  Ineligible    New  Difference
    R-1     Salt   36.00   0.00    -12.00        0.00  24.00      -12.00
    R-1     Ferry  14.92   0.00      0.00        0.00  14.92        0.00
    Total          50.92   0.00    -12.00        0.00  38.92      -12.00
    """

  returns = "{agreed_return_columns}R-1,2026-07-01,Owl,Salt,3,60\nR-1,2026-07-01,Owl,Ferry,2,"
  with_files(purchases, returns, () => expect_notes(plain, notes))
}

test "it comes off each invoice's list price, and leaves refused copies alone" with scenarios {
  purchases = """
    {purchase_columns}I-1,2026-03-01,Owl,Salt,2,12.99,50,returnable,2026-12-31
    I-2,2026-04-01,Owl,Salt,3,14.99,40,returnable,2026-12-31
    I-3,2026-05-01,Owl,Salt,1,14.99,55,final,
    """

  notes = """
    == Owl ==

    Old credit note, at today's prices
    Return  Date        Title  Copies   List  Discount  Each  Credit
    R-1     2026-07-01  Salt        6  14.99       40%  8.99   53.94
    Total                           6                          53.94

    New credit note, at the invoices' prices
    Return  Title  Invoice  Copies   List  Discount  Each  Credit
    R-1     Salt   I-1           2  12.99    62.25%  4.90    9.80
    R-1     Salt   I-2           3  14.99    62.25%  5.65   16.95
    Total                        5                          26.75

    Copies: 6 sent back, 5 accepted, 1 refused
    Return  Title  Refused  Reason
    R-1     Salt         1  final sale on I-3

    From the old credit to the new
    Return  Title    Old  Price  Discount  Ineligible    New  Difference
    R-1     Salt   53.94  -2.40    -15.80       -8.99  26.75      -27.19
    Total          53.94  -2.40    -15.80       -8.99  26.75      -27.19
    """

  returns = "{agreed_return_columns}R-1,2026-07-01,Owl,Salt,6,62.25"
  with_files(purchases, returns, () => expect_notes(plain, notes))
}

test "copies that are credited at 0.00 are used up" with scenarios {
  notes = """
    == Owl ==

    Old credit note, at today's prices
    Return  Date        Title  Copies   List  Discount   Each  Credit
    R-1     2026-07-01  Salt        4  20.00       40%  12.00   48.00
    R-2     2026-07-02  Salt        2  20.00       40%  12.00   24.00
    Total                           6                           72.00

    New credit note, at the invoices' prices
    Return  Title  Invoice  Copies   List  Discount   Each  Credit
    R-1     Salt   I-1           4  20.00      100%   0.00    0.00
    R-2     Salt   I-1           1  20.00       40%  12.00   12.00
    Total                        5                           12.00

    Copies: 6 sent back, 5 accepted, 1 refused
    Return  Title  Refused  Reason
    R-2     Salt         1  no uncredited copies left

    From the old credit to the new
    Return  Title    Old  Price  Discount  Ineligible    New  Difference
    R-1     Salt   48.00   0.00    -48.00        0.00   0.00      -48.00
    R-2     Salt   24.00   0.00      0.00      -12.00  12.00      -12.00
    Total          72.00   0.00    -48.00      -12.00  12.00      -60.00
    """

  returns = "{agreed_return_columns}R-1,2026-07-01,Owl,Salt,4,100\nR-2,2026-07-02,Owl,Salt,2,"
  with_files(five_salt, returns, () => expect_notes(plain, notes))
}

test "the ledger has what was credited, and a later change to it doesn't count" with scenarios {
  july_notes = """
    == Owl: credit note 1, 2026-07-31 ==

    Old credit note, at today's prices
    Return  Date        Title  Copies   List  Discount   Each  Credit
    R-1     2026-07-01  Salt        2  20.00       40%  12.00   24.00
    R-2     2026-07-02  Salt        1  20.00       40%  12.00   12.00
    Total                           3                           36.00

    New credit note, at the invoices' prices
    Return  Title  Invoice  Copies   List  Discount  Each  Credit
    R-1     Salt   I-1           2  20.00       60%  8.00   16.00
    R-2     Salt   I-1           1  20.00      100%  0.00    0.00
    Total                        3                          16.00

    Copies: 3 sent back, 3 accepted, 0 refused

    From the old credit to the new
    Return  Title    Old  Price  Discount  Ineligible    New  Difference
    R-1     Salt   24.00   0.00     -8.00        0.00  16.00       -8.00
    R-2     Salt   12.00   0.00    -12.00        0.00   0.00      -12.00
    Total          36.00   0.00    -20.00        0.00  16.00      -20.00
    """

  august_returns = """
    {agreed_return_columns}R-1,2026-07-01,Owl,Salt,2,75
    R-2,2026-07-02,Owl,Salt,1,
    R-3,2026-08-03,Owl,Salt,3,
    """

  august_notes = """
    == Owl: credit note 2, 2026-08-31 ==

    Old credit note, at today's prices
    Return  Date        Title  Copies   List  Discount   Each  Credit
    R-3     2026-08-03  Salt        3  20.00       40%  12.00   36.00
    Total                           3                           36.00

    New credit note, at the invoices' prices
    Return  Title  Invoice  Copies   List  Discount   Each  Credit
    R-3     Salt   I-1           2  20.00       40%  12.00   24.00
    Total                        2                           24.00

    Copies: 3 sent back, 2 accepted, 1 refused
    Return  Title  Refused  Reason
    R-3     Salt         1  no uncredited copies left

    From the old credit to the new
    Return  Title    Old  Price  Discount  Ineligible    New  Difference
    R-3     Salt   36.00   0.00      0.00      -12.00  24.00      -12.00
    Total          36.00   0.00      0.00      -12.00  24.00      -12.00
    """

  returns = "{agreed_return_columns}R-1,2026-07-01,Owl,Salt,2,60\nR-2,2026-07-02,Owl,Salt,1,100"
  with_files(five_salt, returns, () => {
    expect_notes("{draft} --issue 2026-07-31", july_notes)
    expect read_file("ledger.csv") == "{july_ledger}\n"

    write_file("returns.csv", august_returns)
    expect_notes("{draft} --issue 2026-08-31", august_notes)
    expect read_file("ledger.csv") == """
      {july_ledger}
      2,2026-08-31,R-3,2026-08-03,Owl,Salt,I-1,,2,20.00,40.00,24.00
      2,2026-08-31,R-3,2026-08-03,Owl,Salt,,,1,,,0.00

      """
  })
}

test "a draft has its agreed discount, and a ledger's rows at 0.00 stay used up" with scenarios {
  notes = """
    == Owl: draft ==

    Old credit note, at today's prices
    Return  Date        Title  Copies   List  Discount   Each  Credit
    R-3     2026-08-03  Salt        3  20.00       40%  12.00   36.00
    Total                           3                           36.00

    New credit note, at the invoices' prices
    Return  Title  Invoice  Copies   List  Discount   Each  Credit
    R-3     Salt   I-1           2  20.00     47.5%  10.50   21.00
    Total                        2                           21.00

    Copies: 3 sent back, 2 accepted, 1 refused
    Return  Title  Refused  Reason
    R-3     Salt         1  no uncredited copies left

    From the old credit to the new
    Return  Title    Old  Price  Discount  Ineligible    New  Difference
    R-3     Salt   36.00   0.00     -3.00      -12.00  21.00      -15.00
    Total          36.00   0.00     -3.00      -12.00  21.00      -15.00
    """

  returns = "{agreed_return_columns}R-3,2026-08-03,Owl,Salt,3,47.5"
  with_files(five_salt, returns, "{july_ledger}\n", () => expect_notes(draft, notes))
}

test "no invoice's copies get more than was paid, on the note or on the ledger" with scenarios {
  purchases = """
    {purchase_columns}I-0,2026-02-01,Owl,Salt,2,20.00,50,returnable,2026-12-31
    I-1,2026-03-01,Owl,Salt,5,20.00,40,returnable,2026-12-31
    """

  returns = "{agreed_return_columns}R-1,2026-07-01,Owl,Salt,3,45"
  with_files(purchases, returns, () => {
    output = run_command("{draft} --issue 2026-07-31")
    expect output.exit_code == 0 and output.stderr == gave_way("R-1")
    expect output.stdout.lines().filter(line => line.starts_with("R-")) == [
      "R-1     2026-07-01  Salt        3  20.00       40%  12.00   36.00",
      "R-1     Salt   I-0           2  20.00       50%  10.00   20.00",
      "R-1     Salt   I-1           1  20.00       45%  11.00   11.00",
      "R-1     Salt   36.00   0.00     -5.00        0.00  31.00       -5.00",
    ]

    expect (read_file("ledger.csv") else panic("it's never removed")).lines()[1..] == [
      "1,2026-07-31,R-1,2026-07-01,Owl,Salt,I-0,,2,20.00,50.00,20.00",
      "1,2026-07-31,R-1,2026-07-01,Owl,Salt,I-1,,1,20.00,45.00,11.00",
    ]
  })
}

test "an agreed discount that gives way is warned of, and the credit stays" with scenarios {
  purchases = """
    invoice,date,shop,title,copies,list_price,discount,terms,return_by,Line total
    I-1,2026-03-01,Owl,Salt,10,20.00,40,returnable,2026-12-31,120.00
    """

  returns = """
    return,date,shop,title,copies,agreed_discount,Agreed discount?
    R-1,2026-07-01,Owl,Salt,3,0.6,yes
    """

  notes = """
    == Owl ==

    Old credit note, at today's prices
    Return  Date        Title  Copies   List  Discount   Each  Credit
    R-1     2026-07-01  Salt        3  20.00       40%  12.00   36.00
    Total                           3                           36.00

    New credit note, at the invoices' prices
    Return  Title  Invoice  Copies   List  Discount   Each  Credit
    R-1     Salt   I-1           3  20.00       40%  12.00   36.00
    Total                        3                           36.00

    Copies: 3 sent back, 3 accepted, 0 refused

    From the old credit to the new
    Return  Title    Old  Price  Discount  Ineligible    New  Difference
    R-1     Salt   36.00   0.00      0.00        0.00  36.00        0.00
    Total          36.00   0.00      0.00        0.00  36.00        0.00
    """

  with_files(purchases, returns, () => {
    expect run_command(plain) == CommandResult { stdout: "{notes}\n", stderr: gave_way("R-1") }
  })
}

test "those warnings come last, once for each row, in the order of matching" with scenarios {
  purchases = """
    {purchase_columns}I-1,2026-03-01,Owl,Salt,1,20.00,40,returnable,2026-12-31
    I-2,2026-03-02,Owl,Salt,9,20.00,40,returnable,2026-12-31
    I-3,2026-03-01,Fox,Salt,2,20.00,40,returnable,2026-12-31
    """

  // 39.99 and 40 both give 12.00, so they're used. R-6 is all refused, and R-7 waits.
  returns = """
    {agreed_return_columns}R-3,2026-07-02,Owl,Salt,1,0
    R-2,2026-07-02,Fox,Salt,2,30
    R-3,2026-07-02,Owl,Salt,1,39.99
    R-1,2026-07-01,Owl,Salt,2,30
    R-4,2026-07-03,Owl,Slat,1,30
    R-5,2026-07-03,Owl,Salt,1,40
    R-6,2026-07-03,Fox,Salt,1,30
    R-7,2026-08-01,Owl,Salt,1,30
    R-7,2026-08-01,Owl,Salt,1,
    R-3,2026-07-02,Owl,Salt,1,39.9
    """

  unknown = "bookcredit: warning: return R-4: no purchase has the title Slat\n"
  waits = "bookcredit: warning: return R-7: waits until 2026-08-01\n".repeat(2)
  dropped = ["R-1", "R-3", "R-2", "R-3"].map(reference => gave_way(reference)).join("")
  with_files(purchases, returns, () => {
    expect run_command("{draft} --issue 2026-07-31").stderr == "{unknown}{waits}{dropped}"
    expect run_command(draft).stderr == gave_way("R-7")
  })
}

test "one issue can have every kind of warning" with scenarios {
  purchases = """
    {purchase_columns}I-1,2026-03-01,Owl,Salt,5,20.00,40,returnable,2026-12-31
    I-2,2026-03-01,Fox,Salt,5,20.00,40,returnable,2026-12-31
    """

  returns = """
    {agreed_return_columns}R-4,2026-08-01,Owl,Salt,1,
    R-2,2026-07-02,Fox,Salt,1,30
    R-1,2026-07-01,Owl,Salt,2,0.6
    R-3,2026-07-03,Owl,Slat,1,
    """

  notes = """
    == Fox: credit note 1, 2026-07-31 ==

    Old credit note, at today's prices
    Return  Date        Title  Copies   List  Discount   Each  Credit
    R-2     2026-07-02  Salt        1  20.00       40%  12.00   12.00
    Total                           1                           12.00

    New credit note, at the invoices' prices
    Return  Title  Invoice  Copies   List  Discount   Each  Credit
    R-2     Salt   I-2           1  20.00       40%  12.00   12.00
    Total                        1                           12.00

    Copies: 1 sent back, 1 accepted, 0 refused

    From the old credit to the new
    Return  Title    Old  Price  Discount  Ineligible    New  Difference
    R-2     Salt   12.00   0.00      0.00        0.00  12.00        0.00
    Total          12.00   0.00      0.00        0.00  12.00        0.00

    == Owl: credit note 2, 2026-07-31 ==

    Old credit note, at today's prices
    Return  Date        Title  Copies   List  Discount   Each  Credit
    R-1     2026-07-01  Salt        2  20.00       40%  12.00   24.00
    R-3     2026-07-03  Slat        0      -         -      -    0.00
    Total                           2                           24.00

    New credit note, at the invoices' prices
    Return  Title  Invoice  Copies   List  Discount   Each  Credit
    R-1     Salt   I-1           2  20.00       40%  12.00   24.00
    Total                        2                           24.00

    Copies: 3 sent back, 2 accepted, 1 refused
    Return  Title  Refused  Reason
    R-3     Slat         1  not bought before this return

    From the old credit to the new
    Return  Title    Old  Price  Discount  Ineligible    New  Difference
    R-1     Salt   24.00   0.00      0.00        0.00  24.00        0.00
    R-3     Slat    0.00   0.00      0.00        0.00   0.00        0.00
    Total          24.00   0.00      0.00        0.00  24.00        0.00
    """

  warnings = """
    bookcredit: warning: return R-3: no purchase has the title Slat
    bookcredit: warning: return R-4: waits until 2026-08-01
    bookcredit: warning: return R-1: the agreed discount on Salt would credit more than was paid
    bookcredit: warning: return R-2: the agreed discount on Salt would credit more than was paid
    """

  with_files(purchases, returns, () => {
    expect run_command("{draft} --issue 2026-07-31")
      == CommandResult { stdout: "{notes}\n", stderr: "{warnings}\n" }
  })
}

test "a mixed carton is issued once, however its rows are then split or joined" with scenarios {
  purchases = """
    {purchase_columns}I-1,2026-03-01,Owl,Salt,10,20.00,40,returnable,2026-12-31
    I-1,2026-03-01,Owl,Ferry,2,20.00,40,returnable,2026-12-31
    """

  july_returns = """
    {agreed_return_columns}R-1,2026-07-01,Owl,Salt,3,
    R-1,2026-07-01,Owl,Ferry,3,60
    R-1,2026-07-01,Owl,Salt,2,60
    R-1,2026-07-01,Owl,Ferry,1,
    """

  july_notes = """
    == Owl: credit note 1, 2026-07-31 ==

    Old credit note, at today's prices
    Return  Date        Title  Copies   List  Discount   Each  Credit
    R-1     2026-07-01  Salt        3  20.00       40%  12.00   36.00
    R-1     2026-07-01  Ferry       3  20.00       40%  12.00   36.00
    R-1     2026-07-01  Salt        2  20.00       40%  12.00   24.00
    R-1     2026-07-01  Ferry       1  20.00       40%  12.00   12.00
    Total                           9                          108.00

    New credit note, at the invoices' prices
    Return  Title  Invoice  Copies   List  Discount   Each  Credit
    R-1     Salt   I-1           3  20.00       40%  12.00   36.00
    R-1     Ferry  I-1           2  20.00       60%   8.00   16.00
    R-1     Salt   I-1           2  20.00       60%   8.00   16.00
    Total                        7                           68.00

    Copies: 9 sent back, 7 accepted, 2 refused
    Return  Title  Refused  Reason
    R-1     Ferry        1  no uncredited copies left
    R-1     Ferry        1  no uncredited copies left

    From the old credit to the new
    Return  Title     Old  Price  Discount  Ineligible    New  Difference
    R-1     Salt    36.00   0.00      0.00        0.00  36.00        0.00
    R-1     Ferry   36.00   0.00     -8.00      -12.00  16.00      -20.00
    R-1     Salt    24.00   0.00     -8.00        0.00  16.00       -8.00
    R-1     Ferry   12.00   0.00      0.00      -12.00   0.00      -12.00
    Total          108.00   0.00    -16.00      -24.00  68.00      -40.00
    """

  august_returns = """
    {agreed_return_columns}R-1,2026-07-01,Owl,Salt,1,
    R-1,2026-07-01,Owl,Salt,4,75
    R-1,2026-07-01,Owl,Ferry,4,
    R-2,2026-08-03,Owl,Salt,6,
    """

  august_notes = """
    == Owl: credit note 2, 2026-08-31 ==

    Old credit note, at today's prices
    Return  Date        Title  Copies   List  Discount   Each  Credit
    R-2     2026-08-03  Salt        6  20.00       40%  12.00   72.00
    Total                           6                           72.00

    New credit note, at the invoices' prices
    Return  Title  Invoice  Copies   List  Discount   Each  Credit
    R-2     Salt   I-1           5  20.00       40%  12.00   60.00
    Total                        5                           60.00

    Copies: 6 sent back, 5 accepted, 1 refused
    Return  Title  Refused  Reason
    R-2     Salt         1  no uncredited copies left

    From the old credit to the new
    Return  Title    Old  Price  Discount  Ineligible    New  Difference
    R-2     Salt   72.00   0.00      0.00      -12.00  60.00      -12.00
    Total          72.00   0.00      0.00      -12.00  60.00      -12.00
    """

  with_files(purchases, july_returns, () => {
    expect_notes("{draft} --issue 2026-07-31", july_notes)
    expect (read_file("ledger.csv") else panic("it's never removed")).lines()[1..] == [
      "1,2026-07-31,R-1,2026-07-01,Owl,Salt,I-1,,3,20.00,40.00,36.00",
      "1,2026-07-31,R-1,2026-07-01,Owl,Ferry,I-1,,2,20.00,60.00,16.00",
      "1,2026-07-31,R-1,2026-07-01,Owl,Ferry,,,1,,,0.00",
      "1,2026-07-31,R-1,2026-07-01,Owl,Salt,I-1,,2,20.00,60.00,16.00",
      "1,2026-07-31,R-1,2026-07-01,Owl,Ferry,,,1,,,0.00",
    ]

    write_file("returns.csv", august_returns)
    expect_notes("{draft} --issue 2026-08-31", august_notes)
  })
}

test "an issued carton can't gain, lose or repeat a row" with scenarios {
  clean = "R-1,2026-07-01,Owl,Salt,3,\n"
  carton = "{clean}R-1,2026-07-01,Owl,Salt,2,60\n"
  issued =
    "ledger.csv: return R-1 was already issued on credit note 1, as 5 copies of Salt on 2026-07-01"
  repeated = "returns.csv: line 2's return, shop and title are repeated"
  (returns, problem) = each(
    ("{carton}R-1,2026-07-01,Owl,Salt,5,70", issued),
    (clean, issued),
    (carton.replace("07-01", "07-02"), issued),
    ("{clean}R-1,2026-07-02,Owl,Salt,2,60", "{repeated}, on line 3"),
    (
      "R-1,2026-07-01,Owl,Salt,1,60\n{clean}R-1,2026-07-01,Owl,Salt,1,60.00",
      "{repeated}, on line 4",
    ),
  )

  with_files(five_salt, "{agreed_return_columns}{carton}", () => {
    expect run_command("{draft} --issue 2026-07-31").exit_code == 0
    before = read_file("ledger.csv")
    write_file("returns.csv", "{agreed_return_columns}{returns}")
    expect run_command(each(draft, "{draft} --issue 2026-08-31"))
      == CommandResult { exit_code: 1, stderr: "bookcredit: {problem}\n" }
    expect read_file("ledger.csv") == before
  })
}

test "a bad agreed discount prints no notes, even if its return was issued" with scenarios {
  (cell, problem) = each(
    ("100.01", "must be a percentage from 0 to 100"),
    ("worn", "must be a number with at most 2 decimal places"),
  )

  returns = "{agreed_return_columns}R-1,2026-07-01,Owl,Salt,{each(2, 3)},{cell}"
  with_files(five_salt, returns, july_ledger, () => {
    expect run_command(each(plain, draft)) == CommandResult {
      exit_code: 1,
      stderr: "bookcredit: returns.csv: agreed_discount: {problem}, on line 2\n",
    }
  })
}
