import ./samples { bought, day, sent_back }

const purchase_columns = "invoice,date,shop,title,copies,list_price,discount,terms,return_by\n"
const return_columns = "return,date,shop,title,copies\n"

fn purchase_problem(lines: Str) -> Text {
  _ = read_purchases("{purchase_columns}{lines}") catch e { return e.message }
  "none"
}

fn return_problem(text: Str) -> Text {
  _ = read_returns(text) catch e { return e.message }
  "none"
}

test "each kind of purchase is read" {
  lines = """
    I-1,2026-01-01,Owl,Emma,3,9.99,42.5,returnable,2026-01-09
    I-1,2026-01-01,Owl,Emma,1,9.99,42.5,free,
    I-2,2026-01-02,Owl,Emma,2,10,40,final,2026-01-09
    """

  expect read_purchases("{purchase_columns}{lines}") == [
    bought(1, 3, 9.99, 42.5, :returnable(day(9))),
    bought(1, 1, 9.99, 42.5, :free),
    bought(2, 2, terms: :final_sale),
  ]
}

test "columns are found by name, and spaces around a cell don't count" {
  text = "\u{feff}copies, note, title,shop,date,return\r\n 2,torn,\"Emma, A Novel\", Owl ,2026-01-03,R-3\r\n"
  expect read_returns(text) == [sent_back(3, 2, title: "Emma, A Novel")]
  expect read_returns(return_columns).is_empty()
}

test "a bad cell is refused, with its column and line" {
  (cells, problem) = each(
    ("2026-02-30,Owl,Emma,1,10,40,free,", "date: must be a date, such as 2026-01-02"),
    ("2026-01-02, ,Emma,1,10,40,free,", "shop: can't be blank"),
    ("2026-01-02,Owl,Emma,0,10,40,free,", "copies: must be from 1 to 1,000,000"),
    ("2026-01-02,Owl,Emma,1000001,10,40,free,", "copies: must be from 1 to 1,000,000"),
    ("2026-01-02,Owl,Emma,1,-1,40,free,", "list_price: must be from 0 to 1,000,000,000"),
    (
      "2026-01-02,Owl,Emma,1,1.001,40,free,",
      "list_price: must be a number with at most 2 decimal places",
    ),
    ("2026-01-02,Owl,Emma,1,10,101,free,", "discount: must be a percentage from 0 to 100"),
    (
      "2026-01-02,Owl,Emma,1,10,40,gift,",
      "terms: must be one of the allowed values (returnable, final, free)",
    ),
    ("2026-01-02,Owl,Emma,1,10,40,returnable,", "return_by: is needed for returnable copies"),
    (
      "2026-01-02,Owl,Emma,1,10,40,returnable,2026-01-01",
      "return_by: is before the invoice's date",
    ),
    ("2026-01-02,Owl,Emma,1,10,40", "a row has a different number of cells than the header"),
  )

  expect purchase_problem("I-1,{cells}") == "{problem}, on line 2"
}

test "a line that's listed twice is refused" {
  line = "I-1,2026-01-01,Owl,Emma,3,10,40,returnable,2026-06-30\n"
  expect purchase_problem("{line}\n{line}")
    == "line 2's invoice, shop, title, price and terms are repeated, on line 4"
  expect return_problem("{return_columns}R,2026-01-03,Owl,Emma,1\nR,2026-01-04,Owl,Emma,2")
    == "line 2's return, shop and title are repeated, on line 3"
}

expect return_problem("") == "there's no column named return"
expect return_problem(purchase_columns) == "there's no column named return"
