import random
import unicode
import ./generators { Bought, Few, purchases_of }
import ./samples {
  bought, day, line_hint, purchase_columns, purchase_line, return_columns, sent_back,
}

fn purchase_problem(lines: Str) -> Text {
  _ = read_purchases("{purchase_columns}{lines}") catch e { return e.message }
  "none"
}

fn return_problem(text: Str) -> Text {
  _ = read_returns(text) catch e { return e.message }
  "none"
}

test "each kind of purchase is read" {
  lines = """
    I-1,2026-01-01,Owl,Emma,3,9.99,42.5,returnable,2026-01-09
    I-1,2026-01-01,Owl,Emma,1,9.99,42.5,free,
    I-2,2026-01-02,Owl,Emma,2,10,40,final,2026-01-09
    """

  expect read_purchases("{purchase_columns}{lines}") == [
    bought(1, 3, 9.99, 42.5, :returnable(day(9))),
    bought(1, 1, 9.99, 42.5, :free),
    bought(2, 2, terms: :final_sale),
  ]
}

test "columns are found by name, and spaces around a cell don't count" {
  text = "\u{feff}copies, note, title,shop,date,return\r\n 2,torn,\"Emma, A Novel\", Owl ,2026-01-03,R-3\r\n"
  expect read_returns(text) == [sent_back(3, 2, title: "Emma, A Novel")]
  expect read_returns(return_columns).is_empty()
}

test "a bad cell is refused, with its column and line" {
  (cells, problem) = each(
    ("2026-02-30,Owl,Emma,1,10,40,free,", "date: must be a date, such as 2026-01-02"),
    ("2026-01-02, ,Emma,1,10,40,free,", "shop: can't be blank"),
    ("2026-01-02,Owl,,1,10,40,free,", "title: can't be blank"),
    ("2026-01-02,Owl,Emma,0,10,40,free,", "copies: must be from 1 to 1,000,000"),
    ("2026-01-02,Owl,Emma,1000001,10,40,free,", "copies: must be from 1 to 1,000,000"),
    ("2026-01-02,Owl,Emma,1,-1,40,free,", "list_price: must be from 0 to 1,000,000,000"),
    ("2026-01-02,Owl,Emma,1,1000000000.01,40,free,", "list_price: must be from 0 to 1,000,000,000"),
    (
      "2026-01-02,Owl,Emma,1,1.001,40,free,",
      "list_price: must be a number with at most 2 decimal places",
    ),
    ("2026-01-02,Owl,Emma,1,10,-0.01,free,", "discount: must be a percentage from 0 to 100"),
    ("2026-01-02,Owl,Emma,1,10,100.01,free,", "discount: must be a percentage from 0 to 100"),
    ("2026-01-02,Owl,Emma,1,10,101,free,", "discount: must be a percentage from 0 to 100"),
    (
      "2026-01-02,Owl,Emma,1,10,40,gift,",
      "terms: must be one of the allowed values (returnable, final, free)",
    ),
    ("2026-01-02,Owl,Emma,1,10,40,returnable,", "return_by: is needed for returnable copies"),
    (
      "2026-01-02,Owl,Emma,1,10,40,returnable,2026-01-01",
      "return_by: is before the invoice's date",
    ),
    ("2026-01-02,Owl,Emma,1,10,40", "a row has a different number of cells than the header"),
  )

  expect purchase_problem("I-1,{cells}") == "{problem}, on line 2"
}

expect purchase_problem(" ,2026-01-02,Owl,Emma,1,10,40,free,")
  == "invoice: can't be blank, on line 2"

test "the ends of each range are read, and a return period of one day" {
  lines = """
    I-1,2026-01-01,Owl,Emma,1,0,0,returnable,2026-01-01
    I-2,2026-01-02,Owl,Emma,1000000,1000000000,100,returnable,9999-12-31
    """

  expect read_purchases("{purchase_columns}{lines}") == [
    bought(1, 1, 0, 0, :returnable(day(1))),
    bought(2, 1_000_000, 1_000_000_000, 100, :returnable(Date { year: 9999, month: 12, day: 31 })),
  ]
}

test "one bad return refuses the file, though the lines around it are good" {
  (line, problem) = each(
    (",2026-01-02,Owl,Emma,1", "return: can't be blank"),
    ("R-2,2026-1-2,Owl,Emma,1", "date: must be a date, such as 2026-01-02"),
    ("R-2,2026-01-02,,Emma,1", "shop: can't be blank"),
    ("R-2,2026-01-02,Owl,,1", "title: can't be blank"),
    ("R-2,2026-01-02,Owl,Emma,-1", "copies: must be from 1 to 1,000,000"),
    ("R-2,2026-01-02,Owl,\"Emma,1", "a quote isn't closed"),
  )

  lines = "R-1,2026-01-01,Owl,Emma,1\n{line}\nR-3,2026-01-03,Owl,Emma,1\n"
  expect return_problem("{return_columns}{lines}") == "{problem}, on line 3"
}

test "each row has its own agreed discount, and an empty cell has none" {
  text = """
    agreed_discount,return,date,shop,title,copies
    62.25,R-1,2026-01-01,Owl,Emma,1
    ,R-1,2026-01-01,Owl,Kim,1
    0,R-2,2026-01-02,Owl,Emma,1
    100.00,R-3,2026-01-03,Owl,Emma,1
    " ",R-4,2026-01-04,Owl,Emma,1
    " 7.5 ",R-5,2026-01-05,Owl,Emma,1
    """

  expect read_returns(text) == [
    sent_back(1, 1, agreed: 62.25),
    sent_back(1, 1, title: "Kim"),
    sent_back(2, 1, agreed: 0),
    sent_back(3, 1, agreed: 100),
    sent_back(4, 1),
    sent_back(5, 1, agreed: 7.5),
  ]
}

test "an agreed discount that isn't a percentage is refused, with its column and line" {
  out_of_range = "must be a percentage from 0 to 100"
  not_a_number = "must be a number with at most 2 decimal places"
  (cell, problem) = each(
    ("100.01", out_of_range),
    ("-0.01", out_of_range),
    ("60.001", not_a_number),
    ("60%", not_a_number),
    ("\"60,5\"", not_a_number),
    ("worn", not_a_number),
    ("null", not_a_number),
    ("-", not_a_number),
  )

  expect return_problem("agreed_discount,{return_columns}{cell},R-1,2026-01-01,Owl,Emma,1")
    == "agreed_discount: {problem}, on line 2"
}

test "a row has just one agreed discount" {
  row = "R-1,2026-01-01,Owl,Emma,1\n"
  expect return_problem("agreed_discount,agreed_discount,{return_columns}60,70,{row}")
    == "two columns have the same name, on line 1"
}

// This tries every way to fill three rows. Each cell is beside the value that it stands for.
test "rows of one return need one date, and agreed discounts that all differ" {
  cells: List<(Text, Discount?)> = [
    ("", none),
    ("0", 0),
    ("60", 60),
    ("60.00", 60),
    ("60.01", 60.01),
  ]
  rows = [(1, cells[each(0..5)]), (each(1, 2), cells[each(0..5)]), (each(1, 2), cells[each(0..5)])]
  lines = rows.map(((on, (cell, _))) => "{cell},R-1,{day(on)},Owl,Emma,1\n")
  text = "agreed_discount,{return_columns}{lines.join("")}"
  for at, (on, (_, agreed)) in rows {
    if rows[..at].find_where(((above_on, above)) => above_on != on or above.1 == agreed)
        is some(first) {
      expect return_problem(text)
        == "line {first + 2}'s return, shop and title are repeated, on line {at + 2}"
      return
    }
  }

  expect read_returns(text) == rows.map(((_, (_, agreed))) => sent_back(1, 1, agreed: agreed))
}

test "a line that's listed twice is refused" {
  line = "I-1,2026-01-01,Owl,Emma,3,10,40,returnable,2026-06-30\n"
  expect purchase_problem("{line}\n{line}")
    == "line 2's invoice, shop and title are repeated, on line 4; {line_hint}"
  expect purchase_problem("I-1,2026-01-01,Owl,Emma,3,10,40,final,\n".repeat(2))
    == "line 2's invoice, shop, title, price and terms are repeated, on line 3; {line_hint}"
  expect return_problem("{return_columns}R,2026-01-03,Owl,Emma,1\nR,2026-01-04,Owl,Emma,2")
    == "line 2's return, shop and title are repeated, on line 3"
}

// This tries every way for the second line to differ from the first.
test "unnumbered purchases repeat just when their names match, and both count or are sold alike" {
  first = each("10,40,returnable", "10,100,returnable", "10,40,final", "10,40,free")
  names = "{each("I-1", "I-2")},2026-01-01,{each("Owl", "Fox")},{each("Emma", "Kim")}"
  price = each("10", "10.01", "0.01")
  discount = each("40", "40.01", "0", "100")
  terms = each("returnable", "final", "free")
  text = """
    {purchase_columns}I-1,2026-01-01,Owl,Emma,3,{first},2026-06-30
    {names},3,{price},{discount},{terms},2026-06-30
    """

  cost_nothing = discount == "100" or (price == "0.01" and discount != "0")
  both_count = first == "10,40,returnable" and terms == "returnable" and not cost_nothing
  if names == "I-1,2026-01-01,Owl,Emma" and (both_count or first == "{price},{discount},{terms}") {
    expect read_purchases(text) fails BadInput(problem) and problem.message.contains("repeated")
  } else {
    expect read_purchases(text).size == 2
  }
}

test "a repeat isn't hidden by its dates, copies or spelling, or by the lines between" {
  repeat = each(
    "I-1,2026-01-02,Owl,Emma,3,10,40,returnable,2026-06-30",
    "I-1,2026-01-01,Owl,Emma,4,10,40,returnable,2026-06-30",
    "I-1,2026-01-01,Owl,Emma,3,10,40,returnable,2026-07-31",
    "\" I-1\",2026-01-01,Owl\t, Emma,3,10.00,40.0,returnable,2026-06-30",
  )

  lines = """
    I-1,2026-01-01,Owl,Emma,3,10,40,returnable,2026-06-30
    I-1,2026-01-01,Owl,Kim,3,10,40,returnable,2026-06-30
    {repeat}
    """

  expect purchase_problem(lines)
    == "line 2's invoice, shop and title are repeated, on line 4; {line_hint}"
}

test "numbered purchases are a repeat just when their invoice and line match" (
  drawn: List<(Bought, Few, Few)>,
) {
  purchases = purchases_of(drawn.map(each => each.0))
  var text = "line,{purchase_columns}", expected = List<Purchase>(), problem: Text? = none
  for at, (_, invoice, number) in drawn {
    expected.push(Purchase { ..purchases[at], invoice: "I-{invoice}", line: number })
    text.add("{"0".repeat(at % 3)}{number},{purchase_line(expected[at])}")
    first = drawn[..at].find_where(other => other.1 == invoice and other.2 == number)
    if problem is none and first is some(row) {
      problem = "line {row + 2}'s invoice and line are repeated, on line {at + 2}"
    }
  }

  if problem is some(message) {
    expect read_purchases(text) fails BadInput(refusal) and refusal.message == message
  } else {
    expect read_purchases(text) == expected
  }
}

test "a line number is a whole number from 1 to 1,000,000" {
  start = "line,{purchase_columns}"
  rest = ",I-1,2026-01-01,Owl,Emma,3,10,40,final,\n"
  expect read_purchases("{start}1{rest} 1000000 {rest}").size == 2

  (number, problem) = each(
    ("", "can't be blank"),
    (" ", "can't be blank"),
    ("0", "must be from 1 to 1,000,000"),
    ("-1", "must be from 1 to 1,000,000"),
    ("1000001", "must be from 1 to 1,000,000"),
    ("1.5", "must be a whole number"),
    ("1a", "must be a whole number"),
  )

  expect read_purchases("{start}{number}{rest}") fails BadInput(refusal)
    and refusal.message == "line: {problem}, on line 2"
}

test "the line column is found like the others, and only in the purchases" {
  row = "I-1,2026-01-01,Owl,Emma,3,10,40,final,\n"
  expect read_purchases("\u{feff} line ,{purchase_columns}1,{row}2,{row}").size == 2
  expect read_purchases("\u{feff} line ,{purchase_columns},{row}") fails BadInput(blank)
    and blank.message == "line: can't be blank, on line 2"
  expect read_purchases("line,line,{purchase_columns}1,2,{row}") fails BadInput(doubled)
    and doubled.message == "two columns have the same name, on line 1"
  expect return_problem("line,{return_columns}1,R,2026-01-03,Owl,Emma,1\nx,R,2026-01-04,Owl,Emma,2")
    == "line 2's return, shop and title are repeated, on line 3"
}

test "with no agreed discounts, a return is a repeat just when its number, shop and title match" {
  reference = each("R-1", "R-2")
  shop = each("Owl", "Fox", "owl")
  title = each("Emma", "Kim", "emma")
  text = """
    {return_columns}R-1,2026-01-01,Owl,Emma,1
    {reference},{day(each(1, 2))},{shop},{title},{each(1, 2)}
    """

  if "{reference} {shop} {title}" == "R-1 Owl Emma" {
    expect read_returns(text) fails BadInput { .. }
  } else {
    expect read_returns(text).size == 2
  }
}

// Draws from all the characters that Unicode gives this property.
fn draw_char(edit rng: random.Rng, property: Str) -> Char {
  ranges = unicode.property_ranges(property) else panic("Unicode has the property")
  at = 2 * rng.below(ranges.size / 2)
  code = ranges[at] + rng.below(ranges[at + 1] - ranges[at] + 1)
  Char.of(u32(code)) else panic("it's a character")
}

// Returns a quoted cell in which a person would read `name`, but whose characters are different.
fn disguise(edit rng: random.Rng, name: Str) -> Text {
  spelling: Text = if rng.below(2) == 0 { unicode.nfd(name) } else { name }
  var cell = ""
  for letter in " {spelling} ".chars {
    if letter == ' ' {
      for _ in 0..=rng.below(2) { cell.push_char(draw_char(edit rng, "White_Space")) }
    } else {
      cell.push_char(letter)
    }

    unseen =
      draw_char(edit rng, if rng.below(2) == 0 { "Default_Ignorable_Code_Point" } else { "Cc" })
    if rng.below(3) == 0 and not unseen.is_space() { cell.push_char(unseen) }
  }

  "\"{cell}\""
}

test "names that look the same are read the same, and so can't hide a repeat" (seed: u64) {
  var rng = random.new(seed)
  shop = "Émile & Zoë"
  title = "한국 Việt 本"
  purchase_lines = List.filled_by(2, _ => {
    names = ["I-1", shop, title].map(name => disguise(edit rng, name))
    "{names[0]},2026-01-01,{names[1]},{names[2]},3,10,40,final,\n"
  })

  return_lines = List.filled_by(2, _ => {
    names = ["R-2", shop, title].map(name => disguise(edit rng, name))
    "{names[0]},2026-01-02,{names[1]},{names[2]},1\n"
  })

  expect read_purchases("{purchase_columns}{purchase_lines[0]}")
    == [bought(1, 3, terms: :final_sale, shop: shop, title: title)]
  expect read_returns("{return_columns}{return_lines[0]}") == [sent_back(2, 1, shop, title)]
  expect purchase_problem(purchase_lines.join("")).contains("are repeated")
  expect return_problem("{return_columns}{return_lines.join("")}").contains("are repeated")
  expect return_problem("{return_columns}R-2,2026-01-02,{disguise(edit rng, "")},Emma,1")
    == "shop: can't be blank, on line 2"
}

test "a name keeps all that can be seen of it" {
  title = each("Owl Books", "OwlBooks", "owl books", "Cafe", "Café", "007", "E=mc²", "L’Été", "Ⅳ")
  expect read_returns("{return_columns}R-2,2026-01-02,Owl,{title},1")
    == [sent_back(2, 1, title: title)]
}

test "two columns that aren't used may have the same name" {
  text = "note,return,date,shop,title,copies,note\ntorn,R-3,2026-01-03,Owl,Emma,2,by van\n"
  expect read_returns(text) == [sent_back(3, 2)]
}

// Puts a column at the same place in the header and in the row.
fn add_column(edit header: List<Text>, edit row: List<Text>, at: Size, name: Str, cell: Str) {
  header.insert(at, name)
  row.insert(at, cell)
}

test "other columns change nothing, and a second of one that's used is refused" (seed: u64) {
  var rng = random.new(seed)
  var header: List<Text> = ["return", "date", "shop", "title", "copies"]
  var row: List<Text> = ["R-3", "2026-01-03", "Owl", "Emma", "2"]
  repeated_name = "{" ".repeat(rng.below(2))}{header[rng.below(5)]}"
  names = ["", " ", "note", " note", "Copies", "reference", "invoice", "\"a,\nb\""]
  cells = ["", "7", "torn", "\"one,\n\n\"\"two\"\"\""]
  for _ in 0..rng.below(8) {
    add_column(
      edit header,
      edit row,
      rng.below(row.size + 1),
      names[rng.below(8)],
      cells[rng.below(4)],
    )
  }

  expect read_returns("{header.join(",")}\n{row.join(",")}\n") == [sent_back(3, 2)]

  add_column(edit header, edit row, rng.below(row.size + 1), repeated_name, "1")
  expect read_returns("{header.join(",")}\n{row.join(",")}\n") fails BadInput { .. }
}

// Has the name's letters in either case, with one or two marks anywhere among them.
fn misname(edit rng: random.Rng, name: Str) -> Text {
  marks = [" ", "\t", "\n", "\u{c}", "\u{a0}", "\u{feff}", "_", "-", "#", ",", "é", "\u{212a}", "٣"]
  spelling = if rng.below(2) == 0 { name } else { name.replace("_", "") }
  changes_case = rng.below(2) == 0
  var pieces = spelling.char_list().map(letter => if changes_case and rng.below(2) == 0 {
    "{letter}".upper_ascii()
  } else {
    "{letter}"
  })

  for _ in 0..=rng.below(2) {
    at = [0, pieces.size, rng.below(pieces.size)][rng.below(3)]
    pieces.insert(at, marks[rng.below(marks.size)])
  }

  pieces.join("")
}

// Reads a file whose first columns have these names, and 60 in each. Says what became of the
// optional column `name`.
fn outcome_under(headers: [Text], name: Str) -> Text {
  start = headers.map(header => "\"{header}\",").join("")
  cells = "60,".repeat(headers.size)
  is_read = (if name == "line" {
    read_purchases("{start}{purchase_columns}{cells}{purchase_line(bought(1, 1))}")[0].line == 60
  } else {
    read_returns("{start}{return_columns}{cells}R,2026-01-01,Owl,Emma,1")[0].agreed_discount == 60
  }) catch e {
    return e.message
  }

  if is_read { "read" } else { "ignored" }
}

test "a column with just an optional one's letters is read or refused, and never ignored" (
  seed: u64,
) {
  var rng = random.new(seed)
  name = each("line", "agreed_discount")
  header = misname(edit rng, name)
  seen = header.trim_chars(ascii_set(" \t"))
  expect outcome_under([header], name)
    == if seen == name { "read" } else { "the column \"{seen}\" must be named {name}, on line 1" }
}

// As a spreadsheet saves it, if Enter was pressed in the cell.
expect outcome_under(["agreed_discount\n"], "agreed_discount")
  == "the column \"agreed_discount\n\" must be named agreed_discount, on line 1"

test "it's ignored with another letter or digit, or beside the right name" (seed: u64) {
  var rng = random.new(seed)
  (name, other) = each(
    ("line", "lines"),
    ("line", "line2"),
    ("line", "lin"),
    ("line", "agreed_discount"),
    ("agreed_discount", "agreed_discont"),
    ("agreed_discount", "2agreed_discount"),
    ("agreed_discount", "discount"),
    ("agreed_discount", "line"),
  )

  expect outcome_under([misname(edit rng, other)], name) == "ignored"

  header = misname(edit rng, name)
  expect outcome_under(each([header, name], [name, header]), name)
    == if header.trim() == name { "two columns have the same name, on line 1" } else { "read" }
}

test "each column of the purchases is needed" {
  columns = purchase_columns.trim().split(',').list()
  missing = columns[each(0..9)]
  header = columns.filter(column => column != missing).join(",")
  expect read_purchases(header) fails BadInput(problem)
    and problem.message == "there's no column named {missing}"
}

expect return_problem("copies,{return_columns}") == "two columns have the same name, on line 1"
expect return_problem("") == "there's no column named return"
expect return_problem(purchase_columns) == "there's no column named return"
