// The columns of the real files are tested in input.tests and ledger_file.tests.

data Stock { title: Text, shelf: Text? }

Stock is csv.Csv

test "a column is found just when it's read" {
  (header, is_read) = each(
    ("shelf", true),
    (" shelf\t", true),
    ("shelf\n", false),
    ("\u{c}shelf", false),
    ("Shelf", false),
  )

  file = CsvFile("title,\"{header}\"\nEmma,A\n")
  expect file.headers == ["title", header] and file.has_column("shelf") == is_read
  if is_read {
    expect file.rows<Stock>(["shelf"]) == [(2, Stock { title: "Emma", shelf: "A" })]
  } else {
    expect file.rows<Stock>(["shelf"]) fails BadInput(problem)
      and problem.message == "the column \"{header}\" must be named shelf, on line 1"
  }
}

test "a header that only looks like a column's name still counts as a second one" {
  expect CsvFile("title,\"title\n\",shelf\n").rows<Stock>() fails BadInput(problem)
    and problem.message == "two columns have the same name, on line 1"
}
