// Reads a CSV file's header, and then its rows as records. Columns are found by name.
import csv
import system
import ./bad_input { BadInput, bad_line }

// `headers` are just as they were written, with any padding.
pub type CsvFile { text: Str, header_line: Int, pub readonly headers: List<Text> }

pub fn CsvFile.new(text: Str) -> CsvFile {
  var reader = csv.reader(text, ',')
  _ = reader.next() catch e { fail BadInput { message: "{e}" } }
  CsvFile { text, header_line: reader.line, headers: reader.row }
}

const padding = ascii_set(" \t")

// The name that a column is read under. Like `trim_cells`, this drops only spaces and tabs.
fn column_name(header: Str) -> Str { header.trim_chars(padding) }

// The name that a person sees. This drops line breaks too, as when Enter was pressed in the cell,
// so a header can look like a column's name and yet not be read under it.
fn apparent_name(header: Str) -> Str { header.trim() }

fn letters_and_digits(name: Str) -> List<u8> {
  name.bytes.filter(byte => byte.is_letter() or byte.is_digit()).lower_ascii()
}

pub fn CsvFile.has_column(self, column: Str) -> Bool {
  @headers.any(header => column_name(header) == column)
}

// Each column that's used has to be there once, or at most once if it's optional. The others may
// have any names, unless one looks meant for an optional column that isn't there.
fn CsvFile.check_headers(self, columns: [Text], optional_columns: [Str]) {
  for column in columns {
    count = @headers.count(header => apparent_name(header) == column)
    if count == 0 and not optional_columns.has(column) {
      fail BadInput { message: "there's no column named {column}" }
    }

    if count > 1 { fail bad_csv(@header_line, :duplicate_column) }
  }

  for column in optional_columns {
    if @has_column(column) { continue }
    wanted = letters_and_digits(column)
    misnamed = @headers.first_where(header => letters_and_digits(header) == wanted) else continue
    fail bad_line(@header_line, "the column \"{column_name(misnamed)}\" must be named {column}")
  }
}

// Returns each row with its line number.
pub fn CsvFile.rows<Cells: csv.Csv + Owned>(
  self,
  optional_columns: [Str] = [],
) -> List<(Int, Cells)> {
  @check_headers(csv.column_names<Cells>(), optional_columns)
  options = csv.RecordOptions { allow_missing: optional_columns, trim_cells: true }
  var reader = csv.named_line_reader_with(csv.Options {
    header_rules: csv.HeaderRules { duplicate_names: :first },
    max_row_bytes: system.no_limit,
  })

  var rows = List<(Int, Cells)>()
  for line in @text.lines() {
    match reader.add_line(line) {
      :need_input => {}
      :invalid(problem) => fail bad_csv(reader.error_line(), problem)
      :row => {
        row = reader.decode<Cells>(options) catch e { fail BadInput { message: "{e}" } }
        rows.push((reader.line, row))
      }
    }
  }

  if reader.end() is :invalid(problem) { fail bad_csv(reader.error_line(), problem) }
  rows
}

fn bad_csv(line: Int, kind: csv.ErrorKind) -> BadInput {
  BadInput { message: "{csv.ParseError { line, kind }}" }
}
