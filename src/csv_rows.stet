// Reads the rows of any CSV file. Its caller says what's special about that file's columns.
import csv
import ./names
import ./records { Input, Mistake, Row }

// Unless this says otherwise, each of a record's columns is required, and any others are ignored.
// The names here are in lower case.
pub data Columns { optional: [Str] = [], forbidden: Forbidden? = none }

// Extra columns that someone might expect to be read, and why they aren't.
pub data Forbidden { names: [Str], reason: Str }

pub fn parse<T: csv.Csv + Owned>(input: Input, text: Str, columns: Columns) -> List<Row<T>> {
  rows_of<T>(input, with_blank_rows_emptied(text), columns) catch e {
    fail match e {
      csv.ParseError(bad) => Mistake { input, line: bad.line, message: "{bad.kind.message()}" }
      csv.RecordError(bad) => {
        column = if bad.column.is_empty() { "" } else { "{bad.column}: " }
        hint = if bad.hint.is_empty() { "" } else { " ({bad.hint})" }
        Mistake { input, line: bad.line, message: "{column}{bad.message}{hint}" }
      }
      Mistake(mistake) => mistake
    }
  }
}

// Spreadsheets often save rows of blank cells, and the reader skips a line only if it's empty.
// Finding them takes a reader too, since a quoted cell may run over several lines.
fn with_blank_rows_emptied(text: Str) -> Text {
  var lines = text.trim_prefix("\u{feff}").lines()
  whole = text_of(lines)
  var reader = csv.reader(whole, ',')
  loop {
    // A malformed row is left for rows_of, which reports any mistake above it first.
    has_row = reader.next() catch _ { false }
    if not has_row { break }
    if not reader.row.all(cell => cell.is_blank()) { continue }
    last_line = reader.line + reader.row.sum(cell => cell.count("\n"))
    for line in reader.line..=last_line { lines[line - 1] = "" }
  }

  text_of(lines)
}

// The last line is ended too, so that it reads the same with or without a row below it.
fn text_of(lines: [Str]) -> Text { lines.join("\n") + "\n" }

fn rows_of<T: csv.Csv + Owned>(input: Input, text: Str, columns: Columns) -> List<Row<T>> {
  var reader = csv.named_reader(text, ',')
  options = csv.RecordOptions { allow_missing: columns.optional, trim_cells: true }

  for heading in reader.names { check_heading(input, heading, columns) }

  // Without this check, a file's only row could be taken for its header and never read.
  for column in csv.column_names<T>() {
    if columns.optional.has(column) { continue }
    if not reader.names.any(name => name.trim() == column) {
      fail Mistake { input, message: "there's no column {column}" }
    }
  }

  var rows = List<Row<T>>()
  while reader.next() {
    value = reader.decode<T>(options)
    rows.push(Row { input, line: reader.line, value })
  }

  rows
}

// These are all that the reader trims from a heading.
const plain_spaces = ascii_set(" \t")

// Refuses a heading that's meant to be read, but would be passed over as an extra column.
fn check_heading(input: Input, written: Str, columns: Columns) {
  heading = written.trim_chars(plain_spaces)
  column = names.unpadded(heading).lower_ascii()
  if columns.forbidden is some(forbidden) and forbidden.names.has(column) {
    fail Mistake { input, message: "{forbidden.reason}, so remove the column {heading}" }
  }

  if heading != column and columns.optional.has(column) {
    fail Mistake {
      input,
      message: "the heading {heading} has to be {column}, with no capitals or unseen spaces",
    }
  }
}
