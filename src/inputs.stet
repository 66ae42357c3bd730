// Reads a command's input files into records.
import csv
import json
import ./agreements { Amendment, Claim, Terms }
import ./district { District }
import ./folders { Folder }
import ./levies { Levy }
import ./money { Percent }
import ./names { Name }
import ./parcels { Change, NewLot, Parcel, Weight }
import ./projects { Listing }
import ./records { Appeal, Assessment, Collection, Input, Mistake, Opening, Records, Row }

table optional_columns(input: Input) -> [Str] {
  :agreements => ["project", "share"]
  else        => []
}

type Action = retire | create

// One row of changes.csv. The rows that have the same `change` make up one Change.
data ChangePart { change: Name, action: Action, parcel: Name, weight: Weight? }
ChangePart is csv.Csv

pub fn read_opening(path: Path) -> Opening {
  folder = Folder.open(path, :opening)
  rules = folder.read(:district)
  district = json.decode_strict<District>(rules) catch e {
    fail Mistake { input: :district, message: "{e}" }
  }

  Opening { district: with_trimmed_names(district), parcels: required<Parcel>(folder, :parcels) }
}

// The CSV files' cells are trimmed, so no row could match a levy that wasn't.
fn with_trimmed_names(district: District) -> District {
  var capture = Map<Name, Percent>()
  for written, share in district.capture {
    levy = written.trim()
    if capture.has(levy) {
      fail Mistake { input: :district, message: "levy {levy} is listed twice" }
    }

    capture[levy] = share
  }

  District { ..district, name: district.name.trim(), capture }
}

pub fn read_records(path: Path) -> Records {
  folder = Folder.open(path, :closing)
  Records {
    levies: required<Levy>(folder, :levies),
    assessments: required<Assessment>(folder, :assessments),
    collections: required<Collection>(folder, :collections),
    changes: gather(optional<ChangePart>(folder, :changes)),
    projects: optional<Listing>(folder, :projects),
    appeals: optional<Appeal>(folder, :appeals),
    amendments: optional<Amendment>(folder, :amendments),
    agreements: optional<Terms>(folder, :agreements),
    claims: optional<Claim>(folder, :claims),
  }
}

fn gather(parts: [Row<ChangePart>]) -> List<Row<Change>> {
  parts.group_by(row => row.value.change).map((_, rows) => change_of(rows))
}

fn change_of(rows: [Row<ChangePart>]) -> Row<Change> {
  lot_count = rows.count(row => row.value.action is :create)
  var change = Change { name: rows[0].value.change, retired: [], created: [] }
  for row in rows {
    ChangePart { action, parcel, weight, .. } = row.value
    match action {
      :retire => {
        if weight is not none {
          fail row.mistake("a parcel is retired whole, so it takes no weight")
        }

        change.retired.push(parcel)
      }
      :create => {
        if weight is none and lot_count > 1 {
          fail row.mistake("each of several new lots needs a weight")
        }

        change.created.push(NewLot { id: parcel, weight: weight else 1 })
      }
    }
  }

  Row { input: :changes, line: rows[0].line, value: change }
}

fn required<T: csv.Csv + Owned>(folder: Folder, input: Input) -> List<Row<T>> {
  parse<T>(input, folder.read(input))
}

fn optional<T: csv.Csv + Owned>(folder: Folder, input: Input) -> List<Row<T>> {
  text = folder.read_optional(input) else return []
  parse<T>(input, text)
}

fn parse<T: csv.Csv + Owned>(input: Input, text: Str) -> List<Row<T>> {
  rows_of<T>(input, with_blank_rows_emptied(text)) catch e {
    fail match e {
      csv.ParseError(bad) => Mistake { input, line: bad.line, message: "{bad.kind.message()}" }
      csv.RecordError(bad) => {
        column = if bad.column.is_empty() { "" } else { "{bad.column}: " }
        hint = if bad.hint.is_empty() { "" } else { " ({bad.hint})" }
        Mistake { input, line: bad.line, message: "{column}{bad.message}{hint}" }
      }
      Mistake(mistake) => mistake
    }
  }
}

// Spreadsheets often save rows of blank cells, and the reader skips a line only if it's empty.
// Finding them takes a reader too, since a quoted cell may run over several lines.
fn with_blank_rows_emptied(text: Str) -> Text {
  var lines = text.trim_prefix("\u{feff}").lines()
  whole = text_of(lines)
  var reader = csv.reader(whole, ',')
  loop {
    // A malformed row is left for rows_of, which reports any mistake above it first.
    has_row = reader.next() catch _ { false }
    if not has_row { break }
    if not reader.row.all(cell => cell.is_blank()) { continue }
    last_line = reader.line + reader.row.sum(cell => cell.count("\n"))
    for line in reader.line..=last_line { lines[line - 1] = "" }
  }

  text_of(lines)
}

// The last line is ended too, so that it reads the same with or without a row below it.
fn text_of(lines: [Str]) -> Text { lines.join("\n") + "\n" }

fn rows_of<T: csv.Csv + Owned>(input: Input, text: Str) -> List<Row<T>> {
  var reader = csv.named_reader(text, ',')
  options = csv.RecordOptions { allow_missing: optional_columns(input), trim_cells: true }

  for heading in reader.names { check_heading(input, heading) }

  // Without this check, a file's only row could be taken for its header and never read.
  for column in csv.column_names<T>() {
    if options.allow_missing.has(column) { continue }
    if not reader.names.any(name => name.trim() == column) {
      fail Mistake { input, message: "there's no column {column}" }
    }
  }

  var rows = List<Row<T>>()
  while reader.next() {
    value = reader.decode<T>(options)
    rows.push(Row { input, line: reader.line, value })
  }

  rows
}

// These are all that the reader trims from a heading.
const plain_spaces = ascii_set(" \t")

const fixed_terms: [Str] = ["priority", "annual_cap", "project", "share"]

// Refuses a heading that's meant to be read, but would be passed over as an extra column.
fn check_heading(input: Input, written: Str) {
  heading = written.trim_chars(plain_spaces)
  column = names.unpadded(heading).lower_ascii()
  if input is :amendments and fixed_terms.has(column) {
    fail Mistake {
      input,
      message: "only the lifetime cap can be amended, so remove the column {heading}",
    }
  }

  if heading != column and optional_columns(input).has(column) {
    fail Mistake {
      input,
      message: "the heading {heading} has to be {column}, with no capitals or unseen spaces",
    }
  }
}
