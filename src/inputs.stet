// Reads a command's input files into records.
import csv
import json
import ./agreements { Amendment, Claim, Terms }
import ./csv_rows { Columns, Forbidden }
import ./district { District }
import ./folders { Folder }
import ./levies { Levy }
import ./money { Percent }
import ./names { Name }
import ./parcels { Change, NewLot, Parcel, Weight }
import ./projects { Listing }
import ./records { Appeal, Assessment, Collection, Input, Mistake, Opening, Records, Row }

pub fn read_opening(path: Path) -> Opening {
  folder = Folder.open(path, :opening)
  rules = folder.read(:district)
  district = json.decode_strict<District>(rules) catch e {
    fail Mistake { input: :district, message: "{e}" }
  }

  Opening { district: with_trimmed_names(district), parcels: required<Parcel>(folder, :parcels) }
}

// The CSV files' cells are trimmed, so no row could match a levy that wasn't.
fn with_trimmed_names(district: District) -> District {
  var capture = Map<Name, Percent>()
  for written, share in district.capture {
    levy = written.trim()
    if capture.has(levy) {
      fail Mistake { input: :district, message: "levy {levy} is listed twice" }
    }

    capture[levy] = share
  }

  District { ..district, name: district.name.trim(), capture }
}

const agreement_columns = Columns { optional: ["project", "share"] }

const amendment_columns = Columns {
  forbidden: Forbidden {
    names: ["priority", "annual_cap", "project", "share"],
    reason: "only the lifetime cap can be amended",
  },
}

pub fn read_records(path: Path) -> Records {
  folder = Folder.open(path, :closing)
  Records {
    levies: required<Levy>(folder, :levies),
    assessments: required<Assessment>(folder, :assessments),
    collections: required<Collection>(folder, :collections),
    changes: gather(optional<ChangePart>(folder, :changes)),
    projects: optional<Listing>(folder, :projects),
    appeals: optional<Appeal>(folder, :appeals),
    amendments: optional<Amendment>(folder, :amendments, amendment_columns),
    agreements: optional<Terms>(folder, :agreements, agreement_columns),
    claims: optional<Claim>(folder, :claims),
  }
}

type Action = retire | create

// One row of changes.csv. The rows that have the same `change` make up one Change.
data ChangePart { change: Name, action: Action, parcel: Name, weight: Weight? }
ChangePart is csv.Csv

fn gather(parts: [Row<ChangePart>]) -> List<Row<Change>> {
  parts.group_by(row => row.value.change).map((_, rows) => change_of(rows))
}

fn change_of(rows: [Row<ChangePart>]) -> Row<Change> {
  lot_count = rows.count(row => row.value.action is :create)
  var change = Change { name: rows[0].value.change, retired: [], created: [] }
  for row in rows {
    ChangePart { action, parcel, weight, .. } = row.value
    match action {
      :retire => {
        if weight is not none {
          fail row.mistake("a parcel is retired whole, so it takes no weight")
        }

        change.retired.push(parcel)
      }
      :create => {
        if weight is none and lot_count > 1 {
          fail row.mistake("each of several new lots needs a weight")
        }

        change.created.push(NewLot { id: parcel, weight: weight else 1 })
      }
    }
  }

  Row { input: :changes, line: rows[0].line, value: change }
}

fn required<T: csv.Csv + Owned>(folder: Folder, input: Input) -> List<Row<T>> {
  csv_rows.parse<T>(input, folder.read(input), Columns {})
}

fn optional<T: csv.Csv + Owned>(
  folder: Folder,
  input: Input,
  columns: Columns = Columns {},
) -> List<Row<T>> {
  text = folder.read_optional(input) else return []
  csv_rows.parse<T>(input, text, columns)
}
