// Blank rows, which are ignored (rule 15 in NOTES.md), and blank cells, which are refused.
import server/scenarios
import ../names { Year }
import ./helpers {
  bad_start, close_until, edit_every_row, edit_file, example, expect_example_statements,
  expect_printed, expect_statements, refusal_after_edit, refusal_of, with_districts, with_example,
}

test "a last line that holds a space is ignored" with scenarios {
  with_example(() => {
    edit_file("2024/claims.csv", "20000\n", "20000\n \n")
    expect_example_statements()
  })
}

test "a blank row in quotes is ignored above the header, and below it at any width" with scenarios {
  with_example(() => {
    header = "parcel,tax_year,amount"
    lines = each([`"","",""`, header], [header, `"",""`])
    edit_file("2024/collections.csv", header, lines.join("\n"))
    expect_example_statements()
  })
}

test "a blank row is ignored anywhere, but counts as a line" with scenarios {
  with_example(() => {
    blank = each("", " ", "\t\r", ",", " , , ", ",,,,,,,")
    edit_every_row(row => "{blank}\n{row}\n{blank}")
    expect bad_start("parcels.csv", "10-200", "10-100")
      == "parcels.csv line 8: parcel 10-100 is already in the district"
    edit_file("start/parcels.csv", "{blank}\nparcel,", "\u{feff}{blank}\nparcel,")
    expect_example_statements()
  })
}

test "a collection that names no parcel is refused" with scenarios {
  with_districts(() => {
    expect_statements("foundry", 2024)
    expect refusal_of("close ledger 2025 foundry/blank-parcel")
      == "collections.csv line 3: parcel: can't be blank or hold control characters"
    expect_printed("close ledger 2025", "foundry/2025")
  })
}

test "a row that lacks a required cell is refused, whatever else it lacks, in every file"
    with scenarios {
  with_example(() => {
    (path, bytes) = each(example.filter(file => file.0.ends_with(".csv")))
    (folder, some(file)) = path.cut('/') else panic("each file is in a folder")
    if folder.to_int() is some(year) { close_until(Year(year)) }
    command = if folder == "start" { "open ledger start" } else { "close ledger {folder} {folder}" }

    lines = bytes.utf8_lossy().lines()
    (columns, cells) = (lines[0].split(',').list(), lines[1].split(',').list())

    // Each bit says whether a cell of the first row is kept.
    for kept in 0..(1 << cells.size) {
      row = List.filled_by(cells.size, at => if (kept >> at) % 2 == 1 { cells[at] } else { "" })
      if row.all(cell => cell.is_empty()) { continue }
      first_blank = row.find("") else continue
      column = columns[first_blank]
      if column is "weight" | "annual_cap" { continue }  // These come last, and may be blank.
      expect refusal_after_edit(command, path, lines[1], row.join(","))
        .starts_with("{file} line 2: {column}:")
    }
  })
}
