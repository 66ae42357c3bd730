// Which files a command's folder may hold (rule 14 in NOTES.md).
import server/scenarios { read_file, write_file }
import ../records { Input }
import ./helpers {
  bad_year, close_until, expect_example_statements, refusal_of, with_example, write_amendments,
  write_projects,
}

fn stray(name: Str) -> Text {
  "{name} isn't one of the input files, so rename it or move it away"
}

fn rename_file(from: Str, to: Str) {
  write_file(to, read_file(from) else panic("there's no such file"))
  scenarios.remove_file(from)
}

test "a misnamed file is refused" with scenarios {
  with_example(() => {
    close_until(2024)
    write_file("2024/claim.CSV", "")
    expect refusal_of("close ledger 2024 2024") == stray("claim.CSV")
  })
}

test "appeals that an editor saved as a text file aren't passed over" with scenarios {
  with_example(() => {
    close_until(2025)
    rename_file("2025/appeals.csv", "2025/appeals.csv.txt")
    expect refusal_of("close ledger 2025 2025") == stray("appeals.csv.txt")
  })
}

test "no optional file is passed over for its ending" with scenarios {
  with_example(() => {
    write_projects(2025, "inn,10-500\n")
    write_amendments(2025, "facades,25000\n")
    (year, stem) = each(
      (2024, "agreements"),
      (2024, "claims"),
      (2025, "changes"),
      (2025, "appeals"),
      (2025, "projects"),
      (2025, "amendments"),
    )
    name = each(stem, stem.upper_ascii()) + each("", ".csv ", ".cvs", ".xlsx", ".csv.txt")
    close_until(year)
    rename_file("{year}/{stem}.csv", "{year}/{name}")
    expect refusal_of("close ledger {year} {year}") == stray(name)
  })
}

test "agreements and claims that are left in the opening folder aren't passed over" with scenarios {
  with_example(() => {
    for file in ["agreements.csv", "claims.csv"] { rename_file("2024/{file}", "start/{file}") }
    expect refusal_of("open ledger start")
      == "agreements.csv is only read from a year's folder, so move it there"
  })
}

test "new rules in a year's folder aren't passed over" with scenarios {
  with_example(() => {
    close_until(2024)
    rename_file("start/district.json", "2024/district.json")
    expect bad_year(2024, "district.json", `"admin_fee": 2`, `"admin_fee": 5`)
      == "district.json is only read when a ledger is opened, so move it out of the year's folder"
  })
}

// No reader accepts what's in the file, so a command could only succeed by passing it over.
test "any input or CSV file, in any command's folder, is read or refused" with scenarios {
  with_example(() => {
    input_names: List<Text> = Input.all.map(input => "{input.file_name}")
    name = each(input_names + ["notes.csv", "Parcels.csv", "levies.CSV"])
    (command, folder) = each(("open ledger", "start"), ("close ledger 2024", "2024"))
    if folder == "2024" { close_until(2024) }
    write_file("{folder}/{name}", `"`)
    expect refusal_of("{command} {folder}").starts_with(name)
  })
}

test "notes, workbooks and subfolders may be kept beside the input files" with scenarios {
  with_example(() => {
    for name in [
      "notes.txt", "appeals.xlsx", "claims.csv.bak", ".agreements.csv", "old/parcels.csv",
      "old/claims.csv",
    ] {
      write_file("start/{name}", "")
      write_file("2025/{name}", "")
    }

    expect_example_statements()
  })
}

test "a misplaced file is ignored if it isn't a CSV file and its name isn't exact" with scenarios {
  with_example(() => {
    write_file("start/agreements.xlsx", "A workbook.")
    write_file("2024/District.json", "New rules.")
    expect_example_statements()
  })
}
