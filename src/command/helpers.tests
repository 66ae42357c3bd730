// What the tests of whole commands share. Each of the other files in this folder has one subject.
import server/scenarios { CommandResult, read_file, run_command, write_file }
import ../main { with_files }
import ../names { Year }

pub const example = embed "../../example/"
pub const statement_2024: Str = embed "../../test/statements/2024.txt"
pub const statement_2025: Str = embed "../../test/statements/2025.txt"

// Each folder of these districts has a command's input files, and any output in printed.txt.
const districts = embed "../../test/districts/"

// An earlier version saved this. It's the example, and a 2026 that counted two unpaid raises for
// 2024 as revenue: 10-100 to 2,400,000 and 10-400 to 300,000.
pub const older_ledger: Str = embed "../../test/ledgers/without-lowest-bills.json"

// Running commands

pub fn with_example(scene: fn()) { with_files(example, scene) }

pub fn with_districts(scene: fn()) { with_files(districts, scene) }

pub fn output_of(command: Str) -> Text {
  ran = run_command(command)
  expect ran.stderr == "" and ran.exit_code == 0
  ran.stdout
}

// Opens the example's ledger and closes the years before this one.
pub fn close_until(year: Year) {
  _ = output_of("open ledger start")
  for earlier in 2024..year { _ = output_of("close ledger {earlier} {earlier}") }
}

pub fn expect_example_statements() {
  close_until(2024)
  expect output_of("close ledger 2024 2024") == statement_2024
  expect output_of("close ledger 2025 2025") == statement_2025
}

pub fn expect_printed(command: Str, folder: Str) {
  expect output_of("{command} {folder}") == read_file("{folder}/printed.txt")
}

// Opens one of the districts and closes its years up to this one, checking all that's printed.
pub fn expect_statements(district: Str, last_year: Int) {
  expect_printed("open ledger", "{district}/start")
  for year in 2024..=last_year { expect_printed("close ledger {year}", "{district}/{year}") }
}

// Expecting refusals

// Expects the command to be refused and leave the ledger alone, and its preview to be refused too.
// Returns the message.
pub fn refusal_of(command: Str, exit_code: u8 = 1) -> Text {
  before = read_file("ledger")
  ran = run_command(command)
  message = ran.stderr.trim_prefix("tif: ").trim_suffix("\n")
  expect ran == CommandResult { exit_code, stderr: "tif: {message}\n" }
  if command.strip_prefix("close ") is some(rest) { expect run_command("preview {rest}") == ran }
  expect read_file("ledger") == before
  message
}

// Spoils one input, expects the command to refuse it, and mends it.
pub fn refusal_after_edit(command: Str, path: Str, from: Str, to: Str) -> Text {
  original = read_file(path) else panic("there's no such file")
  edit_file(path, from, to)
  message = refusal_of(command)
  write_file(path, original)
  message
}

pub fn bad_start(file: Str, from: Str, to: Str) -> Text {
  refusal_after_edit("open ledger start", "start/{file}", from, to)
}

pub fn bad_year(year: Year, file: Str, from: Str, to: Str) -> Text {
  refusal_after_edit("close ledger {year} {year}", "{year}/{file}", from, to)
}

// Changing the input files

pub fn edit_file(path: Str, from: Str, to: Str) {
  text = read_file(path) else panic("there's no such file")
  expect text.contains(from)
  write_file(path, text.replace(from, to))
}

pub fn edit_every_row(change: fn(Str) -> Text) {
  for (path, bytes) in example {
    if not path.ends_with(".csv") { continue }
    write_file(path, bytes.utf8_lossy().lines().map(row => change(row) + "\n").join(""))
  }
}

// Gives the example a later year, which levies no tax of its own.
pub fn write_year(year: Year, collections: Str = "", appeals: Str = "") {
  write_file("{year}/levies.csv", "levy,mills\nCity,0\nCounty,0\n")
  write_file("{year}/collections.csv", "parcel,tax_year,amount\n{collections}")
  write_file("{year}/appeals.csv", "parcel,tax_year,new_value\n{appeals}")
  assessments = read_file("2025/assessments.csv") else panic("the example has that file")
  write_file("{year}/assessments.csv", assessments.replace(",2025,", ",{year},"))
}

pub fn write_projects(year: Year, rows: Str) {
  write_file("{year}/projects.csv", "project,parcel\n{rows}")
}

pub fn write_agreements(year: Year, rows: Str) {
  header = "agreement,developer,priority,lifetime_cap,annual_cap,project,share"
  write_file("{year}/agreements.csv", "{header}\n{rows}")
}

pub fn write_amendments(year: Year, rows: Str) {
  write_file("{year}/amendments.csv", "agreement,lifetime_cap\n{rows}")
}
