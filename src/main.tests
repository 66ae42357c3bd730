// These tests run the real main on a simulated machine, which starts with the files in example/.
import server/scenarios {
  CommandResult, check_all_or_nothing, read_file, run_command, start_command, write_file,
}

const example = embed "../example/"

fn with_example(scene: fn()) { scenarios.run(main, autostart: false, files: example, scene) }

fn output_of(command: Str) -> Text {
  ran = run_command(command)
  expect ran.stderr == "" and ran.exit_code == 0
  ran.stdout
}

fn refused(message: Str, exit_code: u8 = 1) -> CommandResult {
  CommandResult { exit_code, stderr: "tif: {message}\n" }
}

fn edit_file(path: Str, from: Str, to: Str) {
  text = read_file(path) else panic("there's no such file")
  expect text.contains(from)
  write_file(path, text.replace(from, to))
}

test "a new ledger lists its parcels, and is never overwritten" with scenarios {
  with_example(() => {
    listed = """
      Parcel        Base
      10-100  400,000.00
      10-200  150,000.00
      10-300   50,000.00
      10-400  200,000.00
      Total   800,000.00

      """
    expect output_of("open ledger start") == listed
    edit_file("start/parcels.csv", "400000", "1")
    expect run_command("open ledger start") == refused(`"ledger": it already exists`, 2)
    expect output_of("parcels ledger") == listed
  })
}

// Spoils one input, expects the command to refuse it and leave the ledger alone, and mends it.
fn refusal(command: Str, path: Str, from: Str, to: Str) -> Text {
  before = read_file("ledger")
  original = read_file(path) else panic("there's no such file")
  edit_file(path, from, to)
  ran = run_command(command)
  expect ran.exit_code == 1 and ran.stdout == "" and read_file("ledger") == before
  write_file(path, original)
  ran.stderr.trim_prefix("tif: ").trim_end()
}

fn bad_start(file: Str, from: Str, to: Str) -> Text {
  refusal("open ledger start", "start/{file}", from, to)
}

test "a mistake in the opening files makes no ledger" with scenarios {
  with_example(() => {
    expect bad_start("parcels.csv", "10-200", "10-100")
      == "parcels.csv line 3: parcel 10-100 is already in the district"
    expect bad_start("parcels.csv", "400000", "-1")
      == "parcels.csv line 2: base: must be 0 to 1000000000000000"
    expect bad_start("parcels.csv", "400000", "999999999999999")
      == "parcels.csv line 3: a total would be more than 1,000,000,000,000,000.00"
    expect bad_start("parcels.csv", "parcel,base\n", "") == "parcels.csv: there's no column parcel"
    expect bad_start("district.json", "last_year", "lastyear").contains("lastyear")
    expect bad_start("district.json", "2043", "2023")
      .contains("last_year has to be after base_year")
    expect bad_start("district.json", "100", "101").contains("must be 0 to 100")
  })
}

test "a reader that goes away ends the tool with 141" with scenarios {
  with_example(() => {
    process = start_command("open ledger start")
    process.close_output()
    expect process.wait_for_exit(1m) == 141
  })
}
