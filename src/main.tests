// These tests run the real main on a simulated machine. They're about the commands themselves, and
// those in command/ are about what the commands read and work out.
import server/scenarios { check_all_or_nothing, check_concurrent, read_file, start_command }
import ./command/helpers {
  close_until, edit_file, output_of, refusal_of, statement_2024, statement_2025, with_example,
}

// Only this file can name main.
pub fn with_files(files: [(Str, [u8])], scene: fn()) {
  scenarios.run(main, autostart: false, files: files, scene)
}

test "a new ledger lists its parcels, and is never overwritten" with scenarios {
  with_example(() => {
    listed = """
      Parcel        Base
      10-100  400,000.00
      10-200  150,000.00
      10-300   50,000.00
      10-400  200,000.00
      Total   800,000.00

      """
    expect output_of("open ledger start") == listed
    edit_file("start/parcels.csv", "400000", "1")
    expect refusal_of("open ledger start", exit_code: 2) == `"ledger": it already exists`
    expect output_of("parcels ledger") == listed
  })
}

test "a year is closed once, in its turn, and its statement is kept" with scenarios {
  with_example(() => {
    close_until(2024)
    expect refusal_of("close ledger 2025 2024") == "the next year to close is 2024"
    expect output_of("close ledger 2024 2024") == statement_2024
    expect refusal_of("close ledger 2024 2024") == "2024 is already closed"
    expect output_of("statement ledger 2024") == statement_2024
    year = each(2023, 2025)
    expect refusal_of("statement ledger {year}")
      == "{year} isn't a closed year, so it has no statement"
  })
}

test "a preview shows the statement and saves nothing" with scenarios {
  with_example(() => {
    close_until(2025)
    before = read_file("ledger")
    expect output_of("preview ledger 2025 2025")
      == "PREVIEW: nothing has been saved\n\n{statement_2025}"
    expect read_file("ledger") == before
  })
}

table Concurrent | arguments: Str {
  close          | "close ledger 2024 2024"
  close_next     | "close ledger 2025 2025"
  preview        | "preview ledger 2025 2025"
  statement      | "statement ledger 2024"
}

test "two commands at once act as if one ran after the other" (
  first: Concurrent,
  second: Concurrent,
) with scenarios {
  with_example(() => {
    close_until(2024)
    check_concurrent(first.arguments, second.arguments)
  })
}

test "whatever fails, a year is closed wholly or not at all" with scenarios {
  with_example(() => {
    close_until(2025)
    check_all_or_nothing("close ledger 2025 2025", reads: [
      "statement ledger 2024",
      "statement ledger 2025",
      "parcels ledger",
    ])
  })
}

test "a reader that goes away ends the tool with 141" with scenarios {
  with_example(() => {
    process = start_command("open ledger start")
    process.close_output()
    expect process.wait_for_exit(1m) == 141
  })
}
