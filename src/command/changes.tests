// Splits and mergers.
import server/scenarios { write_file }
import ./helpers { bad_year, close_until, edit_file, output_of, with_example }

test "bases follow their land into divided and combined lots" with scenarios {
  with_example(() => {
    close_until(2026)
    expect output_of("parcels ledger") == """
      Parcel        Base
      10-100  400,000.00
      10-201  100,000.00
      10-202   50,000.00
      10-500  250,000.00
      Total   800,000.00

      """
  })
}

test "a change may use a lot that an earlier one made, and its rows may be apart" with scenarios {
  with_example(() => {
    close_until(2025)
    write_file(
      "2025/changes.csv",
      """
        change,action,parcel,weight
        assemble,create,block,
        replat,retire,block,
        assemble,retire,10-200,
        assemble,retire,10-300,
        assemble,retire,10-400,
        replat,create,10-500,1
        replat,create,10-201,1
        replat,create,10-202,1
        """,
    )
    _ = output_of("close ledger 2025 2025")
    expect output_of("parcels ledger")
      .ends_with("10-202  133,333.33\n10-500  133,333.34\nTotal   800,000.00\n")
  })
}

test "a change that's unclear is refused" with scenarios {
  with_example(() => {
    close_until(2025)
    expect bad_year(2025, "changes.csv", "0.25", "")
      == "changes.csv line 4: each of several new lots needs a weight"
    expect bad_year(2025, "changes.csv", "10-200,", "10-200,1")
      == "changes.csv line 2: a parcel is retired whole, so it takes no weight"
    expect bad_year(2025, "changes.csv", "10-500", "10-100")
      == "changes.csv line 5: parcel 10-100 is already in the district"
    expect bad_year(2025, "assessments.csv", "10-201", "10-200")
      == "assessments.csv line 3: parcel 10-200 isn't in the district"
  })
}

test "two changes that have one name pool their bases" with scenarios {
  with_example(() => {
    edit_file("2025/changes.csv", "plat-8", "plat-7")
    edit_file("2025/changes.csv", "10-500,", "10-500,0.25")
    close_until(2026)
    expect output_of("parcels ledger")
      .contains("10-201  200,000.00\n10-202  100,000.00\n10-500  100,000.00\n")
  })
}
