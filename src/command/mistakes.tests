// Mistakes in the input that belong to no other subject.
import server/scenarios
import ./helpers {
  bad_start, bad_year, close_until, edit_file, expect_printed, expect_statements, output_of,
  refusal_of, with_districts, with_example,
}

test "a mistake in the opening files makes no ledger" with scenarios {
  with_example(() => {
    expect bad_start("parcels.csv", "10-200", "10-100")
      == "parcels.csv line 3: parcel 10-100 is already in the district"
    expect bad_start("parcels.csv", "400000", "-1")
      == "parcels.csv line 2: base: must be 0 to 1000000000000000"
    expect bad_start("parcels.csv", "400000", "999999999999999")
      == "parcels.csv line 3: a total would be more than 1,000,000,000,000,000.00"
    expect bad_start("parcels.csv", "parcel,base\n", "") == "parcels.csv: there's no column parcel"
    expect bad_start("district.json", "last_year", "lastyear").contains("lastyear")
    expect bad_start("district.json", "2043", "2023")
      .contains("last_year has to be after base_year")
    expect bad_start("district.json", "County", " City")
      == "district.json: levy City is listed twice"
    expect bad_start("district.json", "100", "101").contains("must be 0 to 100")
  })
}

test "a mistake in a year's files is refused with its place" with scenarios {
  with_example(() => {
    close_until(2024)
    expect bad_year(2024, "assessments.csv", "10-300,2024,50000", ",,")
      == "assessments.csv: parcel 10-300 has no assessment"
    expect bad_year(2024, "assessments.csv", "10-300", "9")
      == "assessments.csv line 4: parcel 9 isn't in the district"
    expect bad_year(2024, "collections.csv", "10-300", "9")
      == "collections.csv line 5: parcel 9 isn't on the roll for that tax year"
    expect bad_year(2024, "collections.csv", "13000", "0.001")
      .starts_with("collections.csv line 4: amount:")
    expect bad_year(2024, "collections.csv", "13000", "13,000")
      .starts_with("collections.csv line 4:")
    expect bad_year(2024, "levies.csv", "Schools", "City")
      == "levies.csv: levy City is listed twice"
    expect bad_year(2024, "claims.csv", "garage", "shed")
      == "claims.csv line 3: there's no agreement shed"
  })
}

test "last year's folder can't be used again" with scenarios {
  with_example(() => {
    close_until(2025)
    expect refusal_of("close ledger 2025 2024")
      == "assessments.csv line 2: the tax year has to be 2025"
  })
}

test "a totals row isn't taken for a levy" with scenarios {
  with_example(() => {
    close_until(2024)
    expect bad_year(2024, "levies.csv", "Schools", "Total,40\nSchools")
      == "levies.csv: Total looks like a total, so remove its row, or rename it if it's a levy"
  })
}

test "the largest total is accepted, and a cent more is refused" with scenarios {
  with_example(() => {
    close_until(2024)
    expect bad_year(2024, "assessments.csv", "2400000", "999999999125000.01")
      == "a total would be more than 1,000,000,000,000,000.00"
    edit_file("2024/assessments.csv", "2400000", "999999999125000")
    expect output_of("close ledger 2024 2024").contains(" 1,000,000,000,000,000.00 ")
  })
}

// In Market, each refused folder has one slip. The accepted files have blank rows in quotes, and
// two agreements whose references differ only in capitals.
test "a slip in the input is refused, and the mended input pays the right amount" with scenarios {
  with_districts(() => {
    expect refusal_of("open ledger market/unseen-space-in-levy")
      .starts_with("district.json: City\u{a0} has")
    expect refusal_of("open ledger market/agreements-at-opening")
      .starts_with("agreements.csv is only read")
    expect_printed("open ledger", "market/start")
    expect refusal_of("close ledger 2024 market/totals-row").starts_with("levies.csv: Total looks")
    expect_printed("close ledger 2024", "market/2024")
    expect refusal_of("close ledger 2025 market/agreement-in-capitals")
      == "agreements.csv line 2: agreement Garage differs only in capitals from garage"
    expect refusal_of("close ledger 2025 market/rules-in-a-year")
      .starts_with("district.json is only read")
    expect refusal_of("close ledger 2025 market/amended-annual-cap")
      .ends_with("remove the column annual_cap")
  })
}

// Harbor has an agreements.xlsx in its opening folder, and SCHOOLS beside Schools in 2024. Each of
// its refused folders has two mistakes.
test "of two mistakes, the same one is always reported" with scenarios {
  with_districts(() => {
    expect_statements("harbor", 2024)
    expect refusal_of("close ledger 2025 harbor/repeated-withdrawal")
      == "claims.csv line 2: this agreement already has a claim P-1"
    expect refusal_of("close ledger 2025 harbor/respelled-withdrawal")
      == "claims.csv line 2: this withdraws more than agreement pier has in unpaid claims"
    expect refusal_of("close ledger 2025 harbor/blank-parcel-and-workbook")
      == "collections.csv line 2: parcel: can't be blank or hold control characters"
    expect_printed("close ledger 2025", "harbor/2025")
    expect output_of("parcels ledger") == """
      Parcel        Base
      A1       33,333.34
      B       200,000.00
      C        66,666.66
      Total   300,000.00

      """
    expect refusal_of("close ledger 2025 harbor/2025") == "2025 is already closed"
  })
}
