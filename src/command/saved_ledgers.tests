// Ledgers that an earlier version saved, or that are missing or damaged.
import server/scenarios { write_file }
import ../statements { line_of, rows_of }
import ./helpers {
  close_until, edit_file, expect_statements, older_ledger, output_of, refusal_of, statement_2024,
  statement_2025, with_districts, with_example, write_agreements, write_amendments, write_projects,
  write_year,
}

test "an older ledger keeps its balances and statements, and each bill is its lowest"
    with scenarios {
  with_example(() => {
    write_file("ledger", older_ledger)
    statement_2026 = output_of("statement ledger 2026")
    expect line_of(statement_2026, "Revenue") == "3,333.33 97,433.33"

    write_year(2027, appeals: "10-100,2024,3000000\n")
    raised = output_of("close ledger 2027 2027")
    expect line_of(raised, "Revenue") == "0.00 97,433.33"
    expect line_of(raised, "Paid to agreements") == "0.00 -95,484.67"
    expect line_of(raised, "Carried forward") == "0.00 0.00"

    // This is divided by the saved bill of 96,000, of which five sixths is on growth.
    write_year(2028, collections: "10-100,2024,6000\n")
    expect line_of(output_of("close ledger 2028 2028"), "Revenue") == "2,500.00 99,933.33"
    expect output_of("statement ledger 2024") == statement_2024
    expect output_of("statement ledger 2025") == statement_2025
    expect output_of("statement ledger 2026") == statement_2026
  })
}

test "an older ledger can be given projects, which get nothing from its closed years"
    with scenarios {
  with_example(() => {
    write_file("ledger", older_ledger)
    write_year(2027, collections: "10-100,2027,20000\n10-100,2024,6000\n")
    edit_file("2027/levies.csv", "City,0", "City,10")
    write_projects(2027, "inn,10-100\n")
    write_agreements(2027, "hotel,Inn Co,1,50000,,inn,50\n")
    write_file("2027/claims.csv", "agreement,reference,amount\nhotel,H-1,50000\n")
    statement = output_of("close ledger 2027 2027")
    expect line_of(statement, "Collections for closed years") == "2,500.00"
    expect rows_of(statement, "PROJECTS") == ["inn 16,000.00 0.00 16,000.00"]
    expect rows_of(statement, "PROJECT AGREEMENTS") == ["hotel inn 50 2027 7,840.00 7,840.00 0.00"]
  })
}

test "an older ledger's agreements can be amended" with scenarios {
  with_example(() => {
    write_file("ledger", older_ledger)
    write_year(2027)
    write_amendments(2027, "mill-lofts,80000\n")
    previewed = output_of("preview ledger 2027 2027")
    statement = output_of("close ledger 2027 2027")
    expect previewed == "PREVIEW: nothing has been saved\n\n{statement}"
    expect rows_of(statement, "CAP AMENDMENTS") == ["mill-lofts 70,000.00 80,000.00"]
    expect line_of(statement, "mill-lofts")
      == "Mill Street LLC 1 80,000.00 0.00 63,266.67 16,733.33 5,000.00"
    expect output_of("statement ledger 2025") == statement_2025
  })
}

test "a ledger that's missing, or that breaks a rule, isn't used" with scenarios {
  with_example(() => {
    expect refusal_of("close ledger 2024 2024", exit_code: 2) == `"ledger": no such file or folder`
    close_until(2025)
    edit_file("ledger", `"paid":30000.00`, `"paid":70000.01`)
    expect refusal_of("statement ledger 2024", exit_code: 2)
      .starts_with("the ledger can't be read:")
  })
}

test "a ledger that has an agreement twice isn't used" with scenarios {
  with_example(() => {
    close_until(2025)
    edit_file("ledger", `"id":"facades"`, `"id":"mill-lofts"`)
    expect refusal_of("close ledger 2025 2025", exit_code: 2)
      .starts_with("the ledger can't be read:")
  })
}

test "a ledger whose agreement starts in a year that isn't closed isn't used" with scenarios {
  with_districts(() => {
    expect_statements("quay", 2024)
    edit_file("ledger", `"since":2024`, each(`"since":2023`, `"since":2025`))
    expect refusal_of("close ledger 2025 quay/2025", exit_code: 2)
      .starts_with("the ledger can't be read:")
  })
}
