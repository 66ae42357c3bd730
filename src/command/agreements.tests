// The order of the agreements, and amendments to their caps.
import server/scenarios { read_file, write_file }
import ../statements { rows_of }
import ./helpers {
  bad_year, close_until, edit_file, expect_example_statements, expect_printed, expect_statements,
  output_of, refusal_after_edit, refusal_of, with_districts, with_example, write_agreements,
  write_amendments,
}

test "agreements are shown by priority, and equals as they were first listed" with scenarios {
  with_example(() => {
    close_until(2025)
    write_file(
      "2025/agreements.csv",
      """
        agreement,developer,priority,lifetime_cap,annual_cap
        arcade,Ada,10,1,
        wharf,Ada,2,1,
        facades,Main Street Guild,2,20000,
        bridge,Ada,2,1,
        garage,Park Co,2,100000,
        depot,Ada,1,1,
        """,
    )
    statement = output_of("close ledger 2025 2025")
    expect rows_of(statement, "AGREEMENTS").map(row => row.cut(' ').0).join(" ")
      == "mill-lofts depot garage facades wharf bridge arcade"
  })
}

test "an amendment that can't be right is refused with its place" with scenarios {
  with_example(() => {
    write_amendments(2025, "garage,100000\nfacades,25000\n")
    write_agreements(2025, "shop,Ada,1,9,,,\n")
    close_until(2025)
    for (row, mistake) in [
      ("shed,1", "there's no agreement shed"),
      ("shop,9", "there's no agreement shop"),
      ("garage,100000", "agreement garage is listed twice"),
      ("garage,110000", "agreement garage is listed twice"),
      (
        "mill-lofts,29999.99",
        "agreement mill-lofts has been paid 30,000.00, so its cap can't be less",
      ),
      (",1", "agreement: can't be blank or hold control characters"),
    ] {
      expect bad_year(2025, "amendments.csv", "facades,25000", row)
        == "amendments.csv line 3: {mistake}"
    }

    for cap in ["", "-1", "25000.001", "1000000000000000.01"] {
      expect bad_year(2025, "amendments.csv", "25000", cap)
        .starts_with("amendments.csv line 3: lifetime_cap:")
    }

    expect bad_year(2025, "amendments.csv", "lifetime_cap", "cap")
      == "amendments.csv: there's no column lifetime_cap"
  })
}

// In Wharf, the garage's cap is raised once it's paid in full, the lofts' is raised as they make a
// new claim, and the streets' is cut. The kiosk's can't be raised, and its share goes to the pier.
test "a new cap applies from this year's payments on" with scenarios {
  with_districts(() => {
    expect_statements("wharf", 2024)
    expect refusal_of("close ledger 2025 wharf/paid-up-cap-raised")
      == "amendments.csv line 2: "
        + "project agreement kiosk has been paid all of its cap, so that can't be raised"
    expect refusal_of("close ledger 2025 wharf/amended-twice")
      == "amendments.csv line 3: agreement garage is listed twice"
    expect_printed("close ledger 2025", "wharf/2025")
    expect refusal_of("close ledger 2026 wharf/relisted-with-old-cap")
      == "agreements.csv line 2: agreement garage is already in the ledger with other terms"
    expect refusal_of("close ledger 2026 wharf/heading-in-capitals")
      == "agreements.csv: the heading Project has to be project, with no capitals or unseen spaces"
    expect_printed("close ledger 2026", "wharf/2026")
    expect output_of("statement ledger 2024") == read_file("wharf/2024/printed.txt")
  })
}

test "a share that a cut frees can go to one of that year's new agreements" with scenarios {
  with_districts(() => {
    expect_statements("wharf", 2025)
    edit_file("wharf/2026/agreements.csv", "quay,50", "mill,100")
    edit_file("wharf/2026/amendments.csv", "garage,30000.00", "lofts,24000")
    command = "close ledger 2026 wharf/2026"
    expect refusal_after_edit(command, "wharf/2026/amendments.csv", "24000", "24000.01")
      == "agreements.csv line 2: the shares of project mill would come to more than 100"
    expect rows_of(output_of(command), "PROJECT AGREEMENTS")[1..] == [
      "lofts mill 80 2024 36,000.00 24,000.00 12,000.00",
      "pier mill 100 2026 15,000.00 15,000.00 0.00",
    ]
  })
}

test "an amendment that gives the present cap does nothing" with scenarios {
  with_example(() => {
    write_amendments(2025, each("", ",\n garage , 100000.00 \n"))
    expect_example_statements()
  })
}
