// These tests run the real main on a simulated machine. They're about the commands themselves, and
// those in command/ are about what the commands read and work out.
import server/scenarios {
  check_all_or_nothing, check_concurrent, read_file, start_command, write_file,
}
import ./command/helpers {
  bad_year, close_until, edit_file, expect_example_statements, expect_printed, expect_statements,
  older_ledger, output_of, refusal_after_edit, refusal_of, statement_2024, statement_2025,
  with_districts, with_example, write_agreements, write_amendments, write_projects, write_year,
}
import ./statements { line_of, rows_of }

// Only this file can name main.
pub fn with_files(files: [(Str, [u8])], scene: fn()) {
  scenarios.run(main, autostart: false, files: files, scene)
}

test "a new ledger lists its parcels, and is never overwritten" with scenarios {
  with_example(() => {
    listed = """
      Parcel        Base
      10-100  400,000.00
      10-200  150,000.00
      10-300   50,000.00
      10-400  200,000.00
      Total   800,000.00

      """
    expect output_of("open ledger start") == listed
    edit_file("start/parcels.csv", "400000", "1")
    expect refusal_of("open ledger start", exit_code: 2) == `"ledger": it already exists`
    expect output_of("parcels ledger") == listed
  })
}

test "a year is closed once, in its turn, and its statement is kept" with scenarios {
  with_example(() => {
    close_until(2024)
    expect refusal_of("close ledger 2025 2024") == "the next year to close is 2024"
    expect output_of("close ledger 2024 2024") == statement_2024
    expect refusal_of("close ledger 2024 2024") == "2024 is already closed"
    expect output_of("statement ledger 2024") == statement_2024
    year = each(2023, 2025)
    expect refusal_of("statement ledger {year}")
      == "{year} isn't a closed year, so it has no statement"
  })
}

test "a ledger that's missing, or that breaks a rule, isn't used" with scenarios {
  with_example(() => {
    expect refusal_of("close ledger 2024 2024", exit_code: 2) == `"ledger": no such file or folder`
    close_until(2025)
    edit_file("ledger", `"paid":30000.00`, `"paid":70000.01`)
    expect refusal_of("statement ledger 2024", exit_code: 2)
      .starts_with("the ledger can't be read:")
  })
}

test "a ledger that has an agreement twice isn't used" with scenarios {
  with_example(() => {
    close_until(2025)
    edit_file("ledger", `"id":"facades"`, `"id":"mill-lofts"`)
    expect refusal_of("close ledger 2025 2025", exit_code: 2)
      .starts_with("the ledger can't be read:")
  })
}

test "bases follow their land into divided and combined lots" with scenarios {
  with_example(() => {
    close_until(2026)
    expect output_of("parcels ledger") == """
      Parcel        Base
      10-100  400,000.00
      10-201  100,000.00
      10-202   50,000.00
      10-500  250,000.00
      Total   800,000.00

      """
  })
}

test "a change may use a lot that an earlier one made, and its rows may be apart" with scenarios {
  with_example(() => {
    close_until(2025)
    write_file(
      "2025/changes.csv",
      """
        change,action,parcel,weight
        assemble,create,block,
        replat,retire,block,
        assemble,retire,10-200,
        assemble,retire,10-300,
        assemble,retire,10-400,
        replat,create,10-500,1
        replat,create,10-201,1
        replat,create,10-202,1
        """,
    )
    _ = output_of("close ledger 2025 2025")
    expect output_of("parcels ledger")
      .ends_with("10-202  133,333.33\n10-500  133,333.34\nTotal   800,000.00\n")
  })
}

test "a change that's unclear is refused" with scenarios {
  with_example(() => {
    close_until(2025)
    expect bad_year(2025, "changes.csv", "0.25", "")
      == "changes.csv line 4: each of several new lots needs a weight"
    expect bad_year(2025, "changes.csv", "10-200,", "10-200,1")
      == "changes.csv line 2: a parcel is retired whole, so it takes no weight"
    expect bad_year(2025, "changes.csv", "10-500", "10-100")
      == "changes.csv line 5: parcel 10-100 is already in the district"
    expect bad_year(2025, "assessments.csv", "10-201", "10-200")
      == "assessments.csv line 3: parcel 10-200 isn't in the district"
  })
}

test "an appeal adjusts this year, and leaves the earlier statement untouched" with scenarios {
  with_example(() => {
    close_until(2025)
    expect output_of("close ledger 2025 2025") == statement_2025
    expect output_of("statement ledger 2024") == statement_2024
  })
}

test "an appeal reaches a parcel that has since been split" with scenarios {
  with_example(() => {
    close_until(2025)
    edit_file("2025/appeals.csv", "10-100,2024,1900000", "10-200,2024,550000")
    expect line_of(output_of("close ledger 2025 2025"), "Appeals of closed years") == "-2,000.00"
  })
}

test "an appeal that outweighs the year's tax stops payments until it's made up" with scenarios {
  with_example(() => {
    close_until(2025)
    edit_file("2025/appeals.csv", "1900000", "400000")
    edit_file("2025/collections.csv", "10-100,2025,84000\n", "")
    short = output_of("close ledger 2025 2025")
    expect line_of(short, "Paid to agreements") == "0.00 -43,610.00"
    expect line_of(short, "Carried forward") == "-13,720.00 -13,720.00"

    write_year(2026, collections: "10-100,2025,84000\n")
    expect line_of(output_of("close ledger 2026 2026"), "Paid to agreements")
      == "-19,208.00 -62,818.00"
  })
}

test "raised assessments pay nobody while no money has come in" with scenarios {
  with_example(() => {
    close_until(2026)

    // The first overturns a reduction that was refunded, and the second a loss that's offset.
    write_year(2026, appeals: "10-100,2024,2400000\n10-400,2024,300000\n")
    raised = output_of("preview ledger 2026 2026")
    expect line_of(raised, "2024      10-100")
      == "appeal from 1,900,000.00 to 2,400,000.00, 0.00 refunded 0.00"
    expect line_of(raised, "2024      10-400")
      == "appeal from 175,000.00 to 300,000.00, 0.00 refunded 0.00"
    expect line_of(raised, "Paid to agreements") == "0.00 -92,218.00"
  })
}

// Depot offsets its losses, and Canal ignores them. Between them, they raise bills that were partly
// paid, exactly paid, overpaid and refunded, and then collect or reverse the extra tax.
test "a raise counts as far as it has been collected" with scenarios {
  with_districts(() => {
    (district, last_year) = each(("depot", 2027), ("canal", 2025))
    expect_statements(district, last_year)
  })
}

// In Foundry, A's payment for 2025 is keyed as one for 2024. Other overpayments are reversed, are
// used up by a raise, come and go in one run, and outlast a split and a lowered bill.
test "a statement shows each change in what's overpaid for a closed year" with scenarios {
  with_districts(() => {
    expect_statements("foundry", 2026)
    expect_printed("preview ledger 2027", "foundry/2027")
    expect output_of("statement ledger 2025") == read_file("foundry/2025/printed.txt")
  })
}

test "an older ledger keeps its balances and statements, and each bill is its lowest"
    with scenarios {
  with_example(() => {
    write_file("ledger", older_ledger)
    statement_2026 = output_of("statement ledger 2026")
    expect line_of(statement_2026, "Revenue") == "3,333.33 97,433.33"

    write_year(2027, appeals: "10-100,2024,3000000\n")
    raised = output_of("close ledger 2027 2027")
    expect line_of(raised, "Revenue") == "0.00 97,433.33"
    expect line_of(raised, "Paid to agreements") == "0.00 -95,484.67"
    expect line_of(raised, "Carried forward") == "0.00 0.00"

    // This is divided by the saved bill of 96,000, of which five sixths is on growth.
    write_year(2028, collections: "10-100,2024,6000\n")
    expect line_of(output_of("close ledger 2028 2028"), "Revenue") == "2,500.00 99,933.33"
    expect output_of("statement ledger 2024") == statement_2024
    expect output_of("statement ledger 2025") == statement_2025
    expect output_of("statement ledger 2026") == statement_2026
  })
}

test "a reversal may be listed above its payment" with scenarios {
  with_example(() => {
    close_until(2024)
    edit_file("2024/collections.csv", "10-200,2024,13000", "10-200,2024,-7000\n10-200,2024,20000")
    expect output_of("close ledger 2024 2024") == statement_2024
  })
}

test "of a payment that an appeal has partly refunded, only the rest can bounce" with scenarios {
  with_example(() => {
    close_until(2026)  // 10-100 paid 96,000 for 2024, and was refunded 20,000.
    write_year(2026, collections: "10-100,2024,-76000\n")
    expect bad_year(2026, "collections.csv", "-76000", "-76000.01")
      == "collections.csv line 2: this takes back more than parcel 10-100 has paid for that tax year"
    expect line_of(output_of("close ledger 2026 2026"), "2024      10-100")
      == "payment of 76,000.00 reversed -30,000.00"
  })
}

test "a row has to name a parcel and a year that have a roll" with scenarios {
  with_example(() => {
    close_until(2025)
    for year in [2023, 2025, 9999] {
      expect bad_year(2025, "appeals.csv", "2024", "{year}")
        == "appeals.csv line 2: {year} isn't a closed year"
    }

    for year in [2023, 2026] {
      expect bad_year(2025, "collections.csv", "2024", "{year}")
        == "collections.csv line 5: the ledger has no roll for {year}"
    }

    expect bad_year(2025, "appeals.csv", "10-100", "10-201")
      == "appeals.csv line 2: parcel 10-201 isn't on the roll for that tax year"
  })
}

test "agreements are shown by priority, and equals as they were first listed" with scenarios {
  with_example(() => {
    close_until(2025)
    write_file(
      "2025/agreements.csv",
      """
        agreement,developer,priority,lifetime_cap,annual_cap
        arcade,Ada,10,1,
        wharf,Ada,2,1,
        facades,Main Street Guild,2,20000,
        bridge,Ada,2,1,
        garage,Park Co,2,100000,
        depot,Ada,1,1,
        """,
    )
    statement = output_of("close ledger 2025 2025")
    expect rows_of(statement, "AGREEMENTS").map(row => row.cut(' ').0).join(" ")
      == "mill-lofts depot garage facades wharf bridge arcade"
  })
}

test "parcels are listed in projects after the year's changes" with scenarios {
  with_example(() => {
    write_projects(2024, "mill,10-200\n,\n mill , 10-200 \n")
    write_projects(2025, "mill,10-202\ninn,10-500\n")
    close_until(2025)
    expect rows_of(output_of("close ledger 2025 2025"), "PROJECT PARCELS")
        .map(row => row.cut_last(' ').0)
      == ["inn 10-500", "mill 10-201", "mill 10-202"]
  })
}

test "a listing that can't be right is refused with its place" with scenarios {
  with_example(() => {
    write_projects(2024, "mill,10-200\n")
    write_projects(2025, "inn,10-500\ninn,10-100\n")
    close_until(2025)
    for (row, mistake) in [
      ("inn,10-300", "parcel 10-300 isn't in the district"),
      ("inn,10-201", "parcel 10-201 is already in project mill"),
      ("mill,10-500", "parcel 10-500 is already in project inn"),
      ("inn\u{a0},10-100", "inn\u{a0} has an unseen space around it, so type it again"),
      (",10-100", "project: can't be blank or hold control characters"),
      ("inn,", "parcel: can't be blank or hold control characters"),
    ] {
      expect bad_year(2025, "projects.csv", "inn,10-100", row) == "projects.csv line 3: {mistake}"
    }
  })
}

test "a project agreement that can't be right is refused with its place" with scenarios {
  with_example(() => {
    write_projects(2024, "inn,10-100\nmill,10-200\n")
    write_agreements(2025, "hotel,Ada,1,9,,inn,80\nshop,Ada,1,9,,inn,20\n")
    close_until(2025)
    for (row, mistake) in [
      ("shop,Ada,1,9,,inn,", "give both a project and a share, or neither"),
      ("shop,Ada,1,9,,,20", "give both a project and a share, or neither"),
      ("shop,Ada,1,9,,Inn,20", "there's no project Inn"),
      ("shop,Ada,1,9,,inn,0", "share: must be more than 0"),
      ("shop,Ada,1,9,,mill,100.0001", "share: must be 0 to 100"),
      ("shop,Ada,1,9,,inn,1.00001", "share: must be a number with at most 4 decimal places"),
      ("shop,Ada,1,9,,inn,20.0001", "the shares of project inn would come to more than 100"),
      ("hotel,Ada,1,9,,inn,20", "agreement hotel is already in the ledger with other terms"),
      ("hotel,Ada,1,9,,mill,80", "agreement hotel is already in the ledger with other terms"),
      ("hotel,Ada,1,9,,,", "agreement hotel is already in the ledger with other terms"),
    ] {
      expect bad_year(2025, "agreements.csv", "shop,Ada,1,9,,inn,20", row)
        == "agreements.csv line 3: {mistake}"
    }

    for heading in ["project", "share"] {
      expect bad_year(2025, "agreements.csv", heading, "note")
        == "agreements.csv line 2: give both a project and a share, or neither"
    }
  })
}

// In Quay, the hotel's project starts with a loss, the kiosk's share passes to the pier, appeals
// leave the lofts and the pier with negative room, and a merger takes a project's last parcel.
test "an agreement is paid a share of its own project's growth" with scenarios {
  with_districts(() => {
    expect_statements("quay", 2024)
    expect refusal_of("close ledger 2025 quay/parcel-in-two-projects")
      == "projects.csv line 2: parcel L2 is already in project mill"
    expect refusal_of("close ledger 2025 quay/shares-over-100")
      == "agreements.csv line 2: the shares of project mill would come to more than 100"
    expect_printed("close ledger 2025", "quay/2025")
    expect_printed("close ledger 2026", "quay/2026")
    expect refusal_of("close ledger 2027 quay/project-without-share")
      == "agreements.csv line 2: give both a project and a share, or neither"
    expect_printed("close ledger 2027", "quay/2027")
  })
}

test "a ledger whose agreement starts in a year that isn't closed isn't used" with scenarios {
  with_districts(() => {
    expect_statements("quay", 2024)
    edit_file("ledger", `"since":2024`, each(`"since":2023`, `"since":2025`))
    expect refusal_of("close ledger 2025 quay/2025", exit_code: 2)
      .starts_with("the ledger can't be read:")
  })
}

test "an older ledger can be given projects, which get nothing from its closed years"
    with scenarios {
  with_example(() => {
    write_file("ledger", older_ledger)
    write_year(2027, collections: "10-100,2027,20000\n10-100,2024,6000\n")
    edit_file("2027/levies.csv", "City,0", "City,10")
    write_projects(2027, "inn,10-100\n")
    write_agreements(2027, "hotel,Inn Co,1,50000,,inn,50\n")
    write_file("2027/claims.csv", "agreement,reference,amount\nhotel,H-1,50000\n")
    statement = output_of("close ledger 2027 2027")
    expect line_of(statement, "Collections for closed years") == "2,500.00"
    expect rows_of(statement, "PROJECTS") == ["inn 16,000.00 0.00 16,000.00"]
    expect rows_of(statement, "PROJECT AGREEMENTS") == ["hotel inn 50 2027 7,840.00 7,840.00 0.00"]
  })
}

test "an amendment that can't be right is refused with its place" with scenarios {
  with_example(() => {
    write_amendments(2025, "garage,100000\nfacades,25000\n")
    write_agreements(2025, "shop,Ada,1,9,,,\n")
    close_until(2025)
    for (row, mistake) in [
      ("shed,1", "there's no agreement shed"),
      ("shop,9", "there's no agreement shop"),
      ("garage,100000", "agreement garage is listed twice"),
      ("garage,110000", "agreement garage is listed twice"),
      (
        "mill-lofts,29999.99",
        "agreement mill-lofts has been paid 30,000.00, so its cap can't be less",
      ),
      (",1", "agreement: can't be blank or hold control characters"),
    ] {
      expect bad_year(2025, "amendments.csv", "facades,25000", row)
        == "amendments.csv line 3: {mistake}"
    }

    for cap in ["", "-1", "25000.001", "1000000000000000.01"] {
      expect bad_year(2025, "amendments.csv", "25000", cap)
        .starts_with("amendments.csv line 3: lifetime_cap:")
    }

    expect bad_year(2025, "amendments.csv", "lifetime_cap", "cap")
      == "amendments.csv: there's no column lifetime_cap"
  })
}

// In Wharf, the garage's cap is raised once it's paid in full, the lofts' is raised as they make a
// new claim, and the streets' is cut. The kiosk's can't be raised, and its share goes to the pier.
test "a new cap applies from this year's payments on" with scenarios {
  with_districts(() => {
    expect_statements("wharf", 2024)
    expect refusal_of("close ledger 2025 wharf/paid-up-cap-raised")
      == "amendments.csv line 2: "
        + "project agreement kiosk has been paid all of its cap, so that can't be raised"
    expect refusal_of("close ledger 2025 wharf/amended-twice")
      == "amendments.csv line 3: agreement garage is listed twice"
    expect_printed("close ledger 2025", "wharf/2025")
    expect refusal_of("close ledger 2026 wharf/relisted-with-old-cap")
      == "agreements.csv line 2: agreement garage is already in the ledger with other terms"
    expect refusal_of("close ledger 2026 wharf/heading-in-capitals")
      == "agreements.csv: the heading Project has to be project, with no capitals or unseen spaces"
    expect_printed("close ledger 2026", "wharf/2026")
    expect output_of("statement ledger 2024") == read_file("wharf/2024/printed.txt")
  })
}

test "a share that a cut frees can go to one of that year's new agreements" with scenarios {
  with_districts(() => {
    expect_statements("wharf", 2025)
    edit_file("wharf/2026/agreements.csv", "quay,50", "mill,100")
    edit_file("wharf/2026/amendments.csv", "garage,30000.00", "lofts,24000")
    command = "close ledger 2026 wharf/2026"
    expect refusal_after_edit(command, "wharf/2026/amendments.csv", "24000", "24000.01")
      == "agreements.csv line 2: the shares of project mill would come to more than 100"
    expect rows_of(output_of(command), "PROJECT AGREEMENTS")[1..] == [
      "lofts mill 80 2024 36,000.00 24,000.00 12,000.00",
      "pier mill 100 2026 15,000.00 15,000.00 0.00",
    ]
  })
}

test "an amendment that gives the present cap does nothing" with scenarios {
  with_example(() => {
    write_amendments(2025, each("", ",\n garage , 100000.00 \n"))
    expect_example_statements()
  })
}

test "an older ledger's agreements can be amended" with scenarios {
  with_example(() => {
    write_file("ledger", older_ledger)
    write_year(2027)
    write_amendments(2027, "mill-lofts,80000\n")
    previewed = output_of("preview ledger 2027 2027")
    statement = output_of("close ledger 2027 2027")
    expect previewed == "PREVIEW: nothing has been saved\n\n{statement}"
    expect rows_of(statement, "CAP AMENDMENTS") == ["mill-lofts 70,000.00 80,000.00"]
    expect line_of(statement, "mill-lofts")
      == "Mill Street LLC 1 80,000.00 0.00 63,266.67 16,733.33 5,000.00"
    expect output_of("statement ledger 2025") == statement_2025
  })
}

test "a preview shows the statement and saves nothing" with scenarios {
  with_example(() => {
    close_until(2025)
    before = read_file("ledger")
    expect output_of("preview ledger 2025 2025")
      == "PREVIEW: nothing has been saved\n\n{statement_2025}"
    expect read_file("ledger") == before
  })
}

table Concurrent | arguments: Str {
  close          | "close ledger 2024 2024"
  close_next     | "close ledger 2025 2025"
  preview        | "preview ledger 2025 2025"
  statement      | "statement ledger 2024"
}

test "two commands at once act as if one ran after the other" (
  first: Concurrent,
  second: Concurrent,
) with scenarios {
  with_example(() => {
    close_until(2024)
    check_concurrent(first.arguments, second.arguments)
  })
}

test "whatever fails, a year is closed wholly or not at all" with scenarios {
  with_example(() => {
    close_until(2025)
    check_all_or_nothing("close ledger 2025 2025", reads: [
      "statement ledger 2024",
      "statement ledger 2025",
      "parcels ledger",
    ])
  })
}

test "a reader that goes away ends the tool with 141" with scenarios {
  with_example(() => {
    process = start_command("open ledger start")
    process.close_output()
    expect process.wait_for_exit(1m) == 141
  })
}
