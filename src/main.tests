// These tests run the real main on a simulated machine. They're about the commands themselves, and
// those in command/ are about what the commands read and work out.
import server/scenarios {
  check_all_or_nothing, check_concurrent, read_file, start_command, write_file,
}
import ./command/helpers {
  bad_year, close_until, edit_file, expect_example_statements, expect_printed, expect_statements,
  output_of, refusal_after_edit, refusal_of, statement_2024, statement_2025, with_districts,
  with_example, write_agreements, write_amendments, write_projects,
}
import ./statements { rows_of }

// Only this file can name main.
pub fn with_files(files: [(Str, [u8])], scene: fn()) {
  scenarios.run(main, autostart: false, files: files, scene)
}

test "a new ledger lists its parcels, and is never overwritten" with scenarios {
  with_example(() => {
    listed = """
      Parcel        Base
      10-100  400,000.00
      10-200  150,000.00
      10-300   50,000.00
      10-400  200,000.00
      Total   800,000.00

      """
    expect output_of("open ledger start") == listed
    edit_file("start/parcels.csv", "400000", "1")
    expect refusal_of("open ledger start", exit_code: 2) == `"ledger": it already exists`
    expect output_of("parcels ledger") == listed
  })
}

test "a year is closed once, in its turn, and its statement is kept" with scenarios {
  with_example(() => {
    close_until(2024)
    expect refusal_of("close ledger 2025 2024") == "the next year to close is 2024"
    expect output_of("close ledger 2024 2024") == statement_2024
    expect refusal_of("close ledger 2024 2024") == "2024 is already closed"
    expect output_of("statement ledger 2024") == statement_2024
    year = each(2023, 2025)
    expect refusal_of("statement ledger {year}")
      == "{year} isn't a closed year, so it has no statement"
  })
}

test "agreements are shown by priority, and equals as they were first listed" with scenarios {
  with_example(() => {
    close_until(2025)
    write_file(
      "2025/agreements.csv",
      """
        agreement,developer,priority,lifetime_cap,annual_cap
        arcade,Ada,10,1,
        wharf,Ada,2,1,
        facades,Main Street Guild,2,20000,
        bridge,Ada,2,1,
        garage,Park Co,2,100000,
        depot,Ada,1,1,
        """,
    )
    statement = output_of("close ledger 2025 2025")
    expect rows_of(statement, "AGREEMENTS").map(row => row.cut(' ').0).join(" ")
      == "mill-lofts depot garage facades wharf bridge arcade"
  })
}

test "parcels are listed in projects after the year's changes" with scenarios {
  with_example(() => {
    write_projects(2024, "mill,10-200\n,\n mill , 10-200 \n")
    write_projects(2025, "mill,10-202\ninn,10-500\n")
    close_until(2025)
    expect rows_of(output_of("close ledger 2025 2025"), "PROJECT PARCELS")
        .map(row => row.cut_last(' ').0)
      == ["inn 10-500", "mill 10-201", "mill 10-202"]
  })
}

test "a listing that can't be right is refused with its place" with scenarios {
  with_example(() => {
    write_projects(2024, "mill,10-200\n")
    write_projects(2025, "inn,10-500\ninn,10-100\n")
    close_until(2025)
    for (row, mistake) in [
      ("inn,10-300", "parcel 10-300 isn't in the district"),
      ("inn,10-201", "parcel 10-201 is already in project mill"),
      ("mill,10-500", "parcel 10-500 is already in project inn"),
      ("inn\u{a0},10-100", "inn\u{a0} has an unseen space around it, so type it again"),
      (",10-100", "project: can't be blank or hold control characters"),
      ("inn,", "parcel: can't be blank or hold control characters"),
    ] {
      expect bad_year(2025, "projects.csv", "inn,10-100", row) == "projects.csv line 3: {mistake}"
    }
  })
}

test "a project agreement that can't be right is refused with its place" with scenarios {
  with_example(() => {
    write_projects(2024, "inn,10-100\nmill,10-200\n")
    write_agreements(2025, "hotel,Ada,1,9,,inn,80\nshop,Ada,1,9,,inn,20\n")
    close_until(2025)
    for (row, mistake) in [
      ("shop,Ada,1,9,,inn,", "give both a project and a share, or neither"),
      ("shop,Ada,1,9,,,20", "give both a project and a share, or neither"),
      ("shop,Ada,1,9,,Inn,20", "there's no project Inn"),
      ("shop,Ada,1,9,,inn,0", "share: must be more than 0"),
      ("shop,Ada,1,9,,mill,100.0001", "share: must be 0 to 100"),
      ("shop,Ada,1,9,,inn,1.00001", "share: must be a number with at most 4 decimal places"),
      ("shop,Ada,1,9,,inn,20.0001", "the shares of project inn would come to more than 100"),
      ("hotel,Ada,1,9,,inn,20", "agreement hotel is already in the ledger with other terms"),
      ("hotel,Ada,1,9,,mill,80", "agreement hotel is already in the ledger with other terms"),
      ("hotel,Ada,1,9,,,", "agreement hotel is already in the ledger with other terms"),
    ] {
      expect bad_year(2025, "agreements.csv", "shop,Ada,1,9,,inn,20", row)
        == "agreements.csv line 3: {mistake}"
    }

    for heading in ["project", "share"] {
      expect bad_year(2025, "agreements.csv", heading, "note")
        == "agreements.csv line 2: give both a project and a share, or neither"
    }
  })
}

// In Quay, the hotel's project starts with a loss, the kiosk's share passes to the pier, appeals
// leave the lofts and the pier with negative room, and a merger takes a project's last parcel.
test "an agreement is paid a share of its own project's growth" with scenarios {
  with_districts(() => {
    expect_statements("quay", 2024)
    expect refusal_of("close ledger 2025 quay/parcel-in-two-projects")
      == "projects.csv line 2: parcel L2 is already in project mill"
    expect refusal_of("close ledger 2025 quay/shares-over-100")
      == "agreements.csv line 2: the shares of project mill would come to more than 100"
    expect_printed("close ledger 2025", "quay/2025")
    expect_printed("close ledger 2026", "quay/2026")
    expect refusal_of("close ledger 2027 quay/project-without-share")
      == "agreements.csv line 2: give both a project and a share, or neither"
    expect_printed("close ledger 2027", "quay/2027")
  })
}

test "an amendment that can't be right is refused with its place" with scenarios {
  with_example(() => {
    write_amendments(2025, "garage,100000\nfacades,25000\n")
    write_agreements(2025, "shop,Ada,1,9,,,\n")
    close_until(2025)
    for (row, mistake) in [
      ("shed,1", "there's no agreement shed"),
      ("shop,9", "there's no agreement shop"),
      ("garage,100000", "agreement garage is listed twice"),
      ("garage,110000", "agreement garage is listed twice"),
      (
        "mill-lofts,29999.99",
        "agreement mill-lofts has been paid 30,000.00, so its cap can't be less",
      ),
      (",1", "agreement: can't be blank or hold control characters"),
    ] {
      expect bad_year(2025, "amendments.csv", "facades,25000", row)
        == "amendments.csv line 3: {mistake}"
    }

    for cap in ["", "-1", "25000.001", "1000000000000000.01"] {
      expect bad_year(2025, "amendments.csv", "25000", cap)
        .starts_with("amendments.csv line 3: lifetime_cap:")
    }

    expect bad_year(2025, "amendments.csv", "lifetime_cap", "cap")
      == "amendments.csv: there's no column lifetime_cap"
  })
}

// In Wharf, the garage's cap is raised once it's paid in full, the lofts' is raised as they make a
// new claim, and the streets' is cut. The kiosk's can't be raised, and its share goes to the pier.
test "a new cap applies from this year's payments on" with scenarios {
  with_districts(() => {
    expect_statements("wharf", 2024)
    expect refusal_of("close ledger 2025 wharf/paid-up-cap-raised")
      == "amendments.csv line 2: "
        + "project agreement kiosk has been paid all of its cap, so that can't be raised"
    expect refusal_of("close ledger 2025 wharf/amended-twice")
      == "amendments.csv line 3: agreement garage is listed twice"
    expect_printed("close ledger 2025", "wharf/2025")
    expect refusal_of("close ledger 2026 wharf/relisted-with-old-cap")
      == "agreements.csv line 2: agreement garage is already in the ledger with other terms"
    expect refusal_of("close ledger 2026 wharf/heading-in-capitals")
      == "agreements.csv: the heading Project has to be project, with no capitals or unseen spaces"
    expect_printed("close ledger 2026", "wharf/2026")
    expect output_of("statement ledger 2024") == read_file("wharf/2024/printed.txt")
  })
}

test "a share that a cut frees can go to one of that year's new agreements" with scenarios {
  with_districts(() => {
    expect_statements("wharf", 2025)
    edit_file("wharf/2026/agreements.csv", "quay,50", "mill,100")
    edit_file("wharf/2026/amendments.csv", "garage,30000.00", "lofts,24000")
    command = "close ledger 2026 wharf/2026"
    expect refusal_after_edit(command, "wharf/2026/amendments.csv", "24000", "24000.01")
      == "agreements.csv line 2: the shares of project mill would come to more than 100"
    expect rows_of(output_of(command), "PROJECT AGREEMENTS")[1..] == [
      "lofts mill 80 2024 36,000.00 24,000.00 12,000.00",
      "pier mill 100 2026 15,000.00 15,000.00 0.00",
    ]
  })
}

test "an amendment that gives the present cap does nothing" with scenarios {
  with_example(() => {
    write_amendments(2025, each("", ",\n garage , 100000.00 \n"))
    expect_example_statements()
  })
}

test "a preview shows the statement and saves nothing" with scenarios {
  with_example(() => {
    close_until(2025)
    before = read_file("ledger")
    expect output_of("preview ledger 2025 2025")
      == "PREVIEW: nothing has been saved\n\n{statement_2025}"
    expect read_file("ledger") == before
  })
}

table Concurrent | arguments: Str {
  close          | "close ledger 2024 2024"
  close_next     | "close ledger 2025 2025"
  preview        | "preview ledger 2025 2025"
  statement      | "statement ledger 2024"
}

test "two commands at once act as if one ran after the other" (
  first: Concurrent,
  second: Concurrent,
) with scenarios {
  with_example(() => {
    close_until(2024)
    check_concurrent(first.arguments, second.arguments)
  })
}

test "whatever fails, a year is closed wholly or not at all" with scenarios {
  with_example(() => {
    close_until(2025)
    check_all_or_nothing("close ledger 2025 2025", reads: [
      "statement ledger 2024",
      "statement ledger 2025",
      "parcels ledger",
    ])
  })
}

test "a reader that goes away ends the tool with 141" with scenarios {
  with_example(() => {
    process = start_command("open ledger start")
    process.close_output()
    expect process.wait_for_exit(1m) == 141
  })
}
