// Projects, and the agreements that are paid from them.
import server/scenarios
import ../statements { rows_of }
import ./helpers {
  bad_year, close_until, expect_printed, expect_statements, output_of, refusal_of, with_districts,
  with_example, write_agreements, write_projects,
}

test "parcels are listed in projects after the year's changes" with scenarios {
  with_example(() => {
    write_projects(2024, "mill,10-200\n,\n mill , 10-200 \n")
    write_projects(2025, "mill,10-202\ninn,10-500\n")
    close_until(2025)
    expect rows_of(output_of("close ledger 2025 2025"), "PROJECT PARCELS")
        .map(row => row.cut_last(' ').0)
      == ["inn 10-500", "mill 10-201", "mill 10-202"]
  })
}

test "a listing that can't be right is refused with its place" with scenarios {
  with_example(() => {
    write_projects(2024, "mill,10-200\n")
    write_projects(2025, "inn,10-500\ninn,10-100\n")
    close_until(2025)
    for (row, mistake) in [
      ("inn,10-300", "parcel 10-300 isn't in the district"),
      ("inn,10-201", "parcel 10-201 is already in project mill"),
      ("mill,10-500", "parcel 10-500 is already in project inn"),
      ("inn\u{a0},10-100", "inn\u{a0} has an unseen space around it, so type it again"),
      (",10-100", "project: can't be blank or hold control characters"),
      ("inn,", "parcel: can't be blank or hold control characters"),
    ] {
      expect bad_year(2025, "projects.csv", "inn,10-100", row) == "projects.csv line 3: {mistake}"
    }
  })
}

test "a project agreement that can't be right is refused with its place" with scenarios {
  with_example(() => {
    write_projects(2024, "inn,10-100\nmill,10-200\n")
    write_agreements(2025, "hotel,Ada,1,9,,inn,80\nshop,Ada,1,9,,inn,20\n")
    close_until(2025)
    for (row, mistake) in [
      ("shop,Ada,1,9,,inn,", "give both a project and a share, or neither"),
      ("shop,Ada,1,9,,,20", "give both a project and a share, or neither"),
      ("shop,Ada,1,9,,Inn,20", "there's no project Inn"),
      ("shop,Ada,1,9,,inn,0", "share: must be more than 0"),
      ("shop,Ada,1,9,,mill,100.0001", "share: must be 0 to 100"),
      ("shop,Ada,1,9,,inn,1.00001", "share: must be a number with at most 4 decimal places"),
      ("shop,Ada,1,9,,inn,20.0001", "the shares of project inn would come to more than 100"),
      ("hotel,Ada,1,9,,inn,20", "agreement hotel is already in the ledger with other terms"),
      ("hotel,Ada,1,9,,mill,80", "agreement hotel is already in the ledger with other terms"),
      ("hotel,Ada,1,9,,,", "agreement hotel is already in the ledger with other terms"),
    ] {
      expect bad_year(2025, "agreements.csv", "shop,Ada,1,9,,inn,20", row)
        == "agreements.csv line 3: {mistake}"
    }

    for heading in ["project", "share"] {
      expect bad_year(2025, "agreements.csv", heading, "note")
        == "agreements.csv line 2: give both a project and a share, or neither"
    }
  })
}

// In Quay, the hotel's project starts with a loss, the kiosk's share passes to the pier, appeals
// leave the lofts and the pier with negative room, and a merger takes a project's last parcel.
test "an agreement is paid a share of its own project's growth" with scenarios {
  with_districts(() => {
    expect_statements("quay", 2024)
    expect refusal_of("close ledger 2025 quay/parcel-in-two-projects")
      == "projects.csv line 2: parcel L2 is already in project mill"
    expect refusal_of("close ledger 2025 quay/shares-over-100")
      == "agreements.csv line 2: the shares of project mill would come to more than 100"
    expect_printed("close ledger 2025", "quay/2025")
    expect_printed("close ledger 2026", "quay/2026")
    expect refusal_of("close ledger 2027 quay/project-without-share")
      == "agreements.csv line 2: give both a project and a share, or neither"
    expect_printed("close ledger 2027", "quay/2027")
  })
}
