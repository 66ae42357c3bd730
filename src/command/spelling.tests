// Names that have spaces around them, or that differ only in capitals.
import server/scenarios { read_file, write_file }
import ../statements { rows_of }
import ./helpers {
  bad_start, bad_year, close_until, edit_every_row, edit_file, expect_example_statements, output_of,
  refusal_of, statement_2024, statement_2025, with_example, write_agreements, write_amendments,
}

test "a space around a levy's name in the rules is ignored" with scenarios {
  with_example(() => {
    edit_file("start/district.json", "City", "City ")
    close_until(2024)
    expect output_of("close ledger 2024 2024") == statement_2024
  })
}

test "spaces around any name, in any file, change nothing" with scenarios {
  with_example(() => {
    (left, right) = each((" ", ""), ("", "  "))
    for name in ["Riverside Downtown District", "City", "County"] {
      edit_file("start/district.json", name, "{left}{name}{right}")
    }

    edit_every_row(row => row.split(',').map(cell => "{left}{cell}{right}").join(","))
    expect_example_statements()
  })
}

test "an unseen space doesn't make a second name of one that's taken" with scenarios {
  with_example(() => {
    space = each("\u{a0}", "\u{200b}")
    (left, right) = each((space, ""), ("", space))
    mistake = "has an unseen space around it"
    expect bad_start("parcels.csv", "10-200", "{left}10-100{right}").contains(mistake)

    close_until(2024)
    expect bad_year(2024, "levies.csv", "Schools", "{left}City{right}").contains(mistake)
    expect bad_year(2024, "agreements.csv", "facades", "{left}garage{right},Park Co,2,1,\nfacades")
      .contains(mistake)

    _ = output_of("close ledger 2024 2024")
    expect bad_year(2025, "claims.csv", "G-2", "{left}G-1{right}").contains(mistake)
    expect bad_year(2025, "changes.csv", "10-500", "{left}10-100{right}").contains(mistake)
  })
}

test "a levy with a no-break space after it in the rules makes no ledger" with scenarios {
  with_example(() => {
    expect bad_start("district.json", "City", "City\u{a0}")
      == "district.json: City\u{a0} has an unseen space around it, so type it again"
  })
}

test "a name that an older ledger saved with an unseen space still matches" with scenarios {
  with_example(() => {
    close_until(2025)
    for path in ["ledger", "2025/assessments.csv", "2025/collections.csv", "2025/appeals.csv"] {
      edit_file(path, "10-100", "10-100\u{a0}")
    }

    write_file("2025/agreements.csv", read_file("2024/agreements.csv") else panic("it's there"))
    for path in ["ledger", "2025/agreements.csv", "2025/claims.csv"] {
      edit_file(path, "garage", "garage\u{a0}")
    }

    for path in ["ledger", "2025/levies.csv"] { edit_file(path, "City", "City\u{a0}") }
    expect output_of("close ledger 2025 2025").replace("\u{a0}", "").words().list()
      == statement_2025.words().list()
  })
}

test "an agreement in other capitals doesn't get a second cap" with scenarios {
  with_example(() => {
    mistake = "agreement Garage differs only in capitals from garage"
    close_until(2024)
    expect bad_year(2024, "agreements.csv", "facades", "Garage,Park Co,2,100000,\nfacades")
      == "agreements.csv line 4: {mistake}"

    _ = output_of("close ledger 2024 2024")
    write_agreements(2025, "Garage,Park Co,2,100000,,,\n")
    expect refusal_of("close ledger 2025 2025") == "agreements.csv line 2: {mistake}"
  })
}

test "a claim in other capitals isn't paid again" with scenarios {
  with_example(() => {
    mistake = "claim g-1 differs only in capitals from this agreement's G-1"
    close_until(2024)
    expect bad_year(2024, "claims.csv", "facades,F-1", "garage,g-1")
      == "claims.csv line 4: {mistake}"

    _ = output_of("close ledger 2024 2024")
    expect bad_year(2025, "claims.csv", "G-2", "g-1") == "claims.csv line 2: {mistake}"
  })
}

test "a captured levy in other capitals doesn't count again" with scenarios {
  with_example(() => {
    close_until(2024)
    expect bad_year(2024, "levies.csv", "Schools", "CITY,15\nSchools")
      == "levies.csv: levy CITY differs only in capitals from City, which the rules name"
  })
}

test "a row has to name an agreement exactly, and another may have the same reference"
    with scenarios {
  with_example(() => {
    write_amendments(2025, "garage,100000\n")
    close_until(2025)
    for file in ["claims.csv", "amendments.csv"] {
      expect bad_year(2025, file, "garage", "Garage")
        == "{file} line 2: there's no agreement Garage"
    }

    edit_file("2025/claims.csv", "G-2", "f-1")
    expect output_of("close ledger 2025 2025") == statement_2025.replace("G-2", "f-1")
  })
}

test "names that an older ledger saved in two capitals still work, but a third is refused"
    with scenarios {
  with_example(() => {
    close_until(2025)
    edit_file("ledger", `"id":"facades"`, `"id":"Garage"`)
    edit_file("ledger", `["G-1"]`, `["G-1","g-1"]`)
    write_amendments(2025, "Garage,25000\n")
    write_agreements(2025, "Garage,Main Street Guild,2,25000,,,\ngarage,Park Co,2,100000,,,\n")
    edit_file("2025/claims.csv", "15000\n", "15000\nGarage,G-3,1\n")
    expect bad_year(2025, "agreements.csv", "Garage", "GARAGE")
      == "agreements.csv line 2: agreement GARAGE differs only in capitals from garage"
    expect bad_year(2025, "claims.csv", "G-2", "G-1")
      == "claims.csv line 2: this agreement already has a claim G-1"

    statement = output_of("close ledger 2025 2025")
    expect rows_of(statement, "CAP AMENDMENTS") == ["Garage 20,000.00 25,000.00"]
    expect rows_of(statement, "NEW CLAIMS") == ["garage G-2 15,000.00", "Garage G-3 1.00"]
  })
}
