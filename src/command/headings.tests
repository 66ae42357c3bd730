// Which headings a CSV file may have.
import csv
import server/scenarios { read_file, write_file }
import ../agreements { Amendment, Terms }
import ./helpers {
  bad_year, close_until, edit_file, expect_example_statements, expect_statements, refusal_of,
  with_districts, with_example, write_agreements,
}

test "a heading that's nearly project or share is refused by name" with scenarios {
  with_example(() => {
    close_until(2025)
    write_agreements(2025, each("", "shop,Ada,1,9,,,\n"))
    for (heading, column) in [
      ("Project", "project"),
      ("SHARE", "share"),
      ("project\u{a0}", "project"),
      ("\u{200b} sHare \u{feff}", "share"),
    ] {
      for headings in ["note, {heading} ", "{column},{heading}"] {
        expect bad_year(2025, "agreements.csv", "project,share", headings)
          == "agreements.csv: the heading {heading} has to be {column}, "
            + "with no capitals or unseen spaces"
      }
    }

    expect bad_year(2025, "agreements.csv", "share", "\"share\n\"")
      .starts_with(`agreements.csv: the heading share\x0a has to be share`)
  })
}

test "plain spaces around a heading are trimmed, and other extra columns are ignored"
    with scenarios {
  with_districts(() => {
    edit_file("quay/2024/agreements.csv", "project,share", " project\t,\tshare ")
    (file, headings) = each(("agreements", "Projects,sh are,\u{a0}"), ("claims", "Project,Share,"))
    path = "quay/2024/{file}.csv"
    text = read_file(path) else panic("there's no such file")
    lines = text.lines()
    write_file(path, "{lines[0]},{headings}\n" + lines[1..].map(line => "{line},a,b,c\n").join(""))
    expect_statements("quay", 2024)
  })
}

test "an annual cap in the amendments isn't passed over" with scenarios {
  with_example(() => {
    close_until(2025)
    write_file("2025/amendments.csv", "agreement,lifetime_cap,annual_cap\ngarage,100000,5000\n")
    expect refusal_of("close ledger 2025 2025")
      == "amendments.csv: only the lifetime cap can be amended, so remove the column annual_cap"
  })
}

// The developer's name is the one term that no payment depends on.
test "no term that decides a payment can seem to have been amended" with scenarios {
  with_example(() => {
    close_until(2025)
    accepted = csv.column_names<Amendment>() + ["developer"]
    term = each(csv.column_names<Terms>().filter(column => not accepted.has(column)))
    for heading in [term, term.upper_ascii(), "\u{a0}{term}\u{200b}"] {
      for rows in ["", "garage,,100000\n", "garage,1,100000\n"] {
        write_file("2025/amendments.csv", "agreement, {heading}\t,lifetime_cap\n{rows}")
        expect refusal_of("close ledger 2025 2025")
          == "amendments.csv: only the lifetime cap can be amended, so remove the column {heading}"
      }
    }
  })
}

test "other extra columns in the amendments are ignored" with scenarios {
  with_example(() => {
    headings = "agreement,lifetime_cap,developer,shares,note"
    write_file("2025/amendments.csv", "{headings}\ngarage,100000,Ada,1,minuted\n")
    expect_example_statements()
  })
}
