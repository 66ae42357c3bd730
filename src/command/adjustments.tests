// Appeals, late payments, reversals and overpayments.
import server/scenarios { read_file }
import ../statements { line_of, rows_of }
import ./helpers {
  bad_year, close_until, edit_file, expect_printed, expect_statements, output_of, statement_2024,
  statement_2025, with_districts, with_example, write_year,
}

test "an appeal adjusts this year, and leaves the earlier statement untouched" with scenarios {
  with_example(() => {
    close_until(2025)
    expect output_of("close ledger 2025 2025") == statement_2025
    expect output_of("statement ledger 2024") == statement_2024
  })
}

test "an appeal reaches a parcel that has since been split" with scenarios {
  with_example(() => {
    close_until(2025)
    edit_file("2025/appeals.csv", "10-100,2024,1900000", "10-200,2024,550000")
    expect line_of(output_of("close ledger 2025 2025"), "Appeals of closed years") == "-2,000.00"
  })
}

test "a second appeal doesn't undo the refund from a mistyped one" with scenarios {
  with_example(() => {
    close_until(2025)
    edit_file("2025/appeals.csv", "1900000", "190000\n10-100,2024,1900000")
    expect rows_of(output_of("close ledger 2025 2025"), "ADJUSTMENTS FOR CLOSED YEARS")[1..] == [
      "2024 10-100 appeal from 2,400,000.00 to 190,000.00, 88,400.00 refunded -44,200.00",
      "2024 10-100 appeal from 190,000.00 to 1,900,000.00, 0.00 refunded 0.00",
    ]
  })
}

test "an appeal that outweighs the year's tax stops payments until it's made up" with scenarios {
  with_example(() => {
    close_until(2025)
    edit_file("2025/appeals.csv", "1900000", "400000")
    edit_file("2025/collections.csv", "10-100,2025,84000\n", "")
    short = output_of("close ledger 2025 2025")
    expect line_of(short, "Paid to agreements") == "0.00 -43,610.00"
    expect line_of(short, "Carried forward") == "-13,720.00 -13,720.00"

    write_year(2026, collections: "10-100,2025,84000\n")
    expect line_of(output_of("close ledger 2026 2026"), "Paid to agreements")
      == "-19,208.00 -62,818.00"
  })
}

test "raised assessments pay nobody while no money has come in" with scenarios {
  with_example(() => {
    close_until(2026)

    // The first overturns a reduction that was refunded, and the second a loss that's offset.
    write_year(2026, appeals: "10-100,2024,2400000\n10-400,2024,300000\n")
    raised = output_of("preview ledger 2026 2026")
    expect line_of(raised, "2024      10-100")
      == "appeal from 1,900,000.00 to 2,400,000.00, 0.00 refunded 0.00"
    expect line_of(raised, "2024      10-400")
      == "appeal from 175,000.00 to 300,000.00, 0.00 refunded 0.00"
    expect line_of(raised, "Paid to agreements") == "0.00 -92,218.00"
  })
}

// Depot offsets its losses, and Canal ignores them. Between them, they raise bills that were partly
// paid, exactly paid, overpaid and refunded, and then collect or reverse the extra tax.
test "a raise counts as far as it has been collected" with scenarios {
  with_districts(() => {
    (district, last_year) = each(("depot", 2027), ("canal", 2025))
    expect_statements(district, last_year)
  })
}

test "a reversal may be listed above its payment" with scenarios {
  with_example(() => {
    close_until(2024)
    edit_file("2024/collections.csv", "10-200,2024,13000", "10-200,2024,-7000\n10-200,2024,20000")
    expect output_of("close ledger 2024 2024") == statement_2024
  })
}

test "of a payment that an appeal has partly refunded, only the rest can bounce" with scenarios {
  with_example(() => {
    close_until(2026)  // 10-100 paid 96,000 for 2024, and was refunded 20,000.
    write_year(2026, collections: "10-100,2024,-76000\n")
    expect bad_year(2026, "collections.csv", "-76000", "-76000.01")
      == "collections.csv line 2: this takes back more than parcel 10-100 has paid for that tax year"
    expect line_of(output_of("close ledger 2026 2026"), "2024      10-100")
      == "payment of 76,000.00 reversed -30,000.00"
  })
}

test "a row has to name a parcel and a year that have a roll" with scenarios {
  with_example(() => {
    close_until(2025)
    for year in [2023, 2025, 9999] {
      expect bad_year(2025, "appeals.csv", "2024", "{year}")
        == "appeals.csv line 2: {year} isn't a closed year"
    }

    for year in [2023, 2026] {
      expect bad_year(2025, "collections.csv", "2024", "{year}")
        == "collections.csv line 5: the ledger has no roll for {year}"
    }

    expect bad_year(2025, "appeals.csv", "10-100", "10-201")
      == "appeals.csv line 2: parcel 10-201 isn't on the roll for that tax year"
  })
}

// In Foundry, A's payment for 2025 is keyed as one for 2024. Other overpayments are reversed, are
// used up by a raise, come and go in one run, and outlast a split and a lowered bill.
test "a statement shows each change in what's overpaid for a closed year" with scenarios {
  with_districts(() => {
    expect_statements("foundry", 2026)
    expect_printed("preview ledger 2027", "foundry/2027")
    expect output_of("statement ledger 2025") == read_file("foundry/2025/printed.txt")
  })
}
