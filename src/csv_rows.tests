import ./parcels { Parcel }

// Rows of a parcels.csv that has a column for notes. Some only look blank, or have lines that do.
table Sample   | text: Str {
  plain        | "A,1,"
  quoted       | `"B","2",""`
  long_note    | "C,3,\"one\n,\n\"\",\"\"\n\n\""
  blank        | `"",""`
  only_a_comma | "\"\n,\n\",,"
  only_a_quote | `"""",,`
  too_short    | "D,4"
  stray_quote  | `E,5,6" pipe`
}

table BlankCell | text: Str {
  empty         | ""
  spaces        | " \t"
  unseen        | "\u{a0}\u{200b}"
  quoted        | `""`
  quoted_space  | `" "`
  quoted_break  | "\"\n\""
}

// Python doubles the CR when it writes a CSV file as text on Windows.
table LineEnd | text: Str {
  lf          | "\n"
  cr_lf       | "\r\n"
  cr_cr_lf    | "\r\r\n"
}

fn parse_parcels(text: Str) -> List<Row<Parcel>> { parse<Parcel>(:parcels, text, Columns {}) }

// Each parcel that's read, or else the mistake, with its line.
fn read_parcels(rows: [Text], end: LineEnd) -> List<(Int?, Text)> {
  parsed = parse_parcels(rows.map(row => row + end.text).join("")) catch mistake {
    return [(mistake.line, mistake.message)]
  }

  parsed.map(row => (row.line, "{row.value.id} {row.value.base}"))
}

test "adding a blank row changes nothing but the numbers of the lines below it" (
  samples: List<Sample>,
  cells: List<BlankCell>,
  end: LineEnd,
) {
  var rows = samples.map(sample => "{sample.text}")
  rows.insert(0, "parcel,base,note")
  blank = cells.map(cell => cell.text).join(",")
  height = blank.count("\n") + 1
  for place in 0..=rows.size {
    lines_above = rows[..place].sum(row => row.count("\n") + 1)
    expected = read_parcels(rows, end).map(((line, found)) => {
      (line.map(number => if number > lines_above { number + height } else { number }), found)
    })

    expect read_parcels(rows[..place] + [blank] + rows[place..], end) == expected
  }
}

test "a file whose CRs are doubled needs no blank row at its end" {
  expect read_parcels(["parcel,base", "A,1"], :cr_cr_lf) == [(2, "A 1.00")]
}

test "a row that holds only a comma or a quote isn't blank" {
  sample = each(Sample.only_a_comma, :only_a_quote)
  expect parse_parcels("parcel,base,note\n{sample.text}\n") fails Mistake { line: 2, .. }
}
