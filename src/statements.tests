// Reads a printed statement, for the tests that look at just a part of one.

// What follows the label on the first line that starts with it, with one space between its words.
pub fn line_of(statement: Str, label: Str) -> Text {
  line = statement.lines().first_where(each => each.trim().starts_with(label))
    else panic("there's no such line")
  single_spaced(line.trim().trim_prefix(label))
}

// The rows below a section's header, with one space between their words. A section that's left out
// has none.
pub fn rows_of(statement: Str, title: Str) -> List<Text> {
  rest = statement.cut_text("\n{title}\n").1 else return []
  rest.cut_text("\n\n").0.lines()[1..].map(line => single_spaced(line))
}

fn single_spaced(line: Str) -> Text { line.words().list().join(" ") }

// A line's words that aren't amounts, and its amounts in cents.
pub data Line { words: Text, amounts: List<Int> }

fn Line.parse(line: Str) -> Line {
  Line {
    words: line.words().filter(word => not word.contains(".")).join(" "),
    amounts: line.words().filter(word => word.contains(".")).map(word => {
      word.replace(",", "").replace(".", "").to_int() else panic("that isn't an amount")
    }),
  }
}

pub fn amounts_of(statement: Str, label: Str) -> List<Int> {
  Line.parse(line_of(statement, label)).amounts
}

pub fn parsed_rows_of(statement: Str, title: Str) -> List<Line> {
  rows_of(statement, title).map(row => Line.parse(row))
}
