// Lays out what the program prints.
import unicode
import ./money { show }
import ./parcels { Parcels }

pub fn parcel_list(parcels: Parcels) -> Text {
  var rows: List<List<Text>> = [["Parcel", "Base"]]
  for id in parcels.bases.keys().sorted() { rows.push([id, show(parcels.bases[id])]) }
  rows.push(["Total", show(parcels.total)])
  columns(rows, words: 1)
}

// The first columns hold words, and the rest hold numbers.
fn columns(rows: [List<Text>], words: Int) -> Text {
  alignments =
    List.filled_by(rows[0].size, at => if at < words { unicode.Align.left } else { :right })
  unicode.format_table(rows, alignments)
}
