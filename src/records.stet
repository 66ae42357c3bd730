// What the authority supplies, once it has been read. Each row remembers where it was, for error
// messages.
import csv
import ./agreements { Amendment, Claim, Terms }
import ./district { District }
import ./levies { Levy }
import ./money { Amount, SignedAmount }
import ./names { Name, Year }
import ./parcels { Change, Parcel }
import ./projects { Listing }

pub type Stage = opening | closing

pub table Input | file_name: Str    | read_at: Stage {
  district      | "district.json"   | :opening
  parcels       | "parcels.csv"     | :opening
  levies        | "levies.csv"      | :closing
  assessments   | "assessments.csv" | :closing
  collections   | "collections.csv" | :closing
  changes       | "changes.csv"     | :closing
  projects      | "projects.csv"    | :closing
  appeals       | "appeals.csv"     | :closing
  amendments    | "amendments.csv"  | :closing
  agreements    | "agreements.csv"  | :closing
  claims        | "claims.csv"      | :closing
}

pub data Row<T> { input: Input, line: Int, value: T }

pub data Mistake { input: Input, line: Int? = none, message: Text }

pub Mistake is Shown {
  fn text(self) -> Text {
    place = if @line is some(line) { " line {line}" } else { "" }
    "{@input.file_name}{place}: {@message}"
  }
}

pub fn Row.mistake(self, message: Str) -> Mistake {
  Mistake { input: @input, line: @line, message }
}

pub data Opening { district: District, parcels: List<Row<Parcel>> }

pub data Assessment { parcel: Name, tax_year: Year, value: Amount }
pub Assessment is csv.Csv

pub data Collection { parcel: Name, tax_year: Year, amount: SignedAmount }
pub Collection is csv.Csv

pub data Appeal { parcel: Name, tax_year: Year, new_value: Amount }
pub Appeal is csv.Csv

// What one yearly run reads.
pub data Records {
  levies: List<Row<Levy>>,
  assessments: List<Row<Assessment>>,
  collections: List<Row<Collection>>,
  changes: List<Row<Change>>,
  projects: List<Row<Listing>>,
  appeals: List<Row<Appeal>>,
  amendments: List<Row<Amendment>>,
  agreements: List<Row<Terms>>,
  claims: List<Row<Claim>>,
}
