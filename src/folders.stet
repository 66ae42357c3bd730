// Decides which files a command's folder may hold. A closed year can't be reopened, so a misnamed
// or misplaced file mustn't be passed over (rule 14 in NOTES.md).
import io
import ./records { Input, Stage }

pub data StrayFile { name: Text }

pub StrayFile is Shown {
  fn text(self) -> Text {
    "{@name} isn't one of the input files, so rename it or move it away"
  }
}

pub data Misplaced { input: Input }

pub Misplaced is Shown {
  fn text(self) -> Text {
    name = @input.file_name
    match @input.read_at {
      :opening => "{name} is only read when a ledger is opened, so move it out of the year's folder"
      :closing => "{name} is only read from a year's folder, so move it there"
    }
  }
}

// A folder that holds no other command's input, and no CSV file but its own.
pub type Folder { path: Path, names: List<Text> }

pub fn Folder.open(path: Path, stage: Stage) -> Folder {
  names = io.list_names(path)
  for name in names {
    if Input.all.first_where(input => input.file_name == name) is some(known) {
      if known.read_at != stage { fail Misplaced { input: known } }
    } else if name.lower_ascii().ends_with(".csv") and not name.starts_with(".") {
      fail StrayFile { name }
    }
  }

  Folder { path, names }
}

pub fn Folder.read(self, input: Input) -> Text { io.read_text("{@path}/{input.file_name}") }

// Returns none if the file was left out. This asks the listing, so a broken link is an error.
pub fn Folder.read_optional(self, input: Input) -> Text? {
  if @names.has(input.file_name) { return @read(input) }

  // It wasn't left out if it's there with another ending, such as .xlsx or .csv.txt. That's refused
  // here and not by `open`, so that a mistake in an earlier file is reported first.
  for name in @names {
    if stem(name) == stem(input.file_name) { fail StrayFile { name } }
  }

  none
}

fn stem(file_name: Str) -> Text { file_name.cut('.').0.trim().lower_ascii() }
