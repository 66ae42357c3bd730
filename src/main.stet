// tif: a ledger for a redevelopment district's tax increment financing.
import cli
import io
import json
import system
import ./inputs
import ./ledger { Ledger }
import ./names { Year }
import ./report

// Keeps a redevelopment district's ledger of frozen values, tax growth and reimbursements.
type Command =
  | open(ledger: cli.File, folder: cli.File)  // start a ledger from district.json and parcels.csv
  // print the next statement, saving nothing
  | preview(ledger: cli.File, year: Year, folder: cli.File)
  // close the next year and print its statement
  | close(ledger: cli.File, year: Year, folder: cli.File)
  | statement(ledger: cli.File, year: Year)  // print a closed year's statement as it was issued
  | parcels(ledger: cli.File)                // list today's parcels and their base values

Command is cli.Cli

// A file is only ever created whole under a free name, or replaced whole by closing a year.
claim never uses files except [files.read, io.save_new, io.update]
claim never uses io.update except [close]

data Damaged { reason: Text }

Damaged is Shown {
  fn text(self) -> Text { "the ledger can't be read: {@reason}" }
}

fn decode(saved: [u8]) -> Ledger {
  json.decode_saved<Ledger>(saved) catch e { fail Damaged { reason: "{e}" } }
}

fn load(path: Path) -> Ledger { decode(io.read(path)) }

fn open(path: Path, folder: Path) -> Text {
  opened = Ledger.new(inputs.read_opening(folder))
  io.save_new(path, json.encode(opened))
  report.parcel_list(opened.parcels)
}

fn preview(path: Path, year: Year, folder: Path) -> Text {
  claim never uses files except [files.read]

  closed = load(path).after_year(year, inputs.read_records(folder))
  "PREVIEW: nothing has been saved\n\n{closed.statement(year)}"
}

fn close(path: Path, year: Year, folder: Path) -> Text {
  claim io.update.calls.size <= 1
  claim if succeeds { io.update returned _ }

  // It closes the year that was asked for, with all the records that were read.
  claim before Ledger.after_year(_, closing, given) {
    closing == year and any inputs.read_records(_) returned found { identical(given, found) }
  }

  records = inputs.read_records(folder)
  var statement = ""
  io.update(path, saved => {
    // The year is closed on the ledger that was read under the lock, so two runs can't both do it.
    claim before Ledger.after_year(books, _, _) {
      any decode(text) returned loaded { saved == text and identical(books, loaded) }
    }

    claim if succeeds {
      any Ledger.after_year(_, _, _) returned books { result == json.encode(books).bytes }
    }

    closed = decode(saved else fail io.error(path, :missing)).after_year(year, records)
    statement = closed.statement(year)
    json.encode(closed).into_bytes()
  })

  statement
}

// Returns what to print.
fn run(command: Command) -> Text {
  // Each way of writing belongs to one command, so the others write nothing.
  claim if command is not :open(_, _) { io.save_new never called }
  claim if command is not :close(_, _, _) { io.update never called }

  match command {
    :open(file, folder) => open(file.path(), folder.path())
    :preview(file, year, folder) => preview(file.path(), year, folder.path())
    :close(file, year, folder) => close(file.path(), year, folder.path())
    :statement(file, year) => load(file.path()).statement(year)
    :parcels(file) => report.parcel_list(load(file.path()).parcels)
  }
}

fn main() -> u8 {
  command = cli.read<Command>("tif") catch e { return cli.report(e) }
  output = run(command) catch e {
    exit_code: u8 = match e {
      io.Error(_) | Damaged(_) => 2
      else => 1
    }

    return io.report(exit_code, "tif: {system.unquoted_line("{e}")}")
  }

  io.with_stdout(add => add(output)) catch e {
    return io.report(3, "tif: the command was carried out, but its output was lost: {e}")
  }

  0
}
