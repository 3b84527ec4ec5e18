// grazing FARM --from DATE --to DATE [--start-in PADDOCK] [--max-stay DAYS]
//
// Reads a farm's files, projects its grazing and prints the report. Only this module uses ports.
import cli
import io
import system
import time
import ./farm { Farm, StayDays }
import ./farm_files { Presence }
import ./projection
import ./report
import ./sheets { BadSheet, Sheet }

// Projects grass growth and herd moves day by day, and reports any shortfall of feed. FARM is a
// folder with paddocks.csv, herd.csv, conversion.csv, growth.csv and rest.csv. For silage, add
// silage.csv, and cutting.csv to cut it from the paddocks.
data Options {
  farm: cli.File,
  from: time.Date,      // the first day, as YYYY-MM-DD
  to: time.Date,        // the last day, as YYYY-MM-DD
  start_in: Text?,      // the paddock that the herd is in already, if any
  max_stay: StayDays?,  // move the herd on after this many days in a paddock
} where from <= to, "--to is before --from"

Options is cli.Cli {
  farm as "FARM",
  from as "--from DATE",
  to as "--to DATE",
  start_in as "--start-in PADDOCK",
  max_stay as "--max-stay DAYS"
}

const bad_input: u8 = 2
const lost_output: u8 = 3

fn presence_of(folder: Path, sheet: Sheet) -> Presence {
  wanted = sheet.file_name()

  // A broken link exists, so it's refused. Reading it would only say that it's missing.
  if io.exists("{folder}/{wanted}") { return :present }

  // A folder may let its files be read without letting them be listed, and is still a good farm.
  listed = io.list_names(folder) catch io.Error { reason: :denied, .. } { return :absent }
  found = listed.first_where(name => name.equals_no_case_ascii(wanted)) else return :absent
  :misnamed(found)
}

fn read_farm(options: Options) -> Farm {
  folder = options.farm.path()
  farm_files.read_farm(
    options.from,
    sheet => io.read_text("{folder}/{sheet.file_name()}"),
    sheet => presence_of(folder, sheet),
  )
}

// Prints the message on standard error, with any control characters escaped, and returns the code.
fn complain(exit_code: u8, message: Str) -> u8 {
  io.report(exit_code, "grazing: {system.unquoted_line(message)}")
}

fn main() -> u8 {
  options = cli.read<Options>("grazing") catch e { return cli.report(e) }
  var farm = read_farm(options) catch e {
    return match e {
      BadSheet(bad) => complain(bad_input, bad.describe())
      io.Error(unreadable) => complain(bad_input, unreadable.unquoted())
    }
  }

  if options.start_in is some(name) {
    at = farm.find(name)
      else return complain(bad_input, "--start-in: there's no paddock called {name}")
    farm.herd_in = at
  }

  farm.max_stay = options.max_stay
  text = report.write(projection.project(farm, options.from, options.to))
  io.with_stdout(print => print(text)) catch e {
    return complain(lost_output, "the report is incomplete: {e.unquoted()}")
  }

  0
}
