// Turns a CSV file's text into rows, and refuses the faults that any of a farm's files could have.
import csv

pub type Sheet = paddocks | herd | conversion | growth | rest | silage | cutting

pub fn Sheet.file_name(self) -> Text { "{@name}.csv" }

// `line` is none if the fault is in the file as a whole.
pub data BadSheet { sheet: Sheet, line: Int?, message: Text }

pub fn BadSheet.describe(self) -> Text {
  line = @line else return "{@sheet.file_name()}: {@message}"
  "{@sheet.file_name()}, line {line}: {@message}"
}

pub fn refuse(sheet: Sheet, line: Int?, message: Str) -> never {
  fail BadSheet { sheet, line, message }
}

// Returns each row with its line number. There's always at least one.
pub fn read_rows<T: csv.Csv + Owned>(sheet: Sheet, text: Str) -> List<(Int, T)> {
  read_checked_rows<T>(sheet, text, _ => {})
}

// Reads a file that has just one row. If it has more, the refusal calls that row by this noun.
pub fn read_only_row<T: csv.Csv + Plain>(sheet: Sheet, text: Str, noun: Str) -> T {
  rows = read_rows<T>(sheet, text)
  if rows.get(1) is some((line, _)) { refuse(sheet, line, "there can only be one {noun}") }
  rows[0].1
}

// Like `read_rows`, but `check` may refuse each row before its cells are looked at.
pub fn read_checked_rows<T: csv.Csv + Owned>(
  sheet: Sheet,
  text: Str,
  check: fn(csv.Reader) fails BadSheet,
) -> List<(Int, T)> {
  rows = decode_rows<T>(sheet, text, check) catch e {
    match e {
      csv.ParseError(bad) => refuse(sheet, bad.line, "{bad.kind.message()}")
      csv.RecordError(bad) => refuse(sheet, bad.line, "{bad.column}: {bad.message}")
      BadSheet(bad) => fail bad
    }
  }

  if rows.is_empty() { refuse(sheet, none, "there are no rows") }
  rows
}

fn decode_rows<T: csv.Csv + Owned>(
  sheet: Sheet,
  text: Str,
  check: fn(csv.Reader) fails BadSheet,
) -> List<(Int, T)> {
  var reader = csv.named_reader(text, ',')
  reader.rename_columns(name => name.trim().lower_ascii())
  for column in csv.column_names<T>() {
    if not reader.names.has(column) { refuse(sheet, none, "there's no column called {column}") }
  }

  var rows = List<(Int, T)>()
  while reader.next() {
    if reader.row.all(cell => cell.is_blank()) { continue }  // A spreadsheet's empty row.
    check(reader)
    check_blank_headings(sheet, reader)
    rows.push((reader.line, reader.decode<T>(csv.RecordOptions { trim_cells: true })))
  }

  rows
}

// A comma inside a number pushes the later cells along, into any spare column.
fn check_blank_headings(sheet: Sheet, reader: csv.Reader) {
  for at, cell in reader.row {
    if reader.names[at].is_blank() and not cell.is_blank() {
      refuse(sheet, reader.line, "column {at + 1} has no heading, so its cell must be blank")
    }
  }
}
