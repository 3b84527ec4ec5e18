import ./amounts { kilogram }
import ./helpers { capitalize }
import ./sheets { BadSheet }

const first_day = Date { year: 2027, month: 3, day: 1 }

table header(sheet: Sheet) -> Str {
  :paddocks   => "name,area_ha,cover_kg_ha,residual_cm,last_grazed\n"
  :herd       => "name,count,appetite_kg\n"
  :conversion => "kg_ha_per_cm,base_kg_ha\n"
  :growth     => "month,day,growth_kg_ha\n"
  :rest       => "month,day,rest_days\n"
  :silage     => "store_kg,loss_percent,wait_days\n"
  :cutting    => "month,day,cut_at_kg_ha\n"
}

table good_rows(sheet: Sheet) -> Str {
  :paddocks   => "Top,2.5,2400,4,\n\"Mill, east\",1,1800,5,2027-03-01\n"
  :herd       => "Cows,10,16.5\nBull,1,20\n"
  :conversion => "250,-500\n"
  :growth     => "10,1,12.5\n3,15,60\n"
  :rest       => "1,1,21\n"
  :silage     => "1200.5,15,42\n"
  :cutting    => "9,1,\n5,10,3000.25\n"
}

fn good_text(sheet: Sheet) -> Text { "{header(sheet)}{good_rows(sheet)}" }

// Reads a good farm, but for one file.
fn read_with(changed: Sheet, text: Str) -> Farm {
  read_farm(
    first_day,
    sheet => if sheet == changed { "{text}" } else { good_text(sheet) },
    _ => :present,
  )
}

fn fault(sheet: Sheet, rows: Str) -> Text {
  _ = read_with(sheet, "{header(sheet)}{rows}") catch e {
    expect e.sheet == sheet
    return if e.line is some(line) { "{line}: {e.message}" } else { e.message }
  }

  "no fault"
}

test "every column reaches the farm" {
  expect read_farm(first_day, good_text, _ => :present) == Farm {
    paddocks: [
      Paddock("Top", 2.5, cover: 2400, residual_cover: 500),
      Paddock("Mill, east", 1, cover: 1800, residual_cover: 750, last_grazed: first_day),
    ],
    daily_need: 185 * kilogram,
    growth: [
      Season { starts: MonthDay { month: 10, day: 1 }, value: 12.5 },
      Season { starts: MonthDay { month: 3, day: 15 }, value: 60 },
    ],
    rest: [Season { starts: MonthDay { month: 1, day: 1 }, value: 21 }],
    silage: StoreSettings { starting: 12_005 * kilogram / 10, loss_percent: 15, wait_days: 42 },
    cutting: [
      Season<Figure?> { starts: MonthDay { month: 9, day: 1 }, value: none },
      Season<Figure?> { starts: MonthDay { month: 5, day: 10 }, value: 3000.25 },
    ],
  }
}

test "a file may be as untidy as a spreadsheet leaves it" {
  text = "\u{feff}Notes, Appetite_kg ,COUNT\r\nin calf, 12 , 3\r\n,,\r\n\r\n"
  expect read_with(:herd, text).daily_need == 36 * kilogram
}

test "every row of a long file is read" {
  numbers = List.filled_by(2000, at => at + 1)
  herd = numbers.map(number => "Cow,1,{number}\n").join("")
  expect read_with(:herd, "{header(:herd)}{herd}").daily_need == numbers.sum() * kilogram

  paddocks = numbers.map(number => "{number},1,1,4,\n").join("")
  expect read_with(:paddocks, "{header(:paddocks)}{paddocks}").paddocks.map(paddock => paddock.name)
    == numbers.map(number => "{number}")
}

test "animals that are listed alike are all fed, with or without a name" {
  herd = "Cow,1,15\nCow,1,15\n,1,15\n,1,15\n"
  expect read_with(:herd, "{header(:herd)}{herd}").daily_need == 60 * kilogram
}

test "a misspelled column is refused, even one whose cells may be blank" {
  expect read_with(
    :paddocks,
    "name,area_ha,cover_kg_ha,residual_cm,last_grazd\nA,1,1,4,\n",
  ) fails BadSheet { message: "there's no column called last_grazed", .. }
  expect read_with(:cutting, "month,day,cut_at\n1,1,3000\n") fails BadSheet {
    message: "there's no column called cut_at_kg_ha",
    ..,
  }
}

test "a file with no rows is refused" {
  expect fault(each(Sheet.all), "") == "there are no rows"
  expect read_with(:herd, "") fails BadSheet { message: "there's no column called count", .. }
}

test "a heading can't be repeated, and a row can't be short of a cell" {
  expect read_with(:herd, "count,appetite_kg,note,Note\n1,1,,\n") fails BadSheet {
    message: "two columns have the same name",
    ..,
  }

  expect fault(:paddocks, "A,1,1,4") == "2: a row has a different number of cells than the header"
}

test "a bad paddock is refused" {
  expect fault(:paddocks, " ,1,1,4,") == "2: name: can't be blank"
  expect fault(:paddocks, "Top,1,1,4,\ntop,1,1,4,") == "3: there's already a paddock called top"
  expect fault(:paddocks, "A,1,1,4,2027-03-02")
    == "2: last_grazed: can't be after the first day, 2027-03-01"
  expect fault(:paddocks, "A,1,1,1.9,")
    == "2: residual_cm: must convert to a cover from 0 to 10000000"
}

test "a bad cell is refused" {
  expect fault(:paddocks, "A,0,1,4,") == "2: area_ha: must be more than 0 and at most 10000000"
  expect fault(:paddocks, "A,1.00001,1,4,")
    == "2: area_ha: must be a number with at most 4 decimal places"
  expect fault(:paddocks, "A,1,2,400,4,")
    == "2: a row has a different number of cells than the header"
  expect fault(:paddocks, "A,1,1,4,1/2/2027")
    == "2: last_grazed: must be a date, such as 2026-01-02"
  expect fault(:paddocks, "A,1,,4,")
    == "2: cover_kg_ha: is empty, but must be a number with at most 4 decimal places"
  expect fault(:herd, "A,1.5,1") == "2: count: must be a whole number"
  expect fault(:herd, "A,1,10000001") == "2: appetite_kg: must be 0 to 10000000"
  expect fault(:growth, "1,1,-1") == "2: growth_kg_ha: must be 0 to 10000000"
  expect fault(:rest, "1,1,-1") == "2: rest_days: must be at least 0"
}

test "no figure may be negative, or above the limit" {
  bad = each("-1", "10000001")
  range = "must be 0 to 10000000"
  expect fault(:paddocks, "A,{bad},1,4,") == "2: area_ha: must be more than 0 and at most 10000000"
  expect fault(:paddocks, "A,1,{bad},4,") == "2: cover_kg_ha: {range}"
  expect fault(:paddocks, "A,1,1,{bad},") == "2: residual_cm: {range}"
  expect fault(:herd, "A,{bad},1") == "2: count: {range}"
  expect fault(:herd, "A,1,{bad}") == "2: appetite_kg: {range}"
  expect fault(:conversion, "{bad},0") == "2: kg_ha_per_cm: {range}"
  expect fault(:growth, "1,1,{bad}") == "2: growth_kg_ha: {range}"
  expect fault(:silage, "{bad},0,0") == "2: store_kg: {range}"
  expect fault(:cutting, "1,1,{bad}") == "2: cut_at_kg_ha: {range}"
}

test "a loss and a wait are whole numbers, within their limits" {
  expect fault(:silage, each("0,0,0", "10000000,100,365")) == "no fault"
  expect fault(:silage, "0,{each(-1, 101)},0") == "2: loss_percent: must be 0 to 100"
  expect fault(:silage, "0,0,{each(-1, 366)}") == "2: wait_days: must be 0 to 365"
  expect fault(:silage, "0,1.5,0") == "2: loss_percent: must be a whole number"
  expect fault(:silage, "0,0,1.5") == "2: wait_days: must be a whole number"
}

test "a table can't be ambiguous, or name a day that doesn't exist" {
  expect fault(:conversion, "250,0\n200,0") == "3: there can only be one conversion"
  expect fault(:growth, "3,1,5\n4,1,5\n3,1,6") == "4: another season starts on the same day"
  expect fault(:rest, "4,31,5") == "2: there's no day 31 in month 4"
  expect fault(:silage, "0,0,0\n0,0,0") == "3: there can only be one row"
  expect fault(:cutting, "3,1,\n3,1,6") == "3: another season starts on the same day"
  expect fault(:cutting, "2,30,") == "2: there's no day 30 in month 2"
}

test "of several faults, totals and bad cells come first by line, and other names after them" {
  totals = "name: can't be Total, which marks a row of totals"
  bad_cell = "cover_kg_ha: must be 0 to 10000000"
  expect fault(:paddocks, "Total,1,-1,4,") == "2: {totals}"
  expect fault(:paddocks, "A,1,-1,4,\nTotal,1,1,4,") == "2: {bad_cell}"
  expect fault(:paddocks, "-,1,1,4,\nTotal,1,1,4,") == "3: {totals}"
  expect fault(:paddocks, "-,1,1,4,\nA,1,-1,4,") == "3: {bad_cell}"
  expect read_with(:herd, "name,count,appetite_kg,\nTotal,1,200,15\n") fails BadSheet {
    sheet: :herd,
    line: 2,
    message: totals,
  }
}

// Changes one byte of a good file, or cuts the file off there.
test "a damaged file is read or refused, and never causes a panic" (
  sheet: Sheet,
  position: u16,
  new_byte: u8?,
) {
  var damaged = good_text(sheet).into_bytes()
  at = Int(position) % damaged.size
  if new_byte is some(byte) { damaged[at] = byte } else { damaged.truncate(at) }
  _ = read_with(sheet, damaged.utf8_lossy()) catch _ { return }
}

table Padding    | text: Str {
  nothing        | ""
  space          | " "
  no_break_space | "\u{a0}"
  tab            | "\t"
  zero_width     | "\u{200b}"
}

// One way to type a name, which a farmer would read as the same.
data Typing { capitals: u16, before: Padding, between: Padding, after: Padding }

fn Typing.of(self, name: Str) -> Text {
  typed = capitalize(name, @capitals).replace(" ", " {@between.text}")
  "{@before.text}{typed}{@after.text}"
}

type Place = Int where 0 <= it <= 2

// Three good rows of paddocks.csv or herd.csv, one of which has this name.
fn rows_naming(sheet: Sheet, name: Str, place: Place) -> Text {
  var all: List<Text> = ["A", "B"]
  all.insert(place, name)
  figures: Str = if sheet is :paddocks { "1,1,4," } else { "1,1" }
  all.map(label => "{label},{figures}\n").join("")
}

test "a row of totals is refused, however it's typed and wherever it is" (
  typing: Typing,
  place: Place,
) {
  for sheet in [Sheet.paddocks, Sheet.herd] {
    for word in ["total", "totals", "subtotal", "grand total", "sum"] {
      for colon in ["", ":"] {
        rows = rows_naming(sheet, typing.of("{word}{colon}"), place)
        expect fault(sheet, rows).starts_with("{place + 2}: name: can't be ")
      }
    }
  }
}

test "a name that's only like a total's is accepted" (typing: Typing, place: Place) {
  for sheet in [Sheet.paddocks, Sheet.herd] {
    for name in [
      "total acre", "summer", "top total", "grand", "grandtotal", "sub total", "sum :", "sum::",
      ":sum", "total: 2",
    ] {
      expect fault(sheet, rows_naming(sheet, typing.of(name), place)) == "no fault"
    }
  }
}

test "only the names of paddocks and animals can mark a row of totals" {
  expect read_with(:herd, "note,count,appetite_kg\nTotal,2,3\n").daily_need == 6 * kilogram
  expect read_with(:rest, "name,month,day,rest_days\nTotal,1,1,9\n").rest[0].value == 9
}

// A good file's header and first row, with one more column at this position, counting from 0.
fn with_column(sheet: Sheet, at: Int, heading: Str, cell: Str) -> Text {
  var text = ""
  for number, line in good_text(sheet).lines()[..2] {
    var cells = line.split(',').list()
    cells.insert(at, if number == 0 { heading } else { cell })
    text.add("{cells.join(",")}\n")
  }

  text
}

test "in any file, a column needs a heading unless it's blank" (heading: Padding, blank: Padding) {
  for sheet in Sheet.all {
    plain = read_with(sheet, good_text(sheet).lines()[..2].join("\n"))
    for at in 0..=header(sheet).split(',').count() {
      expect read_with(sheet, with_column(sheet, at, heading.text, blank.text)) == plain
      for cell in ["0", "note"] {
        expect read_with(sheet, with_column(sheet, at, "other", cell)) == plain
        expect read_with(sheet, with_column(sheet, at, heading.text, cell)) fails BadSheet {
          sheet,
          line: 2,
          message: "column {at + 1} has no heading, so its cell must be blank",
        }
      }
    }
  }
}

test "every blank heading is checked, even in a row that has nothing else" {
  expect read_with(:herd, "count,appetite_kg,,\n1,1,,\n,,,15\n") fails BadSheet {
    sheet: :herd,
    line: 3,
    message: "column 4 has no heading, so its cell must be blank",
  }
}
