// Draws paddocks' names from awkward pieces, and reads the report as a farmer would see it.
import time { Date }
import ./farm_files
import ./projection { Farm, project }
import ./report

const today = Date { year: 2027, month: 3, day: 1 }

// `letters` is what the piece adds to a name, apart from its case and spacing.
table Piece      | text: Str  | letters: Str {
  small_a        | "a"        | "a"
  capital_a      | "A"        | "a"
  accented       | "\u{e9}"   | "\u{e9}"
  total          | "Total"    | "total"
  dash           | "-"        | "-"
  space          | " "        | ""
  no_break_space | "\u{a0}"   | ""
  line_break     | "\n"       | ""
  control        | "\u{1}"    | ""
  zero_width     | "\u{200b}" | ""
  direction_mark | "\u{200e}" | ""
  override       | "\u{202e}" | ""
  replacement    | "\u{fffd}" | ""
}

type Name = List<Piece> where it.size <= 3
type Names = List<Name> where 1 <= it.size <= 3

// Each paddock starts with 7,777 kg, and the herd moves into the first.
fn farm_with(names: Names) -> Farm {
  rows = names.map(name => "\"{name.map(piece => piece.text).join("")}\",1,7777,0,\n")
  farm_files.read_farm(
    today,
    sheet => match sheet {
      :paddocks => "name,area_ha,cover_kg_ha,residual_cm,last_grazed\n" + rows.join("")
      :herd => "count,appetite_kg\n1,1\n"
      :conversion => "kg_ha_per_cm,base_kg_ha\n250,0\n"
      :growth => "month,day,growth_kg_ha\n1,1,0\n"
      :rest => "month,day,rest_days\n1,1,0\n"
      :silage | :cutting => panic("the farm has no silage")
    },
    _ => false,
  )
}

// Leaves out what takes no room on a terminal, and makes one gap look like another.
fn as_seen(cell: Str) -> Text {
  var seen = ""
  for char in cell.chars {
    if unicode.char_width(char) > 0 { seen.push_char(char) }
  }

  unicode.words(seen).join(" ")
}

fn are_distinct(labels: [Text]) -> Bool { Set.of(labels).size == labels.size }

test "every paddock can be told apart in the report, and found by the name shown" (names: Names) {
  farm = farm_with(names) catch _ {
    // Names that their letters alone tell apart are never refused.
    letters = names.map(name => name.map(piece => piece.letters).join(""))
    expect not are_distinct(letters + ["", "-", "total"])
    return
  }

  text = report.write(project(farm, today, today), today)
  lines = text.lines()
  moves_at = lines.find("Moves") else panic("every report has that heading")
  grass_at = lines.find("Grass, in kg") else panic("every report has that heading")
  nowhere = lines[moves_at + 2].words().get(1) else panic("the first move is from no paddock")
  total = lines[lines.size - 1].words().first() else panic("the last row is the total")
  labels = lines[grass_at + 2..lines.size - 1].map(row => as_seen(row.cut_text("7,777").0))

  expect labels.size == names.size and are_distinct(labels + ["", nowhere, total])
  for at, label in labels { expect farm.find(label) == at }
}
