// Draws paddocks' names from awkward pieces, and reads the report as a farmer would see it.
import time { Date }
import ./farm { Farm }
import ./farm_files
import ./projection { project }
import ./report
import ./sheets { BadSheet }

const today = Date { year: 2027, month: 3, day: 1 }

// `letters` is what the piece adds to a name, apart from its case and spacing.
table Piece      | text: Str  | letters: Str {
  small_a        | "a"        | "a"
  capital_a      | "A"        | "a"
  accented       | "\u{e9}"   | "\u{e9}"
  total          | "Total"    | "total"
  dash           | "-"        | "-"
  space          | " "        | ""
  no_break_space | "\u{a0}"   | ""
  line_break     | "\n"       | ""
  control        | "\u{1}"    | ""
  zero_width     | "\u{200b}" | ""
  direction_mark | "\u{200e}" | ""
  override       | "\u{202e}" | ""
  replacement    | "\u{fffd}" | ""
}

type Name = List<Piece> where it.size <= 3
type Names = List<Name> where 1 <= it.size <= 3

// Each paddock starts with 7,777 kg, and the herd moves into the first.
fn farm_with(names: [Text]) -> Farm {
  rows = names.map(name => "\"{name}\",1,7777,0,\n")
  farm_files.read_farm(
    today,
    sheet => match sheet {
      :paddocks => "name,area_ha,cover_kg_ha,residual_cm,last_grazed\n" + rows.join("")
      :herd => "count,appetite_kg\n1,1\n"
      :conversion => "kg_ha_per_cm,base_kg_ha\n250,0\n"
      :growth => "month,day,growth_kg_ha\n1,1,0\n"
      :rest => "month,day,rest_days\n1,1,0\n"
      :silage | :cutting => panic("the farm has no silage")
    },
    _ => :absent,
  )
}

// Leaves out what takes no room on a terminal, and makes one gap look like another.
fn as_seen(cell: Str) -> Text {
  var seen = ""
  for char in cell.chars {
    if unicode.char_width(char) > 0 { seen.push_char(char) }
  }

  unicode.words(seen).join(" ")
}

fn are_distinct(labels: [Text]) -> Bool { Set.of(labels).size == labels.size }

test "every paddock can be told apart in the report, and found by the name shown" (names: Names) {
  farm = farm_with(names.map(name => name.map(piece => piece.text).join(""))) catch _ {
    // Names that their letters alone tell apart are never refused.
    letters = names.map(name => name.map(piece => piece.letters).join(""))
    expect not are_distinct(letters + ["", "-", "total"])
    return
  }

  text = report.write(project(farm, today, today))
  lines = text.lines()
  moves_at = lines.find("Moves") else panic("every report has that heading")
  grass_at = lines.find("Grass, in kg") else panic("every report has that heading")
  nowhere = lines[moves_at + 2].words().get(1) else panic("the first move is from no paddock")
  total = lines[lines.size - 1].words().first() else panic("the last row is the total")
  labels = lines[grass_at + 2..lines.size - 1].map(row => as_seen(row.cut_text("7,777").0))

  expect labels.size == names.size and are_distinct(labels + ["", nowhere, total])
  for at, label in labels { expect farm.find(label) == at }
}

table Spacer          | text: Str  | is_break: Bool {
  space               | " "        | false
  no_break_space      | "\u{a0}"   | false
  wide_space          | "\u{3000}" | false
  tab                 | "\t"       | true
  line_feed           | "\n"       | true
  vertical_tab        | "\u{b}"    | true
  form_feed           | "\u{c}"    | true
  carriage_return     | "\r"       | true
  next_line           | "\u{85}"   | true
  line_separator      | "\u{2028}" | true
  paragraph_separator | "\u{2029}" | true
}

type Gap = List<Spacer> where 1 <= it.size <= 3

// One way to type Far Top Field.
data Spacing { first: Gap, second: Gap }

fn Spacing.name(self, write: fn(Gap) -> Text) -> Text {
  "Far{write(@first)}Top{write(@second)}Field"
}

fn as_typed(gap: Gap) -> Text { gap.map(spacer => spacer.text).join("") }

// Spaces stay as they are, and each run of tabs and line breaks is one more.
fn as_reported(gap: Gap) -> Text {
  var text = ""
  for at, spacer in gap {
    if not spacer.is_break {
      text.add(spacer.text)
    } else if at == 0 or not gap[at - 1].is_break {
      text.add(" ")
    }
  }

  text
}

test "names that differ only in their gaps are one paddock" (one: Spacing, other: Spacing) {
  expect farm_with([one.name(as_typed), other.name(as_typed)]) fails BadSheet {
    sheet: :paddocks,
    ..,
  }

  // A name with a gap left out is another paddock.
  farm = farm_with(["FarTop Field", "Far TopField", "FarTopField", one.name(as_typed)])
  expect farm.find(other.name(as_typed)) == 3
}

test "the report shows each run of tabs and line breaks as one space" (spacing: Spacing) {
  text = report.write(project(farm_with([spacing.name(as_typed)]), today, today))
  expect text.count(spacing.name(as_reported)) == 2  // In the moves, and in the balance.
}
